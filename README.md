# funnel
A product team wants to know where orders stall between cart, payment and delivery. This Stet package counts how far participants, such as those orders, get through an ordered series of steps within a deadline. It reports how many reached each step, where they dropped out and how long the finishers took. It keeps only a few timestamps for each participant, and never the events.

## Counting orders
Add the package to your program with `stet add DIR acme/funnel`, where DIR is this folder and `acme` is any scope that you like.

Declare the steps, the time allowance and any events that cancel an attempt. Record each event in time order, with a *key* that says whose it is. Then ask for a report whenever you like.

```stet
import acme/funnel { Funnel }

fn main() {
  var orders = Funnel<Text>.new(["cart", "payment", "delivery"], 72h, cancels: ["refund"])

  start = Moment.from_seconds(1_800_000_000)
  orders.record("A-1", "cart", start)
  orders.record("A-2", "cart", start + 1h)
  orders.record("A-1", "payment", start + 2h)
  orders.record("A-1", "delivery", start + 30h)
  orders.record("A-3", "cart", start + 70h)

  report = orders.report(start + 80h)
  for step in report.steps {
    Console.print("{step.name}: {step.reached} reached, {step.pending} pending, {step.lost()} lost")
  }

  if report.finish_times is some(times) { Console.print("median: {times.median() / 1h} hours") }
}
```
```text
cart: 3 reached, 1 pending, 1 lost
payment: 1 reached, 0 pending, 0 lost
delivery: 1 reached, 0 pending, 0 lost
median: 30 hours
```
demo/main.stet is a longer example, with a refund and a second attempt.

- `Funnel<K>.new(steps, allowance, cancels)` declares a funnel whose keys have the type K, and `cancels` may be left out. It fails with `InvalidPlan` if there are no steps, the allowance is negative, or an event is both a step and a cancel.
- `report(now)` returns `steps` and `finish_times`. Each step has its `name` and how many keys `reached` it. Those that went no further are `pending`, `expired` or `canceled`, and `lost()` adds up the last two.
- `finish_times` is none until somebody has finished. It has `fastest()`, `median()`, `mean()`, `percentile(percent)`, `slowest()` and the whole `sorted` list. A percentile is the shortest finisher's time within which at least that share finished, so the median of an even number is the faster of the middle two. The mean is rounded down to a microsecond.
- `standing(key, now)` returns how many steps one key has `reached`, and its `state`, which is `:finished(took)`, `:pending(deadline)`, `:expired` or `:canceled`. It's none if the key has never started.

## How it counts
- Each first step begins an *attempt*, which has the allowance to do the rest in order. The deadline itself is in time. A step's name may be repeated, and one event does one step of an attempt.
- A key counts once for each step that any of its attempts reached, so a later start can succeed after an earlier one has expired. It finishes once, and is timed from the latest start that led to that finish.
- A cancel ends all of the key's attempts. The key keeps the steps that it reached, and may start again.
- A key that hasn't finished is pending while any attempt has time left, and otherwise it's lost. Either way it's shown at the furthest step that it ever reached. Its deadline is its newest start plus the allowance, or the last Moment if that's sooner.
- A lost key's reason comes from its furthest attempt, which is the one that did the most steps, and of several such, the one that began last. The key is canceled if a cancel came while that attempt had time, and otherwise it's expired. So an order that's paid, refunded and then left in a new cart is canceled after payment.
- An event that's neither a step nor a cancel is ignored, even if it's only misspelled. It changes nothing, and is never refused, however it's dated.

The whole feed has one time order, and events at the same time count in the order they were fed. A funnel's `latest` is the time of the last step or cancel that it took, whether or not that key had started, and is none before the first. A step, a cancel or a question that's dated before `latest` fails with `OutOfOrder`, and changes nothing.

Asking a question never changes the funnel, and supposes that you've fed in every event up to `now`. So for a feed that lags behind the clock, ask at `latest`.

## Finding a bad day
A key *enters* when it first does the first step. You can give that event a *segment*, which is any text, such as "app" or "web". The key keeps that entry time and segment even when it starts again, and its segment is the empty text if you gave none.

A *selection* picks keys by their entries, and a *breakdown* splits a report into *parts* by them. This example finds the day on which the smallest share of orders paid, tells the app from the web, and lists the orders to chase.

```stet
import acme/funnel { Funnel, Report, Selection }

fn share_paid(report: Report) -> F64 { F64(report.steps[1].reached) / F64(report.steps[0].reached) }

fn main() {
  var orders = Funnel<Int>.new(["cart", "payment", "delivery"], 72h, cancels: ["refund"])

  // There are four orders a day, and on Tuesday the app's payments fail.
  monday = Moment.from_seconds(1_799_020_800)
  for order in 0..12 {
    (at, segment) = (monday + order * 6h, if order % 2 == 0 { "app" } else { "web" })
    orders.record(order, "cart", at, segment)
    if order / 4 != 1 or segment == "web" { orders.record(order, "payment", at + 5m) }
  }

  now = monday + 72h
  days = orders.by_period(now, 24h, origin: monday)
  worst = days.min_by(day => share_paid(day.report)) else return
  Console.print("worst day: {worst.beginning}")

  that_day = Selection(from: worst.beginning, before: worst.beginning + 24h)
  for part in orders.by_segment(now, that_day) {
    Console.print("{part.segment}: {100.0 * share_paid(part.report)}% paid")
  }

  for order in orders.list(now, that_day, reached: 1) {
    Console.print("chase order {order.key}, from the {order.segment} at {order.entered}")
  }
}
```
```text
worst day: 2027-01-05T00:00:00.000Z
app: 0% paid
web: 100% paid
chase order 4, from the app at 2027-01-05T00:00:00.000Z
chase order 6, from the app at 2027-01-05T12:00:00.000Z
```
- `Selection(from, before, segment)` picks the keys that entered at or after `from`, before `before` and in exactly that `segment`. Any of them may be left out, and then limits nothing. It fails with `InvalidSelection` if `before` is earlier than `from`, and picks nobody if they're equal. You can pass one to `report` and to each call below. With none, or with `Selection.all()`, a question is about every key.
- `by_segment(now, selection)` returns a `segment` and a `report` for each segment that has a selected key, in byte order.
- `by_period(now, length, origin, selection)` returns a `beginning` and a `report` for each period in which a selected key entered, oldest first. Periods begin at the origin and at every whole number of lengths before or after it, and each includes its beginning and not its end. One that would begin before the first Moment, about 18,000 years before 1970, is shown as beginning then. The call fails with `InvalidPeriod` if `length` is zero or less.
- `list(now, selection, reached, state)` returns each selected `key`, with when it `entered`, its `segment` and its `standing`, in the order that their entries were fed. You can narrow it to those that `reached` exactly so many steps, or to the `state` `:finished`, `:pending`, `:expired` or `:canceled`.

The times that you give for a selection or for periods may be any at all, even before `latest` or after `now`. All of a selected key's events count, even those after the selection's or the period's end. So **an old period's counts can still change when a key starts again**, however long ago its allowance ran out.

## Months and local days
**The periods of `by_period` have a fixed length, so they don't follow calendar months or clock changes.** The package has no calendar, so for those you give `by_beginnings(now, beginnings, selection)` the time at which each period begins. It returns the same kind of parts.

```stet
import acme/funnel { Funnel, Selection }
import time { YearMonth }

fn main() {
  var orders = Funnel<Int>.new(["cart", "payment", "delivery"], 72h, cancels: ["refund"])

  january = YearMonth { year: 2027, month: 1 }
  december = YearMonth { year: 2027, month: 12 }
  months = january.through(december).map(month => month.first_day().start_of_day())

  // There's an order a day from Christmas to 4 March, and every other one is paid.
  christmas = months[0] - 7 * 24h
  for order in 0..70 {
    at = christmas + order * 24h
    orders.record(order, "cart", at)
    if order % 2 == 0 { orders.record(order, "payment", at + 5m) }
  }

  // The selection leaves out last year's orders.
  now = christmas + 70 * 24h
  for part in orders.by_beginnings(now, months, Selection(from: months[0])) {
    month = time.date(part.beginning).year_month()
    steps = part.report.steps
    Console.print("{month}: {steps[0].reached} carts, {steps[1].reached} paid")
  }
}
```
```text
2027-01: 31 carts, 15 paid
2027-02: 28 carts, 14 paid
2027-03: 4 carts, 2 paid
```
- Those months are in UTC. For local months or days, get a zone, as by `tzdata.load("Europe/Paris")`, and list its `start_of_day(date)` for each date. If a zone skipped a whole date, two of those are equal, so `dedup()` the list.
- The call fails with `InvalidBeginnings` if the list is `:empty`, or if a time is `:not_later(position)` than the one before it. Positions count from 0.
- Each period includes its beginning, and runs up to but not including the next. The last has no end, so give the selection a `before` to end it.
- **Selected keys that entered before the first beginning get one extra part,** since a breakdown never leaves a key out. It comes first, and is shown as beginning at the first Moment. To do without it, select `from` the first beginning, as above.

## Dates in the future
A step or a cancel that's dated far ahead still moves `latest` on, even if its key has never started. The package has no clock, and can't tell it from a quiet spell. Every step, cancel and question that's dated before it is then refused, and the only cure is to feed a new funnel without it. So check each event against your own clock before you record it:

```stet
import acme/funnel { Funnel }

fn record_unless_ahead(edit orders: Funnel<Text>, key: Text, event: Str, at: Moment) {
  if at > Clock.now() {
    Console.print("set aside: {key}'s {event} is dated in the future")
    return
  }

  orders.record(key, event, at)
}

fn main() {
  var orders = Funnel<Text>.new(["cart", "payment", "delivery"], 72h, cancels: ["refund"])

  start = Clock.now() - 3h
  record_unless_ahead(edit orders, "A-1", "cart", start)
  record_unless_ahead(edit orders, "A-2", "cart", start + 900_000h)
  record_unless_ahead(edit orders, "A-1", "payment", start + 2h)

  Console.print("paid: {orders.report(start + 3h).steps[1].reached}")
}
```
```text
set aside: A-2's cart is dated in the future
paid: 1
```
If a sender's clock may run a little fast, you can allow a margin. But an event inside it moves `latest` ahead by that much, and whatever is dated before it is refused. When you replay an old feed, compare with the time that each event arrived.

## In a server
**Don't keep a funnel in `shared_state`,** or in any other state that's changed through a draft, even as a row of a `Table`. The whole funnel is copied for every event, so 5,000 carts took 0.3 seconds, and 20,000 took 7. A draft guards against a panic halfway through a change, and no call of a funnel panics.

Keep it behind a `locked port`, where it's changed in place, and read the clock while you hold the lock. Here four cores feed one funnel and ask for reports, which takes about half a second. Nothing is refused, even if the clock is set back.

```stet
import acme/funnel { Funnel, OutOfOrder, Report }
import cores

type LiveFunnel { funnel: Funnel<Int> }

// Each call holds the lock from start to finish.
locked port Orders = LiveFunnel { record, report }

// If the clock has been set back, time stands still at the latest event until it catches up.
fn LiveFunnel.now(self) -> Moment {
  clock = Clock.now()
  max(clock, @funnel.latest else clock)
}

// The time is read under the lock, so no other core can record a later one first.
fn LiveFunnel.record(edit self, order: Int, event: Str) fails OutOfOrder {
  @funnel.record(order, event, @now())
}

fn LiveFunnel.report(self) -> Report fails OutOfOrder { @funnel.report(@now()) }

fn main() {
  // This goes around `cores.each`, or each core would have a funnel of its own.
  with Orders = LiveFunnel { funnel: Funnel.new(["cart", "payment", "delivery"], 72h) } {
    cores.each(4, core => {
      for n in 1..=250_000 {
        Orders.record(core * 250_000 + n, "cart")
        if n % 50_000 == 0 { Log.line("core {core} sees {Orders.report().steps[0].reached} carts") }
      }
    })

    Console.print("carts: {Orders.report().steps[0].reached}")
  }
}
```
```text
carts: 1000000
```
- **Don't read the clock first and pass the time in.** Another core can record a later time before you get the lock, and then your event is refused and goes uncounted. That happened to one cart in twenty.
- **Events that carry their own times have to be put in order first.** The lock doesn't do that. Merge them into one feed that's sorted by time, hold each back until nothing earlier can arrive, and ask at `latest`.
- While a clock that was set back catches up, every event gets the same time. So no allowance runs out, and finish times can be too short.
- Feeders wait while a question is answered, and each question but `standing` looks at every key.

## Memory and speed
A funnel remembers every key that has started, so that none can count twice, and each segment that a key entered in. It lives in memory, and can't be saved.

Answers take memory too, so size a machine by the questions that you'll ask. These are a whole program's peaks, with a million Int keys in three steps and ten segments of nine bytes, on the feed that we've found to take the most. Each answer is kept, and a development build takes up to 20 MB more.

| What's asked for | Measured | Limit |
|-|-|-|
| A report | 140 MB | 160 MB |
| Then breakdowns by day, by hour and by segment, in 365, 8,760 and 10 parts | 192 MB | 220 MB |
| Then a list of all the keys | 274 MB | 310 MB |
| Or just a breakdown that has a part for every key | 468 MB | 600 MB |
| Or just a copy of the funnel | 212 MB | 250 MB |

- **A list has its own copy of every key and of that key's segment.** With Int or Text keys, it takes at most 150 bytes for each key, plus 150% of the bytes in the key and its segment. So with segments of 2,000 bytes, a list of a million took 2.3 GB, though reports and breakdowns took no more than above. To list fewer, use a selection, `reached` or `state`.
- **Copying a funnel copies what it keeps for every key,** so the time and memory grow with their number. One copy of that million took 30 ms and 90 MB. Stet makes a copy wherever you store a funnel and go on using the original, so pass it to a function plainly or with `edit`.
- Each part of a breakdown is a whole report, with its own copy of the steps' names. More steps, longer keys or a segment for each key take more than the table says, and so do several questions at once.

Feeding those million keys and reporting on them took under half a second. A breakdown took two or three reports' time, even a year's by the hour or by a list of its days, but one with a part for every key takes far longer.

## What's proved
These hold for any steps and any feed. history.stet defines what an attempt is, and when it's expired or canceled.

- **Each key** stands as "How it counts" says. That covers the steps that it reached, whether it's finished, pending or lost, its deadline, the reason for its loss and its finish time. So a key with time left is never lost, and one that does nothing more is pending up to and including its deadline, and no longer.
- **Entries** are those of each key's first start. No later event changes one, or the order in which the keys entered.
- **A report** counts exactly the keys that its selection picks, under the declared steps, by name and in order. No step's count exceeds the one before it. Each key that reached a step either reached the next, is pending there or is lost there, and nobody is pending or lost at the last.
- **Finish times** are each finisher's own, once, from the fastest to the slowest, and are none exactly when nobody has finished. The fastest, the slowest, the mean and each percentile are as described above.
- **A breakdown** puts each selected key in exactly one part, that of its segment or of the period in which it entered. The parts are in order, and none is empty. Each is the report on just its keys, and together they have exactly the counts and finish times of the selection's report. Each part from `by_beginnings` begins at a listed time, but for the extra one.
- **A list** has exactly the keys that the selection's report counts, or just those that match if you narrow it. Each is there once, in the order of entry, with its entry time, its segment and the same standing that `standing` gives.
- **A call is refused** exactly when this page says that it fails. A step or a cancel that's refused changes nothing, and one that's taken sets `latest` to its time. Adding or removing any other events, anywhere and with any dates, changes no answer.
- **What's kept for a key** is at most one timestamp per step, its entry time included, however many events it has. Besides those it has just its segment, how many steps it reached, whether it was canceled and how long it took.
- **No call panics.** No index is out of range, no division is by zero and no count overflows.

### Relying on the proofs
A claim of yours, or `must not panic`, can rely on all of that about any of the three breakdowns. claims/by_segment.stet, claims/by_period.stet and claims/by_beginnings.stet have a wording of each rule for you to copy, which is proved with no help. To speak of the keys in a part, use `list`, as in `part.report.steps[0].reached == orders.list(now).count(key => key.segment == part.segment)`. A claim that's worded differently, or joins several rules, may need proof steps of your own.

### Where the proofs stop
- They're checked for five types of key: an Int, a Text, bytes, a tuple and a record (proved.stet).
- If your program makes a claim, even one that isn't about the funnel, your release may prove the package's claims again for your type of key. So may a `must not panic` that needs them. That proof fails for `()` and for a variant with one empty case, and then there's no release. Otherwise those two work as keys.
- They take the feed as it's given. Nothing shows that it's complete, or that its times are right.
- The proof that no call panics doesn't cover running out of memory, or hashing and comparing your own type of key.
- `percentile` panics if it's given a `percent` outside 0 to 100. That's checked at run time, unless your code is proved to keep it in range.

## What's only tested
- Memory in bytes is tested. test/memory.sh reads each limit under "Memory and speed" from this page, and checks it. A key's later events allocate nothing once it has been as far as it goes (tests/memory.tests). Even in a development build, five million events for one key take under 2 MB, and a million keys on an everyday feed under 160 MB (test/large.stet).
- A breakdown of a million keys by segment, by the hour for a year or by a list of that year's days takes no longer than five reports (test/crowded.sh).
- The tests check what a refusal holds and says, and which one is given when a call has several faults.
- To check that the definitions in history.stet mean what this page says, the package is compared with a separate model that keeps every attempt (tests/model.tests).
- A caller who names no segment or selection can handle just `OutOfOrder`, pass `record` and `report` as functions, and keep a funnel in a constant (tests/callers.tests).
- Another project can add the package with no warning of unproved guards, and can release the examples above, programs with seven kinds of key, and one under `must not panic` (test/user.sh and test/guards.sh).
- Programs that rely on a breakdown are released. test/small_claims.sh releases small ones with Int and Text keys, and test/every_claim.sh those in claims/ with Int keys. slow/every_key.sh does that for all five types of key. It takes several minutes, so run it by hand after you change a claim.
- test/server.sh runs the example for a server as shown, and with racing cores and a clock that jumps. It also proves, for that example's code, that no event or report is refused.
