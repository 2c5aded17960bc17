# Reviews

## 2027-01-07, of 9675ff9
No wrong count, lost key or panic was found. There's one small bug, in releasing a program that uses the package.

### Bug: a claim that isn't about the funnel stops a release, if the key has a single value
Add the package to a new project, and run `stet release` on this:
```stet
import acme/funnel { Funnel }

fn double(n: u8) -> Int {
  claim result >= 0
  Int(n) * 2
}

fn main() {
  var orders = Funnel<()>.new(["cart", "payment"], 1h)
  orders.record((), "cart", Moment.epoch())
  Console.print("{double(2)} {orders.report(Moment.epoch()).steps.size}")
}
```
- **Right answer:** it's released. README.md said that `()` works as a key unless a claim of yours relies on the package's, and this one doesn't.
- **What it did:** `release: FAILED: the claim at deps/acme.funnel/funnel.stet:65 isn't proved.` A variant with one empty case fails in the same way. It's released without the claim, or with an Int key.

README.md now says what happens, so the owner may prefer to leave it.

### Known gaps, for the owner to decide
README.md gives each of these, and each was seen. The steps are cart, payment and delivery, with 72 hours and the cancel refund.
1. **Keys from before the first beginning show up under a false date.** README.md's months example, without its selection, gets a first row for `0000-01` with 7 carts. The ticket lists no such part, and only its date marks it out. This is the open question in NOTES.md.
2. **One misdated step or cancel stops the feed for good.** After A's cart in 2027, a refund dated 2072 for a key that never started gets A's payment refused. The only reports left show A as expired.
3. **A past month's figures can change.** A carts and pays on 4 January, and expires. It starts again in late March and is delivered, and January now has a delivery. While that new attempt has only a cart, A is shown as pending at payment.
4. **The last listed period takes everything after it,** as the ticket asks. With January and February alone listed, the same example shows 32 carts for February, 4 of them from March.
5. **A misspelled step is dropped without a sign.** Cart, `Payment` and delivery leave the order expired at cart.
6. **A funnel only grows, and can't be saved.** Ten million Int keys took 1.2 GB, and a restart means feeding every event again.

The owner has already settled 2, 5 and 6 (96ac7fe).

### What was tried
All of it was through callers in separate projects, which aren't committed.
- **Answers.** 12,000 random funnels, with about a million calls, agreed with a new model in Python that follows every attempt. That covered every question and the refusals of events and questions. The feeds had ties, repeated steps, late events, no allowance and the longest one, the first and last Moments, and empty, look-alike and non-ASCII names and segments.
- **Local days.** README.md's advice gave the right counts for a year in Paris, Havana and Lord Howe, and for Samoa in 2011 after `dedup()`.
- **Size.** With a million keys, a year's days took two to three reports' time, whether all, some or none finished, all were tied, or the keys were texts, tuples or multiples of 2^32. Ten million keys, a segment for each key, 1,000 steps and a development build were fine too. 10,000 names of cancels slowed a million events to 6 s, which no real plan should meet.
- **Using it.** Programs with a claim were released for Bool, optional, array and empty record keys. One that makes every call was released under `must not panic`. Feeding a copy of a constant funnel left the constant alone.
- **The proofs.** Each thing that README.md calls proved was read against its claims, and none says more than they do. Eight slips in a scratch copy, mostly in helpers that the claims share with the code, each failed `stet prove`.

## 2027-01-07, a second review, of acf2137
No wrong count, lost key or panic was found. There are two bugs, and each stops the release of a correct program with Int or Text keys. README.md says that a user's release only fails in this way for `()` and a variant with one empty case. The package's own `stet prove --thorough` and test/user.sh pass in spite of both.

### Bug 1: a function that has a claim and calls `by_beginnings` can't be released
Add the package to a new project, and run `stet release` on this:
```stet
import acme/funnel { Funnel }

fn part_count(orders: Funnel<Int>, now: Moment) -> Int {
  claim if succeeds { result >= 0 }

  orders.by_beginnings(now, [now]).size
}

fn main() {
  var orders = Funnel<Int>.new(["cart", "payment"], 1h)
  orders.record(1, "cart", Moment.epoch())
  Console.print("{part_count(orders, Moment.epoch())}")
}
```
- **Right answer:** it's released, and prints 1, as a plain build does. The claim is true of any list, and README.md says that the proofs are checked for an Int key.
- **What it did:** `release: FAILED: the claim at deps/acme.funnel/members.stet:80 isn't proved.` `stet prove` fails there too.
- **How far it goes:** it failed for all eleven types of key that were tried. With an Int key, it failed for every claim that was tried on the calling function, even `never panics` and one that ignores the answer. It's released with `by_period` in its place, or if the only claim is on a function that doesn't make the call.

### Bug 2: a claim about `by_segment`'s parts can't be released
Do the same with this:
```stet
import acme/funnel { Funnel, SegmentReport }

fn segments(orders: Funnel<Int>, now: Moment) -> List<SegmentReport> {
  claim if succeeds { every part in result { part.report.steps.size > 0 } }

  orders.by_segment(now)
}

fn main() {
  var orders = Funnel<Int>.new(["cart", "payment"], 1h)
  orders.record(1, "cart", Moment.epoch())
  Console.print("{segments(orders, Moment.epoch()).size}")
}
```
- **Right answer:** it's released, and prints 1. README.md calls it proved that each part has the declared steps, and the same claim about `by_period` is released.
- **What it did:** `release: FAILED: the claim at deps/acme.funnel/members.stet:119 isn't proved.`
- **How far it goes:** it fails with a Text key too, and for a claim that the segments are in order or that no step's count exceeds the one before it. A claim that only says when the call is refused is released.

This may belong with those two. Under `must not panic`, a `main` that declares two steps and reads `part.report.steps[1]`, as README.md's months example does, is released for `by_period`'s parts. For those of `by_beginnings` or `by_segment`, it's rejected as an unproved index.

### Known gaps, for the owner to decide
These are besides the six above, and each was seen.
1. **Several feeders get each other's events refused.** Four cores each read the clock and then recorded a cart in one locked funnel, and 6% of a million carts were refused as out of order. That follows from the settled rule of one time order, but README.md doesn't tell a server to read the clock while it holds the lock.
2. **A funnel in `shared_state` is copied for every event.** That's where Stet's guide tells a server to keep its state. 5,000 carts took 0.3 s, and 20,000 took 7 s, with a warning from that library. Behind a `locked port`, a million took half a second.
3. **The 160 MB for a million keys doesn't cover breakdowns or lists.** On test/crowded's feed, with a longer allowance, the peak was 139 MB after reports, and 172 MB after breakdowns by day, hour and segment. A list copies the segment for each key, so with ten segments of 2 KB it took 2.3 GB.

### What was tried
All of it was through callers in separate projects, which aren't committed.
- **Other hosts.** One caller was built as a program, and as libraries for JavaScript, Wasm and Python. On 250,000 calls, all four agreed with a new model that follows every attempt. The calls included every question, copies of a funnel that were then fed apart, times around 2^53 microseconds and at both ends, and segments that UTF-16 would sort differently.
- **A user's own claims.** Claims that rely on `report`, `standing`, `list`, `by_period` and the finish times were released. So were programs with a claim and a key that's a Uuid, a Moment, a Decimal, a Char, an i128, a Frozen, a list of texts, or a refined or distinct type, once the function with the claim left out `by_beginnings`.
- **Long and shared use.** Four cores fed a million tied carts to one funnel, and none was lost. A Map of 10,000 funnels counted a million keys rightly. A thousand rounds of reports, breakdowns and lists on 100,000 keys stayed at 27 MB. `percentile` panics at -1 and 101, as README.md says.

### Since then
Both bugs are fixed, along with the unproved index. README.md now covers the three gaps. The owner has also settled the first review's gap 1, which is rule 19 in NOTES.md.
