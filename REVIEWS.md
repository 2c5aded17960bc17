# Reviews

## 2027-01-07, of 9675ff9
No wrong count, lost key or panic was found. There's one small bug, in releasing a program that uses the package.

### Bug: a claim that isn't about the funnel stops a release, if the key has a single value
Add the package to a new project, and run `stet release` on this:
```stet
import acme/funnel { Funnel }

fn double(n: u8) -> Int {
  claim result >= 0
  Int(n) * 2
}

fn main() {
  var orders = Funnel<()>.new(["cart", "payment"], 1h)
  orders.record((), "cart", Moment.epoch())
  Console.print("{double(2)} {orders.report(Moment.epoch()).steps.size}")
}
```
- **Right answer:** it's released. README.md said that `()` works as a key unless a claim of yours relies on the package's, and this one doesn't.
- **What it did:** `release: FAILED: the claim at deps/acme.funnel/funnel.stet:65 isn't proved.` A variant with one empty case fails in the same way. It's released without the claim, or with an Int key.

README.md now says what happens, so the owner may prefer to leave it.

### Known gaps, for the owner to decide
README.md gives each of these, and each was seen. The steps are cart, payment and delivery, with 72 hours and the cancel refund.
1. **Keys from before the first beginning show up under a false date.** README.md's months example, without its selection, gets a first row for `0000-01` with 7 carts. The ticket lists no such part, and only its date marks it out. This is the open question in NOTES.md.
2. **One misdated step or cancel stops the feed for good.** After A's cart in 2027, a refund dated 2072 for a key that never started gets A's payment refused. The only reports left show A as expired.
3. **A past month's figures can change.** A carts and pays on 4 January, and expires. It starts again in late March and is delivered, and January now has a delivery. While that new attempt has only a cart, A is shown as pending at payment.
4. **The last listed period takes everything after it,** as the ticket asks. With January and February alone listed, the same example shows 32 carts for February, 4 of them from March.
5. **A misspelled step is dropped without a sign.** Cart, `Payment` and delivery leave the order expired at cart.
6. **A funnel only grows, and can't be saved.** Ten million Int keys took 1.2 GB, and a restart means feeding every event again.

The owner has already settled 2, 5 and 6 (96ac7fe).

### What was tried
All of it was through callers in separate projects, which aren't committed.
- **Answers.** 12,000 random funnels, with about a million calls, agreed with a new model in Python that follows every attempt. That covered every question and the refusals of events and questions. The feeds had ties, repeated steps, late events, no allowance and the longest one, the first and last Moments, and empty, look-alike and non-ASCII names and segments.
- **Local days.** README.md's advice gave the right counts for a year in Paris, Havana and Lord Howe, and for Samoa in 2011 after `dedup()`.
- **Size.** With a million keys, a year's days took two to three reports' time, whether all, some or none finished, all were tied, or the keys were texts, tuples or multiples of 2^32. Ten million keys, a segment for each key, 1,000 steps and a development build were fine too. 10,000 names of cancels slowed a million events to 6 s, which no real plan should meet.
- **Using it.** Programs with a claim were released for Bool, optional, array and empty record keys. One that makes every call was released under `must not panic`. Feeding a copy of a constant funnel left the constant alone.
- **The proofs.** Each thing that README.md calls proved was read against its claims, and none says more than they do. Eight slips in a scratch copy, mostly in helpers that the claims share with the code, each failed `stet prove`.
