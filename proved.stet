// This file is only here for its proofs, and the package's users can't import it.
//
// A generic function is proved just for the types that it's called with, and a user whose claims
// rely on it proves it again for theirs. These calls make sure that the common keys get through.

import ./funnel { Funnel }

pub data Visit { site: Text, visitor: u64 }

pub fn with_number(key: Int, event: Str, at: Moment) { make_each_call(key, event, at) }
pub fn with_text(key: Text, event: Str, at: Moment) { make_each_call(key, event, at) }
pub fn with_bytes(key: List<u8>, event: Str, at: Moment) { make_each_call(key, event, at) }
pub fn with_tuple(key: (Text, Int), event: Str, at: Moment) { make_each_call(key, event, at) }
pub fn with_record(key: Visit, event: Str, at: Moment) { make_each_call(key, event, at) }

fn make_each_call<K: Key + Copy + Owned>(key: K, event: Str, at: Moment) {
  var orders = Funnel<K>.new(["cart", "payment"], 1h)
  orders.record(key, event, at)
  _ = orders.standing(key, at)
  _ = orders.report(at)
  _ = orders.by_period(at, 24h, at)
  _ = orders.by_beginnings(at, [at])
  _ = orders.by_segment(at)
  _ = orders.list(at)
}
