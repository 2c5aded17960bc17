// What a part of a breakdown counts, in terms of a list. That's how a user's claim can speak of the
// keys, since it can't name the funnel's own. Only claims use this.

import ./breakdown { Labeled, group_of }
import ./figures
import ./funnel { ListedKey }
import ./progress { Standing }
import ./report { Report }

// Whether the report's counts and finish times are those of just the listed keys that are in it.
pub spec fn counts_exactly<K: Key + Copy + Owned>(
  counted: Report,
  listed: [ListedKey<K>],
  is_in: fn(ListedKey<K>) -> Bool,
) -> Bool {
  counted.steps.first() is some(first)
    and first.reached == listed.count(is_in)
    and (every step, count in counted.steps {
      count.reached == listed.count(key => is_in(key) and key.standing.reached > step)
        and count.pending == listed.count(
          key => is_in(key)
            and key.standing.reached == step + 1
            and key.standing.state is :pending(_)
        )
        and count.expired == listed.count(
          key => is_in(key) and key.standing.reached == step + 1 and key.standing.state is :expired
        )
        and count.canceled == listed.count(
          key => is_in(key) and key.standing.reached == step + 1 and key.standing.state is :canceled
        )
    })
    and every took: Duration {
      counted.finishers_in(took)
        == listed.count(key => is_in(key) and key.standing.state == :finished(took))
    }
}

// Whether `listed` has the same keys as `keys`, and `is_in` picks those with this label.
spec fn lists_group<K: Key + Copy + Owned, Label: Key + Copy + Owned>(
  keys: [Labeled<Label>],
  label: Label,
  listed: [ListedKey<K>],
  is_in: fn(ListedKey<K>) -> Bool,
) -> Bool {
  listed.size == keys.size and every i, key in keys {
    key.standing == listed[i].standing and (key.label == label) == is_in(listed[i])
  }
}

pub proof fn counts_its_group<K: Key + Copy + Owned, Label: Key + Copy + Owned>(
  counted: Report,
  steps: [Text],
  keys: [Labeled<Label>],
  label: Label,
  listed: [ListedKey<K>],
  is_in: fn(ListedKey<K>) -> Bool,
) {
  require steps.size > 0 and counted.is_report_of(steps, group_of(keys, label))
  require lists_group(keys, label, listed, is_in) and every key in keys { key.standing.reached > 0 }

  claim counts_exactly(counted, listed, is_in)

  same_count(keys, label, listed, is_in, key => key.reached > 0)

  prove every step, count in counted.steps {
    count.reached == listed.count(key => is_in(key) and key.standing.reached > step)
  } by {
    same_count(keys, label, listed, is_in, key => key.reached > step)
  }

  prove every step, count in counted.steps {
    count.pending == listed.count(
      key => is_in(key) and key.standing.reached == step + 1 and key.standing.state is :pending(_)
    )
  } by {
    same_count(
      keys,
      label,
      listed,
      is_in,
      key => key.reached == step + 1 and key.state is :pending(_),
    )
  }

  prove every step, count in counted.steps {
    count.expired == listed.count(
      key => is_in(key) and key.standing.reached == step + 1 and key.standing.state is :expired
    )
  } by {
    same_count(keys, label, listed, is_in, key => key.reached == step + 1 and key.state is :expired)
  }

  prove every step, count in counted.steps {
    count.canceled == listed.count(
      key => is_in(key) and key.standing.reached == step + 1 and key.standing.state is :canceled
    )
  } by {
    same_count(
      keys,
      label,
      listed,
      is_in,
      key => key.reached == step + 1 and key.state is :canceled,
    )
  }

  prove every took: Duration {
    counted.finishers_in(took)
      == listed.count(key => is_in(key) and key.standing.state == :finished(took))
  } by {
    figures.counts_its_keys(:finishers(took), counted, steps, group_of(keys, label))
    same_count(keys, label, listed, is_in, key => key.state == :finished(took))
  }
}

proof fn same_count<K: Key + Copy + Owned, Label: Key + Copy + Owned>(
  keys: [Labeled<Label>],
  label: Label,
  listed: [ListedKey<K>],
  is_in: fn(ListedKey<K>) -> Bool,
  passes: fn(Standing) -> Bool,
) {
  require lists_group(keys, label, listed, is_in)

  claim group_of(keys, label).count(passes)
    == listed.count(key => is_in(key) and passes(key.standing))

  if keys.size > 0 {
    same_count(keys[..keys.size - 1], label, listed[..keys.size - 1], is_in, passes)
  }
}
