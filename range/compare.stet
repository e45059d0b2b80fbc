// Finds the keys on which a range table differs from another, or from what's wanted.

part of range

// The keys from `low` to `high` all resolve to `left` in one table, and to `right` in the other.
pub data Difference<L: Owned, R: Owned> { low: Int, high: Int, left: L?, right: R? }

// Returns the ranges of keys that two tables resolve differently, lowest first. Each is as long as
// it can be.
pub fn compare<V: Owned + Copy + Equal>(left: Table<V>, right: Table<V>) -> List<Difference<V, V>> {
  claim are_accurate(result, left, right)
  claim every key: Int {
    includes(result, key) == (left.outcome(key) != right.outcome(key))
  }

  differences(left, right, (a, b) => a == b)
}

// As `compare`. A barred key doesn't differ from one that no rule covers.
pub fn compare_with_bars<V: Owned + Copy + Equal>(
  left: BarTable<V>,
  right: BarTable<V>,
) -> List<Difference<V, V>> {
  claim every each in result {
    each.low <= each.high and every key: Int {
      if each.low <= key <= each.high {
        each.left == left.outcome(key) and each.right == right.outcome(key)
      }
    }
  }

  claim every key: Int {
    includes(result, key) == (left.outcome(key) != right.outcome(key))
  }

  compare(left.flattened(), right.flattened())
}

// Returns the ranges of keys to which a table doesn't give what's wanted, lowest first. Wants that
// clash are refused.
pub fn violations<V: Owned + Copy + Equal>(
  wants: Table<Want<V>>,
  table: Table<V>,
) -> List<Difference<Want<V>, V>> fails Clash {
  claim fails == has_clash(wants.rules)
  claim if fails Clash(clash) { clash.is_in(wants.rules) }
  claim if succeeds { are_accurate(result, wants, table) }
  claim if succeeds {
    every key: Int {
      includes(result, key) == not is_acceptable(wants.outcome(key), table.outcome(key))
    }
  }

  claim if succeeds {
    every key: Int { includes(result, key) or honors(wants, table, key) }
  }

  check_wants(wants)
  differences(wants, table, is_acceptable)
}

// As `violations`. A barred key has no match.
pub fn violations_with_bars<V: Owned + Copy + Equal>(
  wants: Table<Want<V>>,
  table: BarTable<V>,
) -> List<Difference<Want<V>, V>> fails Clash {
  claim fails == has_clash(wants.rules)
  claim if fails Clash(clash) { clash.is_in(wants.rules) }
  claim if succeeds {
    every each in result {
      each.low <= each.high and every key: Int {
        if each.low <= key <= each.high {
          each.left == wants.outcome(key) and each.right == table.outcome(key)
        }
      }
    }
  }

  claim if succeeds {
    every key: Int {
      includes(result, key) == not is_acceptable(wants.outcome(key), table.outcome(key))
    }
  }

  claim if succeeds {
    every key: Int {
      includes(result, key) or is_honored(wants, key, table.outcome(key))
    }
  }

  violations(wants, table.flattened())
}

pub spec fn includes<L: Owned, R: Owned>(found: [Difference<L, R>], key: Int) -> Bool {
  any each in found { each.low <= key <= each.high }
}

// Each difference says what the two tables really give all of its keys.
pub spec fn are_accurate<L: Owned + Equal, R: Owned + Equal>(
  found: [Difference<L, R>],
  left: Table<L>,
  right: Table<R>,
) -> Bool {
  every each in found {
    each.low <= each.high and every key: Int {
      if each.low <= key <= each.high {
        each.left == left.outcome(key) and each.right == right.outcome(key)
      }
    }
  }
}

fn differences<L: Owned + Copy + Equal, R: Owned + Copy + Equal>(
  left: Table<L>,
  right: Table<R>,
  agree: pure fn(L?, R?) -> Bool,
) -> List<Difference<L, R>> {
  claim are_accurate(result, left, right)
  claim every key: Int {
    includes(result, key) == not agree(left.outcome(key), right.outcome(key))
  }

  var found = List<Difference<L, R>>()
  overlaps = spans.overlay(left.spans, right.spans)
  for done, span in overlaps {
    invariant are_accurate(found, left, right)
    invariant every key: Int {
      includes(found, key)
        == (done > 0
          and key <= overlaps[done - 1].high
          and not agree(left.outcome(key), right.outcome(key)))
    }

    next = Difference<L, R> {
      low: span.low,
      high: span.high,
      left: left.value_in(span.label.0),
      right: right.value_in(span.label.1),
    }

    if not agree(next.left, next.right) { push_or_join(edit found, next) }
  }

  found
}

// Adds a difference, or lengthens the last one if the new one just carries it on.
fn push_or_join<L: Owned + Equal, R: Owned + Equal>(
  edit found: List<Difference<L, R>>,
  take next: Difference<L, R>,
) {
  if edit found.last() is some(last)
      and last.high < next.low
      and last.high + 1 == next.low
      and last.left == next.left
      and last.right == next.right {
    last.high = next.high
  } else {
    found.push(next)
  }
}

// Whether a table suits the wants for every key, and each of its rules decides one. It goes by the
// first range that has each key, since `shrink` makes wants of rules that may clash.
fn is_right_and_all_used<W: Owned + Copy + Equal, V: Owned + Copy + Equal>(
  wants: Table<W>,
  table: Table<V>,
  suits: pure fn(W?, V?) -> Bool,
) -> Bool {
  claim result
    == ((every key: Int { suits(wants.outcome(key), table.outcome(key)) })
      and every at in 0..table.rules.size { table.decides_a_key(at) })

  if differences(wants, table, suits).first() is some(wrong) {
    // A table that's listed as wrong for some keys is wrong for the lowest of them.
    prove not suits(wants.outcome(wrong.low), table.outcome(wrong.low))
    return false
  }

  not table.which_are_used().has(false)
}
