// Finds the keys on which a prefix table differs from another, or from what's wanted.

part of prefix

// The keys that `prefix` covers, apart from those that one of `exceptions` does, all resolve to
// `left` in one table and to `right` in the other. `example` is one of them.
pub data Difference<L: Owned, R: Owned> {
  prefix: Text,
  exceptions: List<Text>,
  example: Text,
  left: L?,
  right: R?,
}

// Two tables have different key spaces, so the same prefix doesn't mean the same keys in both.
pub data DifferentKeys {}

DifferentKeys is Shown {
  fn text(self) -> Text { "the two tables have different key spaces" }
}

// Returns the regions of keys that two tables resolve differently, in order of their prefixes.
pub fn compare<V: Owned + Copy + Equal>(left: Table<V>, right: Table<V>) -> List<Difference<V, V>>
    fails DifferentKeys {
  claim fails == (left.space() != right.space())
  claim if succeeds { are_accurate(result, left, right) }
  claim if succeeds {
    every key: Text {
      includes(left.space(), result, key) == (left.outcome(key) != right.outcome(key))
    }
  }

  if left.space() != right.space() { fail DifferentKeys {} }
  differences(left, right, (a, b) => a == b)
}

// As `compare`. A barred key doesn't differ from one that no rule covers.
pub fn compare_with_bars<V: Owned + Copy + Equal>(
  left: BarTable<V>,
  right: BarTable<V>,
) -> List<Difference<V, V>> fails DifferentKeys {
  claim fails == (left.space() != right.space())
  claim if succeeds {
    every each in result {
      each.has(left.space(), each.example) and every key: Text {
        if each.has(left.space(), key) {
          each.left == left.outcome(key) and each.right == right.outcome(key)
        }
      }
    }
  }

  claim if succeeds {
    every key: Text {
      includes(left.space(), result, key) == (left.outcome(key) != right.outcome(key))
    }
  }

  if left.space() != right.space() { fail DifferentKeys {} }
  differences(left.actions, right.actions, (a, b) => outcome_of(a) == outcome_of(b))
    .map(each => with_outcomes(each, outcome_of(each.left), outcome_of(each.right)))
}

// Returns the regions of keys to which a table doesn't give what's wanted, in order of their
// prefixes.
pub fn violations<V: Owned + Copy + Equal>(
  wants: Table<Want<V>>,
  table: Table<V>,
) -> List<Difference<Want<V>, V>> fails DifferentKeys {
  claim fails == (wants.space() != table.space())
  claim if succeeds { are_accurate(result, wants, table) }
  claim if succeeds {
    every key: Text {
      includes(wants.space(), result, key)
        == not is_acceptable(wants.outcome(key), table.outcome(key))
    }
  }

  if wants.space() != table.space() { fail DifferentKeys {} }
  differences(wants, table, is_acceptable)
}

// As `violations`. A barred key has no match.
pub fn violations_with_bars<V: Owned + Copy + Equal>(
  wants: Table<Want<V>>,
  table: BarTable<V>,
) -> List<Difference<Want<V>, V>> fails DifferentKeys {
  claim fails == (wants.space() != table.space())
  claim if succeeds {
    every each in result {
      each.has(wants.space(), each.example) and every key: Text {
        if each.has(wants.space(), key) {
          each.left == wants.outcome(key) and each.right == table.outcome(key)
        }
      }
    }
  }

  claim if succeeds {
    every key: Text {
      includes(wants.space(), result, key)
        == not is_acceptable(wants.outcome(key), table.outcome(key))
    }
  }

  if wants.space() != table.space() { fail DifferentKeys {} }
  differences(wants, table.actions, fewest.is_acceptable_action)
    .map(each => with_outcomes(each, each.left, outcome_of(each.right)))
}

fn with_outcomes<A: Owned, B: Owned, L: Owned, R: Owned>(
  region: Difference<L, R>,
  take left: A?,
  take right: B?,
) -> Difference<A, B> {
  Difference {
    prefix: region.prefix,
    exceptions: region.exceptions,
    example: region.example,
    left,
    right,
  }
}

pub spec fn Difference.has(self, space: KeySpace, key: Text) -> Bool {
  space.has_key(key) and space.covers_except(@prefix, @exceptions, key)
}

pub spec fn includes<L: Owned, R: Owned>(
  space: KeySpace,
  found: [Difference<L, R>],
  key: Text,
) -> Bool {
  any each in found { each.has(space, key) }
}

// Each difference says what the two tables really give all of its keys.
pub spec fn are_accurate<L: Owned + Equal, R: Owned + Equal>(
  found: [Difference<L, R>],
  left: Table<L>,
  right: Table<R>,
) -> Bool {
  every each in found {
    each.has(left.space(), each.example) and every key: Text {
      if each.has(left.space(), key) {
        each.left == left.outcome(key) and each.right == right.outcome(key)
      }
    }
  }
}

fn differences<L: Owned + Copy + Equal, R: Owned + Copy + Equal>(
  left: Table<L>,
  right: Table<R>,
  agree: pure fn(L?, R?) -> Bool,
) -> List<Difference<L, R>> {
  proved require left.space() == right.space() and agree(none, none)
  claim are_accurate(result, left, right)
  claim every key: Text {
    includes(left.space(), result, key) == not agree(left.outcome(key), right.outcome(key))
  }

  overlay = Overlay.new(left.index, right.index)
  exceptions = overlay.both.exceptions()
  var found = List<Difference<L, R>>()
  for at, prefix in overlay.both.prefixes {
    invariant are_accurate(found, left, right)
    invariant every each in found { not agree(each.left, each.right) }
    invariant every key: Text {
      if overlay.both.winner(key) is some(winner)
          and winner < at
          and not agree(left.outcome(key), right.outcome(key)) {
        includes(left.space(), found, key)
      }
    }

    region = overlay.region(at) else continue
    (in_left, in_right) = (left.value_of(region.left), right.value_of(region.right))
    if not agree(in_left, in_right) {
      found.push(Difference {
        prefix,
        exceptions: exceptions[at].sorted(),
        example: take region.example,
        left: in_left,
        right: in_right,
      })
    }
  }

  found.sort_by(each => each.prefix[..])
  found
}

// Whether a table suits the wants for every key, and each of its rules decides one. One pass over
// the regions tells both, which is quicker than `differences` and then `unused_rules`.
fn is_right_and_all_used<W: Owned + Copy, V: Owned + Copy>(
  wants: Table<W>,
  table: Table<V>,
  suits: pure fn(W?, V?) -> Bool,
) -> Bool {
  proved require wants.space() == table.space() and suits(none, none)
  claim result
    == ((every key: Text { suits(wants.outcome(key), table.outcome(key)) })
      and every at in 0..table.rules.size { table.decides_a_key(at) })

  overlay = Overlay.new(wants.index, table.index)
  var is_used = List.filled(table.rules.size, false)
  for at in 0..overlay.both.prefixes.size {
    invariant every rule in 0..table.rules.size {
      if is_used[rule] { table.decides_a_key(rule) }
    }

    invariant every key: Text {
      if wants.space().has_key(key) and overlay.both.winner(key) is some(winner) and winner < at {
        suits(wants.outcome(key), table.outcome(key))
          and if table.decider(key) is some(rule) { is_used[rule] }
      }
    }

    region = overlay.region(at) else continue
    if not suits(wants.value_of(region.left), table.value_of(region.right)) { return false }
    if region.right is some(rule) { is_used[rule] = true }
  }

  not is_used.has(false)
}
