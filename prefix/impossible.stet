// Says when no prefix table can meet some wants.

part of prefix

// Why no table of prefixes can meet some wants.
pub type Impossible =
  // This key has to have one of no values.
  | no_outcome(Text)
  // The first key must have a match and the second none, but any rule for the first covers both.
  | hole(Text, Text)

Impossible is Shown {
  fn text(self) -> Text {
    match self {
      :no_outcome(key) => "no outcome is acceptable for the key \"{key}\""
      :hole(outer, inner) =>
        "\"{inner}\" must have no match, but any rule for \"{outer}\" covers it"
    }
  }
}

// Whether a table gets wrong one of the keys that the failure names.
pub spec fn Impossible.rules_out<V: Owned + Equal>(
  self,
  wants: Table<Want<V>>,
  table: Table<V>,
) -> Bool {
  match self {
    :no_outcome(key) => not is_acceptable(wants.outcome(key), table.outcome(key))
    :hole(outer, inner) => not is_acceptable(wants.outcome(outer), table.outcome(outer))
      or not is_acceptable(wants.outcome(inner), table.outcome(inner))
  }
}

// Any rule that matches a key also matches the keys that it covers, so if the key must have a match
// they all have to accept some value. `plain_table_meets` shows that nothing else can be in the
// way.
pub spec fn can_be_met<V: Owned + Equal>(wants: Table<Want<V>>) -> Bool {
  every outer: Text {
    every inner: Text {
      if not is_acceptable(wants.outcome(outer), none)
          and wants.space().has_key(inner)
          and wants.space().is_cover_of(outer, inner) {
        wants.outcome(inner) is some(want) and want.accepts_some_value()
      }
    }
  }
}

// A bar can go under any rule, so it's enough that each key accepts some outcome.
pub spec fn can_be_met_with_bars<V: Owned + Equal>(wants: Table<Want<V>>) -> Bool {
  every key: Text {
    if wants.outcome(key) is some(want) { want.accepts(none) or want.accepts_some_value() }
  }
}

// Returns why the want at a position can't be met, if it can't.
fn obstacle<V: Owned + Copy + Equal>(wants: Table<Want<V>>, at: Int) -> Impossible? {
  proved require 0 <= at < wants.rules.size
  claim if result is none { is_clear(wants, at) } else { not can_be_met(wants) }
  claim if result is some(why) {
    every table: Table<V> {
      if table.space() == wants.space() { why.rules_out(wants, table) }
    }
  }

  claim if result is some(:no_outcome(key)) { wants.outcome(key) is some(:one_of([])) }

  want = wants.rules[at].value
  if want.accepts_some_value() { return none }
  key = try wants.index.own_key(at)
  if not want.accepts(none) { return :no_outcome(key) }

  // Around a code there's no trouble, since a shorter prefix isn't a key and so wants nothing.
  var inner = at
  while wants.index.parent(inner) is some(outer) {
    invariant 0 <= inner < wants.rules.size
      and wants.space().is_cover_of(wants.index.prefixes[inner], key)
    invariant every passed in wants.index.prefixes {
      if wants.space().is_cover_of(passed, key)
          and passed.size >= wants.index.prefixes[inner].size {
        is_acceptable(wants.outcome(passed), none)
      }
    }

    decreases wants.index.prefixes[inner].size

    prefix = wants.index.prefixes[outer]
    if not is_acceptable(wants.lookup(prefix), none) { return :hole(prefix, key) }
    inner = outer
  }

  none
}
