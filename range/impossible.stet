// Says when no range table can meet some wants.

part of range

// No table can meet the wants, because this key has to have one of no values.
pub data Impossible { key: Int }

Impossible is Shown {
  fn text(self) -> Text { "no outcome is acceptable for the key {@key}" }
}

// Refuses wants in which some key accepts no outcome at all.
fn check_outcomes<V: Owned + Copy + Equal>(wants: Table<Want<V>>) fails Impossible {
  claim succeeds == can_be_met(wants)
  claim if fails Impossible(e) {
    every outcome: V? { not is_acceptable(wants.outcome(e.key), outcome) }
  }

  for at, span in wants.spans {
    invariant every key: Int {
      if at > 0 and key <= wants.spans[at - 1].high { has_an_outcome(wants.outcome(key)) }
    }

    if wants.value_in(at) is some(:one_of([])) {
      prove not has_an_outcome(wants.outcome(span.low))
      fail Impossible { key: span.low }
    }
  }
}

// Each key can have a rule of its own, so it's enough that each accepts some outcome.
pub spec fn can_be_met<V: Owned + Equal>(wants: Table<Want<V>>) -> Bool {
  every key: Int { has_an_outcome(wants.outcome(key)) }
}

pub spec fn has_an_outcome<V: Owned + Equal>(want: Want<V>?) -> Bool {
  if want is some(given) { given.accepts(none) or given.accepts_some_value() }
}
