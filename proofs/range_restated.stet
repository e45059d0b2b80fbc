// Shows that a table with bars meets some wants just when its actions meet the restated ones.

part of range

// Each key accepts just the actions whose outcomes it accepted before.
spec fn is_restated<V: Owned + Copy + Equal>(
  wants: Table<Want<V>>,
  restated: Table<Want<Action<V>>>,
) -> Bool {
  every key: Int {
    restated.outcome(key) is some(want) and every action: Action<V>? {
      want.accepts(action) == is_acceptable(wants.outcome(key), outcome_of(action))
    }
  }
}

proof fn meets_restated<V: Owned + Copy + Equal>(
  wants: Table<Want<V>>,
  restated: Table<Want<Action<V>>>,
  table: BarTable<V>,
) {
  require is_restated(wants, restated)
  claim table.meets(wants) == meets(restated, table.actions)
}

// The prover finds this by itself for Int values, but not for an importer's Texts.
proof fn restated_can_be_met<V: Owned + Copy + Equal>(
  wants: Table<Want<V>>,
  restated: Table<Want<Action<V>>>,
) {
  require can_be_met(wants), is_restated(wants, restated)
  claim can_be_met(restated)

  // Whichever outcome a key accepted, it still accepts no match or the same value.
  prove every key: Int { has_an_outcome(restated.outcome(key)) } by {
    want = restated.outcome(key) else :anything
    prove has_an_outcome(wants.outcome(key))
    prove want.accepts(none) == is_acceptable(wants.outcome(key), none)
    prove every value: V {
      want.accepts(Action<V>.gives(value)) == is_acceptable(wants.outcome(key), value)
    }
  }
}
