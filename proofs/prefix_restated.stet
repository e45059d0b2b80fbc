// Shows that a table with bars meets some wants just when its actions meet the restated ones.

part of prefix

// Each key accepts just the actions whose outcomes it accepted before.
spec fn is_restated<V: Owned + Copy + Equal>(
  wants: Table<Want<V>>,
  restated: Table<Want<Action<V>>>,
) -> Bool {
  restated.space() == wants.space() and every key: Text {
    if wants.space().has_key(key) {
      restated.outcome(key) is some(want) and every action: Action<V>? {
        want.accepts(action) == is_acceptable(wants.outcome(key), outcome_of(action))
      }
    }
  }
}

proof fn meets_restated<V: Owned + Copy + Equal>(
  wants: Table<Want<V>>,
  restated: Table<Want<Action<V>>>,
  table: BarTable<V>,
) {
  require is_restated(wants, restated)
  claim table.meets(wants) == meets(restated, table.actions)
}

proof fn bars_fill_holes<V: Owned + Copy + Equal>(
  wants: Table<Want<V>>,
  restated: Table<Want<Action<V>>>,
) {
  require can_be_met_with_bars(wants), is_restated(wants, restated)
  claim can_be_met(restated)

  prove every key: Text {
    if wants.space().has_key(key) {
      restated.outcome(key) is some(want) and want.accepts_some_value()
    }
  } by {
    want = restated.outcome(key) else :anything

    // Naming the outcome that the key accepts spares importers a search that fails for bytes.
    if wants.outcome(key) is some(:exactly(value) | :one_of([value, ..])) {
      prove is_acceptable(wants.outcome(key), value)
      prove want.accepts(Action<V>.gives(value))
    } else {
      prove is_acceptable(wants.outcome(key), none)
      prove want.accepts(Action<V>.bar)
    }
  }
}
