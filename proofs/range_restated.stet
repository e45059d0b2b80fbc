// Shows that a table with bars meets some wants just when its actions meet the restated ones.

part of range

// Each key accepts just the actions whose outcomes it accepted before.
spec fn is_restated<V: Owned + Copy + Equal>(
  wants: Table<Want<V>>,
  restated: Table<Want<Action<V>>>,
) -> Bool {
  every key: Int {
    restated.outcome(key) is some(want) and every action: Action<V>? {
      want.accepts(action) == is_acceptable(wants.outcome(key), outcome_of(action))
    }
  }
}

proof fn meets_restated<V: Owned + Copy + Equal>(
  wants: Table<Want<V>>,
  restated: Table<Want<Action<V>>>,
  table: BarTable<V>,
) {
  require is_restated(wants, restated)
  claim table.meets(wants) == meets(restated, table.actions)
}
