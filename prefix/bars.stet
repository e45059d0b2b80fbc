// Prefix tables in which a rule may be a bar, which leaves the keys that it decides with no match.

part of prefix

// This is a type of its own, so that code which knows nothing of bars is never handed one.
pub type BarTable<V: Owned> { internal actions: Table<Action<V>> }

// As `Table.new`. A prefix with both a bar and a value is refused as `:two_values`.
pub fn BarTable.new<V: Owned + Equal>(
  take space: KeySpace,
  take rules: List<Rule<Action<V>>>,
) -> BarTable<V> fails BadRule {
  claim if succeeds {
    result.space() == old space and identical(result.rules(), old rules)
  }

  claim succeeds == every i, a in old rules {
    (old space).has_prefix(a.prefix)
      and every j, b in old rules { i == j or a.prefix != b.prefix or a.value == b.value }
  }

  BarTable { actions: Table.new(space, rules) }
}

// Returns the same rules as a BarTable, to be compared with one or shrunk with bars.
pub fn BarTable.of<V: Owned + Copy>(table: Table<V>) -> BarTable<V> {
  claim result.space() == table.space()
  claim every key: Text { identical(result.outcome(key), table.outcome(key)) }
  claim identical(result.values(), table.values().map(value => Action<V>.gives(value)))

  BarTable { actions: table.map_values(value => Action<V>.gives(value)) }
}

pub fn BarTable.rules(self) -> read List<Rule<Action<V>>> { @actions.rules }

pub fn BarTable.space(self) -> read KeySpace { @actions.space() }

// The position of the rule with the longest prefix that covers a key, bar or not.
pub spec fn BarTable.decider(self, key: [u8]) -> Int? { @actions.decider(key) }

// The value that the rules give a key, unless a bar decides it or nothing does.
pub spec fn BarTable.outcome(self, key: [u8]) -> V? {
  if @actions.outcome(key) is some(:gives(value)) { some(value) } else { none }
}

// Returns the value of the longest prefix that covers a key, or none if that's a bar.
pub fn BarTable.lookup<V: Owned + Copy>(self, key: Str) -> V? {
  claim identical(result, @outcome(key))

  outcome_of(@actions.lookup(key))
}

// Adds up what the rules cost, with each bar at `bar_cost`.
pub fn BarTable.cost(self, bar_cost: Cost, cost: fn(V) -> Cost = one_each) -> Int {
  claim result == fewest.total_cost(@values(), bar_cost, cost)

  @actions.cost(action => action.cost(bar_cost, cost))
}

pub spec fn BarTable.values(self) -> [Action<V>] { @actions.values() }

// Returns the positions of the rules that decide no key. A bar that decides one is used, even if
// the key would have no match without it.
pub fn BarTable.unused_rules(self) -> List<Int> {
  claim every at: Int {
    result.has(at) == (0 <= at < @rules().size and not @decides_a_key(at))
  }

  @actions.unused_rules()
}

pub spec fn BarTable.decides_a_key(self, at: Int) -> Bool { @actions.decides_a_key(at) }
