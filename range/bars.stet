// Range tables in which a rule may be a bar, which leaves the keys that it decides with no match.

part of range

// This is a type of its own, so that code which knows nothing of bars is never handed one.
pub type BarTable<V: Owned> { internal actions: Table<Action<V>> }

pub fn BarTable.new(take rules: List<Rule<Action<V>>>) -> BarTable<V> fails Backwards {
  claim fails == (old rules).any(rule => rule.low > rule.high)
  claim if succeeds { identical(result.rules(), old rules) }

  BarTable { actions: Table.new(rules) }
}

// Returns the same rules as a BarTable, to be compared with one or shrunk with bars.
pub fn BarTable.of<V: Owned + Copy>(table: Table<V>) -> BarTable<V> {
  claim every key: Int { identical(result.outcome(key), table.outcome(key)) }
  claim identical(result.values(), table.values().map(value => Action<V>.gives(value)))

  BarTable { actions: table.map_values(value => Action<V>.gives(value)) }
}

pub fn BarTable.rules(self) -> read List<Rule<Action<V>>> { @actions.rules }

// The position of the first rule that covers a key, bar or not.
pub spec fn BarTable.decider(self, key: Int) -> Int? { @actions.decider(key) }

// The value that the rules give a key, unless a bar decides it or nothing does.
pub spec fn BarTable.outcome(self, key: Int) -> V? {
  if @actions.outcome(key) is some(:gives(value)) { some(value) } else { none }
}

// Returns the value of the first rule that covers a key, or none if that's a bar.
pub fn BarTable.lookup<V: Owned + Copy>(self, key: Int) -> V? {
  claim identical(result, @outcome(key))

  outcome_of(@actions.lookup(key))
}

// Returns the same table without exceptions or bars: the longest runs of keys that have one value,
// lowest first.
pub fn BarTable.runs<V: Owned + Copy + Equal>(self) -> List<Rule<V>> {
  claim every run in result {
    run.low <= run.high and every key: Int {
      if run.low <= key <= run.high { @outcome(key) == run.value }
    }
  }

  claim every key: Int {
    @outcome(key) is none or any run in result { run.low <= key <= run.high }
  }

  claim every at in 1..result.size {
    result[at - 1].high < result[at].low
      and (result[at - 1].high + 1 < result[at].low or result[at - 1].value != result[at].value)
  }

  @flattened().runs()
}

// Returns a table with the same outcomes and no bars, which has a rule for each span with a value.
internal fn BarTable.flattened<V: Owned + Copy>(self) -> Table<V> {
  claim every key: Int { identical(result.outcome(key), @outcome(key)) }

  var rules = List<Rule<V>>()
  for at, span in @actions.spans {
    invariant every rule in rules {
      rule.low <= rule.high and every key: Int {
        if rule.low <= key <= rule.high { identical(@outcome(key), some(rule.value)) }
      }
    }

    invariant every key: Int {
      if at > 0 and key <= @actions.spans[at - 1].high and @outcome(key) is not none {
        any rule in rules { rule.low <= key <= rule.high }
      }
    }

    if @actions.value_in(at) is some(:gives(value)) {
      rules.push(Rule { low: span.low, high: span.high, value })
    }
  }

  Table.new(rules) catch _ { panic("a span never ends before it starts") }
}

// Adds up what the rules cost, with each bar at `bar_cost`.
pub fn BarTable.cost(self, bar_cost: Cost, cost: fn(V) -> Cost = one_each) -> Int {
  claim result == fewest.total_cost(@values(), bar_cost, cost)

  @actions.cost(action => action.cost(bar_cost, cost))
}

pub spec fn BarTable.values(self) -> [Action<V>] { @actions.values() }

// Returns the positions of the rules that decide no key. A bar that decides one is used, even if
// the key would have no match without it.
pub fn BarTable.unused_rules(self) -> List<Int> {
  claim every at: Int {
    result.has(at) == (0 <= at < @rules().size and not @decides_a_key(at))
  }

  @actions.unused_rules()
}

pub spec fn BarTable.decides_a_key(self, at: Int) -> Bool { @actions.decides_a_key(at) }
