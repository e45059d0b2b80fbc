// Range tables in which a rule may be a bar, which leaves the keys that it decides with no match.

part of range

// This is a type of its own, so that code which knows nothing of bars is never handed one.
pub type BarTable<V: Owned> { internal actions: Table<Action<V>> }

pub fn BarTable.new(take rules: List<Rule<Action<V>>>) -> BarTable<V> fails Backwards {
  claim fails == (old rules).any(rule => rule.low > rule.high)
  claim if succeeds { identical(result.rules(), old rules) }

  BarTable { actions: Table.new(rules) }
}

// Returns the same rules as a BarTable, to be compared with one or shrunk with bars.
pub fn BarTable.of<V: Owned + Copy>(table: Table<V>) -> BarTable<V> {
  claim every key: Int { identical(result.outcome(key), table.outcome(key)) }
  claim identical(result.values(), table.values().map(value => Action<V>.gives(value)))

  BarTable { actions: table.map_values(value => Action<V>.gives(value)) }
}

pub fn BarTable.rules(self) -> read List<Rule<Action<V>>> { @actions.rules }

// The position of the first rule that covers a key, bar or not.
pub spec fn BarTable.decider(self, key: Int) -> Int? { @actions.decider(key) }

// The value that the rules give a key, unless a bar decides it or nothing does.
pub spec fn BarTable.outcome(self, key: Int) -> V? {
  if @actions.outcome(key) is some(:gives(value)) { some(value) } else { none }
}

// Returns the value of the first rule that covers a key, or none if that's a bar.
pub fn BarTable.lookup<V: Owned + Copy>(self, key: Int) -> V? {
  claim identical(result, @outcome(key))

  outcome_of(@actions.lookup(key))
}

// Returns the same table without exceptions or bars: the longest runs of keys that have one value,
// lowest first.
pub fn BarTable.runs<V: Owned + Copy + Equal>(self) -> List<Rule<V>> {
  claim every run in result {
    run.low <= run.high and every key: Int {
      if run.low <= key <= run.high { @outcome(key) == run.value }
    }
  }

  claim every key: Int {
    @outcome(key) is none or any run in result { run.low <= key <= run.high }
  }

  claim every at in 1..result.size {
    result[at - 1].high < result[at].low
      and (result[at - 1].high + 1 < result[at].low or result[at - 1].value != result[at].value)
  }

  @flattened().runs()
}

// Returns a table with the same outcomes and no bars, which has a rule for each span with a value.
internal fn BarTable.flattened<V: Owned + Copy>(self) -> Table<V> {
  claim every key: Int { identical(result.outcome(key), @outcome(key)) }

  var rules = List<Rule<V>>()
  for at, span in @actions.spans {
    invariant every rule in rules {
      rule.low <= rule.high and every key: Int {
        if rule.low <= key <= rule.high { identical(@outcome(key), some(rule.value)) }
      }
    }

    invariant every key: Int {
      if at > 0 and key <= @actions.spans[at - 1].high and @outcome(key) is not none {
        any rule in rules { rule.low <= key <= rule.high }
      }
    }

    if @actions.value_in(at) is some(:gives(value)) {
      rules.push(Rule { low: span.low, high: span.high, value })
    }
  }

  Table.new(rules) catch _ { panic("a span never ends before it starts") }
}

// Adds up what the rules cost, with each bar at `bar_cost`.
pub fn BarTable.cost(self, bar_cost: Cost, cost: fn(V) -> Cost = one_each) -> Int {
  claim result == fewest.total_cost(@values(), bar_cost, cost)

  @actions.cost(action => action.cost(bar_cost, cost))
}

pub spec fn BarTable.values(self) -> [Action<V>] { @actions.values() }

// Returns the positions of the rules that decide no key. A bar that decides one is used, even if
// the key would have no match without it.
pub fn BarTable.unused_rules(self) -> List<Int> {
  claim every at: Int {
    result.has(at) == (0 <= at < @rules().size and not @decides_a_key(at))
  }

  @actions.unused_rules()
}

pub spec fn BarTable.decides_a_key(self, at: Int) -> Bool { @actions.decides_a_key(at) }

// As `minimize`, but the table may have bars, each of which costs `bar_cost`. Of the shortest
// tables that cost the least, it has the fewest bars. A gap between regions slows the search as
// much as another region would.
pub fn minimize_with_bars<V: Owned + Key + Copy>(
  wants: Table<Want<V>>,
  bar_cost: Cost,
  cost: fn(V) -> Cost = one_each,
) -> BarTable<V> fails Clash | Impossible {
  claim succeeds == (not has_clash(wants.rules) and can_be_met(wants))
  claim (fails Clash(_)) == has_clash(wants.rules)
  claim if fails Clash(clash) { clash.is_in(wants.rules) }
  claim if succeeds { result.is_best_for(wants, bar_cost, cost) }
  claim if succeeds {
    every key: Int { is_honored(wants, key, result.outcome(key)) }
  }

  claim if fails Impossible(e) {
    every outcome: V? { not is_acceptable(wants.outcome(e.key), outcome) }
  }

  check_wants(wants)
  check_outcomes(wants)
  search_with_bars(wants, bar_cost, cost)
}

// As `minimize_or_keep`, but the loaded table may have bars, and so may the one that replaces it,
// which is from `minimize_with_bars`.
pub fn minimize_or_keep_with_bars<V: Owned + Key + Copy>(
  wants: Table<Want<V>>,
  take loaded: BarTable<V>,
  bar_cost: Cost,
  cost: fn(V) -> Cost = one_each,
) -> Choice<BarTable<V>> fails Clash | Impossible {
  claim succeeds == (not has_clash(wants.rules) and can_be_met(wants))
  claim (fails Clash(_)) == has_clash(wants.rules)
  claim if fails Clash(clash) { clash.is_in(wants.rules) }
  claim if fails Impossible(e) {
    every outcome: V? { not is_acceptable(wants.outcome(e.key), outcome) }
  }

  claim if succeeds {
    (result is :kept(_))
      == ((old loaded).meets(wants)
        and (every at in 0..(old loaded).rules().size { (old loaded).decides_a_key(at) })
        and (old loaded).cost(bar_cost, cost)
          <= minimize_with_bars(wants, bar_cost, cost).cost(bar_cost, cost))
  }

  claim if succeeds {
    match result {
      :kept(table) => identical(table, old loaded)
      :replaced(table) => identical(table, minimize_with_bars(wants, bar_cost, cost))
    }
  }

  claim if succeeds { result.table().is_cheapest_for(wants, bar_cost, cost) }
  claim if succeeds and (old loaded).rules().size < fewest.rival_limit {
    result.table().cost(bar_cost, cost)
      == minimize_with_bars(wants, bar_cost, cost).cost(bar_cost, cost)
  }

  claim if succeeds {
    every key: Int { is_honored(wants, key, result.table().outcome(key)) }
  }

  cheapest = minimize_with_bars(wants, bar_cost, cost)
  may_stay = unmet(wants, loaded.flattened()).is_empty()
    and loaded.cost(bar_cost, cost) <= cheapest.cost(bar_cost, cost)
    and loaded.unused_rules().is_empty()

  // If either list isn't empty, its first item shows what's wrong with the table.
  prove if unmet(wants, loaded.flattened()).first() is some(wrong) {
    not is_acceptable(wants.outcome(wrong.low), loaded.outcome(wrong.low))
  }

  prove if loaded.unused_rules().first() is some(at) {
    0 <= at < loaded.rules().size and not loaded.decides_a_key(at)
  }

  if may_stay { :kept(loaded) } else { :replaced(cheapest) }
}

// The table gives every key an acceptable outcome.
pub spec fn BarTable.meets<V: Owned + Equal>(self, wants: Table<Want<V>>) -> Bool {
  every key: Int { is_acceptable(wants.outcome(key), @outcome(key)) }
}

// The table meets the wants, each of its rules decides a key, and no other table beats it.
pub spec fn BarTable.is_best_for<V: Owned + Equal>(
  self,
  wants: Table<Want<V>>,
  bar_cost: Cost,
  cost: fn(V) -> Cost,
) -> Bool {
  @meets(wants)
    and (every at in 0..@rules().size { @decides_a_key(at) })
    and every rival: BarTable<V> {
      if rival.meets(wants) and rival.rules().size < fewest.rival_limit {
        fewest.is_as_cheap_with_bars(@values(), rival.values(), bar_cost, cost)
      }
    }
}

// As `is_best_for`, but by cost alone.
pub spec fn BarTable.is_cheapest_for<V: Owned + Equal>(
  self,
  wants: Table<Want<V>>,
  bar_cost: Cost,
  cost: fn(V) -> Cost,
) -> Bool {
  @meets(wants)
    and (every at in 0..@rules().size { @decides_a_key(at) })
    and every rival: BarTable<V> {
      if rival.meets(wants) and rival.rules().size < fewest.rival_limit {
        fewest.total_cost(@values(), bar_cost, cost)
          <= fewest.total_cost(rival.values(), bar_cost, cost)
      }
    }
}

// Returns the cheapest table, with or without bars, that resolves every key as this one does.
pub fn shrink_with_bars<V: Owned + Key + Copy>(
  table: BarTable<V>,
  bar_cost: Cost,
  cost: fn(V) -> Cost = one_each,
) -> BarTable<V> {
  claim every key: Int { result.outcome(key) == table.outcome(key) }
  claim every at in 0..result.rules().size { result.decides_a_key(at) }
  claim every rival: BarTable<V> {
    if rival.rules().size < fewest.rival_limit
        and every key: Int { rival.outcome(key) == table.outcome(key) } {
      fewest.is_as_cheap_with_bars(result.values(), rival.values(), bar_cost, cost)
    }
  }

  search_with_bars(table.as_wants(), bar_cost, cost)
}

// Returns the cheapest table with no bars that resolves every key as this one does.
pub fn shrink_without_bars<V: Owned + Key + Copy>(
  table: BarTable<V>,
  cost: fn(V) -> Cost = one_each,
) -> Table<V> {
  claim every key: Int { result.outcome(key) == table.outcome(key) }
  claim every at in 0..result.rules.size { result.decides_a_key(at) }
  claim every rival: Table<V> {
    if every key: Int { rival.outcome(key) == table.outcome(key) } {
      is_as_cheap(result.values(), rival.values(), cost)
    }
  }

  search_without_bars(table.as_wants(), cost)
}

// Returns wants that only this table's outcomes meet.
fn BarTable.as_wants<V: Owned + Copy + Equal>(self) -> Table<Want<V>> {
  claim can_be_met(result)
  claim every key: Int {
    every outcome: V? {
      is_acceptable(result.outcome(key), outcome) == (outcome == @outcome(key))
    }
  }

  @actions.map_values(action => action.as_want())
}
