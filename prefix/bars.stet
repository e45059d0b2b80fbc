// Prefix tables in which a rule may be a bar, which leaves the keys that it decides with no match.

part of prefix

// This is a type of its own, so that code which knows nothing of bars is never handed one.
pub type BarTable<V: Owned> { internal actions: Table<Action<V>> }

// As `Table.new`. A prefix with both a bar and a value is refused as `:two_values`.
pub fn BarTable.new<V: Owned + Equal>(
  take space: KeySpace,
  take rules: List<Rule<Action<V>>>,
) -> BarTable<V> fails BadRule {
  claim if succeeds {
    result.space() == old space and identical(result.rules(), old rules)
  }

  claim succeeds == every i, a in old rules {
    (old space).has_prefix(a.prefix)
      and every j, b in old rules { i == j or a.prefix != b.prefix or a.value == b.value }
  }

  BarTable { actions: Table.new(space, rules) }
}

// Returns the same rules as a BarTable, to be compared with one or shrunk with bars.
pub fn BarTable.of<V: Owned + Copy>(table: Table<V>) -> BarTable<V> {
  claim result.space() == table.space()
  claim every key: Text { identical(result.outcome(key), table.outcome(key)) }
  claim identical(result.values(), table.values().map(value => Action<V>.gives(value)))

  BarTable { actions: table.map_values(value => Action<V>.gives(value)) }
}

pub fn BarTable.rules(self) -> read List<Rule<Action<V>>> { @actions.rules }

pub fn BarTable.space(self) -> read KeySpace { @actions.space() }

// The position of the rule with the longest prefix that covers a key, bar or not.
pub spec fn BarTable.decider(self, key: [u8]) -> Int? { @actions.decider(key) }

// The value that the rules give a key, unless a bar decides it or nothing does.
pub spec fn BarTable.outcome(self, key: [u8]) -> V? {
  if @actions.outcome(key) is some(:gives(value)) { some(value) } else { none }
}

// Returns the value of the longest prefix that covers a key, or none if that's a bar.
pub fn BarTable.lookup<V: Owned + Copy>(self, key: Str) -> V? {
  claim identical(result, @outcome(key))

  outcome_of(@actions.lookup(key))
}

// Adds up what the rules cost, with each bar at `bar_cost`.
pub fn BarTable.cost(self, bar_cost: Cost, cost: fn(V) -> Cost = one_each) -> Int {
  claim result == fewest.total_cost(@values(), bar_cost, cost)

  @actions.cost(action => action.cost(bar_cost, cost))
}

pub spec fn BarTable.values(self) -> [Action<V>] { @actions.values() }

// Returns the positions of the rules that decide no key. A bar that decides one is used, even if
// the key would have no match without it.
pub fn BarTable.unused_rules(self) -> List<Int> {
  claim every at: Int {
    result.has(at) == (0 <= at < @rules().size and not @decides_a_key(at))
  }

  @actions.unused_rules()
}

pub spec fn BarTable.decides_a_key(self, at: Int) -> Bool { @actions.decides_a_key(at) }

// As `minimize`, but the table may have bars, each of which costs `bar_cost`. Of the shortest
// tables that cost the least, it has the fewest bars.
pub fn minimize_with_bars<V: Owned + Key + Copy>(
  wants: Table<Want<V>>,
  bar_cost: Cost,
  cost: fn(V) -> Cost = one_each,
) -> BarTable<V> fails Impossible {
  claim succeeds == can_be_met_with_bars(wants)
  claim if succeeds {
    result.is_best_for(wants, bar_cost, cost) and is_longest_first(result.rules())
  }

  claim if fails Impossible(why) {
    why is :no_outcome(key) and every outcome: V? { not is_acceptable(wants.outcome(key), outcome) }
  }

  for at, rule in wants.rules {
    if rule.value is :one_of([]) and wants.index.own_key(at) is some(key) { fail :no_outcome(key) }
  }

  search_with_bars(wants, bar_cost, cost)
}

// As `minimize_or_keep`, but the loaded table may have bars, and so may the one that replaces it,
// which is from `minimize_with_bars`.
pub fn minimize_or_keep_with_bars<V: Owned + Key + Copy>(
  wants: Table<Want<V>>,
  take loaded: BarTable<V>,
  bar_cost: Cost,
  cost: fn(V) -> Cost = one_each,
) -> Choice<BarTable<V>> fails DifferentKeys | Impossible {
  claim succeeds == (wants.space() == (old loaded).space() and can_be_met_with_bars(wants))
  claim (fails DifferentKeys(_)) == (wants.space() != (old loaded).space())
  claim if fails Impossible(why) {
    why is :no_outcome(key) and every outcome: V? { not is_acceptable(wants.outcome(key), outcome) }
  }

  claim if succeeds {
    (result is :kept(_))
      == ((old loaded).meets(wants)
        and (every at in 0..(old loaded).rules().size { (old loaded).decides_a_key(at) })
        and (old loaded).cost(bar_cost, cost)
          <= minimize_with_bars(wants, bar_cost, cost).cost(bar_cost, cost))
  }

  claim if succeeds {
    match result {
      :kept(table) => identical(table, old loaded)
      :replaced(table) => identical(table, minimize_with_bars(wants, bar_cost, cost))
    }
  }

  claim if succeeds { result.table().is_cheapest_for(wants, bar_cost, cost) }
  claim if succeeds and (old loaded).rules().size < fewest.rival_limit {
    result.table().cost(bar_cost, cost)
      == minimize_with_bars(wants, bar_cost, cost).cost(bar_cost, cost)
  }

  if wants.space() != loaded.space() { fail DifferentKeys {} }
  cheapest = minimize_with_bars(wants, bar_cost, cost)
  is_sound = is_right_and_all_used(wants, loaded.actions, (want, action) => {
    is_acceptable(want, outcome_of(action))
  })

  may_stay = is_sound and loaded.cost(bar_cost, cost) <= cheapest.cost(bar_cost, cost)
  if may_stay { :kept(loaded) } else { :replaced(cheapest) }
}

// A bar can go under any rule, so it's enough that each key accepts some outcome.
pub spec fn can_be_met_with_bars<V: Owned + Equal>(wants: Table<Want<V>>) -> Bool {
  every key: Text {
    if wants.outcome(key) is some(want) { want.accepts(none) or want.accepts_some_value() }
  }
}

// The table has the same keys as the wants, and gives each an acceptable outcome.
pub spec fn BarTable.meets<V: Owned + Equal>(self, wants: Table<Want<V>>) -> Bool {
  @space() == wants.space() and every key: Text { is_acceptable(wants.outcome(key), @outcome(key)) }
}

// The table meets the wants, each of its rules decides a key, and no other table beats it.
pub spec fn BarTable.is_best_for<V: Owned + Equal>(
  self,
  wants: Table<Want<V>>,
  bar_cost: Cost,
  cost: fn(V) -> Cost,
) -> Bool {
  @meets(wants)
    and (every at in 0..@rules().size { @decides_a_key(at) })
    and every rival: BarTable<V> {
      if rival.meets(wants) and rival.rules().size < fewest.rival_limit {
        fewest.is_as_cheap_with_bars(@values(), rival.values(), bar_cost, cost)
      }
    }
}

// As `is_best_for`, but by cost alone.
pub spec fn BarTable.is_cheapest_for<V: Owned + Equal>(
  self,
  wants: Table<Want<V>>,
  bar_cost: Cost,
  cost: fn(V) -> Cost,
) -> Bool {
  @meets(wants)
    and (every at in 0..@rules().size { @decides_a_key(at) })
    and every rival: BarTable<V> {
      if rival.meets(wants) and rival.rules().size < fewest.rival_limit {
        fewest.total_cost(@values(), bar_cost, cost)
          <= fewest.total_cost(rival.values(), bar_cost, cost)
      }
    }
}

// Returns the cheapest table, with or without bars, that resolves every key as this one does.
pub fn shrink_with_bars<V: Owned + Key + Copy>(
  table: BarTable<V>,
  bar_cost: Cost,
  cost: fn(V) -> Cost = one_each,
) -> BarTable<V> {
  claim result.space() == table.space() and is_longest_first(result.rules())
  claim every key: Text { result.outcome(key) == table.outcome(key) }
  claim every at in 0..result.rules().size { result.decides_a_key(at) }
  claim every rival: BarTable<V> {
    if rival.space() == table.space()
        and rival.rules().size < fewest.rival_limit
        and every key: Text { rival.outcome(key) == table.outcome(key) } {
      fewest.is_as_cheap_with_bars(result.values(), rival.values(), bar_cost, cost)
    }
  }

  search_with_bars(table.as_wants(), bar_cost, cost)
}

// Returns the cheapest table with no bars that resolves every key as this one does. With text or
// paths there's none if a barred key is under one that has a value, and the `:hole` names the two.
pub fn shrink_without_bars<V: Owned + Key + Copy>(
  table: BarTable<V>,
  cost: fn(V) -> Cost = one_each,
) -> Table<V> fails Impossible {
  claim if succeeds { table.is_like(result) and is_longest_first(result.rules) }
  claim if succeeds {
    every at in 0..result.rules.size { result.decides_a_key(at) }
  }

  claim if succeeds {
    every rival: Table<V> {
      if table.is_like(rival) { is_as_cheap(result.values(), rival.values(), cost) }
    }
  }

  claim if fails Impossible(why) {
    why is :hole(outer, inner) and every rival: Table<V> {
      if rival.space() == table.space() {
        rival.outcome(outer) != table.outcome(outer) or rival.outcome(inner) != table.outcome(inner)
      }
    }
  }

  // Each key accepts the outcome that it has now, so only a hole can be in the way.
  wants = table.as_wants()
  prove every key: Text { wants.outcome(key) is not some(:one_of([])) } by {
    prove is_acceptable(wants.outcome(key), table.outcome(key))
  }

  minimize(wants, cost)
}

// A table with no bars has the same keys as this one, and resolves them the same way.
pub spec fn BarTable.is_like<V: Owned + Equal>(self, other: Table<V>) -> Bool {
  other.space() == @space() and every key: Text { other.outcome(key) == @outcome(key) }
}

// Returns wants that only this table's outcomes meet.
fn BarTable.as_wants<V: Owned + Copy + Equal>(self) -> Table<Want<V>> {
  claim result.space() == @space() and can_be_met_with_bars(result)
  claim every key: Text {
    every outcome: V? {
      is_acceptable(result.outcome(key), outcome) == (outcome == @outcome(key))
    }
  }

  @actions.map_values(action => action.as_want())
}
