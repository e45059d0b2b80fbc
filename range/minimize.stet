// Finds the cheapest range table that meets some wants, or that says what another table does.

part of range

// Returns the cheapest table that gives every key what `wants` does, and the shortest of those that
// cost the same. A key that `wants` doesn't cover gets no match. Wants that clash are refused.
pub fn minimize<V: Owned + Key + Copy>(
  wants: Table<Want<V>>,
  cost: fn(V) -> Cost = one_each,
) -> Table<V> fails Clash | Impossible {
  claim succeeds == (not has_clash(wants.rules) and can_be_met(wants))
  claim (fails Clash(_)) == has_clash(wants.rules)
  claim if fails Clash(clash) { clash.is_in(wants.rules) }
  claim if succeeds { meets(wants, result) }
  claim if succeeds {
    every key: Int { honors(wants, result, key) }
  }

  claim if succeeds {
    every rival: Table<V> {
      if meets(wants, rival) { is_as_cheap(result.values(), rival.values(), cost) }
    }
  }

  claim if succeeds {
    every at in 0..result.rules.size { result.decides_a_key(at) }
  }

  claim if fails Impossible(e) {
    every outcome: V? { not is_acceptable(wants.outcome(e.key), outcome) }
  }

  check_wants(wants)
  check_outcomes(wants)
  search_without_bars(wants, cost)
}

// As `minimize`, but the table may have bars, each of which costs `bar_cost`. Of the shortest
// tables that cost the least, it has the fewest bars. A rule can then cross a gap, so gaps don't
// cut the search into short rows. Many regions between gaps need no search, and README.md says
// which.
pub fn minimize_with_bars<V: Owned + Key + Copy>(
  wants: Table<Want<V>>,
  bar_cost: Cost,
  cost: fn(V) -> Cost = one_each,
) -> BarTable<V> fails Clash | Impossible {
  claim succeeds == (not has_clash(wants.rules) and can_be_met(wants))
  claim (fails Clash(_)) == has_clash(wants.rules)
  claim if fails Clash(clash) { clash.is_in(wants.rules) }
  claim if succeeds { result.is_cheapest_and_shortest_for(wants, bar_cost, cost) }
  claim if succeeds {
    every key: Int { is_honored(wants, key, result.outcome(key)) }
  }

  claim if fails Impossible(e) {
    every outcome: V? { not is_acceptable(wants.outcome(e.key), outcome) }
  }

  check_wants(wants)
  check_outcomes(wants)
  search_with_bars(wants, bar_cost, cost)
}

// Returns the cheapest table that resolves every key as this one does.
pub fn shrink<V: Owned + Key + Copy>(table: Table<V>, cost: fn(V) -> Cost = one_each) -> Table<V> {
  claim every key: Int { result.outcome(key) == table.outcome(key) }
  claim every at in 0..result.rules.size { result.decides_a_key(at) }
  claim every rival: Table<V> {
    if every key: Int { rival.outcome(key) == table.outcome(key) } {
      is_as_cheap(result.values(), rival.values(), cost)
    }
  }

  search_without_bars(table.map_values(value => Want<V>.exactly(value)), cost)
}

// Returns the cheapest table, with or without bars, that resolves every key as this one does.
pub fn shrink_with_bars<V: Owned + Key + Copy>(
  table: BarTable<V>,
  bar_cost: Cost,
  cost: fn(V) -> Cost = one_each,
) -> BarTable<V> {
  claim every key: Int { result.outcome(key) == table.outcome(key) }
  claim every at in 0..result.rules().size { result.decides_a_key(at) }
  claim every rival: BarTable<V> {
    if rival.rules().size < fewest.rival_limit
        and every key: Int { rival.outcome(key) == table.outcome(key) } {
      fewest.is_as_cheap_with_bars(result.values(), rival.values(), bar_cost, cost)
    }
  }

  search_with_bars(table.as_wants(), bar_cost, cost)
}

// Returns the cheapest table with no bars that resolves every key as this one does.
pub fn shrink_without_bars<V: Owned + Key + Copy>(
  table: BarTable<V>,
  cost: fn(V) -> Cost = one_each,
) -> Table<V> {
  claim every key: Int { result.outcome(key) == table.outcome(key) }
  claim every at in 0..result.rules.size { result.decides_a_key(at) }
  claim every rival: Table<V> {
    if every key: Int { rival.outcome(key) == table.outcome(key) } {
      is_as_cheap(result.values(), rival.values(), cost)
    }
  }

  search_without_bars(table.as_wants(), cost)
}

// Returns wants that only this table's outcomes meet.
fn BarTable.as_wants<V: Owned + Copy + Equal>(self) -> Table<Want<V>> {
  claim can_be_met(result)
  claim every key: Int {
    every outcome: V? {
      is_acceptable(result.outcome(key), outcome) == (outcome == @outcome(key))
    }
  }

  @actions.map_values(action => action.as_want())
}
