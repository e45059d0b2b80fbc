// Finds the cheapest prefix table that meets some wants, or that says what another table does.

part of prefix

// Returns the cheapest table that gives every key what `wants` does, and the shortest of those that
// cost the same. A key that `wants` doesn't cover gets no match. The rules come longest first, so
// they also work where the first match wins.
pub fn minimize<V: Owned + Key + Copy>(
  wants: Table<Want<V>>,
  cost: fn(V) -> Cost = one_each,
) -> Table<V> fails Impossible {
  claim succeeds == can_be_met(wants)
  claim if succeeds { meets(wants, result) and is_longest_first(result.rules) }
  claim if succeeds {
    every rival: Table<V> {
      if meets(wants, rival) { is_as_cheap(result.values(), rival.values(), cost) }
    }
  }

  claim if succeeds {
    every at in 0..result.rules.size { result.decides_a_key(at) }
  }

  claim if fails Impossible(why) {
    every table: Table<V> {
      if table.space() == wants.space() { why.rules_out(wants, table) }
    }
  }

  claim if fails Impossible(why) {
    if why is :no_outcome(key) { wants.outcome(key) is some(:one_of([])) }
  }

  for at in 0..wants.rules.size {
    // No want is passed over, so the search is never given one that it can't meet.
    invariant every earlier in 0..at { is_clear(wants, earlier) }

    if obstacle(wants, at) is some(why) { fail why }
  }

  proof nothing_is_missed(wants)
  search_without_bars(wants, cost)
}

// As `minimize`, but the table may have bars, each of which costs `bar_cost`. Of the shortest
// tables that cost the least, it has the fewest bars.
pub fn minimize_with_bars<V: Owned + Key + Copy>(
  wants: Table<Want<V>>,
  bar_cost: Cost,
  cost: fn(V) -> Cost = one_each,
) -> BarTable<V> fails Impossible {
  claim succeeds == can_be_met_with_bars(wants)
  claim if succeeds {
    result.is_cheapest_and_shortest_for(wants, bar_cost, cost) and is_longest_first(result.rules())
  }

  claim if fails Impossible(why) {
    why is :no_outcome(key) and every outcome: V? { not is_acceptable(wants.outcome(key), outcome) }
  }

  for at, rule in wants.rules {
    if rule.value is :one_of([]) and wants.index.own_key(at) is some(key) { fail :no_outcome(key) }
  }

  search_with_bars(wants, bar_cost, cost)
}

// Returns the cheapest table that resolves every key as this one does.
pub fn shrink<V: Owned + Key + Copy>(table: Table<V>, cost: fn(V) -> Cost = one_each) -> Table<V> {
  claim result.space() == table.space() and is_longest_first(result.rules)
  claim every key: Text { result.outcome(key) == table.outcome(key) }
  claim every at in 0..result.rules.size { result.decides_a_key(at) }
  claim every rival: Table<V> {
    if rival.space() == table.space()
        and every key: Text { rival.outcome(key) == table.outcome(key) } {
      is_as_cheap(result.values(), rival.values(), cost)
    }
  }

  wants = table.map_values(value => Want<V>.exactly(value))
  proof nothing_is_missed(wants)
  search_without_bars(wants, cost)
}

// Returns the cheapest table, with or without bars, that resolves every key as this one does.
pub fn shrink_with_bars<V: Owned + Key + Copy>(
  table: BarTable<V>,
  bar_cost: Cost,
  cost: fn(V) -> Cost = one_each,
) -> BarTable<V> {
  claim result.space() == table.space() and is_longest_first(result.rules())
  claim every key: Text { result.outcome(key) == table.outcome(key) }
  claim every at in 0..result.rules().size { result.decides_a_key(at) }
  claim every rival: BarTable<V> {
    if rival.space() == table.space()
        and rival.rules().size < fewest.rival_limit
        and every key: Text { rival.outcome(key) == table.outcome(key) } {
      fewest.is_as_cheap_with_bars(result.values(), rival.values(), bar_cost, cost)
    }
  }

  search_with_bars(table.as_wants(), bar_cost, cost)
}

// Returns the cheapest table with no bars that resolves every key as this one does. With text or
// paths there's none if a barred key is under one that has a value, and the `:hole` names the two.
pub fn shrink_without_bars<V: Owned + Key + Copy>(
  table: BarTable<V>,
  cost: fn(V) -> Cost = one_each,
) -> Table<V> fails Impossible {
  claim if succeeds { table.is_like(result) and is_longest_first(result.rules) }
  claim if succeeds {
    every at in 0..result.rules.size { result.decides_a_key(at) }
  }

  claim if succeeds {
    every rival: Table<V> {
      if table.is_like(rival) { is_as_cheap(result.values(), rival.values(), cost) }
    }
  }

  claim if fails Impossible(why) {
    why is :hole(outer, inner) and every rival: Table<V> {
      if rival.space() == table.space() {
        rival.outcome(outer) != table.outcome(outer) or rival.outcome(inner) != table.outcome(inner)
      }
    }
  }

  // Each key accepts the outcome that it has now, so only a hole can be in the way.
  wants = table.as_wants()
  prove every key: Text { wants.outcome(key) is not some(:one_of([])) } by {
    prove is_acceptable(wants.outcome(key), table.outcome(key))
  }

  minimize(wants, cost)
}

// Returns wants that only this table's outcomes meet.
fn BarTable.as_wants<V: Owned + Copy + Equal>(self) -> Table<Want<V>> {
  claim result.space() == @space() and can_be_met_with_bars(result)
  claim every key: Text {
    every outcome: V? {
      is_acceptable(result.outcome(key), outcome) == (outcome == @outcome(key))
    }
  }

  @actions.map_values(action => action.as_want())
}
