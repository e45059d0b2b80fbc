// What it takes for a range table to meet some wants, and to be the best that does. The claims on
// minimizing and keeping are written in these terms.

part of range

// The table gives every key an acceptable outcome.
pub spec fn meets<V: Owned + Equal>(wants: Table<Want<V>>, table: Table<V>) -> Bool {
  every key: Int { is_acceptable(wants.outcome(key), table.outcome(key)) }
}

// The table gives every key an acceptable outcome.
pub spec fn BarTable.meets<V: Owned + Equal>(self, wants: Table<Want<V>>) -> Bool {
  every key: Int { is_acceptable(wants.outcome(key), @outcome(key)) }
}

// Every listed range that has the key gets what it wants there, unless an exception inside it has
// the key too. Unlike `meets`, this doesn't take it that the first range wins.
pub spec fn honors<V: Owned + Equal>(wants: Table<Want<V>>, table: Table<V>, key: Int) -> Bool {
  is_honored(wants, key, table.outcome(key))
}

pub spec fn is_honored<V: Owned + Equal>(wants: Table<Want<V>>, key: Int, outcome: V?) -> Bool {
  every at, listed in wants.rules {
    if listed.low <= key <= listed.high and not listed.value.accepts(outcome) {
      any inner in wants.rules[..at] {
        inner.low <= key <= inner.high and inner.is_exception_to(listed)
      }
    }
  }
}

// The table meets the wants, each of its rules decides a key, and no other table costs less.
pub spec fn is_cheapest_for<V: Owned + Equal>(
  wants: Table<Want<V>>,
  table: Table<V>,
  cost: fn(V) -> Cost,
) -> Bool {
  meets(wants, table)
    and (every at in 0..table.rules.size { table.decides_a_key(at) })
    and every rival: Table<V> {
      if meets(wants, rival) {
        table.values().sum(value => Int(cost(value)))
          <= rival.values().sum(value => Int(cost(value)))
      }
    }
}

// The table meets the wants, each of its rules decides a key, and no other table costs less.
pub spec fn BarTable.is_cheapest_for<V: Owned + Equal>(
  self,
  wants: Table<Want<V>>,
  bar_cost: Cost,
  cost: fn(V) -> Cost,
) -> Bool {
  @meets(wants)
    and (every at in 0..@rules().size { @decides_a_key(at) })
    and every rival: BarTable<V> {
      if rival.meets(wants) and rival.rules().size < fewest.rival_limit {
        fewest.total_cost(@values(), bar_cost, cost)
          <= fewest.total_cost(rival.values(), bar_cost, cost)
      }
    }
}

// As `is_cheapest_for`, and no table of the same cost has fewer rules, or as many and fewer bars.
pub spec fn BarTable.is_cheapest_and_shortest_for<V: Owned + Equal>(
  self,
  wants: Table<Want<V>>,
  bar_cost: Cost,
  cost: fn(V) -> Cost,
) -> Bool {
  @meets(wants)
    and (every at in 0..@rules().size { @decides_a_key(at) })
    and every rival: BarTable<V> {
      if rival.meets(wants) and rival.rules().size < fewest.rival_limit {
        fewest.is_as_cheap_with_bars(@values(), rival.values(), bar_cost, cost)
      }
    }
}

// The earlier name of `is_cheapest_and_shortest_for`, which importers' claims may still use.
pub spec fn BarTable.is_best_for<V: Owned + Equal>(
  self,
  wants: Table<Want<V>>,
  bar_cost: Cost,
  cost: fn(V) -> Cost,
) -> Bool {
  @is_cheapest_and_shortest_for(wants, bar_cost, cost)
}
