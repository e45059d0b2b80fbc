// What it takes for a prefix table to meet some wants, and to be the best that does. The claims on
// minimizing and keeping are written in these terms.

part of prefix

// The table has the same keys as the wants, and gives each an acceptable outcome.
pub spec fn meets<V: Owned + Equal>(wants: Table<Want<V>>, table: Table<V>) -> Bool {
  table.space() == wants.space()
    and every key: Text { is_acceptable(wants.outcome(key), table.outcome(key)) }
}

// The table has the same keys as the wants, and gives each an acceptable outcome.
pub spec fn BarTable.meets<V: Owned + Equal>(self, wants: Table<Want<V>>) -> Bool {
  @space() == wants.space() and every key: Text { is_acceptable(wants.outcome(key), @outcome(key)) }
}

// A table with no bars has the same keys as this one, and resolves them the same way.
pub spec fn BarTable.is_like<V: Owned + Equal>(self, other: Table<V>) -> Bool {
  other.space() == @space() and every key: Text { other.outcome(key) == @outcome(key) }
}

// No rule comes after a shorter one, which would hide it where the first match wins.
pub spec fn is_longest_first<V: Owned>(rules: [Rule<V>]) -> Bool {
  every j in 0..rules.size {
    every i in 0..j { rules[i].prefix.size >= rules[j].prefix.size }
  }
}

// The table meets the wants, each of its rules decides a key, and no other table costs less.
pub spec fn is_cheapest_for<V: Owned + Equal>(
  wants: Table<Want<V>>,
  table: Table<V>,
  cost: fn(V) -> Cost,
) -> Bool {
  meets(wants, table)
    and (every at in 0..table.rules.size { table.decides_a_key(at) })
    and every rival: Table<V> {
      if meets(wants, rival) {
        table.values().sum(value => Int(cost(value)))
          <= rival.values().sum(value => Int(cost(value)))
      }
    }
}

// The table meets the wants, each of its rules decides a key, and no other table costs less.
pub spec fn BarTable.is_cheapest_for<V: Owned + Equal>(
  self,
  wants: Table<Want<V>>,
  bar_cost: Cost,
  cost: fn(V) -> Cost,
) -> Bool {
  @meets(wants)
    and (every at in 0..@rules().size { @decides_a_key(at) })
    and every rival: BarTable<V> {
      if rival.meets(wants) and rival.rules().size < fewest.rival_limit {
        fewest.total_cost(@values(), bar_cost, cost)
          <= fewest.total_cost(rival.values(), bar_cost, cost)
      }
    }
}

// As `is_cheapest_for`, and no table of the same cost has fewer rules, or as many and fewer bars.
pub spec fn BarTable.is_cheapest_and_shortest_for<V: Owned + Equal>(
  self,
  wants: Table<Want<V>>,
  bar_cost: Cost,
  cost: fn(V) -> Cost,
) -> Bool {
  @meets(wants)
    and (every at in 0..@rules().size { @decides_a_key(at) })
    and every rival: BarTable<V> {
      if rival.meets(wants) and rival.rules().size < fewest.rival_limit {
        fewest.is_as_cheap_with_bars(@values(), rival.values(), bar_cost, cost)
      }
    }
}

// The earlier name of `is_cheapest_and_shortest_for`, which importers' claims may still use.
pub spec fn BarTable.is_best_for<V: Owned + Equal>(
  self,
  wants: Table<Want<V>>,
  bar_cost: Cost,
  cost: fn(V) -> Cost,
) -> Bool {
  @is_cheapest_and_shortest_for(wants, bar_cost, cost)
}
