// Keeps the range table that's loaded while it's as cheap as any, and otherwise replaces it.

part of range

// Keeps the loaded table if it meets the wants, is as cheap as any that does, and has no unused
// rule. Otherwise replaces it with the table from `minimize`. It refuses the same wants as that.
pub fn minimize_or_keep<V: Owned + Key + Copy>(
  wants: Table<Want<V>>,
  take loaded: Table<V>,
  cost: fn(V) -> Cost = one_each,
) -> Choice<Table<V>> fails Clash | Impossible {
  claim succeeds == (not has_clash(wants.rules) and can_be_met(wants))
  claim (fails Clash(_)) == has_clash(wants.rules)
  claim if fails Clash(clash) { clash.is_in(wants.rules) }
  claim if fails Impossible(e) {
    every outcome: V? { not is_acceptable(wants.outcome(e.key), outcome) }
  }

  claim if succeeds {
    (result is :kept(_)) == is_cheapest_for(wants, old loaded, cost)
  }

  claim if succeeds {
    match result {
      :kept(table) => identical(table, old loaded)
      :replaced(table) => identical(table, minimize(wants, cost))
    }
  }

  claim if succeeds { is_cheapest_for(wants, result.table(), cost) }
  claim if succeeds {
    result.table().cost(cost) == minimize(wants, cost).cost(cost)
  }

  claim if succeeds {
    every key: Int { honors(wants, result.table(), key) }
  }

  cheapest = minimize(wants, cost)
  may_stay =
    is_right_and_all_used(wants, loaded, is_acceptable) and loaded.cost(cost) <= cheapest.cost(cost)
  if may_stay { :kept(loaded) } else { :replaced(cheapest) }
}

// As `minimize_or_keep`, but the loaded table may have bars, and so may the one that replaces it,
// which is from `minimize_with_bars`.
pub fn minimize_or_keep_with_bars<V: Owned + Key + Copy>(
  wants: Table<Want<V>>,
  take loaded: BarTable<V>,
  bar_cost: Cost,
  cost: fn(V) -> Cost = one_each,
) -> Choice<BarTable<V>> fails Clash | Impossible {
  claim succeeds == (not has_clash(wants.rules) and can_be_met(wants))
  claim (fails Clash(_)) == has_clash(wants.rules)
  claim if fails Clash(clash) { clash.is_in(wants.rules) }
  claim if fails Impossible(e) {
    every outcome: V? { not is_acceptable(wants.outcome(e.key), outcome) }
  }

  claim if succeeds {
    (result is :kept(_))
      == (old loaded).may_be_kept(wants, minimize_with_bars(wants, bar_cost, cost), bar_cost, cost)
  }

  claim if succeeds {
    match result {
      :kept(table) => identical(table, old loaded)
      :replaced(table) => identical(table, minimize_with_bars(wants, bar_cost, cost))
    }
  }

  claim if succeeds { result.table().is_cheapest_for(wants, bar_cost, cost) }
  claim if succeeds and (old loaded).rules().size < fewest.rival_limit {
    result.table().cost(bar_cost, cost)
      == minimize_with_bars(wants, bar_cost, cost).cost(bar_cost, cost)
  }

  claim if succeeds {
    every key: Int { is_honored(wants, key, result.table().outcome(key)) }
  }

  cheapest = minimize_with_bars(wants, bar_cost, cost)
  may_stay = is_right_and_all_used(wants, loaded.actions, fewest.is_acceptable_action)
    and loaded.cost(bar_cost, cost) <= cheapest.cost(bar_cost, cost)
  if may_stay { :kept(loaded) } else { :replaced(cheapest) }
}

// The table meets the wants, each of its rules decides a key, and it costs no more than the one
// that would replace it. `is_cheapest_for` says less, since it leaves out the longest rivals.
pub spec fn BarTable.may_be_kept<V: Owned + Equal>(
  self,
  wants: Table<Want<V>>,
  replacement: BarTable<V>,
  bar_cost: Cost,
  cost: fn(V) -> Cost,
) -> Bool {
  @meets(wants)
    and (every at in 0..@rules().size { @decides_a_key(at) })
    and fewest.total_cost(@values(), bar_cost, cost)
      <= fewest.total_cost(replacement.values(), bar_cost, cost)
}
