// Turns wants into demands for the search, and its answer back into a checked table.

part of prefix

fn search_without_bars<V: Owned + Key + Copy>(
  wants: Table<Want<V>>,
  cost: fn(V) -> Cost,
) -> Table<V> {
  proved require can_be_met(wants)
  claim meets(wants, result) and is_longest_first(result.rules)
  claim every at in 0..result.rules.size { result.decides_a_key(at) }
  claim every rival: Table<V> {
    if meets(wants, rival) { is_as_cheap(result.values(), rival.values(), cost) }
  }

  table = checked_table(wants, cheapest_rules(wants, value => price_without_bars(cost(value))))
  prove every rival: Table<V> {
    if meets(wants, rival) { is_as_cheap(table.values(), rival.values(), cost) }
  } by {
    lower_price_is_cheaper(table.values(), rival.values(), cost)
  }

  table
}

fn search_with_bars<V: Owned + Key + Copy>(
  wants: Table<Want<V>>,
  bar_cost: Cost,
  cost: fn(V) -> Cost,
) -> BarTable<V> {
  proved require can_be_met_with_bars(wants)
  claim result.is_cheapest_and_shortest_for(wants, bar_cost, cost)
    and is_longest_first(result.rules())

  restated = allowing_bars(wants)
  proof bars_fill_holes(wants, restated)
  rules = cheapest_rules(restated, action => price_with_bars(action, bar_cost, cost))
  table = BarTable { actions: checked_table(restated, rules) }
  proof meets_restated(wants, restated, table)
  prove every rival: BarTable<V> {
    if rival.meets(wants) and rival.rules().size < fewest.rival_limit {
      fewest.is_as_cheap_with_bars(table.values(), rival.values(), bar_cost, cost)
    }
  } by {
    meets_restated(wants, restated, rival)
    pricing.lower_price_is_cheaper_with_bars(table.values(), rival.values(), bar_cost, cost)
  }

  table
}

// Restates wants with a bar as one more value. It may also go on the keys that they leave out.
fn allowing_bars<V: Owned + Copy + Equal>(wants: Table<Want<V>>) -> Table<Want<Action<V>>> {
  claim is_restated(wants, result)

  var rules = wants.rules.map(rule => Rule<Want<Action<V>>> {
    prefix: rule.prefix,
    value: fewest.allowing_bars(rule.value),
  })

  // If the wants list the empty prefix too, the index goes by theirs, which comes first.
  rules.push(Rule { prefix: "", value: fewest.allowing_bars(Want<V>.no_match) })
  Table { index: Index.new(wants.space(), rules.map(rule => rule.prefix)), rules }
}

// Nothing proves that the search puts its rules in the right places, so proved code checks that.
fn checked_table<V: Owned + Copy + Equal>(
  wants: Table<Want<V>>,
  take rules: List<Rule<V>>,
) -> Table<V> {
  proved require can_be_met(wants)
  claim identical(result.rules, old rules) and meets(wants, result)
  claim every at in 0..result.rules.size { result.decides_a_key(at) }

  table = Table.new(wants.space(), rules) catch _ { panic("the search made a bad rule") }
  if not is_right_and_all_used(wants, table, is_acceptable) {
    panic("the search gave a key the wrong outcome, or left a rule that decides no key")
  }

  table
}

fn cheapest_rules<V: Owned + Key + Copy>(
  wants: Table<Want<V>>,
  price: fn(V) -> RulePrice,
) -> List<Rule<V>> {
  claim is_longest_first(result)
  claim every rival: Table<V> {
    if meets(wants, rival) {
      total_price(result.map(rule => rule.value), price) <= total_price(rival.values(), price)
    }
  }

  var palette = Palette<V>.new(), demands = List<Demand>()
  for done, rule in wants.rules {
    invariant are_demands_of(wants.rules[..done], palette, demands)

    demands.push(palette.demand(rule.value))
  }

  prices = palette.prices(price)
  marks = tree.cheapest(wants.index, demands, prices)
  rules = marks.map(mark => Rule<V> { prefix: mark.prefix, value: palette.value(mark.value) })

  prove every rival: Table<V> {
    if meets(wants, rival) {
      total_price(rules.map(rule => rule.value), price) <= total_price(rival.values(), price)
    }
  } by {
    rival_marks(wants, palette, demands, rival)
    ids = marks.map(mark => mark.value)
    ids_keep_prices(palette, prices, ids, rules.map(rule => rule.value), rival.values(), price)
  }

  rules
}
