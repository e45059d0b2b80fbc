// Turns wants into a row of pieces for the search, and its answer back into a checked table.

part of range

fn search_without_bars<V: Owned + Key + Copy>(
  wants: Table<Want<V>>,
  cost: fn(V) -> Cost,
) -> Table<V> {
  proved require can_be_met(wants)
  claim meets(wants, result)
  claim every at in 0..result.rules.size { result.decides_a_key(at) }
  claim every rival: Table<V> {
    if meets(wants, rival) { is_as_cheap(result.values(), rival.values(), cost) }
  }

  rules =
    cheapest_rules(wants, value => price_without_bars(cost(value)), folding.cheapest_without_bars)
  table = checked_table(wants, rules)
  prove every rival: Table<V> {
    if meets(wants, rival) { is_as_cheap(table.values(), rival.values(), cost) }
  } by {
    lower_price_is_cheaper(table.values(), rival.values(), cost)
  }

  table
}

fn search_with_bars<V: Owned + Key + Copy>(
  wants: Table<Want<V>>,
  bar_cost: Cost,
  cost: fn(V) -> Cost,
) -> BarTable<V> {
  proved require can_be_met(wants)
  claim result.is_cheapest_and_shortest_for(wants, bar_cost, cost)

  restated = allowing_bars(wants)
  proof restated_can_be_met(wants, restated)
  rules = cheapest_rules(
    restated,
    action => price_with_bars(action, bar_cost, cost),
    folding.cheapest_with_bars,
  )
  table = BarTable { actions: checked_table(restated, rules) }
  proof meets_restated(wants, restated, table)
  prove every rival: BarTable<V> {
    if rival.meets(wants) and rival.rules().size < fewest.rival_limit {
      fewest.is_as_cheap_with_bars(table.values(), rival.values(), bar_cost, cost)
    }
  } by {
    meets_restated(wants, restated, rival)
    pricing.lower_price_is_cheaper_with_bars(table.values(), rival.values(), bar_cost, cost)
  }

  table
}

// Restates wants with a bar as one more value. It may also go on the keys that they leave out.
fn allowing_bars<V: Owned + Copy + Equal>(wants: Table<Want<V>>) -> Table<Want<Action<V>>> {
  claim is_restated(wants, result)

  var rules = wants.rules.map(rule => Rule<Want<Action<V>>> {
    low: rule.low,
    high: rule.high,
    value: fewest.allowing_bars(rule.value),
  })

  rules.push(otherwise(fewest.allowing_bars(Want<V>.no_match)))
  Table.new(rules) catch _ { panic("the wants' ranges are in order") }
}

// Nothing proves that the search puts its rules in the right places, so proved code checks that.
fn checked_table<V: Owned + Copy + Equal>(
  wants: Table<Want<V>>,
  take rules: List<Rule<V>>,
) -> Table<V> {
  proved require can_be_met(wants)
  claim identical(result.rules, old rules) and meets(wants, result)
  claim every at in 0..result.rules.size { result.decides_a_key(at) }

  table = Table.new(rules) catch _ { panic("the search reversed a range") }
  if not is_right_and_all_used(wants, table, is_acceptable) {
    panic("the search gave a key the wrong outcome, or left a rule that decides no key")
  }

  table
}

// Keys that have the same demand. Any keys between them that don't have it accept anything.
data Piece { low: Int, high: Int, demand: Demand }

// Cuts the wants into pieces for one of the searches in `folding`, and returns its rules as ranges.
fn cheapest_rules<V: Owned + Key + Copy>(
  wants: Table<Want<V>>,
  price: fn(V) -> RulePrice,
  search: fn([Demand], [RulePrice]) -> List<Stroke>,
) -> List<Rule<V>> {
  claim every rival: Table<V> {
    if meets(wants, rival) {
      total_price(result.map(rule => rule.value), price) <= total_price(rival.values(), price)
    }
  }

  (palette, pieces) = cut_into_pieces(wants)
  prices = palette.prices(price)
  demands = pieces.map(piece => piece.demand)
  strokes = search(demands, prices)
  rules = strokes.map(stroke => Rule<V> {
    low: pieces[stroke.first].low,
    high: pieces[stroke.last].high,
    value: palette.value(stroke.value),
  })

  prove every rival: Table<V> {
    if meets(wants, rival) {
      total_price(rules.map(rule => rule.value), price) <= total_price(rival.values(), price)
    }
  } by {
    rival_paints(wants, palette, pieces, rival)
    ids = strokes.map(stroke => stroke.value)
    ids_keep_prices(palette, prices, ids, rules.map(rule => rule.value), rival.values(), price)
  }

  rules
}

fn cut_into_pieces<V: Owned + Key + Copy>(wants: Table<Want<V>>) -> (Palette<V>, List<Piece>) {
  claim are_pieces_of(wants, result.0, result.1)

  var palette = Palette<V>.new(), pieces = List<Piece>()
  for at, span in wants.spans {
    invariant are_pieces_of(wants, palette, pieces)
    invariant every piece in pieces { at > 0 and piece.low <= wants.spans[at - 1].high }

    demand = palette.demand(wants.value_in(at))
    if demand.allows_any_value { continue }
    if edit pieces.last() is some(last) and last.demand == demand {
      last.high = span.high
    } else {
      pieces.push(Piece { low: span.low, high: span.high, demand })
    }
  }

  (palette, pieces)
}
