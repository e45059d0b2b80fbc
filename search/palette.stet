// Numbers the caller's values, so that the searches work on small integers whatever the values are.

import ../fewest { Cost, Want, is_acceptable, is_as_cheap }

// A value's position in a Palette.
pub type ValueId = Int

// The cost of some rules in the high bits, and how many they are in the low bits. Among tables of
// the same cost the shortest thus has the lowest price, which keeps out needless rules that cost 0.
pub type Price = i128

// The price of one rule.
pub type RulePrice = Price where it > 0

// A value that isn't in the palette is taken to be free, which can only favor a table that has it.
pub spec fn price_of(prices: [RulePrice], value: ValueId) -> Int { prices.get(value) else 0 }

const price_per_cost: Price = 1 << 48

// A Want, in terms of ids.
pub data Demand { values: List<ValueId>, allows_no_match: Bool, allows_any_value: Bool = false }
  where allows_no_match or not allows_any_value

pub spec fn Demand.accepts(self, outcome: ValueId?) -> Bool {
  if outcome is some(value) { @allows_any_value or @values.has(value) } else { @allows_no_match }
}

pub spec fn Demand.has_no_repeats(self) -> Bool {
  every j in 0..@values.size {
    every i in 0..j { @values[i] < @values[j] }
  }
}

pub type Palette<V: Owned + Key> { ids: Map<V, ValueId> }
  claim every id, entry in @ids.entry_list() { entry.value == id }

pub fn Palette.new() -> Palette<V> { Palette { ids: Map() } }

pub fn Palette.value<V: Owned + Key + Copy>(self, id: ValueId) -> V {
  claim @id_of(result) == id and id >= 0

  @ids.key_at(id)
}

// A value's id, or -1 if it isn't in the palette.
pub spec fn Palette.id_of(self, value: V) -> ValueId { @ids.get(value) else -1 }

// Returns the price of a rule for each value. It calls `cost` once for each.
pub fn Palette.prices(self, cost: fn(V) -> Cost) -> List<RulePrice> {
  claim @has_prices(result, cost)

  @ids.map((value, _) => RulePrice(Price(cost(value)) * price_per_cost + 1))
}

pub spec fn Palette.has_prices(self, prices: [RulePrice], cost: fn(V) -> Cost) -> Bool {
  prices.size == @ids.size and every value, id in @ids {
    price_of(prices, id) == Int(cost(value)) * price_per_cost + 1
  }
}

// The demand allows every outcome that the want does. So a table that meets some wants meets their
// demands, and can't be cheaper than the best one that does.
pub spec fn Palette.translates(self, want: Want<V>?, demand: Demand) -> Bool {
  demand.has_no_repeats()
    and (demand.allows_no_match or not is_acceptable(want, none))
    and (demand.allows_any_value or every value: V {
      if is_acceptable(want, value) { @ids.has(value) and demand.values.has(@id_of(value)) }
    })
}

pub spec fn Palette.extends(self, earlier: Palette<V>) -> Bool {
  every value, id in earlier.ids { @ids.get(value) == id }
}

// Translates a want, and adds any values that are new.
pub fn Palette.demand<V: Owned + Key + Copy>(edit self, want: Want<V>?) -> Demand {
  claim @translates(want, result) and @extends(old self)

  match want else :no_match {
    :exactly(value) => Demand { values: [@id(value)], allows_no_match: false }
    :one_of(values) => Demand { values: @sorted_ids(values), allows_no_match: false }
    :no_match => Demand { values: [], allows_no_match: true }
    :no_match_or(values) => Demand { values: @sorted_ids(values), allows_no_match: true }
    :anything => Demand { values: [], allows_no_match: true, allows_any_value: true }
  }
}

fn Palette.sorted_ids<V: Owned + Key + Copy>(edit self, values: [V]) -> List<ValueId> {
  claim @extends(old self)
  claim every value in values { @ids.has(value) and result.has(@id_of(value)) }
  claim Demand { values: result, allows_no_match: false }.has_no_repeats()

  var ids = List<ValueId>()
  for value in values {
    invariant @extends(old self)

    ids.push(@id(value))
  }

  ids.sort()
  ids.dedup()
  ids
}

fn Palette.id<V: Owned + Key + Copy>(edit self, value: V) -> ValueId {
  claim @ids.get(value) == result and @extends(old self)

  if @ids.get(value) is some(id) { return id }

  id = @ids.size
  @ids[value] = id
  id
}

// Some values' prices add up to their cost and their count, or to less if some aren't in the
// palette.
proof fn price_of_values<V: Owned + Key>(
  palette: Palette<V>,
  prices: [RulePrice],
  values: [V],
  cost: fn(V) -> Cost,
) {
  require palette.has_prices(prices, cost)

  spec price = values.sum(value => price_of(prices, palette.id_of(value)))
  spec in_full = values.sum(value => Int(cost(value))) * price_per_cost + values.size
  claim price <= in_full
  claim price == in_full or any value in values { palette.id_of(value) < 0 }

  decreases values.size

  if values.size > 0 {
    price_of_values(palette, prices, values[..values.size - 1], cost)
  }
}

// A price that's no higher means a lower cost, or the same cost and no more rules.
pub proof fn lower_price_is_cheaper<V: Owned + Key>(
  palette: Palette<V>,
  prices: [RulePrice],
  ids: [ValueId],
  values: [V],
  rival: [V],
  cost: fn(V) -> Cost,
) {
  require palette.has_prices(prices, cost), rival.size <= price_per_cost
  require ids == values.map(value => palette.id_of(value)), every id in ids { id >= 0 }
  require ids.sum(id => price_of(prices, id))
    <= rival.map(value => palette.id_of(value)).sum(id => price_of(prices, id))
  claim is_as_cheap(values, rival, cost)

  price_of_values(palette, prices, values, cost)
  price_of_values(palette, prices, rival, cost)
}
