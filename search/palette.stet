// Numbers the caller's values, so that the searches work on small integers whatever the values are.

import ../fewest { Want, is_acceptable }

// A value's position in a Palette.
pub type ValueId = Int

// What the searches make as low as they can. pricing.stet works it out from the caller's costs.
pub type Price = i128

// The price of one rule.
pub type RulePrice = Price where it > 0

// A value that isn't in the palette is taken to be free, which can only favor a table that has it.
pub spec fn price_of(prices: [RulePrice], value: ValueId) -> Int { prices.get(value) else 0 }

pub spec fn total_price<V: Owned>(values: [V], price: fn(V) -> RulePrice) -> Int {
  values.sum(value => Int(price(value)))
}

// A Want, in terms of ids.
pub type Demand {
  pub readonly values: List<ValueId>,
  pub readonly allows_no_match: Bool,
  pub readonly allows_any_value: Bool = false,
} where allows_no_match or not allows_any_value
  claim is_ascending(@values)

pub const no_match = Demand { values: [], allows_no_match: true }
pub const anything = Demand { values: [], allows_no_match: true, allows_any_value: true }

pub spec fn Demand.accepts(self, outcome: ValueId?) -> Bool {
  if outcome is some(value) { @allows_any_value or @values.has(value) } else { @allows_no_match }
}

spec fn is_ascending(values: [ValueId]) -> Bool {
  every j in 0..values.size {
    every i in 0..j { values[i] < values[j] }
  }
}

pub type Palette<V: Owned + Key> { ids: Map<V, ValueId> }
  claim every id, entry in @ids.entry_list() { entry.value == id }

pub fn Palette.new() -> Palette<V> { Palette { ids: Map() } }

pub fn Palette.value<V: Owned + Key + Copy>(self, id: ValueId) -> V {
  claim @id_of(result) == id and id >= 0

  @ids.key_at(id)
}

// A value's id, or -1 if it isn't in the palette.
pub spec fn Palette.id_of(self, value: V) -> ValueId { @ids.get(value) else -1 }

// Returns the price of a rule for each value. It calls `price` once for each.
pub fn Palette.prices(self, price: fn(V) -> RulePrice) -> List<RulePrice> {
  claim @has_prices(result, price)

  @ids.map((value, _) => price(value))
}

pub spec fn Palette.has_prices(self, prices: [RulePrice], price: fn(V) -> RulePrice) -> Bool {
  prices.size == @ids.size and every value, id in @ids { price_of(prices, id) == price(value) }
}

// The demand allows every outcome that the want does. So a table that meets some wants meets their
// demands, and can't be cheaper than the best one that does.
pub spec fn Palette.translates(self, want: Want<V>?, demand: Demand) -> Bool {
  (demand.allows_no_match or not is_acceptable(want, none))
    and (demand.allows_any_value or every value: V {
      if is_acceptable(want, value) { @ids.has(value) and demand.values.has(@id_of(value)) }
    })
}

pub spec fn Palette.extends(self, earlier: Palette<V>) -> Bool {
  every value, id in earlier.ids { @ids.get(value) == id }
}

// Translates a want, and adds any values that are new.
pub fn Palette.demand<V: Owned + Key + Copy>(edit self, want: Want<V>?) -> Demand {
  claim @translates(want, result) and @extends(old self)

  match want else :no_match {
    :exactly(value) => Demand { values: [@id(value)], allows_no_match: false }
    :one_of(values) => Demand { values: @sorted_ids(values), allows_no_match: false }
    :no_match => no_match
    :no_match_or(values) => Demand { values: @sorted_ids(values), allows_no_match: true }
    :anything => anything
  }
}

fn Palette.sorted_ids<V: Owned + Key + Copy>(edit self, values: [V]) -> List<ValueId> {
  claim @extends(old self)
  claim every value in values { @ids.has(value) and result.has(@id_of(value)) }
  claim is_ascending(result)

  var ids = List<ValueId>()
  for value in values {
    invariant @extends(old self)

    ids.push(@id(value))
  }

  ids.sort()
  ids.dedup()
  ids
}

fn Palette.id<V: Owned + Key + Copy>(edit self, value: V) -> ValueId {
  claim @ids.get(value) == result and @extends(old self)

  if @ids.get(value) is some(id) { return id }

  id = @ids.size
  @ids[value] = id
  id
}

// Some values' ids have the same total price as the values, or a lower one if some aren't in the
// palette.
proof fn price_of_values<V: Owned + Key>(
  palette: Palette<V>,
  prices: [RulePrice],
  values: [V],
  price: fn(V) -> RulePrice,
) {
  require palette.has_prices(prices, price)

  spec by_id = values.sum(value => price_of(prices, palette.id_of(value)))
  claim by_id <= total_price(values, price)
  claim by_id == total_price(values, price) or any value in values { palette.id_of(value) < 0 }

  decreases values.size

  if values.size > 0 {
    price_of_values(palette, prices, values[..values.size - 1], price)
  }
}

// Ids that beat a rival's stand for values that beat the rival's.
pub proof fn ids_keep_prices<V: Owned + Key>(
  palette: Palette<V>,
  prices: [RulePrice],
  ids: [ValueId],
  values: [V],
  rival: [V],
  price: fn(V) -> RulePrice,
) {
  require palette.has_prices(prices, price)
  require ids == values.map(value => palette.id_of(value)), every id in ids { id >= 0 }
  require ids.sum(id => price_of(prices, id))
    <= rival.map(value => palette.id_of(value)).sum(id => price_of(prices, id))
  claim total_price(values, price) <= total_price(rival, price)

  // The ids' price is exact for the values, and no more than the rival's.
  price_of_values(palette, prices, values, price)
  price_of_values(palette, prices, rival, price)
}
