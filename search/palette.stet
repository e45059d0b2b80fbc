// Numbers the caller's values, so that the searches work on small integers whatever the values are.

import ../fewest { Cost, Want }

// A value's position in a Palette.
pub type ValueId = Int

// The cost of some rules in the high bits, and how many they are in the low bits. Among tables of
// the same cost the shortest thus has the lowest price, which keeps out needless rules that cost 0.
pub type Price = i128

// The price of one rule.
pub type RulePrice = Price where it > 0

// A value that isn't in the palette is taken to be free, which can only favor a table that has it.
pub spec fn price_of(prices: [RulePrice], value: ValueId) -> Int { prices.get(value) else 0 }

const price_per_cost: Price = 1 << 48

// A Want, in terms of ids.
pub data Demand { values: List<ValueId>, allows_no_match: Bool, allows_any_value: Bool = false }

pub spec fn Demand.has_no_repeats(self) -> Bool {
  every j in 0..@values.size {
    every i in 0..j { @values[i] < @values[j] }
  }
}

pub type Palette<V: Owned + Key> { ids: Map<V, ValueId>, pub readonly prices: List<RulePrice> }

pub fn Palette.new() -> Palette<V> { Palette { ids: Map(), prices: [] } }

pub fn Palette.value<V: Owned + Key + Copy>(self, id: ValueId) -> V { @ids.key_at(id) }

// Translates a want, and calls `cost` once for each value that's new.
pub fn Palette.demand<V: Owned + Key + Copy>(
  edit self,
  want: Want<V>?,
  cost: fn(V) -> Cost,
) -> Demand {
  claim result.has_no_repeats()

  match want else :no_match {
    :exactly(value) => Demand { values: [@id(value, cost)], allows_no_match: false }
    :one_of(values) => Demand { values: @sorted_ids(values, cost), allows_no_match: false }
    :no_match => Demand { values: [], allows_no_match: true }
    :no_match_or(values) => Demand { values: @sorted_ids(values, cost), allows_no_match: true }
    :anything => Demand { values: [], allows_no_match: true, allows_any_value: true }
  }
}

fn Palette.sorted_ids<V: Owned + Key + Copy>(
  edit self,
  values: [V],
  cost: fn(V) -> Cost,
) -> List<ValueId> {
  var ids = List<ValueId>()
  for value in values { ids.push(@id(value, cost)) }
  ids.sort()
  ids.dedup()
  ids
}

fn Palette.id<V: Owned + Key + Copy>(edit self, value: V, cost: fn(V) -> Cost) -> ValueId {
  if @ids.get(value) is some(id) { return id }

  id = @prices.size
  @ids[value] = id
  @prices.push(Price(cost(value)) * price_per_cost + 1)
  id
}
