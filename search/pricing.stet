// Turns all that makes one table better than another into one number, for the searches to add up.

import ../fewest { Cost, is_as_cheap }
import ./palette { Price, RulePrice }

const price_per_cost: Price = 1 << 48

// A sum of these has the rules' cost in the high bits, and how many they are in the low bits. Among
// tables of the same cost the shortest thus has the lowest price, which keeps out needless rules
// that cost 0.
pub fn price_without_bars(cost: Cost) -> RulePrice { RulePrice(Price(cost) * price_per_cost + 1) }

proof fn sum_without_bars<V: Owned>(values: [V], cost: fn(V) -> Cost) {
  claim values.sum(value => Int(price_without_bars(cost(value))))
    == values.sum(value => Int(cost(value))) * price_per_cost + values.size

  decreases values.size

  if values.size > 0 { sum_without_bars(values[..values.size - 1], cost) }
}

// A price that's no higher means a lower cost, or the same cost and no more rules.
pub proof fn lower_price_is_cheaper<V: Owned>(values: [V], rival: [V], cost: fn(V) -> Cost) {
  require rival.size <= price_per_cost
  require values.sum(value => Int(price_without_bars(cost(value))))
    <= rival.sum(value => Int(price_without_bars(cost(value))))
  claim is_as_cheap(values, rival, cost)

  sum_without_bars(values, cost)
  sum_without_bars(rival, cost)
}
