// Turns all that makes one table better than another into one number, for the searches to add up.

import ../fewest { Action, Cost, is_as_cheap, is_as_cheap_with_bars, rival_limit, total_cost }
import ./palette { Price, RulePrice }

const price_per_cost: Price = 1 << 48

// A sum of these has the rules' cost in the high bits, and how many they are in the low bits. Among
// tables of the same cost the shortest thus has the lowest price, which keeps out needless rules
// that cost 0.
pub fn price_without_bars(cost: Cost) -> RulePrice { RulePrice(Price(cost) * price_per_cost + 1) }

// A sum of these has the cost in the high bits, then the number of rules, and then that of bars.
pub fn price_with_bars<V: Owned>(
  action: Action<V>,
  bar_cost: Cost,
  cost: fn(V) -> Cost,
) -> RulePrice {
  bars: Price = if action is :bar { 1 } else { 0 }
  RulePrice((Price(action.cost(bar_cost, cost)) * rival_limit + 1) * rival_limit + bars)
}

proof fn sum_without_bars<V: Owned>(values: [V], cost: fn(V) -> Cost) {
  claim values.sum(value => Int(price_without_bars(cost(value))))
    == values.sum(value => Int(cost(value))) * price_per_cost + values.size

  decreases values.size

  if values.size > 0 { sum_without_bars(values[..values.size - 1], cost) }
}

// A price that's no higher means a lower cost, or the same cost and no more rules.
pub proof fn lower_price_is_cheaper<V: Owned>(values: [V], rival: [V], cost: fn(V) -> Cost) {
  require rival.size <= price_per_cost
  require values.sum(value => Int(price_without_bars(cost(value))))
    <= rival.sum(value => Int(price_without_bars(cost(value))))
  claim is_as_cheap(values, rival, cost)

  // Each sum comes apart into its digits, and the rival's count can't carry into its cost.
  sum_without_bars(values, cost)
  sum_without_bars(rival, cost)
}

proof fn sum_with_bars<V: Owned>(actions: [Action<V>], bar_cost: Cost, cost: fn(V) -> Cost) {
  claim actions.sum(action => Int(price_with_bars(action, bar_cost, cost)))
    == (total_cost(actions, bar_cost, cost) * rival_limit + actions.size) * rival_limit
      + actions.count(action => action is :bar)

  decreases actions.size

  if actions.size > 0 { sum_with_bars(actions[..actions.size - 1], bar_cost, cost) }
}

pub proof fn lower_price_is_cheaper_with_bars<V: Owned>(
  actions: [Action<V>],
  rival: [Action<V>],
  bar_cost: Cost,
  cost: fn(V) -> Cost,
) {
  require rival.size < rival_limit
  require actions.sum(action => Int(price_with_bars(action, bar_cost, cost)))
    <= rival.sum(action => Int(price_with_bars(action, bar_cost, cost)))
  claim is_as_cheap_with_bars(actions, rival, bar_cost, cost)

  // As without bars, with one more digit.
  sum_with_bars(actions, bar_cost, cost)
  sum_with_bars(rival, bar_cost, cost)
}
