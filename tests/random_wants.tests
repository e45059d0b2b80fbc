// Random wants and costs over the values 0, 1, 2 and so on, for both rule styles.

import random { Rng }
import ../fewest { Action, Cost, Want }

// What a table costs, and then how many rules it has. Lower is better.
pub type Score = (Int, Int)

pub fn plus(a: Score, b: Score) -> Score { (a.0 + b.0, a.1 + b.1) }

pub fn score_of(values: [Int], costs: [Cost]) -> Score {
  (values.sum(value => Int(costs[value])), values.size)
}

// What a table costs, how many rules it has, and then how many bars.
pub type BarScore = (Int, Int, Int)

pub fn plus_with_bars(a: BarScore, b: BarScore) -> BarScore { (a.0 + b.0, a.1 + b.1, a.2 + b.2) }

// The last of the costs is a bar's.
pub fn score_with_bars(actions: [Action<Int>], costs: [Cost]) -> BarScore {
  total =
    actions.sum(action => Int(costs[if action is :gives(value) { value } else { costs.size - 1 }]))
  (total, actions.size, actions.count(action => action is :bar))
}

// A bar, and an action for each value that has a cost before the bar's.
pub fn all_actions(costs: [Cost]) -> List<Action<Int>> {
  List.filled_by(costs.size - 1, value => Action.gives(value)) + [Action<Int>.bar]
}

// Small costs, so that there are ties and free rules, and now and then a dear one.
pub fn random_costs(edit rng: Rng, value_count: Size) -> List<Cost> {
  List.filled_by(value_count, _ => Cost(if rng.chance(0.15) { 10 } else { rng.below(4) }))
}

// Multiples of a unit of any size, give or take a little, so that both their highest and their
// lowest bits decide which table is cheapest.
pub fn large_costs(edit rng: Rng, value_count: Size) -> List<Cost> {
  unit = (1 << rng.between(10, 30)) - 1
  List.filled_by(value_count, _ => Cost(rng.between(1, 4) * unit + rng.below(4)))
}

// `gaps` is how likely it is that no match is required.
pub fn random_want(edit rng: Rng, value_count: Size, gaps: F64) -> Want<Int> {
  if rng.chance(gaps) { return :no_match }

  values = List.filled_by(rng.between(1, 3), _ => rng.below(value_count))
  match rng.below(10) {
    0 => :anything
    1 => :no_match_or(values)
    2..=4 => :one_of(values)
    else => :exactly(values[0])
  }
}

pub fn allows(want: Want<Int>?, outcome: Int?) -> Bool {
  allowed: List<Int?> = match want {
    none | some(:no_match) => [none]
    some(:exactly(value)) => [value]
    some(:one_of(values)) => values.map(value => some(value))
    some(:no_match_or(values)) => values.map(value => some(value)) + [none]
    some(:anything) => [outcome]
  }

  allowed.has(outcome)
}
