// What rules cost in a test, and how good a table is at those costs. The values are 0, 1, 2 and so
// on. A table without bars is scored as one whose actions all give a value.

import random { Rng }
import ../fewest { Action, Cost }

// What a table costs, how many rules it has, and then how many bars. Lower is better.
pub type Score = (Int, Int, Int)

pub fn plus(a: Score, b: Score) -> Score { (a.0 + b.0, a.1 + b.1, a.2 + b.2) }

pub type TableKind = without_bars | with_bars

// What a rule for each value costs, and what a bar does if bars are allowed.
pub data Costs { values: List<Cost>, bar: Cost? = none }

// Small costs, so that there are ties and free rules, and now and then a dear one.
pub fn small_costs(edit rng: Rng, value_count: Size, kind: TableKind) -> Costs {
  costs_by(value_count, kind, () => Cost(if rng.chance(0.15) { 10 } else { rng.below(4) }))
}

// Multiples of a unit of any size, give or take a little, so that both their highest and their
// lowest bits decide which table is cheapest.
pub fn large_costs(edit rng: Rng, value_count: Size, kind: TableKind) -> Costs {
  unit = (1 << rng.between(10, 30)) - 1
  costs_by(value_count, kind, () => Cost(rng.between(1, 4) * unit + rng.below(4)))
}

pub fn random_costs(edit rng: Rng, value_count: Size, kind: TableKind, are_large: Bool) -> Costs {
  if are_large {
    large_costs(edit rng, value_count, kind)
  } else {
    small_costs(edit rng, value_count, kind)
  }
}

fn costs_by(value_count: Size, kind: TableKind, draw: fn() -> Cost) -> Costs {
  values = List.filled_by(value_count, _ => draw())
  Costs { values, bar: if kind is :with_bars { draw() } else { none } }
}

// All that a rule may do.
pub fn Costs.actions(self) -> List<Action<Int>> {
  var actions = List.filled_by(@values.size, value => Action.gives(value))
  if @bar is not none { actions.push(:bar) }
  actions
}

pub fn Costs.random_action(self, edit rng: Rng) -> Action<Int> {
  rng.choice(@actions()) else panic("there are values")
}

pub fn Costs.score(self, actions: [Action<Int>]) -> Score {
  total = actions.sum(action => Int(match action {
    :gives(value) => @values[value]
    :bar => @bar else panic("bars aren't allowed")
  }))

  (total, actions.size, actions.count(action => action is :bar))
}

pub fn Costs.score_values(self, values: [Int]) -> Score {
  @score(values.map(value => Action.gives(value)))
}

// The outcome of the keys that a rule decides. The models don't use the package's `outcome_of`.
pub fn value_given<V: Owned + Copy>(action: Action<V>) -> V? {
  if action is :gives(value) { some(value) } else { none }
}
