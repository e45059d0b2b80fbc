// Checks that no range table is better than the one that's returned, with or without bars.

import random { Rng }
import ../fewest { Action, Want }
import ../range { BarTable, Rule, Table }
import ./random_wants { allows, random_want }
import ./range_model { as_actions, first_value, rule }
import ./scores { Costs, Score, large_costs, plus, random_costs, small_costs, value_given }

// Minimizes with bars if they have a cost, and otherwise without.
pub fn minimized(wants: Table<Want<Int>>, costs: Costs) -> List<Rule<Action<Int>>> {
  if costs.bar is some(bar_cost) {
    range.minimize_with_bars(wants, bar_cost, value => costs.values[value]).rules()
  } else {
    as_actions(range.minimize(wants, value => costs.values[value]).rules)
  }
}

// Minimizes wants for the keys from 0 up, checks the outcomes and the rules' ends and order, and
// scores the table. Some keys that must have no match are just left out.
fn score_of_minimized(wants: [Want<Int>], costs: Costs) -> Score {
  regions = List
    .filled_by(wants.size, key => rule(key, key, wants[key]))
    .filter(region => region.value != :no_match or region.low % 2 == 0)
  rules = minimized(Table.new(regions), costs)
  for key in -1..=wants.size { expect allows(wants.get(key), first_value(rules, key)) }
  for at, given in rules {
    expect wants[given.low] != :anything and wants[given.high] != :anything
    for earlier in rules[..at] {
      is_apart = earlier.high < given.low or given.high < earlier.low
      expect is_apart or (given.low < earlier.low and earlier.high < given.high)
    }
  }

  costs.score(rules.map(each => each.value))
}

// The best score for each row of outcomes, found by putting every rule on top of every table until
// nothing improves. It assumes nothing about the shape of a good table.
fn every_table(key_count: Size, costs: Costs) -> Map<List<Int?>, Score> {
  blank = List<Int?>.filled(key_count, none)
  var best = Map<List<Int?>, Score>(), improved = Deque<List<Int?>>()
  best[blank] = (0, 0, 0)
  improved.push_back(blank)
  while improved.pop_front() is some(row) {
    for action in costs.actions() {
      score = plus(best[row], costs.score([action]))
      for low in 0..key_count {
        var painted = copy row
        for high in low..key_count {
          painted[high] = value_given(action)
          if best.get(painted) is some(known) and known <= score { continue }
          best[painted] = score
          improved.push_back(painted)
        }
      }
    }
  }

  best
}

fn expect_best_on_six_keys(edit rng: Rng, costs: Costs, gaps: F64) {
  tables = every_table(6, costs)
  for _ in 0..20 {
    wants = List.filled_by(6, _ => random_want(edit rng, costs.values.size, gaps))
    scores_that_meet = tables.filter_map((row, score) => {
      for key, want in wants {
        if not allows(want, row[key]) { return none }
      }

      some(score)
    })

    expect score_of_minimized(wants, costs) == scores_that_meet.min()
  }
}

test "no table at all is cheaper, on six keys" (seed: u32) {
  set_time_limit(120s)
  var rng = random.new(seed)
  costs = small_costs(edit rng, 3, :without_bars)
  expect_best_on_six_keys(edit rng, costs, gaps: 0.05)
}

test "with bars, no table at all is better, on six keys" (seed: u32, are_large: Bool) {
  set_time_limit(120s)
  var rng = random.new(seed)
  costs = random_costs(edit rng, 2, :with_bars, are_large)
  expect_best_on_six_keys(edit rng, costs, gaps: 0.3)
}

test "a rule or a bar for each of six keys shrinks to the best table" (seed: u32, are_large: Bool) {
  set_time_limit(120s)
  var rng = random.new(seed)
  costs = random_costs(edit rng, 2, :with_bars, are_large)
  bar_cost = costs.bar else panic("bars are allowed")
  tables = every_table(6, costs)
  for _ in 0..20 {
    row = tables.key_at(rng.below(tables.size))
    table = BarTable.new(List.filled_by(6, key => {
      rule(key, key, if row[key] is some(value) { Action.gives(value) } else { :bar })
    }))

    shrunk = range.shrink_with_bars(table, bar_cost, value => costs.values[value]).rules()
    expect costs.score(shrunk.map(each => each.value)) == tables[row]
    expect List.filled_by(6, key => first_value(shrunk, key)) == row
    expect range.shrink_without_bars(table, value => costs.values[value]).rules
      == range.shrink(Table.new(table.runs()), value => costs.values[value]).rules
  }
}

// The textbook recurrence, with every split tried. It gives the best score for the keys from
// `start` up to `end` when rules below them have already given them all `background`.
type Recurrence {
  wants: List<Want<Int>>,
  costs: Costs,
  known: Map<(Int, Int, Int?), Score?> = Map(),
}

fn best_score(wants: [Want<Int>], costs: Costs) -> Score? {
  var plain = Recurrence { wants, costs }
  plain.best(0, wants.size, none)
}

fn Recurrence.best(edit self, start: Int, end: Int, background: Int?) -> Score? {
  if start == end { return (0, 0, 0) }
  if @known.get((start, end, background)) is some(score) { return score }

  var found = List<Score>()
  if allows(@wants[start], background) and @best(start + 1, end, background) is some(rest) {
    found.push(rest)
  }

  for action in @costs.actions() {
    outcome = value_given(action)
    if not allows(@wants[start], outcome) { continue }
    own = @costs.score([action])
    for stop in start + 1..=end {
      inside = @best(start + 1, stop, outcome) else continue
      rest = @best(stop, end, background) else continue
      found.push(plus(own, plus(inside, rest)))
    }
  }

  @known[(start, end, background)] = found.min()
  found.min()
}

fn expect_best_on_a_row(edit rng: Rng, costs: Costs, key_count: Size, gaps: F64) {
  wants = List.filled_by(key_count, _ => random_want(edit rng, costs.values.size, gaps))
  expect score_of_minimized(wants, costs) == best_score(wants, costs)
}

test "leaving out links loses nothing, on longer rows" (seed: u32) {
  set_time_limit(120s)
  var rng = random.new(seed)
  (value_count, key_count) = (rng.between(2, 6), rng.between(7, 36))
  costs = small_costs(edit rng, value_count, :without_bars)
  expect_best_on_a_row(edit rng, costs, key_count, gaps: 0.02)
}

test "with bars, no table is better on longer rows" (seed: u32) {
  set_time_limit(120s)
  var rng = random.new(seed)
  (value_count, key_count) = (rng.between(1, 4), rng.between(7, 24))
  costs = small_costs(edit rng, value_count, :with_bars)
  expect_best_on_a_row(edit rng, costs, key_count, gaps: 0.3)
}

test "large costs count in full" (seed: u32) {
  set_time_limit(120s)
  var rng = random.new(seed)
  (value_count, key_count) = (rng.between(2, 5), rng.between(4, 16))
  costs = large_costs(edit rng, value_count, :without_bars)
  expect_best_on_a_row(edit rng, costs, key_count, gaps: 0.02)
}

test "shrink finds the cheapest table by the caller's costs" (seed: u32) {
  set_time_limit(120s)
  var rng = random.new(seed)
  values = List.filled_by(rng.between(4, 16), _ => rng.below(4))
  table = Table.new(List.filled_by(values.size, key => rule(key, key, values[key])))
  for are_large in [false, true] {
    costs = random_costs(edit rng, 4, :without_bars, are_large)
    shrunk = range.shrink(table, value => costs.values[value])
    score = costs.score_values(shrunk.rules.map(each => each.value))
    expect score == best_score(values.map(value => Want.exactly(value)), costs)
    expect shrunk.cost(value => costs.values[value]) == score.0
  }
}
