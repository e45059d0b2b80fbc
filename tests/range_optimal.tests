// Checks that no range table is cheaper than the one that minimize returns.

import random
import ../fewest { Cost, Want }
import ../range { Table }
import ./random_wants { Score, allows, large_costs, plus, random_costs, random_want, score_of }
import ./range_model { first_match, rule }

// Minimizes wants for the keys from 0 up, checks the outcomes, and scores the table.
fn score_of_minimized(wants: [Want<Int>], costs: [Cost]) -> Score {
  regions = List.filled_by(wants.size, key => rule(key, key, wants[key]))
  rules = range.minimize(Table.new(regions), value => costs[value]).rules
  for key in -1..=wants.size { expect allows(wants.get(key), first_match(rules, key)) }
  score_of(rules.map(each => each.value), costs)
}

// The best score for each row of outcomes, found by putting every rule on top of every table until
// nothing improves. It assumes nothing about the shape of a good table.
fn every_table(key_count: Size, costs: [Cost]) -> Map<List<Int?>, Score> {
  blank = List<Int?>.filled(key_count, none)
  var best = Map<List<Int?>, Score>(), improved = Deque<List<Int?>>()
  best[blank] = (0, 0)
  improved.push_back(blank)
  while improved.pop_front() is some(row) {
    for value, cost in costs {
      score = plus(best[row], (cost, 1))
      for low in 0..key_count {
        var painted = copy row
        for high in low..key_count {
          painted[high] = value
          if best.get(painted) is some(known) and known <= score { continue }
          best[painted] = score
          improved.push_back(painted)
        }
      }
    }
  }

  best
}

test "no table at all is cheaper, on six keys" (seed: u32) {
  set_time_limit(120s)
  var rng = random.new(seed)
  costs = random_costs(edit rng, 3)
  tables = every_table(6, costs)
  for _ in 0..20 {
    wants = List.filled_by(6, _ => random_want(edit rng, 3, 0.05))
    scores = tables.filter_map((row, score) => {
      for key, want in wants {
        if not allows(want, row[key]) { return none }
      }

      some(score)
    })

    expect score_of_minimized(wants, costs) == scores.min()
  }
}

// The textbook recurrence, with every split tried. It gives the best score for the keys from
// `start` up to `end` when rules below them have already given them all `background`.
type Recurrence {
  wants: List<Want<Int>>,
  costs: List<Cost>,
  known: Map<(Int, Int, Int?), Score?> = Map(),
}

fn Recurrence.best(edit self, start: Int, end: Int, background: Int?) -> Score? {
  if start == end { return (0, 0) }
  if @known.get((start, end, background)) is some(score) { return score }

  var scores = List<Score>()
  if allows(@wants[start], background) and @best(start + 1, end, background) is some(rest) {
    scores.push(rest)
  }

  for value in 0..@costs.size {
    if not allows(@wants[start], value) { continue }
    for stop in start + 1..=end {
      inside = @best(start + 1, stop, value) else continue
      rest = @best(stop, end, background) else continue
      scores.push(plus((@costs[value], 1), plus(inside, rest)))
    }
  }

  @known[(start, end, background)] = scores.min()
  scores.min()
}

test "leaving out links loses nothing, on longer rows" (seed: u32) {
  set_time_limit(120s)
  var rng = random.new(seed)
  value_count = rng.between(2, 6)
  costs = random_costs(edit rng, value_count)
  wants = List.filled_by(rng.between(7, 36), _ => random_want(edit rng, value_count, 0.02))
  var plain = Recurrence { wants, costs }
  expect score_of_minimized(wants, costs) == plain.best(0, wants.size, none)
}

test "large costs count in full" (seed: u32) {
  set_time_limit(120s)
  var rng = random.new(seed)
  value_count = rng.between(2, 5)
  costs = large_costs(edit rng, value_count)
  wants = List.filled_by(rng.between(4, 16), _ => random_want(edit rng, value_count, 0.02))
  var plain = Recurrence { wants, costs }
  expect score_of_minimized(wants, costs) == plain.best(0, wants.size, none)
}

test "shrink finds the cheapest table by the caller's costs" (seed: u32) {
  set_time_limit(120s)
  var rng = random.new(seed)
  values = List.filled_by(rng.between(4, 16), _ => rng.below(4))
  table = Table.new(List.filled_by(values.size, key => rule(key, key, values[key])))
  for costs in [random_costs(edit rng, 4), large_costs(edit rng, 4)] {
    shrunk = range.shrink(table, value => costs[value])
    var plain = Recurrence { wants: values.map(value => Want.exactly(value)), costs }
    score = score_of(shrunk.rules.map(each => each.value), costs)
    expect score == plain.best(0, values.size, none)
    expect shrunk.cost(value => costs[value]) == score.0
  }
}
