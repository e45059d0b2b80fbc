import random
import tasks
import ../fewest { Action, Cost, Want }
import ../range { BarTable, Clash, Impossible, Rule, Table }
import ./random_wants { BarScore, all_actions, allows, plus_with_bars, score_with_bars }
import ./range_model { bar, first_value, gives, rule }

fn exactly(low: Int, high: Int, value: Str) -> Rule<Want<Text>> {
  Rule { low, high, value: :exactly(value) }
}

fn minimized(wants: List<Rule<Want<Text>>>, bar_cost: Cost) -> List<Rule<Action<Text>>> {
  range.minimize_with_bars(Table.new(wants), bar_cost).rules()
}

test "one bar lets two rules cross a gap" {
  wants = [exactly(0, 9, "a"), exactly(10, 19, "b"), exactly(30, 39, "b"), exactly(40, 49, "a")]
  expect range.minimize(Table.new(wants)).rules.size == 4
  expect minimized(wants, 1) == [bar(20, 29), gives(10, 39, "b"), gives(0, 49, "a")]
}

test "a bar that saves nothing isn't used" {
  wants = [exactly(0, 49, "road"), exactly(60, 99, "road")]
  expect minimized(wants, 1) == [gives(0, 49, "road"), gives(60, 99, "road")]
  expect minimized(wants, 0) == [bar(50, 59), gives(0, 99, "road")]
}

test "no match takes no rule, even if bars are free" {
  expect minimized([rule(0, 9, :no_match)], 0) == [] and minimized([], 0) == []
}

test "wants may still clash or be impossible, and a clash comes first" {
  clashing: List<Rule<Want<Text>>> = [exactly(0, 99, "road"), rule(50, 59, :no_match)]
  empty_choice: List<Rule<Want<Text>>> = [rule(5, 5, :one_of([]))]
  expect minimized(clashing, 0) fails Clash { .. }
  expect minimized(empty_choice, 0) fails Impossible { key: 5 }
  expect minimized(empty_choice + clashing, 0) fails Clash { .. }

  // These accept the same outcomes, but differ by `==`.
  expect minimized([rule(0, 9, :no_match), rule(0, 9, :no_match_or([]))], 0) fails Clash { .. }
}

test "a table with bars shrinks to one without, and back" {
  table = BarTable.new([bar(50, 59), gives(0, 99, "road"), bar(52, 53)])
  plain = range.shrink_without_bars(table)
  expect plain.rules == [rule(0, 49, Text("road")), rule(60, 99, Text("road"))]
  expect range.shrink_with_bars(BarTable.of(plain), 0).rules() == table.rules()[..2]
}

test "a bar may be at either end of the Ints, or between them" {
  (lowest, highest) = (Int.min_value(), Int.max_value())
  inner = BarTable.new([bar(lowest + 1, highest - 1), gives(lowest, highest, "road")])
  expect range.shrink_with_bars(inner, 0).rules() == inner.rules()

  outer = BarTable.new([bar(lowest, -1), bar(1, highest), gives(lowest, highest, "road")])
  expect range.shrink_with_bars(outer, 0).rules() == [gives(0, 0, "road")]
}

test "many free rules and bars are cheaper than one rule that costs 1" {
  wants = Table.new(List.filled_by(300, key => {
    rule(key, key, if key % 2 == 0 { Want.one_of([-1, 0]) } else { :no_match_or([-1]) })
  }))

  expect range.minimize_with_bars(wants, 0, value => u32(-value)).rules().size == 150
}

// Minimizes wants for the keys from 0 up, checks the outcomes and the rules' ends and order, and
// scores the table. Some keys that must have no match are just left out.
fn score_of_minimized(wants: [Want<Int>], costs: [Cost]) -> BarScore {
  regions = List
    .filled_by(wants.size, key => rule(key, key, wants[key]))
    .filter(region => region.value != :no_match or region.low % 2 == 0)
  table = range.minimize_with_bars(Table.new(regions), costs[costs.size - 1], value => costs[value])
  rules = table.rules()
  for key in -1..=wants.size { expect allows(wants.get(key), first_value(rules, key)) }
  for at, given in rules {
    expect wants[given.low] != :anything and wants[given.high] != :anything
    for earlier in rules[..at] {
      is_apart = earlier.high < given.low or given.high < earlier.low
      expect is_apart or (given.low < earlier.low and earlier.high < given.high)
    }
  }

  score_with_bars(rules.map(each => each.value), costs)
}

// The best score for each row of outcomes, found by putting every rule and bar on top of every
// table until nothing improves.
fn every_table(key_count: Size, costs: [Cost]) -> Map<List<Int?>, BarScore> {
  blank = List<Int?>.filled(key_count, none)
  var best = Map<List<Int?>, BarScore>(), improved = Deque<List<Int?>>()
  best[blank] = (0, 0, 0)
  improved.push_back(blank)
  while improved.pop_front() is some(row) {
    for action in all_actions(costs) {
      score = plus_with_bars(best[row], score_with_bars([action], costs))
      for low in 0..key_count {
        var painted = copy row
        for high in low..key_count {
          painted[high] = if action is :gives(value) { value } else { none }
          if best.get(painted) is some(known) and known <= score { continue }
          best[painted] = score
          improved.push_back(painted)
        }
      }
    }
  }

  best
}

test "no table at all is better, on six keys" (seed: u32, are_large: Bool) {
  set_time_limit(120s)
  var rng = random.new(seed)
  costs = if are_large {
    random_wants.large_costs(edit rng, 3)
  } else {
    random_wants.random_costs(edit rng, 3)
  }

  tables = every_table(6, costs)
  for _ in 0..20 {
    wants = List.filled_by(6, _ => random_wants.random_want(edit rng, 2, 0.3))
    scores = tables.filter_map((row, score) => {
      for key, want in wants {
        if not allows(want, row[key]) { return none }
      }

      some(score)
    })

    expect score_of_minimized(wants, costs) == scores.min()

    // Shrinking is given a rule or a bar for each key.
    row = tables.key_at(rng.below(tables.size))
    table = BarTable.new(List.filled_by(6, key => {
      rule(key, key, if row[key] is some(value) { Action.gives(value) } else { :bar })
    }))

    shrunk = range.shrink_with_bars(table, costs[2], value => costs[value]).rules()
    expect score_with_bars(shrunk.map(each => each.value), costs) == tables[row]
    expect List.filled_by(6, key => first_value(shrunk, key)) == row
    expect range.shrink_without_bars(table, value => costs[value]).rules
      == range.shrink(Table.new(table.runs()), value => costs[value]).rules
  }
}

// The textbook recurrence, with every split tried. It gives the best score for the keys from
// `start` up to `end` when rules below them have already given them all `background`.
type Recurrence {
  wants: List<Want<Int>>,
  costs: List<Cost>,
  known: Map<(Int, Int, Int?), BarScore?> = Map(),
}

fn Recurrence.best(edit self, start: Int, end: Int, background: Int?) -> BarScore? {
  if start == end { return (0, 0, 0) }
  if @known.get((start, end, background)) is some(score) { return score }

  var scores = List<BarScore>()
  if allows(@wants[start], background) and @best(start + 1, end, background) is some(rest) {
    scores.push(rest)
  }

  for action in all_actions(@costs) {
    outcome: Int? = if action is :gives(value) { value } else { none }
    if not allows(@wants[start], outcome) { continue }
    for stop in start + 1..=end {
      inside = @best(start + 1, stop, outcome) else continue
      rest = @best(stop, end, background) else continue
      scores.push(plus_with_bars(score_with_bars([action], @costs), plus_with_bars(inside, rest)))
    }
  }

  @known[(start, end, background)] = scores.min()
  scores.min()
}

test "no table is better on longer rows" (seed: u32) {
  set_time_limit(120s)
  var rng = random.new(seed)
  value_count = rng.between(1, 4)
  costs = random_wants.random_costs(edit rng, value_count + 1)
  wants =
    List.filled_by(rng.between(7, 24), _ => random_wants.random_want(edit rng, value_count, 0.3))
  var plain = Recurrence { wants, costs }
  expect score_of_minimized(wants, costs) == plain.best(0, wants.size, none)
}

test "ranges with gaps between them take little memory when a bar costs what a rule does" {
  value_count = each(1, 20)
  var rng = random.new(1)
  wants = Table.new(List.filled_by(2000, at => {
    rule(at * 10, at * 10 + 4, Want.exactly(rng.below(value_count)))
  }))

  rules = tasks.isolated(tasks.Limits { memory: 4 << 20 }, () => {
    copy range.minimize_with_bars(wants, 1).rules()
  })

  expect rules.size == 2000 and rules.all(each => each.value != :bar)
}

test "exceptions inside exceptions are folded away, and still come first" {
  inner = [exactly(10, 19, "a"), exactly(20, 29, "b"), exactly(30, 39, "a")]
  outer = [exactly(0, 0, "c"), exactly(1, 1, "d"), exactly(48, 48, "d"), exactly(49, 49, "c")]
  expect minimized(inner[..] + outer, 1)
    == [gives(20, 29, "b"), gives(10, 39, "a"), bar(2, 47), gives(1, 48, "d"), gives(0, 49, "c")]
}
