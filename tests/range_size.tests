// Checks that folding saves time on long rows, and doesn't lose any. Those that README.md says need
// no search take milliseconds, where a search would take minutes. One that folding would make
// slower is searched whole.

import random { Rng }
import tasks
import ../fewest { Cost, Want }
import ../range { BarTable, Rule, Table }
import ./random_wants { random_want }
import ./range_model { exactly, rule }
import ./scores { Costs, Score, random_costs }

const limits = tasks.Limits { cpu: :total(2s), memory: 32 << 20 }

// Returns costs from the lowest up.
fn drawn_costs(edit rng: Rng, count: Size, are_large: Bool) -> List<Cost> {
  random_costs(edit rng, count, :without_bars, are_large).values.sorted()
}

// Gives each of the values to a short range, and the keys around those to the blanket.
fn under_blanket(values: [Int], blanket: Int) -> List<Rule<Int>> {
  List.filled_by(values.size, at => rule(10 * at + 5, 10 * at + 9, values[at]))
    + [rule(0, 10 * values.size + 4, blanket)]
}

// Minimizing, shrinking and keeping all come to the total and the size, within the limits.
fn expect_quickly(rules: List<Rule<Int>>, costs: [Cost], total: Int, size: Int) {
  wants = Table.new(rules.map(each => exactly(each.low, each.high, each.value)))
  given = Table.new(rules)
  tables = tasks.isolated(limits, () => [
    range.minimize(wants, value => costs[value]),
    range.shrink(given, value => costs[value]),
    range.shrink_without_bars(BarTable.of(given), value => costs[value]),
  ])

  for table in tables {
    expect (table.cost(value => costs[value]), table.rules.size) == (total, size)
  }

  expect tasks.isolated(limits, () => {
    range.minimize_or_keep(wants, tables[0], value => costs[value]) is :kept(_)
  })
}

test "5,000 exceptions that are dearer than their blanket" {
  (road, air) = (0, 1)
  expect_quickly(under_blanket(List.filled(5000, air), road), [1, 5], total: 5005, size: 5001)
}

test "10,000 exceptions of 20 values, under a dearer blanket" {
  costs = List.filled(20, Cost(1)) + [Cost(2)]
  rules = under_blanket(List.filled_by(10_000, at => at % 20), 20)
  expect_quickly(rules, costs, total: 10_002, size: 10_001)
}

test "any costs are quick, if at most one value is dearer than the blanket" (
  seed: u32,
  are_large: Bool,
  has_dearer: Bool,
) {
  set_time_limit(120s)
  var rng = random.new(seed)
  count = rng.between(2, 20)
  costs = drawn_costs(edit rng, count, are_large)
  blanket = if has_dearer { count - 2 } else { count - 1 }
  others = List.filled_by(count, value => value).filter(value => value != blanket)
  values = List.filled_by(1000, _ => others[rng.below(others.size)])

  // The dearer value needs just one rule, if the blanket's value is laid on top between its ranges.
  best = values.sum(value => Int(costs[min(value, blanket)]))
    + Int(costs[max(blanket, values.max() else 0)])
  expect_quickly(under_blanket(values, blanket), costs, total: best, size: values.size + 1)
}

// Gives each of the wants to a short range, with a gap on both sides.
fn apart(wants: [Want<Int>]) -> Table<Want<Int>> {
  Table.new(List.filled_by(wants.size, at => rule(10 * at, 10 * at + 4, wants[at])))
}

// Minimizes with bars, within the limits. The last of the costs is a bar's.
fn quick_score(wants: Table<Want<Int>>, costs: [Cost]) -> Score {
  (values, bar) = (costs[..costs.size - 1], costs[costs.size - 1])
  table = tasks.isolated(limits, () => range.minimize_with_bars(wants, bar, value => values[value]))
  Costs { values, bar }.score(table.rules().map(each => each.value))
}

test "with bars, 5,000 separate ranges that may go unmatched take no rules" {
  value_count = each(1, 20)
  wants = apart(List.filled_by(5000, at => Want.no_match_or([at % value_count])))
  expect quick_score(wants, List.filled(21, Cost(1))) == (0, 0, 0)
}

test "with bars, 10,000 separate ranges take a rule for each that must match" {
  wants =
    List.filled_by(10_000, at => if at % 2 == 0 { Want.exactly(0) } else { :no_match_or([0]) })
  expect quick_score(apart(wants), [1, 1]) == (5000, 5000, 0)
}

test "any separate ranges are quick, if those that must match cost no more than a bar" (
  seed: u32,
  are_large: Bool,
) {
  set_time_limit(120s)
  var rng = random.new(seed)
  count = rng.between(1, 6)
  costs = drawn_costs(edit rng, count + 1, are_large)

  // The search is slowest where a few wants repeat.
  kinds = List.filled_by(rng.between(1, 4), _ => random_want(edit rng, count, 0.05))
  wants = List.filled_by(1500, _ => kinds[rng.below(kinds.size)])

  // Each range that must match gets a rule of its own, for the cheapest value that it accepts.
  values = wants.filter_map(want => match want {
    :exactly(value) => some(value)
    :one_of(accepted) => accepted.min()
    else => none
  })

  best = values.sum(value => Int(costs[value]))
  expect quick_score(apart(wants), costs) == (best, values.size, 0)
}

test "exceptions that accept their blanket's value too are quick, whatever else they accept" (
  seed: u32,
  are_large: Bool,
) {
  set_time_limit(120s)
  var rng = random.new(seed)
  count = rng.between(2, 6)
  costs = drawn_costs(edit rng, count + 1, are_large)
  blanket = rng.below(count)
  wants = Table.new(under_blanket(List.filled(1500, blanket), blanket).map(each => {
    accepted = [blanket, rng.below(count)]
    rule(each.low, each.high, if each.low == 0 { Want.exactly(blanket) } else { :one_of(accepted) })
  }))

  table = tasks.isolated(limits, () => range.minimize(wants, value => costs[value]))
  expect table.rules == [rule(0, 15_004, blanket)]
  expect quick_score(wants, costs) == (Int(costs[blanket]), 1, 0)
}

// The search does this row within the limit, but not the shorter one that folding would give it.
test "an exception at its blanket's cost isn't folded where that would slow the search" {
  period: List<Want<Int>> = [
    :exactly(4),
    :exactly(0),
    :exactly(4),
    :one_of([0, 1]),
    :exactly(2),
    :exactly(1),
  ]
  wants = Table.new(List.filled_by(4800, key => rule(key, key, period[key % period.size])))
  expect tasks.isolated(limits, () => range.minimize(wants).rules.size) == 2401
}
