import random
import tasks
import ../fewest { Action, Cost, Want }
import ../range { BarTable, Clash, Impossible, Rule, Table }
import ./range_model { bar, exactly, gives, rule }

fn minimized(wants: List<Rule<Want<Text>>>, bar_cost: Cost) -> List<Rule<Action<Text>>> {
  range.minimize_with_bars(Table.new(wants), bar_cost).rules()
}

test "one bar lets two rules cross a gap" {
  wants = [exactly(0, 9, "a"), exactly(10, 19, "b"), exactly(30, 39, "b"), exactly(40, 49, "a")]
  expect range.minimize(Table.new(wants)).rules.size == 4
  expect minimized(wants, 1) == [bar(20, 29), gives(10, 39, "b"), gives(0, 49, "a")]
}

test "a bar that saves nothing isn't used" {
  wants = [exactly(0, 49, "road"), exactly(60, 99, "road")]
  expect minimized(wants, 1) == [gives(0, 49, "road"), gives(60, 99, "road")]
  expect minimized(wants, 0) == [bar(50, 59), gives(0, 99, "road")]
}

test "no match takes no rule, even if bars are free" {
  expect minimized([rule(0, 9, :no_match)], 0) == [] and minimized([], 0) == []
}

test "wants may still clash or be impossible, and a clash comes first" {
  clashing: List<Rule<Want<Text>>> = [exactly(0, 99, "road"), rule(50, 59, :no_match)]
  no_outcome: List<Rule<Want<Text>>> = [rule(5, 5, :one_of([]))]
  expect minimized(clashing, 0) fails Clash { .. }
  expect minimized(no_outcome, 0) fails Impossible { key: 5 }
  expect minimized(no_outcome + clashing, 0) fails Clash { .. }

  // These accept the same outcomes, but differ by `==`.
  expect minimized([rule(0, 9, :no_match), rule(0, 9, :no_match_or([]))], 0) fails Clash { .. }
}

test "a table with bars shrinks to one without, and back" {
  table = BarTable.new([bar(50, 59), gives(0, 99, "road"), bar(52, 53)])
  plain = range.shrink_without_bars(table)
  expect plain.rules == [rule(0, 49, Text("road")), rule(60, 99, Text("road"))]
  expect range.shrink_with_bars(BarTable.of(plain), 0).rules() == table.rules()[..2]
}

test "a bar may be at either end of the Ints, or between them" {
  (lowest, highest) = (Int.min_value(), Int.max_value())
  inner = BarTable.new([bar(lowest + 1, highest - 1), gives(lowest, highest, "road")])
  expect range.shrink_with_bars(inner, 0).rules() == inner.rules()

  outer = BarTable.new([bar(lowest, -1), bar(1, highest), gives(lowest, highest, "road")])
  expect range.shrink_with_bars(outer, 0).rules() == [gives(0, 0, "road")]
}

test "many free rules and bars are cheaper than one rule that costs 1" {
  wants = Table.new(List.filled_by(300, key => {
    rule(key, key, if key % 2 == 0 { Want.one_of([-1, 0]) } else { :no_match_or([-1]) })
  }))

  expect range.minimize_with_bars(wants, 0, value => u32(-value)).rules().size == 150
}

test "ranges with gaps between them take little memory when a bar costs what a rule does" {
  value_count = each(1, 20)
  var rng = random.new(1)
  wants = Table.new(List.filled_by(2000, at => {
    rule(at * 10, at * 10 + 4, Want.exactly(rng.below(value_count)))
  }))

  rules = tasks.isolated(tasks.Limits { memory: 4 << 20 }, () => {
    copy range.minimize_with_bars(wants, 1).rules()
  })

  expect rules.size == 2000 and rules.all(each => each.value != :bar)
}

test "exceptions inside exceptions are folded away, and still come first" {
  inner = [exactly(10, 19, "a"), exactly(20, 29, "b"), exactly(30, 39, "a")]
  outer = [exactly(0, 0, "c"), exactly(1, 1, "d"), exactly(48, 48, "d"), exactly(49, 49, "c")]
  expect minimized(inner[..] + outer, 1)
    == [gives(20, 29, "b"), gives(10, 39, "a"), bar(2, 47), gives(1, 48, "d"), gives(0, 49, "c")]
}
