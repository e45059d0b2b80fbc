import ../fewest { Action, Want }
import ../range { Backwards, BarTable, Clash, Difference, Rule, Table }
import ./range_model { Color, DrawnRule, bar, bar_table_of, first_value, gives, rule, table_of }

test "a bar takes keys out of a rule, and may have exceptions with bars of their own" {
  rules = [bar(5, 5), gives(4, 6, "air"), bar(2, 8), gives(0, 9, "road")]
  table = BarTable.new(rules)
  expect [1, 2, 4, 5, 8, 9, 10].map(key => table.lookup(key) else "-")
    == ["road", "-", "air", "-", "-", "road", "-"]
  expect table.rules() == rules
}

test "a hidden bar is unused, and barred keys are left out of the runs" {
  table = BarTable.new([bar(50, 59), gives(0, 99, "road"), bar(52, 53)])
  expect table.unused_rules() == [2]
  expect table.runs() == [rule(0, 49, Text("road")), rule(60, 99, Text("road"))]

  plain = Table.new([rule(0, 99, Text("road"))])
  expect range.compare_with_bars(table, BarTable.of(plain))
    == [Difference { low: 50, high: 59, left: none, right: "road" }]
}

test "a bar over nothing is used, and has its cost" {
  table = BarTable.new([bar(0, 4), gives(5, 9, "road"), range.otherwise(Action<Text>.bar)])
  expect table.unused_rules() == []
  expect table.cost(5) == 11 and table.cost(0, value => u32(value.size)) == 4
  expect table.cost(u32.max_value()) == 2 * Int(u32.max_value()) + 1
}

test "one difference runs across barred keys and uncovered ones" {
  expect range.compare_with_bars(BarTable.new([bar(3, 5)]), BarTable.new([gives(0, 9, "road")]))
    == [Difference { low: 0, high: 9, left: none, right: "road" }]
}

test "a bar that ends before it starts is refused" {
  expect BarTable.new([bar(5, 4)]) fails Backwards { low: 5, high: 4 }
}

test "a barred key is checked as one with no match, and wants that clash are refused" {
  wants: List<Rule<Want<Text>>> = [rule(50, 59, :no_match), rule(0, 99, :exactly("road"))]
  table = BarTable.new([bar(50, 60), gives(0, 99, "road")])
  expect range.violations_with_bars(Table.new(wants), table)
    == [Difference { low: 60, high: 60, left: :exactly("road"), right: none }]
  expect range.violations_with_bars(Table.new(wants.reversed()), table) fails Clash { .. }
}

// The same outcomes, with a rule for each key that has a value.
fn key_by_key(table: BarTable<Color>) -> Table<Color> {
  keys = List.filled_by(8, key => key)
  Table.new(keys.filter_map(key => rule(key, key, try first_value(table.rules(), key))))
}

test "every call treats a barred key as one that no rule covers" (
  a: List<DrawnRule<Action<Color>>>,
  b: List<DrawnRule<Action<Color>>>,
  regions: List<DrawnRule<Want<Color>>>,
) {
  (left, right) = (bar_table_of(a), bar_table_of(b))
  for key in -1..=8 { expect left.lookup(key) == first_value(left.rules(), key) }
  expect left.runs() == key_by_key(left).runs()
  expect range.compare_with_bars(left, right) == range.compare(key_by_key(left), key_by_key(right))

  wants = Table.new(table_of(regions).runs())
  expect range.violations_with_bars(wants, left) == range.violations(wants, key_by_key(left))
}
