import ../range { Backwards, Table }
import ./range_model { Color, DrawnRule, first_match, rule, table_of }

test "the first rule that covers a key decides it" {
  table = Table.new([rule(5, 5, 1), rule(0, 9, 2), rule(8, 12, 3)])
  found = [-1, 0, 4, 5, 6, 9, 10, 12, 13].map(key => table.lookup(key))
  expect found == [none, 2, 2, 1, 2, 2, 3, 3, none]
}

test "a range may reach either end of the Ints" {
  table = Table.new([rule(Int.max_value(), Int.max_value(), 1), rule(Int.min_value(), 0, 2)])
  expect table.lookup(Int.max_value()) == 1 and table.lookup(Int.max_value() - 1) is none
  expect table.lookup(Int.min_value()) == 2
}

test "a range that ends before it starts is refused" {
  expect Table.new([rule(0, 9, 1), rule(5, 4, 2)]) fails Backwards { low: 5, high: 4 }
}

test "lookup agrees with reading the rules from the top" (drawn: List<DrawnRule<Color>>) {
  table = table_of(drawn)
  for key in -1..=8 { expect table.lookup(key) == first_match(table.rules, key) }
}

test "runs are as long as they can be, and stop at gaps" {
  table = Table.new([rule(5, 5, 1), rule(0, 7, 2), rule(8, 9, 2), rule(11, 12, 2)])
  expect table.runs() == [rule(0, 4, 2), rule(5, 5, 1), rule(6, 9, 2), rule(11, 12, 2)]
}

test "runs may reach either end of the Ints" {
  (lowest, highest) = (Int.min_value(), Int.max_value())
  table = Table.new([rule(highest, highest, 1), rule(0, 0, 2), rule(lowest, highest, 1)])
  expect table.runs() == [rule(lowest, -1, 1), rule(0, 0, 2), rule(1, highest, 1)]
}
