import ../fewest { Want }
import ../range { Difference, Table }
import ./range_model { Color, DrawnRule, first_match, rule, table_of }

test "tables that say the same thing in different ways have no differences" {
  listed = Table.new([rule(0, 3, 1), rule(4, 4, 2), rule(5, 9, 1)])
  layered = Table.new([rule(4, 4, 2), rule(0, 9, 1)])
  expect range.compare(listed, layered) == []
}

test "a difference runs across rules for as long as both values stay the same" {
  left = Table.new([rule(0, 3, 1), rule(4, 9, 1)])
  right = Table.new([rule(0, 1, 1), rule(2, 7, 2), range.otherwise(1)])
  expect range.compare(left, right) == [
    Difference { low: Int.min_value(), high: -1, left: none, right: 1 },
    Difference { low: 2, high: 7, left: 1, right: 2 },
    Difference { low: 10, high: Int.max_value(), left: none, right: 1 },
  ]
}

test "compare lists each differing key once, in order" (
  a: List<DrawnRule<Color>>,
  b: List<DrawnRule<Color>>,
) {
  var expected = List<Difference<Color, Color>>()
  for key in -1..=8 {
    left = first_match(table_of(a).rules, key)
    right = first_match(table_of(b).rules, key)
    if left == right { continue }
    if edit expected.last() is some(last)
        and (last.high, last.left, last.right) == (key - 1, left, right) {
      last.high = key
    } else {
      expected.push(Difference { low: key, high: key, left, right })
    }
  }

  expect range.compare(table_of(a), table_of(b)) == expected
}

test "a wrong value, a missing match and a match on an unlisted key are all violations" {
  wants = Table<Want<Int>>.new([rule(0, 4, :one_of([1, 2])), rule(5, 9, :anything)])
  expect range.violations(wants, Table.new([rule(0, 7, 2)])) == []
  expect range.violations(wants, Table.new([rule(1, 1, 3), rule(1, 10, 1)])) == [
    Difference { low: 0, high: 0, left: :one_of([1, 2]), right: none },
    Difference { low: 1, high: 1, left: :one_of([1, 2]), right: 3 },
    Difference { low: 10, high: 10, left: none, right: 1 },
  ]
}

test "a rule is unused if earlier ones hide it between them" {
  table = Table.new([rule(0, 4, 1), rule(5, 9, 2), rule(2, 7, 3), rule(0, 10, 4), rule(10, 10, 5)])
  expect table.unused_rules() == [2, 4]
}
