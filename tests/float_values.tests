// Tables of floats can be made, read and converted, though NaN isn't equal to itself.

import ../convert { to_prefixes }
import ../prefix
import ../range
import ./prefix_model
import ./range_model

const nan = 0.0 / 0.0

test "one rule doesn't give its prefix two values" {
  table = prefix.Table.new(:text, [prefix_model.rule("a", nan)])
  expect table.lookup("ab") is some(value) and value.is_nan()
}

test "a range whose value is NaN is converted like any other" {
  rule = each(range_model.rule(0, 3, nan), range.otherwise(nan))
  table = to_prefixes(range.Table.new([rule]), prefix.codes("01", 3))
  expect table.lookup("010") is some(value) and value.is_nan()
}
