// Tables of floats can be made, read and converted, though NaN isn't equal to itself.

import ../convert { to_prefixes, to_ranges }
import ../prefix
import ../range
import ./prefix_model
import ./range_model { DrawnRule, first_match, table_of }

const nan = 0.0 / 0.0

test "one rule doesn't give its prefix two values" {
  table = prefix.Table.new(:text, [prefix_model.rule("a", nan)])
  expect table.lookup("ab") is some(value) and value.is_nan()
}

test "a prefix can't be given NaN twice" {
  rule = prefix_model.rule("a", nan)
  expect prefix.Table.new(:text, [rule, rule]) fails :two_values("a")
}

test "a table differs from itself where it has NaN" {
  ranges = range.Table.new([range_model.rule(0, 9, nan)])
  expect range.compare(ranges, ranges).map(found => (found.low, found.high)) == [(0, 9)]

  texts = prefix.Table.new(:text, [prefix_model.rule("a", nan)])
  expect prefix.compare(texts, texts).map(found => found.prefix) == ["a"]
}

test "a range whose value is NaN is converted like any other" {
  rule = each(range_model.rule(0, 3, nan), range.otherwise(nan))
  table = to_prefixes(range.Table.new([rule]), prefix.codes("01", 3))
  expect table.lookup("010") is some(value) and value.is_nan()
}

type Reading = zero | half | infinite | unknown

table as_float(reading: Reading) -> F64 {
  :zero     => 0.0
  :half     => 0.5
  :infinite => F64.infinity()
  :unknown  => nan
}

fn bits_of(outcome: F64?) -> u64? { outcome.map(value => value.bits()) }

test "each key keeps its float in both styles, there and back" (
  drawn: List<DrawnRule<Reading>>,
  fallback: Reading?,
) {
  var rules =
    table_of(drawn).rules.map(rule => range_model.rule(rule.low, rule.high, as_float(rule.value)))
  if fallback is some(reading) { rules.push(range.otherwise(as_float(reading))) }

  ranges = range.Table.new(rules)
  codes = to_prefixes(ranges, prefix.codes("01", 4))
  back = to_ranges(codes)
  for key in 0..16 {
    found = [
      ranges.lookup(key),
      first_match(ranges.runs(), key),
      codes.lookup(key.to_radix(2, 4)),
      back.lookup(key),
    ]

    expect found.all(outcome => bits_of(outcome) == bits_of(first_match(rules, key)))
  }
}
