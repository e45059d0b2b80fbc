// Checks the words of each refusal. If a rule or a key is at fault they have to name it, or the
// user can't find it in a long table.

import ../convert
import ../fewest { Want }
import ../prefix
import ../range
import ./prefix_model
import ./range_model

fn prefix_refusal(space: prefix.KeySpace, wants: List<prefix.Rule<Want<Int>>>) -> Text? {
  _ = prefix.minimize(prefix.Table.new(space, wants)) catch e { return "{e}" }
  none
}

fn range_refusal(wants: List<range.Rule<Want<Int>>>) -> Text? {
  table = range.minimize(range.Table.new(wants)) catch e { return "{e}" }
  _ = convert.to_prefixes(table, prefix.codes("01", 3)) catch e { return "{e}" }
  none
}

test "a refusal of prefixes names the ones at fault" {
  bits = prefix.codes("01", 2)
  (space, start, want, message) = each<(prefix.KeySpace, Text, Want<Int>, Text)>(
    (bits, "02", :anything, `no key starts with "02"`),
    (bits, "0", :no_match, `the prefix "0" is given two different values`),
    (bits, "01", :one_of([]), `no outcome is acceptable for the key "01"`),
    (:text, "01", :no_match, `"01" must have no match, but any rule for "0" covers it`),
  )

  wants = [prefix_model.rule("0", Want.exactly(1)), prefix_model.rule(start, want)]
  expect prefix_refusal(space, wants) == message
}

test "a refusal of ranges names the numbers at fault" {
  (low, high, want, message) = each<(Int, Int, Want<Int>, Text)>(
    (5, 4, :anything, "the range from 5 to 4 ends before it starts"),
    (0, 4, :one_of([]), "no outcome is acceptable for the key 2"),
    (
      1,
      4,
      :no_match,
      "the range from 0 to 1 at position 0 clashes with the range from 1 to 4 at position 1: "
        + "an exception must lie inside the broader range and be listed before it",
    ),
    (4, 8, :exactly(2), "no code spells 8"),
  )

  wants = [range_model.rule(0, 1, Want.exactly(1)), range_model.rule(low, high, want)]
  expect range_refusal(wants) == message
}

test "a refusal of a key space says what's wrong with it" {
  texts = prefix.Table<Int>.new(:text, [])
  expect prefix.compare(texts, prefix.Table<Int>.new(:paths('/'), [])) fails prefix.DifferentKeys(e)
    and "{e}" == "the two tables have different key spaces"
  expect convert.to_ranges(texts) fails convert.ConvertError(e)
    and "{e}" == "only a key space of codes can be converted to or from ranges"

  long_codes = prefix.Table<Int>.new(prefix.codes("01", 64), [])
  expect convert.to_ranges(long_codes) fails convert.ConvertError(e)
    and "{e}" == "the codes' numbers don't all fit in an Int"
}
