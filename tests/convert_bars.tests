import random
import ../convert { to_prefixes_without_bars, to_ranges_with_bars }
import ../fewest { Action }
import ../prefix
import ../range
import ./prefix_model { World }
import ./range_model { Color, DrawnRule, bar, bar_table_of, first_value, gives }

const digits = prefix.codes("0123456789", 2)

test "bars stay bars as ranges, and the runs are written out as prefixes" {
  codes = prefix.BarTable.new(digits, [
    prefix_model.gives("", "road"),
    prefix_model.bar("5"),
    prefix_model.gives("55", "air"),
  ])

  ranges = to_ranges_with_bars(codes)
  expect ranges.rules() == [gives(55, 55, "air"), bar(50, 59), gives(0, 99, "road")]

  back = to_prefixes_without_bars(ranges, digits)
  expect back.rules.map(rule => rule.prefix) == ["0", "1", "2", "3", "4", "55", "6", "7", "8", "9"]
  expect prefix.compare_with_bars(prefix.BarTable.of(back), codes) == []
}

test "a bar is refused where another rule would be" {
  expect to_prefixes_without_bars(range.BarTable.new([bar(5, 100)]), digits) fails :no_such_code(
    100
  )
  expect to_prefixes_without_bars(range.BarTable.new([bar(-1, 5)]), digits) fails :no_such_code(-1)
  expect to_prefixes_without_bars(range.BarTable.new([bar(0, 5)]), :text) fails :not_codes
  expect to_ranges_with_bars(prefix.BarTable.new(:text, [prefix_model.bar("")])) fails :not_codes

  too_long = prefix.BarTable.new(prefix.codes("01", 64), [prefix_model.bar("")])
  expect to_ranges_with_bars(too_long) fails :too_many_codes
}

test "a code has what its number does, under any last rule" (
  drawn: List<DrawnRule<Action<Color>>>,
  fallback: Action<Color>?,
) {
  var rules = copy bar_table_of(drawn).rules()
  if fallback is some(action) { rules.push(range.otherwise(action)) }

  bits = to_prefixes_without_bars(range.BarTable.new(rules), prefix.codes("01", 4))
  for number in 0..16 {
    expect bits.lookup(number.to_radix(2, 4)) == first_value(rules, number)
  }
}

test "a number has what its code does" (seed: u32) {
  var rng = random.new(seed)
  for symbols in [List<Text>.filled(1, "x"), ["c", "a", "b"]] {
    world = World { space: prefix.codes(symbols.join(""), 3), symbols, depth: 3 }
    rules = world.random_rules_and_bars(edit rng)
    ranges = to_ranges_with_bars(prefix.BarTable.new(world.space, rules))
    base = symbols.size
    for number in 0..base.pow(3) {
      code = [2, 1, 0].map(place => symbols[number / base.pow(place) % base]).join("")
      expect ranges.lookup(number) == world.resolve_with_bars(rules, code)
    }

    expect ranges.lookup(-1) is none and ranges.lookup(base.pow(3)) is none
  }
}
