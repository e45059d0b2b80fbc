import random
import ../convert { to_prefixes, to_ranges }
import ../fewest { Want }
import ../prefix
import ../range
import ./prefix_model { World }
import ./random_wants { allows, random_want }
import ./range_model { Color, DrawnRule, first_match, table_of }

test "a range that takes six plain prefixes takes three with exceptions" {
  ports = range.Table.new([range_model.rule(1, 14, 1), range.otherwise(0)])
  plain = to_prefixes(ports, prefix.codes("01", 4))
  expect plain.rules.filter(rule => rule.value == 1).map(rule => rule.prefix)
    == ["0001", "001", "01", "10", "110", "1110"]
  expect prefix.shrink(plain).rules.map(rule => rule.prefix) == ["0000", "1111", ""]
}

test "a range that's all of a prefix's codes takes just that prefix" {
  zone = range.Table.new([range_model.rule(12000, 12999, 1)])
  expect to_prefixes(zone, prefix.codes("0123456789", 5)).rules == [prefix_model.rule("12", 1)]
}

test "a code has what its number does" (drawn: List<DrawnRule<Color>>) {
  ranges = table_of(drawn)
  bits = to_prefixes(ranges, prefix.codes("01", 3))
  for number in 0..8 {
    expect bits.lookup(number.to_radix(2, 3)) == first_match(ranges.rules, number)
  }

  expect range.compare(to_ranges(bits), ranges) == []
}

test "a number has what its code does" (seed: u32) {
  var rng = random.new(seed)
  world = World { space: prefix.codes("cab", 3), symbols: ["c", "a", "b"], depth: 3 }
  codes = prefix.Table.new(world.space, world.random_rules(edit rng))
  ranges = to_ranges(codes)
  for number in 0..27 {
    code = [number / 9, number / 3 % 3, number % 3].map(digit => world.symbols[digit]).join("")
    expect ranges.lookup(number) == world.resolve(codes.rules, code)
  }

  expect ranges.lookup(-1) is none and ranges.lookup(27) is none
  expect prefix.compare(to_prefixes(ranges, world.space), codes) == []
}

test "prefix wants with exceptions can be minimized as ranges" {
  wants = prefix.Table<Want<Text>>.new(prefix.codes("0123456789", 2), [
    prefix_model.rule("", :exactly("road")),
    prefix_model.rule("5", :no_match),
    prefix_model.rule("55", :exactly("air")),
  ])

  expect range.minimize(to_ranges(wants)).rules.map(rule => "{rule.low}-{rule.high} {rule.value}")
    == ["0-49 road", "55-55 air", "60-99 road"]
}

test "prefixes that have the same one code don't clash as ranges" {
  wants = to_ranges(prefix.Table<Want<Text>>.new(prefix.codes("a", 2), [
    prefix_model.rule("", :exactly("road")),
    prefix_model.rule("a", :exactly("air")),
  ]))

  expect range.check_wants(wants) succeeds
  expect range.minimize(wants).rules == [range_model.rule(0, 0, Text("air"))]
}

test "prefix wants never clash as ranges, even with repeats" (seed: u32) {
  var rng = random.new(seed)
  for world in prefix_model.worlds() + prefix_model.odd_worlds() {
    if world.space is not :codes(_) { continue }
    wants = world.random_prefixes(edit rng, 12)
      .map(start => { prefix_model.rule(start, random_want(edit rng, 3, 0.2)) })

    codes = prefix.Table.new(world.space, wants + wants.first_items(rng.below(3)))
    ranges = to_ranges(codes)
    expect range.check_wants(ranges) succeeds
    expect prefix.compare(to_prefixes(ranges, world.space), codes) == []
  }
}

test "codes may reach the highest Int, but no further" {
  ranges = range.Table.new([range_model.rule(each(0, 1), Int.max_value(), 1)])
  expect range.compare(to_ranges(to_prefixes(ranges, prefix.codes("01", 63))), ranges) == []
  expect to_prefixes(ranges, prefix.codes("01", 64)) fails :too_many_codes
}

test "keys that the other style doesn't have are refused" {
  digits = prefix.codes("0123456789", 2)
  expect to_prefixes(range.Table.new([range_model.rule(5, 100, 1)]), digits) fails :no_such_code(
    100
  )
  expect to_prefixes(range.Table.new([range_model.rule(-1, 5, 1)]), digits) fails :no_such_code(-1)
  expect to_ranges(prefix.Table<Int>.new(:text, [])) fails :not_codes
}

test "wants that end with `otherwise` convert, but the ranges that they minimize to may not" {
  digits = prefix.codes("0123456789", 2)
  wants = range.Table<Want<Text>>.new([
    range_model.rule(50, 59, :no_match),
    range.otherwise(:exactly("road")),
  ])

  expect prefix.minimize(to_prefixes(wants, digits)).rules
    == [0, 1, 2, 3, 4, 6, 7, 8, 9].map(digit => prefix_model.rule("{digit}", Text("road")))

  (lowest, highest) = (Int.min_value(), Int.max_value())
  table = range.minimize(wants)
  expect table.rules
    == [range_model.rule(lowest, 49, "road"), range_model.rule(60, highest, "road")]
  expect to_prefixes(table, digits) fails :no_such_code(number) and number == lowest
}

test "wants that clash still convert, and the first range wins" {
  wants = range.Table<Want<Text>>.new([
    range_model.rule(0, 99, :exactly("road")),
    range_model.rule(50, 59, :no_match),
  ])

  expect range.check_wants(wants) fails range.Clash(clash)
    and (clash.earlier.position, clash.later.position) == (0, 1)
  expect prefix.minimize(to_prefixes(wants, prefix.codes("0123456789", 2))).rules
    == [prefix_model.rule("", "road")]
}

// Spells a number by dividing it, which the conversions don't do.
fn spelled(number: Int, alphabet: Str, length: Size) -> Text {
  var code = "", rest = number
  for _ in 0..length {
    code = "{Char(alphabet[rest % alphabet.size])}{code}"
    rest /= alphabet.size
  }

  code
}

test "wants keep their meaning at the edges of long ranges, there and back" (seed: u32) {
  set_time_limit(120s)
  var rng = random.new(seed)
  for (alphabet, length) in [("01", 62), ("9876543210", 18), ("0123456789abcdef", 8)] {
    count = alphabet.size.pow(length)
    wants = List.filled_by(4, _ => {
      low = rng.below(count)
      width = rng.below(min(count - low, alphabet.size.pow(rng.between(0, length))))
      range_model.rule(low, low + width, random_want(edit rng, 3, 0.2))
    })

    codes = to_prefixes(range.Table.new(wants), prefix.codes(alphabet, length))
    minimized = to_ranges(prefix.minimize(codes))
    for number in wants.flat_map(want => [want.low - 1, want.low, want.high, want.high + 1]) {
      expect allows(first_match(wants, number), first_match(minimized.rules, number))
      if 0 <= number < count {
        expect codes.lookup(spelled(number, alphabet, length)) == first_match(wants, number)
      }
    }

    expect range.compare(to_ranges(codes), range.Table.new(wants)) == []
  }
}
