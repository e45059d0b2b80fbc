// Lemmas on the numbers that codes spell.

part of convert

// The number of the first code that starts with a prefix.
spec fn lowest(codes: Codes, start: [u8]) -> Int {
  claim result >= 0

  number_of(codes, start) * code_count(codes, start.size)
}

// The number of the last one.
spec fn highest(codes: Codes, start: [u8]) -> Int {
  claim if start.size <= codes.length { result < code_count(codes, 0) } by {
    power_of_sum(codes.alphabet.size, start.size, codes.length - start.size)
  }

  lowest(codes, start) + code_count(codes, start.size) - 1
}

spec fn is_spelled(codes: Codes, symbols: [u8]) -> Bool {
  every symbol in symbols { codes.alphabet.bytes.has(symbol) }
}

proof fn one_more_symbol(codes: Codes, start: [u8], symbol: u8) {
  require start.size < codes.length
  claim lowest(codes, start + [symbol])
    == lowest(codes, start)
      + (codes.alphabet.bytes.find(symbol) else 0) * code_count(codes, start.size + 1)

  prove code_count(codes, start.size) == code_count(codes, start.size + 1) * codes.alphabet.size
}

// A digit that's put on the end of a number doesn't change how it compares with a round one.
proof fn last_digit(number: Int, digit: Int, base: Int, bound: Int) {
  require 0 <= digit < base
  claim (bound * base <= number * base + digit) == (bound <= number)
}

proof fn leading_digits(codes: Codes, start: [u8], symbols: [u8]) {
  require is_spelled(codes, start), is_spelled(codes, symbols), start.size <= symbols.size

  spec scale = codes.alphabet.size.power(symbols.size - start.size)
  spec leading = number_of(codes, start)
  claim (symbols[..start.size] == start)
    == (leading * scale <= number_of(codes, symbols) < (leading + 1) * scale)

  decreases symbols.size

  if symbols.size > start.size {
    front = symbols[..symbols.size - 1]
    leading_digits(codes, start, front)
    base = codes.alphabet.size
    front_scale = base.power(front.size - start.size)
    digit = codes.alphabet.bytes.find(symbols[front.size]) else 0
    last_digit(number_of(codes, front), digit, base, leading * front_scale)
  }
}

// The codes that start with a prefix are those in one range of numbers.
proof fn prefix_is_range(codes: Codes, start: Str, code: List<u8>) {
  require KeySpace.codes(codes).has_prefix(start), KeySpace.codes(codes).has_key(code)
  claim code.starts_with(start)
    == (lowest(codes, start) <= number_of(codes, code) <= highest(codes, start))

  leading_digits(codes, start, code)
}

spec fn is_longest_first<V: Owned>(rules: [prefix.Rule<V>], order: [Int]) -> Bool {
  (every at in order { 0 <= at < rules.size })
    and (every at in 0..rules.size { order.has(at) })
    and every j in 0..order.size {
      every i in 0..j {
        rules[order[i]].prefix.size > rules[order[j]].prefix.size
          or (rules[order[i]].prefix.size == rules[order[j]].prefix.size and order[i] <= order[j])
      }
    }
}

// The positions of the rules that become ranges: all of them, or with one symbol just the longest.
spec fn are_kept<V: Owned>(codes: Codes, rules: [prefix.Rule<V>], order: [Int]) -> Bool {
  if codes.alphabet.size > 1 { return is_longest_first(rules, order) }
  order.size == min(rules.size, 1) and every kept in order {
    0 <= kept < rules.size and every at, rule in rules {
      rule.prefix.size < rules[kept].prefix.size
        or (rule.prefix.size == rules[kept].prefix.size and kept <= at)
    }
  }
}

spec fn are_ranges_of<V: Owned>(
  codes: Codes,
  table: prefix.Table<V>,
  order: [Int],
  ranges: range.Table<V>,
) -> Bool {
  table.space() == :codes(codes)
    and are_kept(codes, table.rules, order)
    and ranges.rules.size == order.size
    and every at, rule in ranges.rules {
      rule.low == lowest(codes, table.rules[order[at]].prefix)
        and rule.high == highest(codes, table.rules[order[at]].prefix)
        and identical(rule.value, table.rules[order[at]].value)
    }
}

// With a range for each prefix, longest first, the first range that holds a code's number is that
// of its longest prefix.
proof fn same_outcomes<V: Owned>(
  codes: Codes,
  table: prefix.Table<V>,
  order: [Int],
  ranges: range.Table<V>,
) {
  require are_ranges_of(codes, table, order, ranges)
  claim agree(table, ranges)
  claim every number: Int {
    0 <= number < code_count(codes, 0) or ranges.outcome(number) is none
  }

  prove every code: List<u8> {
    every number: Int {
      if table.space().has_key(code) and number == number_of(codes, code) {
        identical(table.outcome(code), ranges.outcome(number))
      }
    }
  } by {
    prove every at, rule in ranges.rules {
      code.starts_with(table.rules[order[at]].prefix) == (rule.low <= number <= rule.high)
    } by {
      prefix_is_range(codes, table.rules[order[at]].prefix, code)
    }

    if codes.alphabet.size == 1 {
      prove every rule in table.rules { code.starts_with(rule.prefix) }
    }

    if table.decider(code) is some(winner) {
      prove 0 <= winner < table.rules.size and order.has(winner)
    }
  }
}

// If two prefixes share a code, the shorter has all the codes of the longer, and more.
proof fn prefixes_nest(codes: Codes, long: Str, short: Str) {
  require KeySpace.codes(codes).has_prefix(long), KeySpace.codes(codes).has_prefix(short)
  require codes.alphabet.size > 1, short.size <= long.size
  claim if lowest(codes, long) <= highest(codes, short)
      and lowest(codes, short) <= highest(codes, long) {
    long == short
      or (lowest(codes, short) <= lowest(codes, long)
        and highest(codes, long) <= highest(codes, short)
        and code_count(codes, long.size) < code_count(codes, short.size))
  }

  leading_digits(codes, short, long)
  power_of_sum(codes.alphabet.size, long.size - short.size, codes.length - long.size)
}

proof fn ranges_nest<V: Owned>(
  codes: Codes,
  table: prefix.Table<V>,
  order: [Int],
  ranges: range.Table<V>,
) {
  require are_ranges_of(codes, table, order, ranges)
  claim if do_repeats_agree(table.rules) { are_nested(ranges.rules) }

  prove every j, later in ranges.rules {
    every i in 0..j {
      if max(ranges.rules[i].low, later.low) <= min(ranges.rules[i].high, later.high) {
        table.rules[order[i]].prefix == table.rules[order[j]].prefix
          or ranges.rules[i].is_exception_to(later)
      }
    }
  } by {
    prefixes_nest(codes, table.rules[order[i]].prefix, table.rules[order[j]].prefix)
  }
}

spec fn is_under(codes: Codes, start: [u8], number: Int) -> Bool {
  lowest(codes, start) <= number <= highest(codes, start)
}

spec fn lies_within(codes: Codes, start: Text, low: Int, high: Int) -> Bool {
  KeySpace.codes(codes).has_prefix(start)
    and low <= lowest(codes, start)
    and highest(codes, start) <= high
}

// Each rule has the value that the ranges give all of its codes.
spec fn are_sound<V: Owned + Equal>(
  codes: Codes,
  rules: [prefix.Rule<V>],
  ranges: range.Table<V>,
) -> Bool {
  every rule in rules {
    every number: Int {
      if is_under(codes, rule.prefix, number) { ranges.outcome(number) == rule.value }
    }
  }
}

proof fn same_values<V: Owned + Equal>(
  codes: Codes,
  prefixes: prefix.Table<V>,
  ranges: range.Table<V>,
) {
  require prefixes.space() == :codes(codes), are_sound(codes, prefixes.rules, ranges)
  require every number: Int {
    if 0 <= number < code_count(codes, 0) and ranges.outcome(number) is not none {
      any rule in prefixes.rules { is_under(codes, rule.prefix, number) }
    }
  }

  claim agree(prefixes, ranges)

  prove every code: List<u8> {
    every number: Int {
      if prefixes.space().has_key(code) and number == number_of(codes, code) {
        identical(prefixes.outcome(code), ranges.outcome(number))
      }
    }
  } by {
    prove every rule in prefixes.rules {
      prefixes.space().is_cover_of(rule.prefix, code) == is_under(codes, rule.prefix, number)
    } by {
      prefix_is_range(codes, rule.prefix, code)
    }
  }
}

// Every number below the count of the codes is spelled by one of them, so `agree` leaves none out.
pub proof fn every_number_has_a_code(codes: Codes, number: Int) {
  require 0 <= number < code_count(codes, 0)
  claim any code: List<u8> {
    KeySpace.codes(codes).has_key(code) and number_of(codes, code) == number
  }

  code = spelling(codes, number, codes.length)
  prove KeySpace.codes(codes).has_key(code) and number_of(codes, code) == number
}

spec fn spelling(codes: Codes, number: Int, size: Int) -> [u8] {
  claim if size >= 0 { result.size == size and is_spelled(codes, result) }
  claim if 0 <= number < codes.alphabet.size.power(size) { number_of(codes, result) == number }
  decreases size

  if size <= 0 { return [] }
  base = codes.alphabet.size
  spelling(codes, number / base, size - 1) + [codes.alphabet.bytes[number.floor_mod(base)]]
}
