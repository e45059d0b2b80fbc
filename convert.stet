// Converts between tables of codes and tables of ranges, so that regions can be given in one style
// and minimized in the other, and so that a table of each style can be compared.
//
// A code stands for the number that it spells, where the alphabet's symbols are the digits from 0
// up.

pub module

part proofs/convert

import ./prefix { Codes, KeySpace }
import ./range

pub type ConvertError =
  | not_codes          // Only codes stand for numbers.
  | too_many_codes     // The highest code's number doesn't fit in an Int.
  | no_such_code(Int)  // A rule starts or ends at this number, which no code spells.

ConvertError is Shown {
  fn text(self) -> Text {
    match self {
      :not_codes => "only a key space of codes can be converted to or from ranges"
      :too_many_codes => "the codes' numbers don't all fit in an Int"
      :no_such_code(number) => "no code spells {number}"
    }
  }
}

// The number that some symbols spell. Claims are written in terms of this.
pub spec fn number_of(codes: Codes, symbols: [u8]) -> Int {
  claim 0 <= result < codes.alphabet.size.power(symbols.size)

  last = symbols.last() else return 0
  digit = codes.alphabet.bytes.find(last) else 0
  number_of(codes, symbols[..symbols.size - 1]) * codes.alphabet.size + digit
}

// How many codes start with a prefix of some size. For a size of 0, that is all of them.
pub spec fn code_count(codes: Codes, size: Int) -> Int {
  codes.alphabet.size.power(codes.length - size)
}

// The two tables give the same outcome to every code and its number.
pub spec fn agree<V: Owned>(prefixes: prefix.Table<V>, ranges: range.Table<V>) -> Bool {
  :codes(codes) = prefixes.space() else return false
  every code: List<u8> {
    every number: Int {
      if prefixes.space().has_key(code) and number == number_of(codes, code) {
        identical(prefixes.outcome(code), ranges.outcome(number))
      }
    }
  }
}

// Whether the keys are codes whose numbers all fit in an Int.
pub spec fn has_numbers(space: KeySpace) -> Bool {
  space is :codes(codes) and code_count(codes, 0) - 1 <= Int.max_value()
}

// No prefix has two values, which `prefix.Table.new` sees to.
pub spec fn do_repeats_agree<V: Owned>(rules: [prefix.Rule<V>]) -> Bool {
  every a in rules {
    every b in rules { a.prefix != b.prefix or identical(a.value, b.value) }
  }
}

// Two rules that share a key have the same value, or the earlier is an exception to the later.
pub spec fn are_nested<V: Owned>(rules: [range.Rule<V>]) -> Bool {
  every j, later in rules {
    every earlier in rules[..j] {
      if max(earlier.low, later.low) <= min(earlier.high, later.high) {
        identical(earlier.value, later.value) or earlier.is_exception_to(later)
      }
    }
  }
}

// Returns a table that gives each code's number what this one gives the code. If it's a table of
// wants, no two of its ranges clash.
pub fn to_ranges<V: Owned + Copy>(table: prefix.Table<V>) -> range.Table<V> fails ConvertError {
  claim succeeds == has_numbers(table.space())
  claim if succeeds { agree(table, result) }
  claim if succeeds and table.space() is :codes(codes) {
    every number: Int {
      0 <= number < code_count(codes, 0) or result.outcome(number) is none
    }
  }

  claim if succeeds and do_repeats_agree(table.rules) { are_nested(result.rules) }

  numbering = Numbering.new(table.space())
  var order = longest_first(table.rules)

  // With one symbol, every prefix has the same range, so the longest would clash with the others.
  if numbering.codes.alphabet.size == 1 { order.truncate(1) }

  prove are_kept(numbering.codes, table.rules, order)
  rules = order.map(at => {
    rule = table.rules[at]
    low = numbering.lowest_under(rule.prefix)
    range.Rule<V> { low, high: low + numbering.spreads[rule.prefix.size], value: rule.value }
  })

  ranges = range.Table.new(rules) catch _ { panic("a prefix has no codes") }
  proof same_outcomes(numbering.codes, table, order, ranges)
  proof ranges_nest(numbering.codes, table, order, ranges)
  ranges
}

// As `to_ranges`. Bars stay bars.
pub fn to_ranges_with_bars<V: Owned + Copy>(table: prefix.BarTable<V>) -> range.BarTable<V>
    fails ConvertError {
  claim succeeds == has_numbers(table.space())
  claim if succeeds { agree(table.actions, result.actions) }
  claim if succeeds and table.space() is :codes(codes) {
    every code: List<u8> {
      every number: Int {
        if table.space().has_key(code) and number == number_of(codes, code) {
          identical(table.outcome(code), result.outcome(number))
        }
      }
    }
  }

  claim if succeeds and table.space() is :codes(codes) {
    every number: Int {
      0 <= number < code_count(codes, 0) or result.outcome(number) is none
    }
  }

  range.BarTable { actions: to_ranges(table.actions) }
}

// Returns the rules' positions, in the order in which they take precedence.
fn longest_first<V: Owned>(rules: [prefix.Rule<V>]) -> List<Int> {
  claim is_longest_first(rules, result)

  List.filled_by(rules.size, at => at).sorted_by(at => (-rules[at].prefix.size, at))
}

// Returns a table that gives each code what this one gives its number. A rule that reaches past the
// codes is refused, since those keys would be lost, unless it's `range.otherwise`.
pub fn to_prefixes<V: Owned + Copy + Equal>(
  table: range.Table<V>,
  space: KeySpace,
) -> prefix.Table<V> fails ConvertError {
  claim succeeds == (has_numbers(space) and every rule in table.rules { fits(rule, space) })
  claim if succeeds { result.space() == space and agree(result, table) }

  numbering = Numbering.new(space)
  check_ends(numbering, table.rules)
  write_out(numbering, table)
}

// As `to_prefixes`. It writes out the runs, so the table that it returns has no bars.
pub fn to_prefixes_without_bars<V: Owned + Copy + Equal>(
  table: range.BarTable<V>,
  space: KeySpace,
) -> prefix.Table<V> fails ConvertError {
  claim succeeds == (has_numbers(space) and every rule in table.rules() { fits(rule, space) })
  claim if succeeds { result.space() == space }
  claim if succeeds and space is :codes(codes) {
    every code: List<u8> {
      every number: Int {
        if space.has_key(code) and number == number_of(codes, code) {
          identical(result.outcome(code), table.outcome(number))
        }
      }
    }
  }

  numbering = Numbering.new(space)
  check_ends(numbering, table.rules())
  write_out(numbering, table.flattened())
}

fn check_ends<V: Owned>(numbering: Numbering, rules: [range.Rule<V>]) fails ConvertError {
  claim succeeds == every rule in rules { fits(rule, :codes(numbering.codes)) }

  for rule in rules {
    if rule.low == Int.min_value() and rule.high == Int.max_value() { continue }
    if rule.low < 0 { fail :no_such_code(rule.low) }
    if rule.high > numbering.spreads[0] { fail :no_such_code(rule.high) }
  }
}

// Spells each of a table's runs as prefixes, as far as there are codes for it.
fn write_out<V: Owned + Copy + Equal>(
  numbering: Numbering,
  table: range.Table<V>,
) -> prefix.Table<V> {
  claim result.space() == :codes(numbering.codes) and agree(result, table)

  space = KeySpace.codes(numbering.codes)
  last = numbering.spreads[0]
  runs = table.runs()
  var rules = List<prefix.Rule<V>>()
  for done, run in runs {
    // No rule reaches outside its run, and no number of a finished run is left out.
    invariant are_sound(numbering.codes, rules, table)
    invariant every earlier in runs[..done] {
      every number in max(earlier.low, 0)..min(earlier.high, last) + 1 {
        any rule in rules { is_under(numbering.codes, rule.prefix, number) }
      }
    }

    starts = numbering.prefixes_between(max(run.low, 0), min(run.high, last))
    rules.append(starts.map(start => prefix.Rule<V> { prefix: start, value: run.value }))
  }

  prefixes = prefix.Table.new(space, rules) catch _ { panic("two runs share a prefix") }
  proof same_values(numbering.codes, prefixes, table)
  prefixes
}

// Whether a rule starts and ends at codes, or else covers every Int.
pub spec fn fits<V: Owned>(rule: range.Rule<V>, space: KeySpace) -> Bool {
  (rule.low == Int.min_value() and rule.high == Int.max_value())
    or (space is :codes(codes) and 0 <= rule.low and rule.high < code_count(codes, 0))
}

// For each size of prefix, `spreads` has how far its highest code is above its lowest. That's one
// less than the number of its codes, which for 63 bits wouldn't fit in an Int.
type Numbering { codes: Codes, spreads: List<Int> }
  claim @spreads.size == @codes.length + 1
  claim every size, spread in @spreads { spread == code_count(@codes, size) - 1 }

fn Numbering.new(space: KeySpace) -> Numbering fails ConvertError {
  claim succeeds == has_numbers(space)
  claim if succeeds { space == :codes(result.codes) }

  :codes(codes) = space else fail :not_codes
  base = i128(codes.alphabet.size)
  var spreads = List.filled(codes.length + 1, 0)
  for size in reverse 0..codes.length {
    invariant every done in size..spreads.size { spreads[done] == code_count(codes, done) - 1 }

    proof power_grows_with_exponent(codes.alphabet.size, codes.length - size, codes.length)
    spreads[size] = Int.of((i128(spreads[size + 1]) + 1) * base - 1) else fail :too_many_codes
  }

  Numbering { codes, spreads }
}

// What a 1 is worth at a position in a code.
fn Numbering.place_value(self, at: Int) -> Int { @spreads[at + 1] + 1 }

fn Numbering.lowest_under(self, start: Str) -> Int {
  proved require KeySpace.codes(@codes).has_prefix(start)
  claim result == lowest(@codes, start)

  var number = 0
  for at, symbol in start.bytes {
    proof one_more_symbol(@codes, start.bytes[..at], symbol)
    digit = @codes.alphabet.bytes.find(symbol) else panic("a table's prefixes are in its alphabet")
    number += digit * @place_value(at)
  }

  number
}

// Returns the fewest prefixes that cover just the codes from `low` to `high`.
fn Numbering.prefixes_between(self, low: Int, high: Int) -> List<Text> {
  proved require 0 <= low and high <= @spreads[0]
  claim every start in result { lies_within(@codes, start, low, high) }
  claim every number in low..high + 1 {
    any start in result { is_under(@codes, start, number) }
  }

  var prefixes = List<Text>(), next = low
  while next <= high {
    invariant low <= next

    start = @widest_prefix(next, high)
    last = next + @spreads[start.size]
    prefixes.push(start)
    if last == high { break }
    next = last + 1
  }

  prefixes
}

// Returns the shortest prefix whose codes start at `first`, and go no further than `limit`.
fn Numbering.widest_prefix(self, first: Int, limit: Int) -> Text {
  proved require 0 <= first <= limit <= @spreads[0]
  claim lies_within(@codes, result, first, limit) and lowest(@codes, result) == first

  // Spell out the code, until the rest of it is zeros and all that could follow is in range.
  var start = "", rest = first
  while rest > 0 or @spreads[start.size] > limit - first {
    invariant lowest(@codes, start) + rest == first and 0 <= rest <= @spreads[start.size]
    decreases @codes.length - start.size

    place_value = @place_value(start.size)
    prove @spreads[start.size] + 1 == place_value * @codes.alphabet.size
    symbol = @codes.alphabet[rest / place_value]
    start.push(symbol)
    rest %= place_value
  }

  start
}
