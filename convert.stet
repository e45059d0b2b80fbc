// Converts between tables of codes and tables of ranges, so that regions can be given in one style
// and minimized in the other, and so that a table of each style can be compared.
//
// A code stands for the number that it spells, where the alphabet's symbols are the digits from 0
// up.

pub module

import ./prefix { Codes, KeySpace }
import ./range

pub type ConvertError =
  | not_codes          // Only codes stand for numbers.
  | too_many_codes     // The highest code's number doesn't fit in an Int.
  | no_such_code(Int)  // A rule starts or ends at this number, which no code spells.

ConvertError is Shown {
  fn text(self) -> Text {
    match self {
      :not_codes => "only a key space of codes can be converted to or from ranges"
      :too_many_codes => "the codes' numbers don't all fit in an Int"
      :no_such_code(number) => "no code spells {number}"
    }
  }
}

// Returns a table that gives each code's number what this one gives the code.
pub fn to_ranges<V: Owned + Copy>(table: prefix.Table<V>) -> range.Table<V> fails ConvertError {
  numbering = Numbering.new(table.space())
  longest_first = table.rules.sorted_by(rule => -rule.prefix.size)
  rules = longest_first.map(rule => {
    low = numbering.lowest_under(rule.prefix)
    range.Rule<V> { low, high: low + numbering.spreads[rule.prefix.size], value: rule.value }
  })

  range.Table.new(rules) catch _ { panic("a prefix has no codes") }
}

// Returns a table that gives each code what this one gives its number. A rule that reaches past the
// codes is refused, since those keys would be lost, unless it's `range.otherwise`.
pub fn to_prefixes<V: Owned + Copy + Equal>(
  table: range.Table<V>,
  space: KeySpace,
) -> prefix.Table<V> fails ConvertError {
  numbering = Numbering.new(space)
  highest = numbering.spreads[0]
  for rule in table.rules {
    if rule == range.otherwise(rule.value) { continue }
    if rule.low < 0 { fail :no_such_code(rule.low) }
    if rule.high > highest { fail :no_such_code(rule.high) }
  }

  var rules = List<prefix.Rule<V>>()
  for run in table.runs() {
    for start in numbering.prefixes_between(max(run.low, 0), min(run.high, highest)) {
      rules.push(prefix.Rule { prefix: start, value: run.value })
    }
  }

  prefix.Table.new(space, rules) catch _ { panic("two runs share a prefix") }
}

// For each size of prefix, `spreads` has how far its highest code is above its lowest. That's one
// less than the number of its codes, which for 63 bits wouldn't fit in an Int.
type Numbering { codes: Codes, spreads: List<Int> }

fn Numbering.new(space: KeySpace) -> Numbering fails ConvertError {
  :codes(codes) = space else fail :not_codes
  base = i128(codes.alphabet.size)
  var spreads = List.filled(codes.length + 1, 0)
  for size in reverse 0..codes.length {
    spreads[size] = Int.of((i128(spreads[size + 1]) + 1) * base - 1) else fail :too_many_codes
  }

  Numbering { codes, spreads }
}

// What a 1 is worth at a position in a code.
fn Numbering.place_value(self, at: Int) -> Int { @spreads[at + 1] + 1 }

fn Numbering.lowest_under(self, start: Str) -> Int {
  var number = 0
  for at, symbol in start.bytes {
    digit = @codes.alphabet.bytes.find(symbol) else panic("a table's prefixes are in its alphabet")
    number += digit * @place_value(at)
  }

  number
}

// Returns the fewest prefixes that cover just the codes from `low` to `high`.
fn Numbering.prefixes_between(self, low: Int, high: Int) -> List<Text> {
  var prefixes = List<Text>(), next = low
  while next <= high {
    // Spell out the next code, until the rest of it is zeros and all that could follow is in range.
    var start = "", rest = next
    while rest > 0 or @spreads[start.size] > high - next {
      place_value = @place_value(start.size)
      start.push(@codes.alphabet[rest / place_value])
      rest %= place_value
    }

    last = next + @spreads[start.size]
    prefixes.push(start)
    if last == high { break }
    next = last + 1
  }

  prefixes
}
