// This file is only here for its proofs, and the package's users can't import it. A function that
// takes a closure is proved for the closures that it's given, so the first four give any costs at
// all.

import ./convert
import ./fewest { Cost, Want, is_acceptable }
import ./prefix
import ./range

// What a rule costs, by its value. Values that are left out are free.
pub type Costs = Map<Int, Cost>

pub fn minimize_ranges(wants: range.Table<Want<Int>>, costs: Costs) -> range.Table<Int>
    fails range.Clash | range.Impossible {
  claim if succeeds {
    range.meets(wants, result) and every rival: range.Table<Int> {
      if range.meets(wants, rival) {
        total(result.values(), costs) <= total(rival.values(), costs)
      }
    }
  }

  range.minimize(wants, value => costs.get(value) else 0)
}

pub fn minimize_prefixes(wants: prefix.Table<Want<Int>>, costs: Costs) -> prefix.Table<Int>
    fails prefix.Impossible {
  claim if succeeds {
    prefix.meets(wants, result) and every rival: prefix.Table<Int> {
      if prefix.meets(wants, rival) {
        total(result.values(), costs) <= total(rival.values(), costs)
      }
    }
  }

  prefix.minimize(wants, value => costs.get(value) else 0)
}

// Shrinking a table never makes it dearer.
pub fn shrink_ranges(table: range.Table<Int>, costs: Costs) -> range.Table<Int> {
  claim total(result.values(), costs) <= total(table.values(), costs)

  range.shrink(table, value => costs.get(value) else 0)
}

pub fn shrink_prefixes(table: prefix.Table<Int>, costs: Costs) -> prefix.Table<Int> {
  claim total(result.values(), costs) <= total(table.values(), costs)

  prefix.shrink(table, value => costs.get(value) else 0)
}

spec fn total(values: [Int], costs: Costs) -> Int {
  values.sum(value => Int(costs.get(value) else 0))
}

// Wants that are minimized in the other style are still met, and nothing past the codes is matched.
pub fn minimize_as_codes(wants: range.Table<Want<Int>>, codes: prefix.Codes) -> range.Table<Int> {
  claim if succeeds {
    every number: Int {
      if 0 <= number < convert.code_count(codes, 0) {
        is_acceptable(wants.outcome(number), result.outcome(number))
      } else {
        result.outcome(number) is none
      }
    }
  }

  space = prefix.KeySpace.codes(codes)
  converted = convert.to_prefixes(wants, space)
  table = prefix.minimize(converted)
  ranges = convert.to_ranges(table)
  prove every number: Int {
    if 0 <= number < convert.code_count(codes, 0) {
      is_acceptable(wants.outcome(number), ranges.outcome(number))
    }
  } by {
    convert.every_number_has_a_code(codes, number)
    prove every code: List<u8> {
      if space.has_key(code) { is_acceptable(converted.outcome(code), table.outcome(code)) }
    } by {
      text: Text = code
      prove is_acceptable(converted.outcome(text), table.outcome(text))
    }
  }

  ranges
}

// Wants that were prefixes never clash as ranges.
pub fn prefixes_as_wants(
  space: prefix.KeySpace,
  rules: [prefix.Rule<Want<Int>>],
) -> range.Table<Want<Int>> {
  claim if succeeds { not range.has_clash(result.rules) }

  convert.to_ranges(prefix.Table.new(space, rules))
}

// Nor do the runs of any wants, which give each key the want of its first range.
pub fn runs_as_wants(wants: range.Table<Want<Int>>) -> range.Table<Want<Int>> {
  claim succeeds and not range.has_clash(result.rules)
  claim if succeeds {
    every key: Int { result.outcome(key) == wants.outcome(key) }
  }

  range.Table.new(wants.runs())
}
