// This file is only here for its proofs, and the package's users can't import it. A function that
// takes a closure is proved for the closures that it's given, so those that take `Costs` give any
// costs at all.

import ./convert
import ./fewest { Action, Choice, Cost, Want, is_acceptable, rival_limit }
import ./prefix
import ./range

// What a rule costs, by its value. Values that are left out are free.
pub type Costs = Map<Int, Cost>

// For a type that's known to have a value, `:anything` is no special case.
pub proof fn some_value_is_accepted(want: Want<Int>) {
  claim want.accepts_some_value() == any value: Int { want.accepts(value) }
}

pub fn minimize_ranges(wants: range.Table<Want<Int>>, costs: Costs) -> range.Table<Int>
    fails range.Clash | range.Impossible {
  claim if succeeds {
    range.meets(wants, result) and every rival: range.Table<Int> {
      if range.meets(wants, rival) {
        total(result.values(), costs) <= total(rival.values(), costs)
      }
    }
  }

  range.minimize(wants, value => costs.get(value) else 0)
}

pub fn minimize_prefixes(wants: prefix.Table<Want<Int>>, costs: Costs) -> prefix.Table<Int>
    fails prefix.Impossible {
  claim if succeeds {
    prefix.meets(wants, result) and every rival: prefix.Table<Int> {
      if prefix.meets(wants, rival) {
        total(result.values(), costs) <= total(rival.values(), costs)
      }
    }
  }

  prefix.minimize(wants, value => costs.get(value) else 0)
}

// Wherever costs are left out, each rule costs 1.
pub proof fn rules_cost_one_each(
  ranges: range.Table<Int>,
  prefixes: prefix.Table<Int>,
  value: Int,
) {
  claim ranges.cost() == ranges.rules.size and prefixes.cost() == prefixes.rules.size
  claim Action<Int>.gives(value).cost(0) == 1
}

// Shrinking a table never makes it dearer.
pub fn shrink_ranges(table: range.Table<Int>, costs: Costs) -> range.Table<Int> {
  claim total(result.values(), costs) <= total(table.values(), costs)

  range.shrink(table, value => costs.get(value) else 0)
}

pub fn shrink_prefixes(table: prefix.Table<Int>, costs: Costs) -> prefix.Table<Int> {
  claim total(result.values(), costs) <= total(table.values(), costs)

  prefix.shrink(table, value => costs.get(value) else 0)
}

spec fn total(values: [Int], costs: Costs) -> Int {
  values.sum(value => Int(costs.get(value) else 0))
}

// With bars, no key that must have no match gets one, and no table costs less.
pub fn minimize_ranges_with_bars(
  wants: range.Table<Want<Int>>,
  bar_cost: Cost,
  costs: Costs,
) -> range.BarTable<Int> fails range.Clash | range.Impossible {
  claim if succeeds {
    every key: Int {
      if wants.outcome(key) is none | some(:no_match) { result.outcome(key) is none }
    }
  }

  claim if succeeds {
    every rival: range.BarTable<Int> {
      if rival.meets(wants) and rival.rules().size < rival_limit {
        total_with_bars(result.values(), bar_cost, costs)
          <= total_with_bars(rival.values(), bar_cost, costs)
      }
    }
  }

  range.minimize_with_bars(wants, bar_cost, value => costs.get(value) else 0)
}

pub fn minimize_prefixes_with_bars(
  wants: prefix.Table<Want<Int>>,
  bar_cost: Cost,
  costs: Costs,
) -> prefix.BarTable<Int> fails prefix.Impossible {
  claim if succeeds {
    every key: Text {
      if wants.outcome(key) is none | some(:no_match) { result.outcome(key) is none }
    }
  }

  claim if succeeds {
    every rival: prefix.BarTable<Int> {
      if rival.meets(wants) and rival.rules().size < rival_limit {
        total_with_bars(result.values(), bar_cost, costs)
          <= total_with_bars(rival.values(), bar_cost, costs)
      }
    }
  }

  prefix.minimize_with_bars(wants, bar_cost, value => costs.get(value) else 0)
}

// Allowing bars never makes a table dearer than it was without them.
pub fn shrink_ranges_with_bars(
  table: range.Table<Int>,
  bar_cost: Cost,
  costs: Costs,
) -> range.BarTable<Int> {
  claim if table.rules.size < rival_limit {
    total_with_bars(result.values(), bar_cost, costs) <= total(table.values(), costs)
  }

  given = range.BarTable.of(table)
  range.shrink_with_bars(given, bar_cost, value => costs.get(value) else 0)
}

pub fn shrink_prefixes_with_bars(
  table: prefix.Table<Int>,
  bar_cost: Cost,
  costs: Costs,
) -> prefix.BarTable<Int> {
  claim if table.rules.size < rival_limit {
    total_with_bars(result.values(), bar_cost, costs) <= total(table.values(), costs)
  }

  given = prefix.BarTable.of(table)
  prove total_with_bars(given.values(), bar_cost, costs) == total(table.values(), costs)
  shrunk = prefix.shrink_with_bars(given, bar_cost, value => costs.get(value) else 0)

  // The given table is one of the rivals.
  prove if given.rules().size < rival_limit {
    total_with_bars(shrunk.values(), bar_cost, costs)
      <= total_with_bars(given.values(), bar_cost, costs)
  }

  shrunk
}

// Taking the bars out of a table never lets in a key that was barred.
pub fn shrink_ranges_without_bars(table: range.BarTable<Int>, costs: Costs) -> range.Table<Int> {
  claim every key: Int {
    if table.decider(key) is some(at) and table.rules()[at].value is :bar {
      result.outcome(key) is none
    }
  }

  range.shrink_without_bars(table, value => costs.get(value) else 0)
}

pub fn shrink_prefixes_without_bars(table: prefix.BarTable<Int>, costs: Costs) -> prefix.Table<Int>
    fails prefix.Impossible {
  claim if succeeds {
    every key: Text {
      if table.decider(key) is some(at) and table.rules()[at].value is :bar {
        result.outcome(key) is none
      }
    }
  }

  prefix.shrink_without_bars(table, value => costs.get(value) else 0)
}

spec fn total_with_bars(actions: [Action<Int>], bar_cost: Cost, costs: Costs) -> Int {
  actions.sum(action => if action is :gives(value) {
    Int(costs.get(value) else 0)
  } else {
    Int(bar_cost)
  })
}

// A kept table has just the rules that were given. Kept or replaced, no key that must have no match
// gets one, and a reload is never for a table that's no cheaper unless the old one was at fault.
pub fn keep_ranges(
  wants: range.Table<Want<Int>>,
  loaded: range.Table<Int>,
  costs: Costs,
) -> Choice<range.Table<Int>> fails range.Clash | range.Impossible {
  claim if succeeds and result is :kept(table) { table.rules == loaded.rules }
  claim if succeeds {
    every key: Int {
      if wants.outcome(key) is none | some(:no_match) { result.table().outcome(key) is none }
    }
  }

  claim if succeeds and result is :replaced(table) and range.meets(wants, loaded) {
    total(table.values(), costs) < total(loaded.values(), costs)
      or any at in 0..loaded.rules.size { not loaded.decides_a_key(at) }
  }

  range.minimize_or_keep(wants, loaded, value => costs.get(value) else 0)
}

pub fn keep_prefixes(
  wants: prefix.Table<Want<Int>>,
  loaded: prefix.Table<Int>,
  costs: Costs,
) -> Choice<prefix.Table<Int>> fails prefix.DifferentKeys | prefix.Impossible {
  claim if succeeds and result is :kept(table) { table.rules == loaded.rules }
  claim if succeeds {
    every key: Text {
      if wants.outcome(key) is none | some(:no_match) { result.table().outcome(key) is none }
    }
  }

  claim if succeeds and result is :replaced(table) and prefix.meets(wants, loaded) {
    total(table.values(), costs) < total(loaded.values(), costs)
      or any at in 0..loaded.rules.size { not loaded.decides_a_key(at) }
  }

  prefix.minimize_or_keep(wants, loaded, value => costs.get(value) else 0)
}

pub fn keep_ranges_with_bars(
  wants: range.Table<Want<Int>>,
  loaded: range.BarTable<Int>,
  bar_cost: Cost,
  costs: Costs,
) -> Choice<range.BarTable<Int>> fails range.Clash | range.Impossible {
  claim if succeeds and result is :kept(table) { table.rules() == loaded.rules() }
  claim if succeeds {
    every key: Int {
      if wants.outcome(key) is none | some(:no_match) { result.table().outcome(key) is none }
    }
  }

  claim if succeeds and result is :replaced(table) and loaded.meets(wants) {
    total_with_bars(table.values(), bar_cost, costs)
        < total_with_bars(loaded.values(), bar_cost, costs)
      or any at in 0..loaded.rules().size { not loaded.decides_a_key(at) }
  }

  range.minimize_or_keep_with_bars(wants, loaded, bar_cost, value => costs.get(value) else 0)
}

pub fn keep_prefixes_with_bars(
  wants: prefix.Table<Want<Int>>,
  loaded: prefix.BarTable<Int>,
  bar_cost: Cost,
  costs: Costs,
) -> Choice<prefix.BarTable<Int>> fails prefix.DifferentKeys | prefix.Impossible {
  claim if succeeds and result is :kept(table) { table.rules() == loaded.rules() }
  claim if succeeds {
    every key: Text {
      if wants.outcome(key) is none | some(:no_match) { result.table().outcome(key) is none }
    }
  }

  claim if succeeds and result is :replaced(table) and loaded.meets(wants) {
    total_with_bars(table.values(), bar_cost, costs)
        < total_with_bars(loaded.values(), bar_cost, costs)
      or any at in 0..loaded.rules().size { not loaded.decides_a_key(at) }
  }

  prefix.minimize_or_keep_with_bars(wants, loaded, bar_cost, value => costs.get(value) else 0)
}

// Wants that are minimized in the other style are still met, and nothing past the codes is matched.
pub fn minimize_as_codes(wants: range.Table<Want<Int>>, codes: prefix.Codes) -> range.Table<Int> {
  claim if succeeds {
    every number: Int {
      if 0 <= number < convert.code_count(codes, 0) {
        is_acceptable(wants.outcome(number), result.outcome(number))
      } else {
        result.outcome(number) is none
      }
    }
  }

  space = prefix.KeySpace.codes(codes)
  converted = convert.to_prefixes(wants, space)
  table = prefix.minimize(converted)
  ranges = convert.to_ranges(table)
  prove every number: Int {
    if 0 <= number < convert.code_count(codes, 0) {
      is_acceptable(wants.outcome(number), ranges.outcome(number))
    }
  } by {
    convert.every_number_has_a_code(codes, number)
    prove every code: List<u8> {
      if space.has_key(code) { is_acceptable(converted.outcome(code), table.outcome(code)) }
    } by {
      text: Text = code
      prove is_acceptable(converted.outcome(text), table.outcome(text))
    }
  }

  ranges
}

// Wants that were prefixes never clash as ranges.
pub fn prefixes_as_wants(
  space: prefix.KeySpace,
  rules: [prefix.Rule<Want<Int>>],
) -> range.Table<Want<Int>> {
  claim if succeeds { not range.has_clash(result.rules) }

  convert.to_ranges(prefix.Table.new(space, rules))
}

// Nor do the runs of any wants, which give each key the want of its first range.
pub fn runs_as_wants(wants: range.Table<Want<Int>>) -> range.Table<Want<Int>> {
  claim succeeds and not range.has_clash(result.rules)
  claim if succeeds {
    every key: Int { result.outcome(key) == wants.outcome(key) }
  }

  range.Table.new(wants.runs())
}
