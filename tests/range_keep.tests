// Checks when a loaded range table is kept, and what replaces it, with or without bars.

import random
import ../fewest { Action, Choice, Cost, Want, one_each }
import ../range { BarTable, Clash, Impossible, Rule, Table }
import ./random_wants { allows, random_want }
import ./range_model { as_actions, bar, exactly, first_value, gives, is_all_used, rule }
import ./range_optimal { minimized }
import ./scores { TableKind, small_costs, value_given }

// Keeps or replaces with bars if they have a cost, and otherwise without.
fn chosen<V: Owned + Key + Copy>(
  wants: List<Rule<Want<V>>>,
  loaded: List<Rule<Action<V>>>,
  bar_cost: Cost? = none,
  cost: fn(V) -> Cost = one_each,
) -> Choice<List<Rule<Action<V>>>> {
  (is_kept, rules) = if bar_cost is some(per_bar) {
    choice = range.minimize_or_keep_with_bars(Table.new(wants), BarTable.new(loaded), per_bar, cost)
    (choice is :kept(_), copy choice.table().rules())
  } else {
    table = Table.new(loaded.map(each => {
      rule(each.low, each.high, value_given(each.value) else panic("bars aren't allowed"))
    }))

    choice = range.minimize_or_keep(Table.new(wants), table, cost)
    (choice is :kept(_), as_actions(choice.table().rules))
  }

  if is_kept { :kept(rules) } else { :replaced(rules) }
}

test "a table that ties is kept, though its ranges overlap, and an empty one is replaced" {
  wants = [exactly(0, 9, "a"), exactly(10, 19, "b")]
  loaded = each([gives(10, 19, "b"), gives(0, 19, "a")], [gives(0, 9, "a"), gives(0, 19, "b")])
  expect chosen(wants, loaded) == :kept(loaded)
  expect chosen(wants, []) == :replaced([gives(0, 9, "a"), gives(10, 19, "b")])
}

test "a longer table is kept only if its extra rules are free" {
  wants = [exactly(0, 9, "road"), exactly(10, 19, "air"), exactly(20, 29, "road")]
  loaded = [gives(0, 9, "road"), gives(10, 19, "air"), gives(20, 29, "road")]
  expect chosen(wants, loaded) == :replaced([gives(10, 19, "air"), gives(0, 29, "road")])
  expect chosen(wants, loaded, cost: value => if value == "road" { 0 } else { 1 }) == :kept(loaded)
}

test "a table that's cheaper but wrong is replaced" {
  wants = [exactly(0, 49, "road"), exactly(60, 99, "road")]
  expect chosen(wants, [gives(0, 99, "road")])
    == :replaced([gives(0, 49, "road"), gives(60, 99, "road")])
}

test "a kept rule may end at keys that don't matter, and no wants keep no rules" {
  wants = [exactly(10, 19, "a"), range.otherwise(Want<Text>.anything)]
  expect chosen(wants, [gives(0, 99, "a")]) == :kept([gives(0, 99, "a")])
  expect chosen<Text>([], []) == :kept([])
}

test "a free rule that decides no key has the table replaced" {
  loaded = [gives(0, 9, "a"), gives(5, 6, "b")]
  expect chosen([exactly(0, 9, "a")], loaded, cost: value => if value == "b" { 0 } else { 1 })
    == :replaced([gives(0, 9, "a")])
}

test "wants that clash or are impossible are refused, whatever is loaded" {
  bar_cost = each<Cost?>(none, 1)
  loaded = [gives(0, 99, "road")]
  clashing: List<Rule<Want<Text>>> = [exactly(0, 99, "road"), rule(50, 59, :no_match)]
  no_outcome: List<Rule<Want<Text>>> = [rule(5, 5, :one_of([]))]
  expect chosen(clashing, loaded, bar_cost) fails Clash {
    earlier: range.Listed { position: 0, low: 0, high: 99 },
    later: range.Listed { position: 1, low: 50, high: 59 },
  }

  expect chosen(no_outcome, loaded, bar_cost) fails Impossible { key: 5 }
  expect chosen(no_outcome + clashing, loaded, bar_cost) fails Clash { .. }
}

test "a wrong table's values needn't have a cost any more" {
  costs: List<Cost> = [1]
  (wants, loaded) = ([exactly(0, 9, 0)], [rule(0, 9, Action.gives(7))])
  expect chosen(wants, loaded, bar_cost: each<Cost?>(none, 1), cost: value => costs[value])
    == :replaced([rule(0, 9, Action.gives(0))])
}

test "totals beyond the largest cost are compared in full" {
  wants = [exactly(0, 9, "a"), exactly(10, 19, "b")]
  loaded = [gives(0, 4, "a"), gives(5, 9, "a"), gives(10, 19, "b")]
  expect chosen(wants, loaded, cost: _ => u32.max_value()) is :replaced(_)
  expect chosen(wants, loaded.last_items(1) + [gives(0, 19, "a")], cost: _ => u32.max_value())
    is :kept(_)
}

test "a table with a bar is kept while it ties with one that has none" {
  wants = [exactly(0, 49, "road"), exactly(60, 99, "road")]
  loaded = [bar(50, 59), gives(0, 99, "road")]
  split = [gives(0, 49, "road"), gives(60, 99, "road")]
  expect chosen(wants, loaded, bar_cost: 1) == :kept(loaded)
  expect chosen(wants, loaded, bar_cost: 2) == :replaced(split)
  expect chosen(wants, split, bar_cost: 0) == :replaced(loaded)
}

test "a free bar is kept over nothing, but not where it decides no key" {
  wants = [exactly(0, 9, "a")]
  over_nothing = [gives(0, 9, "a"), bar(5, 10)]
  expect chosen(wants, over_nothing, bar_cost: 0) == :kept(over_nothing)
  expect chosen(wants, [gives(0, 9, "a"), bar(5, 9)], bar_cost: 0) == :replaced([gives(0, 9, "a")])
}

// Goes key by key, over wants for the keys from 0 up.
fn is_right(wants: [Want<Int>], rules: [Rule<Action<Int>>]) -> Bool {
  for key in -1..=wants.size {
    if not allows(wants.get(key), first_value(rules, key)) { return false }
  }

  true
}

// Lets the wants and costs drift, and now and then gives the loaded table another rule.
fn expect_kept_when_due(seed: u32, kind: TableKind, gaps: F64) {
  var rng = random.new(seed)
  var wants = List.filled_by(6, _ => random_want(edit rng, 3, gaps))
  var loaded = List<Rule<Action<Int>>>()
  for _ in 0..30 {
    wants[rng.below(6)] = random_want(edit rng, 3, gaps)
    costs = small_costs(edit rng, 3, kind)
    if rng.chance(0.3) {
      low = rng.below(6)
      extra = rule(low, rng.between(low, 5), costs.random_action(edit rng))
      loaded.insert(rng.between(0, loaded.size), extra)
    }

    regions = List.filled_by(6, key => rule(key, key, wants[key]))
    cheapest = minimized(Table.new(regions), costs)
    may_stay = is_right(wants, loaded)
      and costs.score(loaded.map(each => each.value)).0
        <= costs.score(cheapest.map(each => each.value)).0
      and is_all_used(loaded, 6)
    expect chosen(regions, loaded, costs.bar, value => costs.values[value])
      == if may_stay { :kept(loaded) } else { :replaced(cheapest) }
    if not may_stay { loaded = cheapest }
  }
}

test "a table is kept just when it's right, as cheap and all used" (seed: u32) {
  set_time_limit(120s)
  expect_kept_when_due(seed, :without_bars, gaps: 0.1)
}

test "with bars, a table is kept just when it's right, as cheap and all used" (seed: u32) {
  set_time_limit(120s)
  expect_kept_when_due(seed, :with_bars, gaps: 0.3)
}

test "letting regions accept more values reloads a table only when a cheaper one turns up" {
  set_time_limit(120s)
  var rng = random.new(1)
  var accepted = List.filled_by(200, _ => List.filled(1, rng.below(4)))
  var loaded = Table<Int>.new([]), kept_ties = 0
  for round in 0..60 {
    accepted[rng.below(200)].push_unique(rng.below(4))
    wants = Table.new(List.filled_by(200, key => rule(key, key, Want.one_of(accepted[key]))))
    cheapest = range.minimize(wants).rules
    match range.minimize_or_keep(wants, loaded) {
      :kept(table) => {
        expect table.rules == loaded.rules and cheapest.size == loaded.rules.size
        if cheapest != loaded.rules { kept_ties += 1 }
      }
      :replaced(table) => {
        expect table.rules == cheapest and (round == 0 or cheapest.size < loaded.rules.size)
        loaded = table
      }
    }
  }

  expect kept_ties > 0
}
