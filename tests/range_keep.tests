// Checks when a loaded range table is kept, and what replaces it.

import random
import ../fewest { Choice, Cost, Want, one_each }
import ../range { Clash, Impossible, Rule, Table }
import ./random_wants { allows, random_costs, random_want, score_of }
import ./range_model { exactly, first_match, rule }

fn plain(low: Int, high: Int, value: Str) -> Rule<Text> { Rule { low, high, value } }

fn chosen<V: Owned + Key + Copy>(
  wants: List<Rule<Want<V>>>,
  loaded: List<Rule<V>>,
  cost: fn(V) -> Cost = one_each,
) -> Choice<List<Rule<V>>> {
  choice = range.minimize_or_keep(Table.new(wants), Table.new(loaded), cost)
  rules = choice.table().rules
  if choice is :kept(_) { :kept(rules) } else { :replaced(rules) }
}

test "a table that ties is kept, though its ranges overlap, and an empty one is replaced" {
  wants = [exactly(0, 9, "a"), exactly(10, 19, "b")]
  loaded = each([plain(10, 19, "b"), plain(0, 19, "a")], [plain(0, 9, "a"), plain(0, 19, "b")])
  expect chosen(wants, loaded) == :kept(loaded)
  expect chosen(wants, []) == :replaced([plain(0, 9, "a"), plain(10, 19, "b")])
}

test "a longer table is kept only if its extra rules are free" {
  wants = [exactly(0, 9, "road"), exactly(10, 19, "air"), exactly(20, 29, "road")]
  loaded = [plain(0, 9, "road"), plain(10, 19, "air"), plain(20, 29, "road")]
  expect chosen(wants, loaded) == :replaced([plain(10, 19, "air"), plain(0, 29, "road")])
  expect chosen(wants, loaded, value => if value == "road" { 0 } else { 1 }) == :kept(loaded)
}

test "a table that's cheaper but wrong is replaced" {
  wants = [exactly(0, 49, "road"), exactly(60, 99, "road")]
  expect chosen(wants, [plain(0, 99, "road")])
    == :replaced([plain(0, 49, "road"), plain(60, 99, "road")])
}

test "a kept rule may end at keys that don't matter, and no wants keep no rules" {
  wants = [exactly(10, 19, "a"), range.otherwise(Want<Text>.anything)]
  expect chosen(wants, [plain(0, 99, "a")]) == :kept([plain(0, 99, "a")])
  expect chosen<Text>([], []) == :kept([])
}

test "a free rule that decides no key has the table replaced" {
  loaded = [plain(0, 9, "a"), plain(5, 6, "b")]
  expect chosen([exactly(0, 9, "a")], loaded, value => if value == "b" { 0 } else { 1 })
    == :replaced([plain(0, 9, "a")])
}

test "wants that clash or are impossible are refused, whatever is loaded" {
  loaded = [plain(0, 99, "road")]
  clashing: List<Rule<Want<Text>>> = [exactly(0, 99, "road"), rule(50, 59, :no_match)]
  empty_choice: List<Rule<Want<Text>>> = [rule(5, 5, :one_of([]))]
  expect chosen(clashing, loaded) fails Clash {
    earlier: range.Listed { position: 0, low: 0, high: 99 },
    later: range.Listed { position: 1, low: 50, high: 59 },
  }

  expect chosen(empty_choice, loaded) fails Impossible { key: 5 }
  expect chosen(empty_choice + clashing, loaded) fails Clash { .. }
}

test "a wrong table's values needn't have a cost any more" {
  costs: List<Cost> = [1]
  expect chosen([rule(0, 9, Want.exactly(0))], [rule(0, 9, 7)], value => costs[value])
    == :replaced([rule(0, 9, 0)])
}

test "totals beyond the largest cost are compared in full" {
  wants = [exactly(0, 9, "a"), exactly(10, 19, "b")]
  loaded = [plain(0, 4, "a"), plain(5, 9, "a"), plain(10, 19, "b")]
  expect chosen(wants, loaded, _ => u32.max_value()) is :replaced(_)
  expect chosen(wants, loaded.last_items(1) + [plain(0, 19, "a")], _ => u32.max_value()) is :kept(_)
}

// Goes key by key, over wants for the keys from 0 up.
fn is_right(wants: [Want<Int>], rules: [Rule<Int>]) -> Bool {
  for key in -1..=wants.size {
    if not allows(wants.get(key), first_match(rules, key)) { return false }
  }

  true
}

test "a table is kept just when it's right, as cheap and all used" (seed: u32) {
  set_time_limit(120s)
  var rng = random.new(seed)
  var wants = List.filled_by(6, _ => random_want(edit rng, 3, 0.1)), loaded = List<Rule<Int>>()
  for _ in 0..30 {
    // The wants and costs drift, and now and then the loaded table gains a rule.
    wants[rng.below(6)] = random_want(edit rng, 3, 0.1)
    costs = random_costs(edit rng, 3)
    if rng.chance(0.3) {
      low = rng.below(6)
      loaded.insert(rng.between(0, loaded.size), rule(low, rng.between(low, 5), rng.below(3)))
    }

    regions = List.filled_by(6, key => rule(key, key, wants[key]))
    cheapest = range.minimize(Table.new(regions), value => costs[value]).rules
    may_stay = is_right(wants, loaded)
      and score_of(loaded.map(each => each.value), costs).0
        <= score_of(cheapest.map(each => each.value), costs).0
      and range_model.is_all_used(loaded, 6)
    expect chosen(regions, loaded, value => costs[value])
      == if may_stay { :kept(loaded) } else { :replaced(cheapest) }
    if not may_stay { loaded = cheapest }
  }
}

test "letting regions accept more values reloads a table only when a cheaper one turns up" {
  set_time_limit(120s)
  var rng = random.new(1)
  var accepted = List.filled_by(200, _ => List.filled(1, rng.below(4)))
  var loaded = Table<Int>.new([]), kept_ties = 0
  for round in 0..60 {
    accepted[rng.below(200)].push_unique(rng.below(4))
    wants = Table.new(List.filled_by(200, key => rule(key, key, Want.one_of(accepted[key]))))
    cheapest = range.minimize(wants).rules
    match range.minimize_or_keep(wants, loaded) {
      :kept(table) => {
        expect table.rules == loaded.rules and cheapest.size == loaded.rules.size
        if cheapest != loaded.rules { kept_ties += 1 }
      }
      :replaced(table) => {
        expect table.rules == cheapest and (round == 0 or cheapest.size < loaded.rules.size)
        loaded = table
      }
    }
  }

  expect kept_ties > 0
}
