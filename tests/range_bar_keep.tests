// Checks when a loaded range table is kept if bars are allowed, and what replaces it.

import random
import ../fewest { Action, Choice, Cost, Want, one_each }
import ../range { BarTable, Clash, Impossible, Rule, Table }
import ./random_wants { all_actions, allows, random_costs, random_want, score_with_bars }
import ./range_model { bar, exactly, first_value, gives, is_all_used, rule }

fn chosen<V: Owned + Key + Copy>(
  wants: List<Rule<Want<V>>>,
  loaded: List<Rule<Action<V>>>,
  bar_cost: Cost,
  cost: fn(V) -> Cost = one_each,
) -> Choice<List<Rule<Action<V>>>> {
  choice = range.minimize_or_keep_with_bars(Table.new(wants), BarTable.new(loaded), bar_cost, cost)
  rules = choice.table().rules()
  if choice is :kept(_) { :kept(rules) } else { :replaced(rules) }
}

test "a table with a bar is kept while it ties with one that has none" {
  wants = [exactly(0, 49, "road"), exactly(60, 99, "road")]
  loaded = [bar(50, 59), gives(0, 99, "road")]
  split = [gives(0, 49, "road"), gives(60, 99, "road")]
  expect chosen(wants, loaded, 1) == :kept(loaded)
  expect chosen(wants, loaded, 2) == :replaced(split)
  expect chosen(wants, split, 0) == :replaced(loaded)
}

test "a free bar is kept over nothing, but not where it decides no key" {
  wants = [exactly(0, 9, "a")]
  over_nothing = [gives(0, 9, "a"), bar(5, 10)]
  expect chosen(wants, over_nothing, 0) == :kept(over_nothing)
  expect chosen(wants, [gives(0, 9, "a"), bar(5, 9)], 0) == :replaced([gives(0, 9, "a")])
}

test "wants that clash or are impossible are refused, whatever is loaded" {
  loaded = [gives(0, 99, "road")]
  expect chosen([exactly(0, 99, "road"), rule(50, 59, :no_match)], loaded, 1) fails Clash { .. }
  expect chosen([rule(5, 5, Want<Text>.one_of([]))], loaded, 1) fails Impossible { key: 5 }
}

test "with bars, a wrong table's values needn't have a cost any more" {
  costs: List<Cost> = [1]
  loaded = [rule(0, 9, Action.gives(7))]
  expect chosen([rule(0, 9, Want.exactly(0))], loaded, 1, value => costs[value])
    == :replaced([rule(0, 9, Action.gives(0))])
}

// Goes key by key, over wants for the keys from 0 up.
fn is_right(wants: [Want<Int>], rules: [Rule<Action<Int>>]) -> Bool {
  for key in -1..=wants.size {
    if not allows(wants.get(key), first_value(rules, key)) { return false }
  }

  true
}

test "a table is kept just when it's right, as cheap and all used" (seed: u32) {
  set_time_limit(120s)
  var rng = random.new(seed)
  var wants = List.filled_by(6, _ => random_want(edit rng, 3, 0.3))
  var loaded = List<Rule<Action<Int>>>()
  for _ in 0..30 {
    // The wants and costs drift, and now and then the loaded table gains a rule or a bar.
    wants[rng.below(6)] = random_want(edit rng, 3, 0.3)
    costs = random_costs(edit rng, 4)
    if rng.chance(0.3) {
      low = rng.below(6)
      extra = rule(low, rng.between(low, 5), all_actions(costs)[rng.below(4)])
      loaded.insert(rng.between(0, loaded.size), extra)
    }

    regions = List.filled_by(6, key => rule(key, key, wants[key]))
    cheapest = range.minimize_with_bars(Table.new(regions), costs[3], value => costs[value]).rules()
    may_stay = is_right(wants, loaded)
      and score_with_bars(loaded.map(each => each.value), costs).0
        <= score_with_bars(cheapest.map(each => each.value), costs).0
      and is_all_used(loaded, 6)
    expect chosen(regions, loaded, costs[3], value => costs[value])
      == if may_stay { :kept(loaded) } else { :replaced(cheapest) }
    if not may_stay { loaded = cheapest }
  }
}
