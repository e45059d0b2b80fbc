// Checks when a loaded prefix table is kept if bars are allowed, and what replaces it.

import random
import ../fewest { Action, Choice, Cost, Want, one_each }
import ../prefix { BarTable, DifferentKeys, KeySpace, Rule, Table }
import ./prefix_model { bar, exactly, gives, no_match, odd_worlds, rule, worlds }
import ./random_wants { all_actions, allows, random_costs, random_want, score_with_bars }

fn chosen<V: Owned + Key + Copy>(
  space: KeySpace,
  wants: List<Rule<Want<V>>>,
  loaded: List<Rule<Action<V>>>,
  bar_cost: Cost,
  cost: fn(V) -> Cost = one_each,
) -> Choice<List<Rule<Action<V>>>> {
  table = BarTable.new(space, loaded)
  choice = prefix.minimize_or_keep_with_bars(Table.new(space, wants), table, bar_cost, cost)
  expect choice.table().space() == space

  rules = choice.table().rules()
  if choice is :kept(_) { :kept(rules) } else { :replaced(rules) }
}

test "codes that are split around a hole are kept until a bar is cheaper" {
  digits = prefix.codes("0123456789", 11)
  wants = [exactly("1", "us"), no_match("1900")]
  loaded = BarTable.of(prefix.minimize(Table.new(digits, wants))).rules()
  expect loaded.size == 27
  expect chosen(digits, wants, loaded, 26) == :kept(loaded)
  expect chosen(digits, wants, loaded, 25) == :replaced([bar("1900"), gives("1", "us")])
}

test "a bar over nothing is kept while it's free, unless it's a repeat" {
  wants = [exactly("src", "core"), no_match("src/vendor")]
  loaded = [gives("src", "core"), bar("src/vendor"), bar("docs")]
  cheapest = [bar("src/vendor"), gives("src", "core")]
  expect chosen(:paths('/'), wants, loaded, 0) == :kept(loaded)
  expect chosen(:paths('/'), wants, loaded, 1) == :replaced(cheapest)
  expect chosen(:paths('/'), wants, loaded[..] + [bar("docs")], 0) == :replaced(cheapest)
}

test "another key space is refused first, and then impossible wants" {
  wants = Table.new(:paths('/'), [rule("src", Want<Text>.one_of([]))])
  loaded = [gives("src", "core")]
  expect prefix.minimize_or_keep_with_bars(
    wants,
    BarTable.new(:paths('/'), loaded),
    1,
  ) fails :no_outcome("src")
  expect prefix.minimize_or_keep_with_bars(
    wants,
    BarTable.new(:text, loaded),
    1,
  ) fails DifferentKeys {}
}

test "with bars, a wrong table's values needn't have a cost any more" {
  costs: List<Cost> = [1]
  loaded = [rule("a", Action.gives(7))]
  expect chosen(:text, [rule("a", Want.exactly(0))], loaded, 1, value => costs[value])
    == :replaced([rule("a", Action.gives(0))])
}

test "a table is kept just when it's right, as cheap and all used" (seed: u32) {
  set_time_limit(120s)
  var rng = random.new(seed)
  world = rng.choice(worlds() + odd_worlds()) else panic("there are worlds")
  var wants =
    world.random_prefixes(edit rng, 8).map(start => { rule(start, random_want(edit rng, 3, 0.3)) })

  var loaded = List<Rule<Action<Int>>>()
  for _ in 0..10 {
    // The wants and costs drift, and the loaded table is shuffled and may gain a rule or a bar.
    if wants.size > 0 {
      wants[rng.below(wants.size)].value = random_want(edit rng, 3, 0.3)
    }

    costs = random_costs(edit rng, 4)
    for start in world.random_prefixes(edit rng, 1) {
      loaded.push(rule(start, world.resolve(loaded, start) else all_actions(costs)[rng.below(4)]))
    }

    rng.shuffle(edit loaded)
    given = Table.new(world.space, wants)
    cheapest = prefix.minimize_with_bars(given, costs[3], value => costs[value]).rules()
    is_right = world.keys().all(key => {
      allows(world.resolve(wants, key), world.resolve_with_bars(loaded, key))
    })

    may_stay = is_right
      and score_with_bars(loaded.map(each => each.value), costs).0
        <= score_with_bars(cheapest.map(each => each.value), costs).0
      and world.is_all_used(loaded)
    expect chosen(world.space, wants, loaded, costs[3], value => costs[value])
      == if may_stay { :kept(loaded) } else { :replaced(cheapest) }
    if not may_stay { loaded = cheapest }
  }
}
