// Checks when a loaded prefix table is kept, and what replaces it, with or without bars.

import random
import ../fewest { Action, Choice, Cost, Want, one_each }
import ../prefix { BarTable, DifferentKeys, KeySpace, Rule, Table }
import ./prefix_model { as_actions, bar, exactly, gives, no_match, odd_worlds, rule, worlds }
import ./prefix_optimal { minimized }
import ./random_wants { allows, random_want }
import ./scores { TableKind, small_costs, value_given }

// Keeps or replaces with bars if they have a cost, and otherwise without.
fn chosen<V: Owned + Key + Copy>(
  space: KeySpace,
  wants: List<Rule<Want<V>>>,
  loaded: List<Rule<Action<V>>>,
  bar_cost: Cost? = none,
  cost: fn(V) -> Cost = one_each,
) -> Choice<List<Rule<Action<V>>>> {
  (is_kept, rules) = if bar_cost is some(per_bar) {
    table = BarTable.new(space, loaded)
    choice = prefix.minimize_or_keep_with_bars(Table.new(space, wants), table, per_bar, cost)
    expect choice.table().space() == space
    (choice is :kept(_), copy choice.table().rules())
  } else {
    table = Table.new(space, loaded.map(each => {
      rule(each.prefix, value_given(each.value) else panic("bars aren't allowed"))
    }))

    choice = prefix.minimize_or_keep(Table.new(space, wants), table, cost)
    expect choice.table().space() == space
    (choice is :kept(_), as_actions(choice.table().rules))
  }

  if is_kept { :kept(rules) } else { :replaced(rules) }
}

test "a table that ties is kept in its order, until its value gets dearer" {
  wants = [exactly("src", "core"), rule("src/ui", Want<Text>.one_of(["web", "app"]))]
  loaded = [gives("src", "core"), gives("src/ui", "app")]
  expect chosen(:paths('/'), wants, loaded) == :kept(loaded)
  expect chosen(:paths('/'), wants, loaded, cost: value => if value == "app" { 2 } else { 1 })
    == :replaced([gives("src/ui", "web"), gives("src", "core")])
}

test "another key space is refused first, and then impossible wants" {
  wants = Table.new(:paths('/'), [exactly("src", "core"), no_match("src/vendor")])
  loaded = [rule("src", Text("core"))]
  expect prefix.minimize_or_keep(wants, Table.new(:paths('/'), loaded)) fails :hole(
    "src",
    "src/vendor",
  )
  expect prefix.minimize_or_keep(wants, Table.new(:text, loaded)) fails DifferentKeys {}
}

test "an empty table is kept for no wants, but only in their key space" {
  wants = Table<Want<Text>>.new(prefix.codes("01", 2), [])
  expect chosen<Text>(wants.space(), [], []) == :kept([])

  other = each(prefix.codes("10", 2), prefix.codes("01", 3), :text)
  expect prefix.minimize_or_keep(wants, Table<Text>.new(other, [])) fails DifferentKeys {}
}

test "free rules are kept if each decides a key, but not a repeat or one that's hidden" {
  bits = prefix.codes("01", 2)
  halves = [gives("0", "a"), gives("1", "a")]
  expect chosen(bits, [exactly("", "a")], halves, cost: _ => 0) == :kept(halves)

  unused = each(gives("0", "a"), gives("", "b"))
  expect chosen(bits, [exactly("", "a")], halves[..] + [unused], cost: _ => 0)
    == :replaced([gives("", "a")])
}

test "a wrong table's values needn't have a cost any more" {
  costs: List<Cost> = [1]
  (wants, loaded) = ([exactly("a", 0)], [rule("a", Action.gives(7))])
  expect chosen(:text, wants, loaded, bar_cost: each<Cost?>(none, 1), cost: value => costs[value])
    == :replaced([rule("a", Action.gives(0))])
}

test "totals beyond the largest cost are compared in full" {
  wants = [exactly("a", "x"), exactly("b", "y")]
  loaded = [gives("b", "y"), gives("a", "x")]
  expect chosen(:text, wants, loaded, cost: _ => u32.max_value()) == :kept(loaded)
  expect Table<Text>.new(:text, [rule("b", "y"), rule("a", "x")]).cost(_ => u32.max_value())
    == 8_589_934_590
  expect chosen(:text, wants, loaded[..] + [gives("ab", "x")], cost: _ => u32.max_value())
    == :replaced([gives("a", "x"), gives("b", "y")])
}

test "codes that are split around a hole are kept until a bar is cheaper" {
  digits = prefix.codes("0123456789", 11)
  wants = [exactly("1", "us"), no_match("1900")]
  loaded = BarTable.of(prefix.minimize(Table.new(digits, wants))).rules()
  expect loaded.size == 27
  expect chosen(digits, wants, loaded, bar_cost: 26) == :kept(loaded)
  expect chosen(digits, wants, loaded, bar_cost: 25) == :replaced([bar("1900"), gives("1", "us")])
}

test "a bar over nothing is kept while it's free, unless it's a repeat" {
  wants = [exactly("src", "core"), no_match("src/vendor")]
  loaded = [gives("src", "core"), bar("src/vendor"), bar("docs")]
  cheapest = [bar("src/vendor"), gives("src", "core")]
  expect chosen(:paths('/'), wants, loaded, bar_cost: 0) == :kept(loaded)
  expect chosen(:paths('/'), wants, loaded, bar_cost: 1) == :replaced(cheapest)
  expect chosen(:paths('/'), wants, loaded[..] + [bar("docs")], bar_cost: 0) == :replaced(cheapest)
}

test "with bars, another key space is refused first, and then impossible wants" {
  wants = Table.new(:paths('/'), [rule("src", Want<Text>.one_of([]))])
  loaded = [gives("src", "core")]
  expect prefix.minimize_or_keep_with_bars(
    wants,
    BarTable.new(:paths('/'), loaded),
    1,
  ) fails :no_outcome("src")
  expect prefix.minimize_or_keep_with_bars(
    wants,
    BarTable.new(:text, loaded),
    1,
  ) fails DifferentKeys {}
}

// Lets the wants and costs drift. Each time, the loaded table is shuffled and may gain a rule.
fn expect_kept_when_due(seed: u32, kind: TableKind, gaps: F64) {
  var rng = random.new(seed)
  world = rng.choice(worlds() + odd_worlds()) else panic("there are worlds")
  var wants =
    world.random_prefixes(edit rng, 8).map(start => { rule(start, random_want(edit rng, 3, gaps)) })

  var loaded = List<Rule<Action<Int>>>()
  for _ in 0..10 {
    if wants.size > 0 {
      wants[rng.below(wants.size)].value = random_want(edit rng, 3, gaps)
    }

    costs = small_costs(edit rng, 3, kind)
    for start in world.random_prefixes(edit rng, 1) {
      loaded.push(rule(start, world.resolve(loaded, start) else costs.random_action(edit rng)))
    }

    rng.shuffle(edit loaded)
    cheapest = minimized(Table.new(world.space, wants), costs)
    is_right = world.keys().all(key => {
      allows(world.resolve(wants, key), world.resolve_with_bars(loaded, key))
    })

    may_stay = is_right
      and costs.score(loaded.map(each => each.value)).0
        <= costs.score(cheapest.map(each => each.value)).0
      and world.is_all_used(loaded)
    expect chosen(world.space, wants, loaded, costs.bar, value => costs.values[value])
      == if may_stay { :kept(loaded) } else { :replaced(cheapest) }
    if not may_stay { loaded = cheapest }
  }
}

test "a table is kept just when it's right, as cheap and all used" (seed: u32) {
  set_time_limit(120s)
  expect_kept_when_due(seed, :without_bars, gaps: 0.0)
}

test "with bars, a table is kept just when it's right, as cheap and all used" (seed: u32) {
  set_time_limit(120s)
  expect_kept_when_due(seed, :with_bars, gaps: 0.3)
}
