// Checks when a loaded prefix table is kept, and what replaces it.

import random
import ../fewest { Choice, Cost, Want, one_each }
import ../prefix { DifferentKeys, KeySpace, Rule, Table }
import ./prefix_model { exactly, no_match, odd_worlds, rule, worlds }
import ./random_wants { allows, random_costs, random_want, score_of }

fn plain(start: Str, value: Str) -> Rule<Text> { Rule { prefix: start, value } }

fn chosen<V: Owned + Key + Copy>(
  space: KeySpace,
  wants: List<Rule<Want<V>>>,
  loaded: List<Rule<V>>,
  cost: fn(V) -> Cost = one_each,
) -> Choice<List<Rule<V>>> {
  choice = prefix.minimize_or_keep(Table.new(space, wants), Table.new(space, loaded), cost)
  expect choice.table().space() == space

  rules = choice.table().rules
  if choice is :kept(_) { :kept(rules) } else { :replaced(rules) }
}

test "a table that ties is kept in its order, until its value gets dearer" {
  wants = [exactly("src", "core"), rule("src/ui", Want<Text>.one_of(["web", "app"]))]
  loaded = [plain("src", "core"), plain("src/ui", "app")]
  expect chosen(:paths('/'), wants, loaded) == :kept(loaded)
  expect chosen(:paths('/'), wants, loaded, value => if value == "app" { 2 } else { 1 })
    == :replaced([plain("src/ui", "web"), plain("src", "core")])
}

test "another key space is refused first, and then impossible wants" {
  wants = Table.new(:paths('/'), [exactly("src", "core"), no_match("src/vendor")])
  loaded = [plain("src", "core")]
  expect prefix.minimize_or_keep(wants, Table.new(:paths('/'), loaded)) fails :hole(
    "src",
    "src/vendor",
  )
  expect prefix.minimize_or_keep(wants, Table.new(:text, loaded)) fails DifferentKeys {}
}

test "an empty table is kept for no wants, but only in their key space" {
  wants = Table<Want<Text>>.new(prefix.codes("01", 2), [])
  expect chosen<Text>(wants.space(), [], []) == :kept([])

  other = each(prefix.codes("10", 2), prefix.codes("01", 3), :text)
  expect prefix.minimize_or_keep(wants, Table<Text>.new(other, [])) fails DifferentKeys {}
}

test "free rules are kept if each decides a key, but not a repeat or one that's hidden" {
  bits = prefix.codes("01", 2)
  halves = [plain("0", "a"), plain("1", "a")]
  expect chosen(bits, [exactly("", "a")], halves, _ => 0) == :kept(halves)

  unused = each(plain("0", "a"), plain("", "b"))
  expect chosen(bits, [exactly("", "a")], halves[..] + [unused], _ => 0)
    == :replaced([plain("", "a")])
}

test "a wrong table's values needn't have a cost any more" {
  costs: List<Cost> = [1]
  expect chosen(:text, [rule("a", Want.exactly(0))], [rule("a", 7)], value => costs[value])
    == :replaced([rule("a", 0)])
}

test "totals beyond the largest cost are compared in full" {
  wants = [exactly("a", "x"), exactly("b", "y")]
  loaded = [plain("b", "y"), plain("a", "x")]
  expect chosen(:text, wants, loaded, _ => u32.max_value()) == :kept(loaded)
  expect Table.new(:text, loaded).cost(_ => u32.max_value()) == 8_589_934_590
  expect chosen(:text, wants, loaded[..] + [plain("ab", "x")], _ => u32.max_value())
    == :replaced([plain("a", "x"), plain("b", "y")])
}

test "a table is kept just when it's right, as cheap and all used" (seed: u32) {
  set_time_limit(120s)
  var rng = random.new(seed)
  world = rng.choice(worlds() + odd_worlds()) else panic("there are worlds")
  var wants =
    world.random_prefixes(edit rng, 8).map(start => { rule(start, random_want(edit rng, 3, 0.0)) })

  var loaded = List<Rule<Int>>()
  for _ in 0..10 {
    // The wants and costs drift, and the loaded table is shuffled and may gain a rule.
    if wants.size > 0 {
      wants[rng.below(wants.size)].value = random_want(edit rng, 3, 0.0)
    }

    costs = random_costs(edit rng, 3)
    for start in world.random_prefixes(edit rng, 1) {
      loaded.push(rule(start, world.resolve(loaded, start) else rng.below(3)))
    }

    rng.shuffle(edit loaded)
    cheapest = prefix.minimize(Table.new(world.space, wants), value => costs[value]).rules
    may_stay = world.keys()
        .all(key => allows(world.resolve(wants, key), world.resolve(loaded, key)))
      and score_of(loaded.map(each => each.value), costs).0
        <= score_of(cheapest.map(each => each.value), costs).0
      and world.is_all_used(loaded)
    expect chosen(world.space, wants, loaded, value => costs[value])
      == if may_stay { :kept(loaded) } else { :replaced(cheapest) }
    if not may_stay { loaded = cheapest }
  }
}
