// Checks that no prefix table is better than the one that's returned, with or without bars.

import random { Rng }
import ../fewest { Action, Want }
import ../prefix { BarTable, Rule, Table }
import ./prefix_model { World, as_actions, odd_worlds, rule, worlds }
import ./random_wants { allows, random_want }
import ./scores { Costs, Score, large_costs, plus, random_costs, small_costs, value_given }

// Tries no rule and every action on every prefix and key of a world, whether it's listed or not.
type Exhaustive {
  children: Map<Text, List<Text>>,
  wants: Map<Text, Want<Int>?>,  // For each key.
  costs: Costs,
  known: Map<(Text, Int?), Score?> = Map(),
}

// Returns none if no table meets the wants.
fn best_score(world: World, wants: [Rule<Want<Int>>], costs: Costs) -> Score? {
  var plain = Exhaustive {
    children: world.children(),
    wants: Map.of(world.keys(), key => (key, world.resolve(wants, key))),
    costs,
  }

  plain.best("", none)
}

// The best score for the rules at and under a prefix, if those above give it `inherited`.
fn Exhaustive.best(edit self, start: Str, inherited: Int?) -> Score? {
  if @known.get((Text(start), inherited)) is some(score) { return score }

  var found = List<Score>()
  if @best_below(start, inherited) is some(below) { found.push(below) }
  for action in @costs.actions() {
    below = @best_below(start, value_given(action)) else continue
    found.push(plus(below, @costs.score([action])))
  }

  @known[(Text(start), inherited)] = found.min()
  found.min()
}

fn Exhaustive.best_below(edit self, start: Str, outcome: Int?) -> Score? {
  if @wants.get(start) is some(want) and not allows(want, outcome) { return none }

  var total: Score = (0, 0, 0)
  for child in copy @children[start] { total = plus(total, try @best(child, outcome)) }
  total
}

// Minimizes with bars if they have a cost, and otherwise without.
pub fn minimized(wants: Table<Want<Int>>, costs: Costs) -> List<Rule<Action<Int>>> {
  if costs.bar is some(bar_cost) {
    prefix.minimize_with_bars(wants, bar_cost, value => costs.values[value]).rules()
  } else {
    as_actions(prefix.minimize(wants, value => costs.values[value]).rules)
  }
}

// Minimizing gives a best table, which also works where the first match wins.
fn expect_best(world: World, wants: [Rule<Want<Int>>], costs: Costs) {
  rules = minimized(Table.new(world.space, wants), costs)
  expect costs.score(rules.map(each => each.value)) == best_score(world, wants, costs)
  expect rules.is_sorted_by(each => -each.prefix.size)
  for key in world.keys() {
    expect allows(world.resolve(wants, key), world.resolve_with_bars(rules, key))
    expect rules.first_where(each => world.is_under(key, each.prefix))?.value
      == world.resolve(rules, key)
  }
}

// The same, for random wants that may be impossible. Minimizing only fails if they are.
fn expect_best_or_none(edit rng: Rng, world: World, costs: Costs, gaps: F64) {
  wants = world.random_prefixes(edit rng, 24).map(start => {
    want = random_want(edit rng, costs.values.size, gaps)
    rule(start, if rng.chance(0.01) { Want<Int>.one_of([]) } else { want })
  })

  expect_best(world, wants, costs) catch prefix.Impossible(why) {
    expect best_score(world, wants, costs) is none
    match why {
      :no_outcome(key) => expect world.resolve(wants, key) == :one_of([])
      :hole(_, _) => expect costs.bar is none
    }
  }
}

test "no table is cheaper, and minimize only fails if there's none" (seed: u32) {
  set_time_limit(120s)
  var rng = random.new(seed)
  for world in worlds() {
    value_count = rng.between(2, 4)
    costs = small_costs(edit rng, value_count, :without_bars)
    expect_best_or_none(edit rng, world, costs, gaps: 0.04)
  }
}

test "with bars, no table is better, and minimizing only fails if there's none" (
  seed: u32,
  are_large: Bool,
) {
  set_time_limit(120s)
  var rng = random.new(seed)
  for world in worlds() + odd_worlds() {
    costs = random_costs(edit rng, 3, :with_bars, are_large)
    expect_best_or_none(edit rng, world, costs, gaps: 0.3)
  }
}

test "large costs count in full" (seed: u32) {
  set_time_limit(120s)
  var rng = random.new(seed)
  for world in worlds() {
    costs = large_costs(edit rng, 4, :without_bars)
    wants = world.random_prefixes(edit rng, 24)
      .map(start => { rule(start, random_want(edit rng, 4, 0.0)) })

    expect_best(world, wants, costs)
  }
}

test "no table is cheaper when broad wants list many values, in odd key spaces" (seed: u32) {
  set_time_limit(120s)
  var rng = random.new(seed)
  for world in odd_worlds() {
    costs = small_costs(edit rng, 6, :without_bars)
    wants = world.random_prefixes(edit rng, 24).map(start => {
      values = List.filled_by(rng.between(1, 6), _ => rng.below(6))
      want: Want<Int> = match rng.below(2 + start.char_count()) {
        0 => :one_of(values)
        1 => :no_match_or(values)
        else => random_want(edit rng, 6, 0.0)
      }

      rule(start, want)
    })

    expect_best(world, wants, costs)
  }
}

test "shrink finds the cheapest table by the caller's costs" (seed: u32) {
  set_time_limit(120s)
  var rng = random.new(seed)
  for world in worlds() {
    given = world.random_rules(edit rng)
    wants = given.map(each => rule(each.prefix, Want.exactly(each.value)))
    for are_large in [false, true] {
      costs = random_costs(edit rng, 3, :without_bars, are_large)
      shrunk = prefix.shrink(Table.new(world.space, given), value => costs.values[value])
      score = costs.score_values(shrunk.rules.map(each => each.value))
      expect score == best_score(world, wants, costs)
      expect shrunk.cost(value => costs.values[value]) == score.0
    }
  }
}

test "shrinking finds the best table with bars, and the best without if there's one" (seed: u32) {
  set_time_limit(120s)
  var rng = random.new(seed)
  for world in worlds() {
    costs = small_costs(edit rng, 3, :with_bars)
    bar_cost = costs.bar else panic("bars are allowed")
    given = world.random_rules_and_bars(edit rng)
    table = BarTable.new(world.space, given)
    wants = given.map(each => {
      rule(each.prefix, if each.value is :gives(value) { Want.exactly(value) } else { :no_match })
    })

    shrunk = prefix.shrink_with_bars(table, bar_cost, value => costs.values[value]).rules()
    expect costs.score(shrunk.map(each => each.value)) == best_score(world, wants, costs)
    for key in world.keys() {
      expect world.resolve_with_bars(shrunk, key) == world.resolve_with_bars(given, key)
    }

    best = best_score(world, wants, Costs { values: costs.values })
    plain = prefix.shrink_without_bars(
      table,
      value => costs.values[value],
    ) catch :hole(outer, inner) {
      expect best is none and world.is_under(inner, outer)
      expect table.lookup(outer) is not none and table.lookup(inner) is none
      continue
    }

    expect costs.score_values(plain.rules.map(each => each.value)) == best
    for key in world.keys() {
      expect world.resolve(plain.rules, key) == world.resolve_with_bars(given, key)
    }
  }
}

test "every way of nesting four wants is either met or reported as impossible" {
  set_time_limit(120s)
  world = each(
    World { space: :text, symbols: ["a"], depth: 3 },
    World { space: :paths('/'), symbols: ["a", "/"], depth: 3 },
    World { space: prefix.codes("a/", 3), symbols: ["a", "/"], depth: 3 },
  )

  starts = if world.space is :text { ["", "a", "aa", "aaa"] } else { ["", "a", "a/", "a/a"] }
  kinds: List<Want<Int>> = [:exactly(0), :one_of([]), :no_match, :no_match_or([1]), :anything]
  for picks in 0..6.pow(4) {
    var wants = List<Rule<Want<Int>>>()
    for at, start in starts {
      if kinds.get(picks / 6.pow(at) % 6) is some(want) { wants.push(rule(start, want)) }
    }

    if best_score(world, wants, Costs { values: [1, 1] }) is some(best) {
      expect prefix.minimize(Table.new(world.space, wants)).rules.size == best.1
    } else {
      expect prefix.minimize(Table.new(world.space, wants)) fails prefix.Impossible(_)
    }
  }
}
