// Checks that no prefix table is cheaper than the one that minimize returns.

import random
import ../fewest { Cost, Want }
import ../prefix { Rule, Table }
import ./prefix_model { World, odd_worlds, rule, worlds }
import ./random_wants { Score, allows, large_costs, plus, random_costs, random_want, score_of }

// Tries no rule and every value on every prefix and key of a world, whether it's listed or not.
type Exhaustive {
  children: Map<Text, List<Text>>,
  wants: Map<Text, Want<Int>?>,  // For each key.
  costs: List<Cost>,
  known: Map<(Text, Int?), Score?> = Map(),
}

fn Exhaustive.new(world: World, wants: [Rule<Want<Int>>], costs: [Cost]) -> Exhaustive {
  Exhaustive {
    children: world.children(),
    wants: Map.of(world.keys(), key => (key, world.resolve(wants, key))),
    costs,
  }
}

// The best score for the rules at and under a prefix, if those above give it `inherited`.
fn Exhaustive.best(edit self, start: Str, inherited: Int?) -> Score? {
  if @known.get((Text(start), inherited)) is some(score) { return score }

  var scores = List<Score>()
  if @best_below(start, inherited) is some(below) { scores.push(below) }
  for value in 0..@costs.size {
    if @best_below(start, value) is some(below) { scores.push(plus(below, (@costs[value], 1))) }
  }

  @known[(Text(start), inherited)] = scores.min()
  scores.min()
}

fn Exhaustive.best_below(edit self, start: Str, outcome: Int?) -> Score? {
  if @wants.get(start) is some(want) and not allows(want, outcome) { return none }

  var total: Score = (0, 0)
  for child in copy @children[start] { total = plus(total, try @best(child, outcome)) }
  total
}

test "no table is cheaper, and minimize only fails if there's none" (seed: u32) {
  set_time_limit(120s)
  var rng = random.new(seed)
  for world in worlds() {
    value_count = rng.between(2, 4)
    costs = random_costs(edit rng, value_count)
    wants = world.random_prefixes(edit rng, 24).map(start => {
      rule(
        start,
        if rng.chance(0.01) {
          Want<Int>.one_of([])
        } else {
          random_want(edit rng, value_count, 0.04)
        },
      )
    })

    var plain = Exhaustive.new(world, wants, costs)
    best = plain.best("", none)
    table = prefix.minimize(
      Table.new(world.space, wants),
      value => costs[value],
    ) catch prefix.Impossible(_) {
      expect best is none
      continue
    }

    expect score_of(table.rules.map(each => each.value), costs) == best
    for key in world.keys() {
      outcome = world.resolve(table.rules, key)
      expect allows(world.resolve(wants, key), outcome)
      expect table.rules.first_where(each => world.is_under(key, each.prefix))?.value == outcome
    }
  }
}

test "large costs count in full" (seed: u32) {
  set_time_limit(120s)
  var rng = random.new(seed)
  for world in worlds() {
    costs = large_costs(edit rng, 4)
    wants = world.random_prefixes(edit rng, 24)
      .map(start => { rule(start, random_want(edit rng, 4, 0.0)) })

    table = prefix.minimize(Table.new(world.space, wants), value => costs[value])
    var plain = Exhaustive.new(world, wants, costs)
    expect score_of(table.rules.map(each => each.value), costs) == plain.best("", none)
  }
}

test "no table is cheaper when broad wants list many values, in odd key spaces" (seed: u32) {
  set_time_limit(120s)
  var rng = random.new(seed)
  for world in odd_worlds() {
    costs = random_costs(edit rng, 6)
    wants = world.random_prefixes(edit rng, 24).map(start => {
      values = List.filled_by(rng.between(1, 6), _ => rng.below(6))
      want: Want<Int> = match rng.below(2 + start.char_count()) {
        0 => :one_of(values)
        1 => :no_match_or(values)
        else => random_want(edit rng, 6, 0.0)
      }

      rule(start, want)
    })

    rules = prefix.minimize(Table.new(world.space, wants), value => costs[value]).rules
    var plain = Exhaustive.new(world, wants, costs)
    expect score_of(rules.map(each => each.value), costs) == plain.best("", none)
    for key in world.keys() {
      expect allows(world.resolve(wants, key), world.resolve(rules, key))
    }
  }
}

test "shrink finds the cheapest table by the caller's costs" (seed: u32) {
  set_time_limit(120s)
  var rng = random.new(seed)
  for world in worlds() {
    given = world.random_rules(edit rng)
    wants = given.map(each => rule(each.prefix, Want.exactly(each.value)))
    for costs in [random_costs(edit rng, 3), large_costs(edit rng, 3)] {
      shrunk = prefix.shrink(Table.new(world.space, given), value => costs[value])
      var plain = Exhaustive.new(world, wants, costs)
      score = score_of(shrunk.rules.map(each => each.value), costs)
      expect score == plain.best("", none)
      expect shrunk.cost(value => costs[value]) == score.0
    }
  }
}

test "every way of nesting four wants is either met or reported as impossible" {
  set_time_limit(120s)
  world = each(
    World { space: :text, symbols: ["a"], depth: 3 },
    World { space: :paths('/'), symbols: ["a", "/"], depth: 3 },
    World { space: prefix.codes("a/", 3), symbols: ["a", "/"], depth: 3 },
  )

  starts = if world.space is :text { ["", "a", "aa", "aaa"] } else { ["", "a", "a/", "a/a"] }
  kinds: List<Want<Int>> = [:exactly(0), :one_of([]), :no_match, :no_match_or([1]), :anything]
  for choices in 0..6.pow(4) {
    var wants = List<Rule<Want<Int>>>()
    for at, start in starts {
      if kinds.get(choices / 6.pow(at) % 6) is some(want) { wants.push(rule(start, want)) }
    }

    var plain = Exhaustive.new(world, wants, [1, 1])
    if plain.best("", none) is some(best) {
      expect prefix.minimize(Table.new(world.space, wants)).rules.size == best.1
    } else {
      expect prefix.minimize(Table.new(world.space, wants)) fails prefix.Impossible(_)
    }
  }
}
