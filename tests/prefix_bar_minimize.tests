import random
import ../fewest { Action, Cost, Want }
import ../prefix { BarTable, Rule, Table }
import ./prefix_model { World, bar, gives, odd_worlds, rule, worlds }
import ./random_wants { BarScore, all_actions, allows, plus_with_bars, score_with_bars }

fn exactly(start: Str, value: Str) -> Rule<Want<Text>> { rule(start, Want<Text>.exactly(value)) }

fn no_match(start: Str) -> Rule<Want<Text>> { rule(start, Want<Text>.no_match) }

test "a bar makes a hole in paths, which is impossible without one" {
  wants = Table.new(:paths('/'), [
    exactly("src", "core"),
    no_match("src/vendor"),
    exactly("src/vendor/ours", "core"),
  ])

  expect prefix.minimize(wants) fails :hole("src", "src/vendor")

  table = prefix.minimize_with_bars(wants, 1)
  expect table.rules()
    == [gives("src/vendor/ours", "core"), bar("src/vendor"), gives("src", "core")]
  expect table.lookup("src/vendor/x") is none
  expect table.lookup("src/vendors") == "core" and table.lookup("src/vendor/ours/x") == "core"
  expect prefix.violations_with_bars(wants, table) == []
}

test "codes are split around a hole only if that's cheaper than a bar" {
  wants = Table.new(prefix.codes("0123456789", 11), [exactly("1", "us"), no_match("1900")])
  expect prefix.minimize_with_bars(wants, each(1, 26)).rules() == [bar("1900"), gives("1", "us")]

  split = prefix.minimize_with_bars(wants, 27).rules()
  expect split.size == 27 and split.all(each => each.value != :bar)
}

test "a bar may go on codes that the wants leave out" {
  wants = Table.new(prefix.codes("abcd", 2), ["a", "b", "c"].map(start => exactly(start, "road")))
  expect prefix.minimize_with_bars(wants, 1).rules() == [bar("d"), gives("", "road")]
}

test "a value is chosen over a bar that costs the same" {
  wants = Table.new(:text, [exactly("", "a"), rule("x", Want<Text>.no_match_or(["b"]))])
  (bar_cost, first) = each<(Cost, Rule<Action<Text>>)>((2, bar("x")), (3, gives("x", "b")))
  table = prefix.minimize_with_bars(wants, bar_cost, value => if value == "b" { 3 } else { 1 })
  expect table.rules() == [first, gives("", "a")]
}

test "shrinking drops a bar over nothing, and can't do without one under a value" {
  table = BarTable.new(:paths('/'), [gives("src", "core"), bar("src/vendor"), bar("docs")])
  expect prefix.shrink_with_bars(table, each(0, 1, 5, u32.max_value())).rules()
    == [bar("src/vendor"), gives("src", "core")]
  expect prefix.shrink_without_bars(table) fails :hole("src", "src/vendor")
}

test "with bars, only an empty choice that isn't hidden is impossible" {
  wants = [rule("", Want<Text>.one_of([])), no_match("0")]
  bits = prefix.codes("01", 2)
  expect prefix.minimize_with_bars(Table.new(bits, wants), 0) fails :no_outcome("10")
  expect prefix.minimize_with_bars(Table.new(bits, wants[..] + [no_match("1")]), 0).rules() == []

  hole = [exactly("a", "road"), rule("ab", Want<Text>.no_match_or([]))]
  expect prefix.minimize_with_bars(Table.new(:text, hole), 1).rules()
    == [bar("ab"), gives("a", "road")]
}

test "a value that's none, or is itself called a bar, isn't taken for one" {
  value = each<Action<Int>?>(none, :bar)
  wants = [rule("a", Want.exactly(value)), rule("ab", Want<Action<Int>?>.no_match)]
  table = prefix.minimize_with_bars(Table.new(:text, wants), 0)
  expect table.rules().map(each => each.value) == [:bar, :gives(value)]
  expect table.lookup("a") == some(value) and table.lookup("ab") is none

  empty = BarTable<Action<Int>?>.new(:text, [])
  expect prefix.compare_with_bars(table, empty).map(each => each.prefix) == ["a"]
}

// Tries no rule, a bar and every value on every prefix and key of a world.
type Exhaustive {
  children: Map<Text, List<Text>>,
  wants: Map<Text, Want<Int>?>,  // For each key.
  costs: List<Cost>,
  actions: List<Action<Int>>,
  known: Map<(Text, Int?), BarScore?> = Map(),
}

fn best_score(world: World, wants: [Rule<Want<Int>>], costs: [Cost], with_bars: Bool) -> BarScore? {
  var plain = Exhaustive {
    children: world.children(),
    wants: Map.of(world.keys(), key => (key, world.resolve(wants, key))),
    costs,
    actions: all_actions(costs).filter(action => with_bars or action != :bar),
  }

  plain.best("", none)
}

// The best score for the rules at and under a prefix, if those above give it `inherited`.
fn Exhaustive.best(edit self, start: Str, inherited: Int?) -> BarScore? {
  if @known.get((Text(start), inherited)) is some(score) { return score }

  var scores = List<BarScore>()
  if @best_below(start, inherited) is some(below) { scores.push(below) }
  for action in copy @actions {
    below = @best_below(start, if action is :gives(value) { value } else { none }) else continue
    scores.push(plus_with_bars(below, score_with_bars([action], @costs)))
  }

  @known[(Text(start), inherited)] = scores.min()
  scores.min()
}

fn Exhaustive.best_below(edit self, start: Str, outcome: Int?) -> BarScore? {
  if @wants.get(start) is some(want) and not allows(want, outcome) { return none }

  var total: BarScore = (0, 0, 0)
  for child in copy @children[start] { total = plus_with_bars(total, try @best(child, outcome)) }
  total
}

test "no table is better, and minimizing only fails if there's none" (seed: u32, are_large: Bool) {
  set_time_limit(120s)
  var rng = random.new(seed)
  for world in worlds() + odd_worlds() {
    costs = if are_large {
      random_wants.large_costs(edit rng, 4)
    } else {
      random_wants.random_costs(edit rng, 4)
    }

    wants = world.random_prefixes(edit rng, 24).map(start => {
      want = random_wants.random_want(edit rng, 3, 0.3)
      rule(start, if rng.chance(0.01) { Want<Int>.one_of([]) } else { want })
    })

    best = best_score(world, wants, costs, true)
    given = Table.new(world.space, wants)
    table = prefix.minimize_with_bars(
      given,
      costs[3],
      value => costs[value],
    ) catch :no_outcome(key) {
      expect best is none and world.resolve(wants, key) == :one_of([])
      continue
    }

    rules = table.rules()
    expect score_with_bars(rules.map(each => each.value), costs) == best
    expect rules.is_sorted_by(each => -each.prefix.size)
    for key in world.keys() {
      expect allows(world.resolve(wants, key), world.resolve_with_bars(rules, key))
    }
  }
}

test "shrinking finds the best table with bars, and the best without if there's one" (seed: u32) {
  set_time_limit(120s)
  var rng = random.new(seed)
  for world in worlds() {
    costs = random_wants.random_costs(edit rng, 4)
    given = world.random_rules_and_bars(edit rng)
    table = BarTable.new(world.space, given)
    wants = given.map(each => {
      rule(each.prefix, if each.value is :gives(value) { Want.exactly(value) } else { :no_match })
    })

    shrunk = prefix.shrink_with_bars(table, costs[3], value => costs[value]).rules()
    expect score_with_bars(shrunk.map(each => each.value), costs)
      == best_score(world, wants, costs, true)
    for key in world.keys() {
      expect world.resolve_with_bars(shrunk, key) == world.resolve_with_bars(given, key)
    }

    best = best_score(world, wants, costs, false)
    plain = prefix.shrink_without_bars(table, value => costs[value]) catch :hole(outer, inner) {
      expect best is none and world.is_under(inner, outer)
      expect table.lookup(outer) is not none and table.lookup(inner) is none
      continue
    }

    expect score_with_bars(plain.rules.map(each => Action.gives(each.value)), costs) == best
    for key in world.keys() {
      expect world.resolve(plain.rules, key) == world.resolve_with_bars(given, key)
    }
  }
}
