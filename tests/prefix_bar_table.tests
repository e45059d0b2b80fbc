import random
import ../fewest { Action, Want }
import ../prefix { BarTable, Difference, DifferentKeys, Table }
import ./prefix_model { World, bar, gives, rule, worlds }
import ./random_wants { allows, random_want }

test "a bar over nothing is used and has its cost, but makes no difference" {
  rules = [gives("src", "core"), bar("src/vendor"), bar("docs")]
  table = BarTable.new(:paths('/'), rules)
  expect table.rules() == rules and table.unused_rules() == []
  expect table.cost(5) == 11 and table.cost(0, value => u32(value.size)) == 4
  expect prefix.compare_with_bars(table, BarTable.new(:paths('/'), rules[..2])) == []
}

test "a table with bars can be compared with one that has none, in the same key space" {
  table = BarTable.new(:text, [gives("a", "road"), bar("ab")])
  plain = [rule("a", Text("road"))]
  expect prefix.compare_with_bars(table, BarTable.of(Table.new(:text, plain)))
    == [Difference { prefix: "ab", exceptions: [], example: "ab", left: none, right: "road" }]

  paths = BarTable.of(Table.new(:paths('/'), plain))
  expect prefix.compare_with_bars(table, paths) fails DifferentKeys {}
  expect prefix.violations_with_bars(Table<Want<Text>>.new(:text, []), paths) fails DifferentKeys {}
}

test "a bar may be repeated, but needs a prefix that some code has and no value does" {
  digits = prefix.codes("0123456789", 2)
  rules = [gives("", "road"), bar("5"), gives("55", "air")]
  expect BarTable.new(digits, rules[..] + [bar("5")]).unused_rules() == [3]
  expect BarTable.new(digits, rules[..] + [gives("5", "road")]) fails :two_values("5")
  expect BarTable.new(digits, rules[..] + [bar("55")]) fails :two_values("55")
  expect BarTable.new(digits, rules[..] + [bar("5x")]) fails :no_such_keys("5x")
}

test "a bar is unused if longer prefixes have all of its codes" {
  rules = [bar("0"), gives("00", "air"), bar("01")]
  expect BarTable.new(prefix.codes("01", 2), rules).unused_rules() == [0]
}

// What each of the differences that have a key says of it.
fn reported<L: Owned + Copy>(
  world: World,
  found: [Difference<L, Int>],
  key: Str,
) -> List<(L?, Int?)> {
  found
    .filter(each => world.is_under(key, each.prefix))
    .filter(each => not each.exceptions.any(start => world.is_under(key, start)))
    .map(each => (each.left, each.right))
}

test "every call treats a barred key as one that no rule covers" (seed: u32) {
  set_time_limit(120s)
  var rng = random.new(seed)
  for world in worlds() {
    (a, b) = (world.random_rules_and_bars(edit rng), world.random_rules_and_bars(edit rng))
    wants =
      world.random_prefixes(edit rng, 12).map(start => rule(start, random_want(edit rng, 3, 0.2)))

    table = BarTable.new(world.space, b)
    differences = prefix.compare_with_bars(BarTable.new(world.space, a), table)
    violations = prefix.violations_with_bars(Table.new(world.space, wants), table)
    for key in world.keys() {
      (left, right) = (world.resolve_with_bars(a, key), world.resolve_with_bars(b, key))
      want = world.resolve(wants, key)
      expect table.lookup(key) == right
      expect reported(world, differences, key) == if left == right { [] } else { [(left, right)] }
      expect reported(world, violations, key)
        == if allows(want, right) { [] } else { [(want, right)] }
    }
  }
}
