import random
import ../prefix { Alphabet, Table }
import ./prefix_model { rule, worlds }

test "the longest prefix that covers a key decides it" {
  table = Table.new(:text, [rule("4", 1), rule("4420", 3), rule("44", 2)])
  found = ["", "5", "4", "43", "442", "44207"].map(key => table.lookup(key))
  expect found == [none, none, 1, 1, 2, 3]
}

test "a path's prefix only covers whole names" {
  table = Table.new(:paths('/'), [rule("src", 1), rule("docs/", 2), rule("/", 3)])
  found = ["src", "src/a", "src2", "docs", "docs/a", "/etc"].map(key => table.lookup(key))
  expect found == [1, 1, none, none, 2, 3]
}

test "a text that isn't a code has no match" {
  table = Table.new(prefix.codes("01", 3), [rule("", 1)])
  expect ["010", "01", "0101", "012"].map(key => table.lookup(key)) == [1, none, none, none]
}

test "a prefix that no code starts with is refused" {
  start = each("0101", "2", "é")
  expect Table.new(prefix.codes("01", 3), [rule(start, 1)]) fails :no_such_keys(_)
}

test "a prefix may be repeated, but only with the same value" {
  expect Table.new(:text, [rule("a", 1), rule("a", 1)]).lookup("a") == 1
  expect Table.new(:text, [rule("a", 1), rule("b", 1), rule("a", 2)]) fails :two_values("a")
}

test "an alphabet is one or more different ASCII characters" {
  expect Alphabet.of(each("", "010", "aé")) is none
}

test "lookup agrees with trying every rule" (seed: u32) {
  var rng = random.new(seed)
  for world in worlds() {
    rules = world.random_rules(edit rng)
    table = Table.new(world.space, rules)
    for key in world.keys() { expect table.lookup(key) == world.resolve(rules, key) }
  }
}
