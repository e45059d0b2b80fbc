import random
import ../fewest { Want }
import ../prefix { Alphabet, Table }
import ./prefix_model { rule, worlds }

test "the longest prefix that covers a key decides it" {
  table = Table.new(:text, [rule("4", 1), rule("4420", 3), rule("44", 2)])
  found = ["", "5", "4", "43", "442", "44207"].map(key => table.lookup(key))
  expect found == [none, none, 1, 1, 2, 3]
}

test "a path's prefix only covers whole names" {
  table = Table.new(:paths('/'), [rule("src", 1), rule("docs/", 2), rule("/", 3)])
  found = ["src", "src/a", "src2", "docs", "docs/a", "/etc"].map(key => table.lookup(key))
  expect found == [1, 1, none, none, 2, 3]
}

test "a text that isn't a code has no match" {
  table = Table.new(prefix.codes("01", 3), [rule("", 1)])
  expect ["010", "01", "0101", "012"].map(key => table.lookup(key)) == [1, none, none, none]
}

test "a prefix that no code starts with is refused" {
  start = each("0101", "2", "é")
  expect Table.new(prefix.codes("01", 3), [rule(start, 1)]) fails :no_such_keys(_)
}

test "a prefix may be repeated, but only with the same value" {
  expect Table.new(:text, [rule("a", 1), rule("a", 1)]).lookup("a") == 1
  expect Table.new(:text, [rule("a", 1), rule("b", 1), rule("a", 2)]) fails :two_values("a")
}

test "a repeated want has to list its values in the same order" {
  wants = [rule("a", Want<Text>.one_of(["x", "y"])), rule("a", Want<Text>.one_of(["y", "x"]))]
  expect Table.new(:text, wants) fails :two_values("a")
}

test "an alphabet is one or more different ASCII characters" {
  expect Alphabet.of(each("", "010", "aé")) is none
}

test "lookup agrees with trying every rule" (seed: u32) {
  var rng = random.new(seed)
  for world in worlds() {
    rules = world.random_rules(edit rng)
    table = Table.new(world.space, rules)
    for key in world.keys() { expect table.lookup(key) == world.resolve(rules, key) }
  }
}

test "longer prefixes can hide a rule for codes, but not one for any text" {
  rules = [rule("0", 1), rule("00", 2), rule("010", 2), rule("011", 2), rule("00", 2)]
  expect Table.new(prefix.codes("01", 3), rules).unused_rules() == [0, 4]
  expect Table.new(:text, rules).unused_rules() == [4]
}

test "a code of the greatest length is found" {
  expect Table.new(prefix.codes("01", 1024), [rule("", 1)]).unused_rules() == []
}

test "the unused rules are those that are best for no key" (seed: u32) {
  var rng = random.new(seed)
  for world in worlds() {
    rules = world.random_rules(edit rng)
    used = world.keys().filter_map(key => world.best_rule(rules, key))
    unused = Table.new(world.space, rules).unused_rules()
    expect unused.map(at => rules[at]) == rules.filter(each => not used.has(each))
  }
}

test "keys are compared byte for byte" {
  table = Table.new(:paths('/'), [rule("src/a", 1), rule("é", 2)])
  expect table.lookup(each("SRC/a", "src//a", "./src/a", "É", "e\u{301}")) is none
}
