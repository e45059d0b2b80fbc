import random
import ../fewest { Want }
import ../prefix { KeySpace, Rule, Table }
import ./prefix_model { exactly, rule, worlds }

fn minimized(space: KeySpace, wants: List<Rule<Want<Int>>>) -> List<Rule<Int>> {
  prefix.minimize(Table.new(space, wants)).rules
}

test "a blanket rule replaces most of its parts, and its exception comes first" {
  wants = [exactly("00", 1), exactly("01", 1), exactly("10", 2), exactly("11", 1)]
  expect minimized(prefix.codes("01", 8), wants) == [rule("10", 2), rule("", 1)]
}

test "codes are split around a hole" {
  wants = [exactly("", 1), rule("ba", Want<Int>.no_match)]
  expect minimized(prefix.codes("abc", 3), wants)
    == [rule("bb", 1), rule("bc", 1), rule("a", 1), rule("c", 1)]
}

test "text and paths can't be split around a hole" {
  wants = [exactly("a", 1), rule("a/b", Want<Int>.anything), rule("a/b/c", Want<Int>.no_match)]
  expect minimized(each(:text, :paths('/')), wants) fails :hole("a", "a/b/c")
}

test "a blanket spreads over unlisted keys only if they don't matter" {
  wants: List<Rule<Want<Int>>> = [exactly("src/ab", 1), exactly("src/ac", 1)]
  expect minimized(:text, wants) == [rule("src/ab", 1), rule("src/ac", 1)]
  relaxed = wants + [rule("", Want<Int>.anything)]
  expect minimized(:text, relaxed) == [rule("src/a", 1)]
  expect minimized(:paths('/'), relaxed) == [rule("src/", 1)]
}

test "a name that only starts like a folder doesn't break up that folder" {
  wants = [exactly("src", 1), exactly("src.old", 2), exactly("src/a", 1)]
  expect minimized(:paths('/'), wants) == [rule("src.old", 2), rule("src", 1)]
}

test "a prefix never ends inside a character" {
  wants = [exactly("aé", 1), exactly("aè", 1), rule("", Want<Int>.anything)]
  expect minimized(:text, wants) == [rule("a", 1)]
}

test "the dearest value becomes the blanket" {
  wants = Table.new(prefix.codes("abc", 1), [exactly("a", 1), exactly("b", 1), exactly("c", 2)])
  expect prefix.minimize(wants).rules == [rule("c", 2), rule("", 1)]

  wide = Table.new(prefix.codes("abcde", 1), [exactly("", 1), exactly("a", 2), exactly("b", 2)])
  dear_two = prefix.minimize(wide, value => if value == 2 { 9 } else { 1 })
  expect dear_two.rules == [rule("c", 1), rule("d", 1), rule("e", 1), rule("", 2)]
}

test "shrink makes the dearer value the blanket, even if it's only dearer by 1" {
  table = Table.new(prefix.codes("abcd", 1), [rule("", 1), rule("a", 2), rule("b", 2)])
  (dear, cheap_cost) = (each(1, 2), each(0, 1000, u32.max_value() - 1))
  shrunk = prefix.shrink(table, value => if value == dear { cheap_cost + 1 } else { cheap_cost })
  expect shrunk.rules.map(each => each.value) == [3 - dear, 3 - dear, dear]
}

test "many free rules are cheaper than one that costs 1" {
  rules = List.filled_by(2048, key => rule(key.to_radix(2, 11), Want.one_of([-1, key])))
  wants = Table.new(prefix.codes("01", 11), rules)
  expect prefix.minimize(wants).rules == [rule("", -1)]
  expect prefix.minimize(wants, value => if value == -1 { 1 } else { 0 }).rules.size == 2048
}

test "nothing wanted takes no rules, and a code may be empty" {
  expect minimized(each(:text, prefix.codes("01", 2)), []) == []
  expect minimized(prefix.codes("01", 0), [exactly("", 1)]) == [rule("", 1)]
}

test "an empty `one_of` is impossible, unless longer prefixes hide it" {
  wants: List<Rule<Want<Int>>> = [rule("", :one_of([])), exactly("0", 1)]
  expect minimized(prefix.codes("01", 2), wants) fails :no_outcome("10")
  expect minimized(prefix.codes("01", 2), wants + [exactly("1", 1)]) == [rule("", 1)]
}

test "shrink drops repeats and rules that only say what's inherited, at a lower cost" {
  table = Table.new(:text, [rule("a", 5), rule("ab", 5), rule("abc", 7), rule("abc", 7)])
  shrunk = prefix.shrink(table)
  expect shrunk.rules == [rule("abc", 7), rule("a", 5)]
  expect table.cost(value => u32(value)) == 24 and shrunk.cost(value => u32(value)) == 12
}

test "shrink changes no outcome, and each rule that it keeps is needed" (seed: u32) {
  var rng = random.new(seed)
  for world in worlds() {
    given = world.random_rules(edit rng)
    rules = prefix.shrink(Table.new(world.space, given), value => u32(value)).rules
    keys = world.keys()
    expect keys.all(key => world.resolve(rules, key) == world.resolve(given, key))
    for kept in rules {
      others = rules.filter(each => each != kept)
      expect keys.any(key => world.resolve(others, key) != world.resolve(rules, key))
    }
  }
}
