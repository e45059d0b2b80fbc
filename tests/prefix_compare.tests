import random
import ../fewest { Want }
import ../prefix { Difference, DifferentKeys, Table }
import ./prefix_model { rule, worlds }

test "two halves are the same as the whole for codes, but not for any text" {
  halves = [rule("10", 1), rule("11", 1)]
  whole = [rule("1", 1)]
  bits = prefix.codes("01", 4)
  expect prefix.compare(Table.new(bits, halves), Table.new(bits, whole)) == []
  expect prefix.compare(Table.new(:text, halves), Table.new(:text, whole))
    == [Difference { prefix: "1", exceptions: ["10", "11"], example: "1", left: none, right: 1 }]
}

test "a wrong value, a missing match and a match on an unlisted key are all violations" {
  wants = Table<Want<Int>>.new(:paths('/'), [rule("a", :one_of([1, 2])), rule("b", :anything)])
  expect prefix.violations(wants, Table.new(:paths('/'), [rule("a", 2), rule("b/c", 3)])) == []
  expect prefix.violations(wants, Table.new(:paths('/'), [rule("c", 1), rule("a/x", 3)])) == [
    Difference {
      prefix: "a",
      exceptions: ["a/x"],
      example: "a",
      left: :one_of([1, 2]),
      right: none,
    },
    Difference { prefix: "a/x", exceptions: [], example: "a/x", left: :one_of([1, 2]), right: 3 },
    Difference { prefix: "c", exceptions: [], example: "c", left: none, right: 1 },
  ]
}

test "tables with different key spaces aren't compared" {
  rules = [rule("0", 1)]
  other = each(:text, prefix.codes("01", 3), prefix.codes("012", 2), prefix.codes("10", 2))
  expect prefix.compare(
    Table.new(prefix.codes("01", 2), rules),
    Table.new(other, rules),
  ) fails DifferentKeys {}
}

test "a key is in one difference if the tables disagree on it, and otherwise in none" (seed: u32) {
  var rng = random.new(seed)
  for world in worlds() {
    (left, right) = (world.random_rules(edit rng), world.random_rules(edit rng))
    found = prefix.compare(Table.new(world.space, left), Table.new(world.space, right))
    expect found.is_sorted_by(each => each.prefix[..])
    expect found.all(each => each.exceptions.is_sorted())
    for key in world.keys() {
      holders = found.filter(
        each => world.is_under(key, each.prefix)
          and not each.exceptions.any(start => world.is_under(key, start))
      )
      outcomes = (world.resolve(left, key), world.resolve(right, key))
      expect holders.map(each => (each.left, each.right))
        == if outcomes.0 == outcomes.1 { [] } else { [outcomes] }
    }
  }
}
