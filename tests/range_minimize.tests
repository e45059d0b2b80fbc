import random
import ../fewest { Want, one_each }
import ../range { Clash, Impossible, Rule, Table }
import ./random_wants { random_want }
import ./range_model { Color, DrawnRule, first_match, rule, table_of }

fn minimized(wants: List<Rule<Want<Int>>>) -> List<Rule<Int>> {
  range.minimize(Table.new(wants)).rules
}

// Wants each value in turn, for the keys from 0 up.
fn in_turn(values: [Int]) -> List<Rule<Want<Int>>> {
  List.filled_by(values.size, key => rule(key, key, Want.exactly(values[key])))
}

test "exceptions go on top of a blanket rule, and may have exceptions of their own" {
  expect minimized(in_turn([1, 2, 3, 2, 1])) == [rule(2, 2, 3), rule(1, 3, 2), rule(0, 4, 1)]
}

test "no rule crosses a key that must have no match" {
  expect minimized([rule(0, 4, :exactly(1)), rule(6, 9, :exactly(1))])
    == [rule(0, 4, 1), rule(6, 9, 1)]
}

test "a rule crosses keys that don't matter, but reaches no further than it has to" {
  wants: List<Rule<Want<Int>>> = [
    rule(0, 4, :exactly(1)),
    rule(8, 9, :exactly(1)),
    range.otherwise(:anything),
  ]
  expect minimized(wants) == [rule(0, 9, 1)]
}

test "a key that may go unmatched is covered only if that saves a rule" {
  expect minimized([
    rule(0, 0, :exactly(1)),
    rule(2, 2, :exactly(1)),
    rule(1, 3, :no_match_or([1])),
  ]) == [rule(0, 2, 1)]
}

test "regions share a value that they all accept" {
  expect minimized([rule(0, 4, :one_of([1, 2])), rule(5, 9, :one_of([3, 2]))]) == [rule(0, 9, 2)]
}

test "the dearest value becomes the blanket" {
  wants = Table.new(in_turn([1, 2, 1, 2]))
  dear_two = range.minimize(wants, value => if value == 2 { 9 } else { 1 })
  expect dear_two.rules == [rule(0, 0, 1), rule(2, 2, 1), rule(1, 3, 2)]
  dear_one = range.minimize(wants, value => if value == 1 { 9 } else { 1 })
  expect dear_one.rules == [rule(1, 1, 2), rule(0, 2, 1), rule(3, 3, 2)]
}

test "rules that cost nothing or the most are still as few as can be" {
  price = each(0, u32.max_value())
  expect range.minimize(Table.new(in_turn([1, 2, 1, 3, 1])), _ => price).rules.size == 3
}

test "shrink makes the dearer value the blanket, even if it's only dearer by 1" {
  table = Table.new([rule(0, 0, 1), rule(1, 1, 2), rule(2, 2, 1), rule(3, 3, 2)])
  (dear, cheap_cost) = (each(1, 2), each(0, 1000, u32.max_value() - 1))
  shrunk = range.shrink(table, value => if value == dear { cheap_cost + 1 } else { cheap_cost })
  expect shrunk.rules.size == 3 and shrunk.rules.count(each => each.value == dear) == 1
}

test "many free rules are cheaper than one that costs 1" {
  wants = Table.new(List.filled_by(300, key => rule(key, key, Want.one_of([-1, key]))))
  expect range.minimize(wants).rules == [rule(0, 299, -1)]
  expect range.minimize(wants, value => if value == -1 { 1 } else { 0 }).rules.size == 300
}

test "nothing wanted takes no rules, and every Int takes one" {
  expect minimized([]) == [] and minimized([range.otherwise(:anything)]) == []
  expect minimized([range.otherwise(:exactly(1))]) == [range.otherwise(1)]
}

test "an empty `one_of` is impossible, unless earlier regions hide it" {
  expect minimized([rule(0, 3, :exactly(1)), rule(0, 9, :one_of([]))]) fails Impossible { key: 4 }
  expect minimized([rule(0, 4, :exactly(1)), rule(5, 9, :exactly(1)), rule(0, 9, :one_of([]))])
    == [rule(0, 9, 1)]
  expect minimized([rule(0, 9, :exactly(1)), rule(0, 9, :one_of([]))]) fails Clash { .. }
}

test "shrink drops hidden rules and joins the rest, at a lower cost" {
  table = Table.new([rule(0, 3, 5), rule(1, 2, 9), rule(4, 4, 7), rule(5, 9, 5)])
  shrunk = range.shrink(table)
  expect shrunk.rules == [rule(4, 4, 7), rule(0, 9, 5)]
  expect table.cost(value => u32(value)) == 26 and shrunk.cost(value => u32(value)) == 12
  expect table.cost(one_each) == 4 and shrunk.cost(one_each) == 2
}

test "shrink changes no outcome, and each rule that it keeps is needed" (
  drawn: List<DrawnRule<Color>>,
) {
  table = table_of(drawn)
  rules = range.shrink(table, color => u32(Int(color))).rules
  keys = List.filled_by(10, at => at - 1)
  expect keys.all(key => first_match(rules, key) == first_match(table.rules, key))
  for at in 0..rules.size {
    var others = copy rules
    _ = others.remove(at)
    expect keys.any(key => first_match(others, key) != first_match(rules, key))
  }
}

test "a rule starts and ends at keys that matter, and follows its exceptions" (seed: u32) {
  var rng = random.new(seed)
  wants = List.filled_by(20, key => rule(key, key, random_want(edit rng, 3, 0.05)))
  rules = minimized(wants)
  for at, given in rules {
    expect wants[given.low].value != :anything and wants[given.high].value != :anything
    for earlier in rules[..at] {
      is_apart = earlier.high < given.low or given.high < earlier.low
      expect is_apart or (given.low < earlier.low and earlier.high < given.high)
    }
  }
}
