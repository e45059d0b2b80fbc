import ../fewest { Action, Cost, Want }
import ../prefix { BarTable, Rule, Table }
import ./prefix_model { bar, exactly, gives, no_match, rule }

test "a bar makes a hole in paths, which is impossible without one" {
  wants = Table.new(:paths('/'), [
    exactly("src", "core"),
    no_match("src/vendor"),
    exactly("src/vendor/ours", "core"),
  ])

  expect prefix.minimize(wants) fails :hole("src", "src/vendor")

  table = prefix.minimize_with_bars(wants, 1)
  expect table.rules()
    == [gives("src/vendor/ours", "core"), bar("src/vendor"), gives("src", "core")]
  expect table.lookup("src/vendor/x") is none
  expect table.lookup("src/vendors") == "core" and table.lookup("src/vendor/ours/x") == "core"
  expect prefix.violations_with_bars(wants, table) == []
}

test "codes are split around a hole only if that's cheaper than a bar" {
  wants = Table.new(prefix.codes("0123456789", 11), [exactly("1", "us"), no_match("1900")])
  expect prefix.minimize_with_bars(wants, each(1, 26)).rules() == [bar("1900"), gives("1", "us")]

  split = prefix.minimize_with_bars(wants, 27).rules()
  expect split.size == 27 and split.all(each => each.value != :bar)
}

test "a bar may go on codes that the wants leave out" {
  wants = Table.new(prefix.codes("abcd", 2), ["a", "b", "c"].map(start => exactly(start, "road")))
  expect prefix.minimize_with_bars(wants, 1).rules() == [bar("d"), gives("", "road")]
}

test "a value is chosen over a bar that costs the same" {
  wants = Table.new(:text, [exactly("", "a"), rule("x", Want<Text>.no_match_or(["b"]))])
  (bar_cost, first) = each<(Cost, Rule<Action<Text>>)>((2, bar("x")), (3, gives("x", "b")))
  table = prefix.minimize_with_bars(wants, bar_cost, value => if value == "b" { 3 } else { 1 })
  expect table.rules() == [first, gives("", "a")]
}

test "shrinking drops a bar over nothing, and can't do without one under a value" {
  table = BarTable.new(:paths('/'), [gives("src", "core"), bar("src/vendor"), bar("docs")])
  expect prefix.shrink_with_bars(table, each(0, 1, 5, u32.max_value())).rules()
    == [bar("src/vendor"), gives("src", "core")]
  expect prefix.shrink_without_bars(table) fails :hole("src", "src/vendor")
}

test "with bars, only an empty `one_of` that isn't hidden is impossible" {
  wants = [rule("", Want<Text>.one_of([])), no_match("0")]
  bits = prefix.codes("01", 2)
  expect prefix.minimize_with_bars(Table.new(bits, wants), 0) fails :no_outcome("10")
  expect prefix.minimize_with_bars(Table.new(bits, wants[..] + [no_match("1")]), 0).rules() == []

  hole = [exactly("a", "road"), rule("ab", Want<Text>.no_match_or([]))]
  expect prefix.minimize_with_bars(Table.new(:text, hole), 1).rules()
    == [bar("ab"), gives("a", "road")]
}

test "a value that's none, or is itself called a bar, isn't taken for one" {
  value = each<Action<Int>?>(none, :bar)
  wants = [rule("a", Want.exactly(value)), rule("ab", Want<Action<Int>?>.no_match)]
  table = prefix.minimize_with_bars(Table.new(:text, wants), 0)
  expect table.rules().map(each => each.value) == [:bar, :gives(value)]
  expect table.lookup("a") == some(value) and table.lookup("ab") is none

  empty = BarTable<Action<Int>?>.new(:text, [])
  expect prefix.compare_with_bars(table, empty).map(each => each.prefix) == ["a"]
}
