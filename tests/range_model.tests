// Slow, plain versions of what range tables do, and small inputs to try them on.

import ../fewest { Action, Want }
import ../range { BarTable, Rule, Table }

// With so few keys and values, generated rules often overlap and agree.
pub type Point = Int where 0 <= it <= 7
pub type Color = red | green | blue

// A generated rule, whose ends may come in either order.
pub data DrawnRule<V: Owned> { one_end: Point, other_end: Point, value: V }

pub fn table_of<V: Owned + Copy>(drawn: [DrawnRule<V>]) -> Table<V> {
  Table.new(drawn.map(each => Rule<V> {
    low: min(each.one_end, each.other_end),
    high: max(each.one_end, each.other_end),
    value: each.value,
  }))
}

pub fn first_match<V: Owned + Copy>(rules: [Rule<V>], key: Int) -> V? {
  for rule in rules {
    if rule.low <= key <= rule.high { return rule.value }
  }

  none
}

pub fn bar_table_of<V: Owned + Copy>(drawn: [DrawnRule<Action<V>>]) -> BarTable<V> {
  BarTable.new(table_of(drawn).rules)
}

// The same rules, as those of a table that may have bars.
pub fn as_actions<V: Owned + Copy>(rules: [Rule<V>]) -> List<Rule<Action<V>>> {
  rules.map(each => rule(each.low, each.high, Action<V>.gives(each.value)))
}

pub fn first_value<V: Owned + Copy>(rules: [Rule<Action<V>>], key: Int) -> V? {
  match try first_match(rules, key) {
    :gives(value) => some(value)
    :bar => none
  }
}

// Whether each rule is the first to cover one of the keys from 0 up to `key_count`.
pub fn is_all_used<V: Owned>(rules: [Rule<V>], key_count: Size) -> Bool {
  firsts = List.filled_by(key_count, key => rules.find_where(each => each.low <= key <= each.high))
  List.filled_by(rules.size, at => at).all(at => firsts.has(at))
}

// Goes key by key, so the ranges have to be short.
pub fn do_clash<V: Owned + Equal>(earlier: Rule<V>, later: Rule<V>) -> Bool {
  (first, second) = (keys_of(earlier), keys_of(later))
  is_exception = second.has_all(first) and first.size < second.size
  first.has_any(second) and earlier.value != later.value and not is_exception
}

fn keys_of<V: Owned>(given: Rule<V>) -> Set<Int> {
  Set.of(List.filled_by(given.high - given.low + 1, at => given.low + at))
}

pub fn rule<V: Owned>(low: Int, high: Int, take value: V) -> Rule<V> { Rule { low, high, value } }

pub fn exactly<V: Owned>(low: Int, high: Int, take value: V) -> Rule<Want<V>> {
  Rule { low, high, value: :exactly(value) }
}

pub fn gives(low: Int, high: Int, value: Str) -> Rule<Action<Text>> {
  Rule { low, high, value: :gives(value) }
}

pub fn bar(low: Int, high: Int) -> Rule<Action<Text>> { Rule { low, high, value: :bar } }
