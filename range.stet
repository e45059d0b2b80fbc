// Tables of rules over ranges of Ints, in which the first rule that covers a key decides it.

pub module

import ./line/spans { Span, Winner }

// Gives a value to the keys from `low` to `high`, inclusive.
pub data Rule<V: Owned> { low: Int, high: Int, value: V }

pub type Table<V: Owned> { pub readonly rules: List<Rule<V>>, spans: List<Span<Winner>> }
  claim spans.resolves(@spans, @rules, 0, @rules.size)

// A rule's `low` is above its `high`. It would match nothing, so the two were probably swapped.
pub data Backwards { low: Int, high: Int }

Backwards is Shown {
  fn text(self) -> Text { "the range from {@low} to {@high} ends before it starts" }
}

pub fn Table.new(take rules: List<Rule<V>>) -> Table<V> fails Backwards {
  claim fails == (old rules).any(rule => rule.low > rule.high)
  claim if succeeds { identical(result.rules, old rules) }

  if rules.first_where(rule => rule.low > rule.high) is some(rule) {
    fail Backwards { low: rule.low, high: rule.high }
  }

  Table { spans: spans.resolve(rules, 0, rules.size), rules }
}

// The position of the first rule that covers a key. Claims are written in terms of this.
pub spec fn Table.decider(self, key: Int) -> Int? {
  @rules.find_where(rule => rule.low <= key <= rule.high)
}

// The value that the rules give a key, if they give it one.
pub spec fn Table.outcome<V: Owned>(self, key: Int) -> V? {
  if @decider(key) is some(at) { @rules[at].value } else { none }
}

// Returns the value of the first rule that covers a key, by binary search.
pub fn Table.lookup<V: Owned + Copy>(self, key: Int) -> V? {
  claim identical(result, @outcome(key))

  @value_in(spans.locate(@spans, key))
}

// Returns the value that all the keys of one span have.
fn Table.value_in<V: Owned + Copy>(self, span: Int) -> V? {
  proved require 0 <= span < @spans.size
  claim every key: Int {
    if @spans[span].low <= key <= @spans[span].high { identical(result, @outcome(key)) }
  }

  @rules[try @spans[span].label].value
}
