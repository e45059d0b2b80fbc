// Tables of rules over ranges of Ints, in which the first rule that covers a key decides it.
//
// This file has the Table. The calls that take one are in range/, with a file for each job.

pub module

part range/bars, range/clashes, range/compare, range/goals
part range/impossible, range/keep, range/minimize, range/search
part proofs/range_cheapest, proofs/range_clashes, proofs/range_restated

import ./fewest { Action, Choice, Cost, Want, is_acceptable, is_as_cheap, one_each, outcome_of }
import ./search/folding
import ./search/line { Painting, Stroke }
import ./search/palette { Demand, Palette, RulePrice, ids_keep_prices, total_price }
import ./search/pricing { lower_price_is_cheaper, price_with_bars, price_without_bars }
import ./spans { Span, Winner }

// Gives a value to the keys from `low` to `high`, inclusive.
pub data Rule<V: Owned> { low: Int, high: Int, value: V }

// A rule that covers every key. Put it last, to decide the keys that no other rule does.
pub fn otherwise<V: Owned>(take value: V) -> Rule<V> {
  Rule { low: Int.min_value(), high: Int.max_value(), value }
}

pub type Table<V: Owned> { pub readonly rules: List<Rule<V>>, spans: List<Span<Winner>> }
  claim every rule in @rules { rule.low <= rule.high }
  claim spans.resolves(@spans, @rules, 0, @rules.size)

// A rule's `low` is above its `high`. It would match nothing, so the two were probably swapped.
pub data Backwards { low: Int, high: Int }

Backwards is Shown {
  fn text(self) -> Text { "the range from {@low} to {@high} ends before it starts" }
}

pub fn Table.new(take rules: List<Rule<V>>) -> Table<V> fails Backwards {
  claim fails == (old rules).any(rule => rule.low > rule.high)
  claim if succeeds { identical(result.rules, old rules) }

  if rules.first_where(rule => rule.low > rule.high) is some(rule) {
    fail Backwards { low: rule.low, high: rule.high }
  }

  Table { spans: spans.resolve(rules, 0, rules.size), rules }
}

// The position of the first rule that covers a key. Claims are written in terms of this.
pub spec fn Table.decider(self, key: Int) -> Int? {
  @rules.find_where(rule => rule.low <= key <= rule.high)
}

// The value that the rules give a key, if they give it one.
pub spec fn Table.outcome<V: Owned>(self, key: Int) -> V? {
  if @decider(key) is some(at) { @rules[at].value } else { none }
}

// Returns the value of the first rule that covers a key, by binary search.
pub fn Table.lookup<V: Owned + Copy>(self, key: Int) -> V? {
  claim identical(result, @outcome(key))

  @value_in(spans.locate(@spans, key))
}

// Returns the value that all the keys of one span have.
fn Table.value_in<V: Owned + Copy>(self, span: Int) -> V? {
  proved require 0 <= span < @spans.size
  claim every key: Int {
    if @spans[span].low <= key <= @spans[span].high { identical(result, @outcome(key)) }
  }

  @rules[try @spans[span].label].value
}

// Returns the same ranges with other values.
fn Table.map_values<V: Owned, W: Owned>(self, change: pure fn(V) -> W) -> Table<W> {
  rules = @rules.map(rule => Rule<W> { low: rule.low, high: rule.high, value: change(rule.value) })
  Table { rules, spans: @spans }
}

// Returns the same table without exceptions: the longest runs of keys that have one value, lowest
// first.
pub fn Table.runs<V: Owned + Copy + Equal>(self) -> List<Rule<V>> {
  claim @has_runs(result, Int.max_value())

  var runs = List<Rule<V>>()
  for at, span in @spans {
    invariant if at == 0 { runs.is_empty() } else { @has_runs(runs, @spans[at - 1].high) }

    value = @value_in(at) else continue
    if edit runs.last() is some(last) and last.high + 1 == span.low and last.value == value {
      last.high = span.high
    } else {
      runs.push(Rule { low: span.low, high: span.high, value })
    }
  }

  runs
}

// The runs say what the table does of every key up to `highest`. They're in order, and two that
// touch have different values.
pub spec fn Table.has_runs<V: Owned + Equal>(self, runs: [Rule<V>], highest: Int) -> Bool {
  (every run in runs {
    run.low <= run.high <= highest and every key: Int {
      if run.low <= key <= run.high { @outcome(key) == run.value }
    }
  })
    and (every key: Int {
      if key <= highest and @outcome(key) is not none {
        any run in runs { run.low <= key <= run.high }
      }
    })
    and every at in 1..runs.size {
      runs[at - 1].high < runs[at].low
        and (runs[at - 1].high + 1 < runs[at].low or runs[at - 1].value != runs[at].value)
    }
}

// Adds up what the rules cost.
pub fn Table.cost(self, cost: fn(V) -> Cost = one_each) -> Int {
  claim result == @values().sum(value => Int(cost(value)))

  @rules.sum(rule => Int(cost(rule.value)))
}

pub spec fn Table.values(self) -> [V] { @rules.map(rule => rule.value) }

// Returns the positions of the rules that decide no key, because earlier rules hide all of theirs.
pub fn Table.unused_rules(self) -> List<Int> {
  claim every at: Int {
    result.has(at) == (0 <= at < @rules.size and not @decides_a_key(at))
  }

  is_used = @which_are_used()
  List.filled_by(@rules.size, at => at).filter(at => not is_used[at])
}

// Returns whether each rule decides a key.
fn Table.which_are_used(self) -> List<Bool> {
  claim result.size == @rules.size
  claim every at in 0..@rules.size { result[at] == @decides_a_key(at) }

  var is_used = List.filled(@rules.size, false)
  for done, span in @spans {
    // Only rules that decide a key are marked, and the winner of each span so far is.
    invariant every at in 0..@rules.size {
      if is_used[at] { @decides_a_key(at) }
    }

    invariant every earlier in @spans[..done] {
      if earlier.label is some(at) { is_used[at] }
    }

    prove spans.wins(@rules, 0, @rules.size, span.low, span.label)
    prove @decider(span.low) == span.label
    if span.label is some(at) { is_used[at] = true }
  }

  prove every key: Int {
    if @decider(key) is some(at) { is_used[at] }
  } by {
    prove @spans[spans.locate(@spans, key)].label == @decider(key)
  }

  is_used
}

pub spec fn Table.decides_a_key(self, at: Int) -> Bool {
  any key: Int { @decider(key) == at }
}
