// Tables of rules over ranges of Ints, in which the first rule that covers a key decides it.

pub module

part range/bars, range/clashes, range/compare, range/search
part proofs/range_cheapest, proofs/range_clashes, proofs/range_restated

import ./fewest { Action, Choice, Cost, Want, is_acceptable, is_as_cheap, one_each, outcome_of }
import ./search/folding
import ./search/line { Painting }
import ./search/palette { Demand, Palette, RulePrice, ids_keep_prices, total_price }
import ./search/pricing { lower_price_is_cheaper, price_with_bars, price_without_bars }
import ./spans { Span, Winner }

// Gives a value to the keys from `low` to `high`, inclusive.
pub data Rule<V: Owned> { low: Int, high: Int, value: V }

// A rule that covers every key. Put it last, to decide the keys that no other rule does.
pub fn otherwise<V: Owned>(take value: V) -> Rule<V> {
  Rule { low: Int.min_value(), high: Int.max_value(), value }
}

pub type Table<V: Owned> { pub readonly rules: List<Rule<V>>, spans: List<Span<Winner>> }
  claim every rule in @rules { rule.low <= rule.high }
  claim spans.resolves(@spans, @rules, 0, @rules.size)

// A rule's `low` is above its `high`. It would match nothing, so the two were probably swapped.
pub data Backwards { low: Int, high: Int }

Backwards is Shown {
  fn text(self) -> Text { "the range from {@low} to {@high} ends before it starts" }
}

pub fn Table.new(take rules: List<Rule<V>>) -> Table<V> fails Backwards {
  claim fails == (old rules).any(rule => rule.low > rule.high)
  claim if succeeds { identical(result.rules, old rules) }

  if rules.first_where(rule => rule.low > rule.high) is some(rule) {
    fail Backwards { low: rule.low, high: rule.high }
  }

  Table { spans: spans.resolve(rules, 0, rules.size), rules }
}

// The position of the first rule that covers a key. Claims are written in terms of this.
pub spec fn Table.decider(self, key: Int) -> Int? {
  @rules.find_where(rule => rule.low <= key <= rule.high)
}

// The value that the rules give a key, if they give it one.
pub spec fn Table.outcome<V: Owned>(self, key: Int) -> V? {
  if @decider(key) is some(at) { @rules[at].value } else { none }
}

// Returns the value of the first rule that covers a key, by binary search.
pub fn Table.lookup<V: Owned + Copy>(self, key: Int) -> V? {
  claim identical(result, @outcome(key))

  @value_in(spans.locate(@spans, key))
}

// Returns the value that all the keys of one span have.
fn Table.value_in<V: Owned + Copy>(self, span: Int) -> V? {
  proved require 0 <= span < @spans.size
  claim every key: Int {
    if @spans[span].low <= key <= @spans[span].high { identical(result, @outcome(key)) }
  }

  @rules[try @spans[span].label].value
}

// Returns the same ranges with other values.
fn Table.map_values<V: Owned, W: Owned>(self, change: pure fn(V) -> W) -> Table<W> {
  rules = @rules.map(rule => Rule<W> { low: rule.low, high: rule.high, value: change(rule.value) })
  Table { rules, spans: @spans }
}

// Returns the same table without exceptions: the longest runs of keys that have one value, lowest
// first.
pub fn Table.runs<V: Owned + Copy + Equal>(self) -> List<Rule<V>> {
  claim @has_runs(result, Int.max_value())

  var runs = List<Rule<V>>()
  for at, span in @spans {
    invariant if at == 0 { runs.is_empty() } else { @has_runs(runs, @spans[at - 1].high) }

    value = @value_in(at) else continue
    if edit runs.last() is some(last) and last.high + 1 == span.low and last.value == value {
      last.high = span.high
    } else {
      runs.push(Rule { low: span.low, high: span.high, value })
    }
  }

  runs
}

// The runs say what the table does of every key up to `highest`. They're in order, and two that
// touch have different values.
pub spec fn Table.has_runs<V: Owned + Equal>(self, runs: [Rule<V>], highest: Int) -> Bool {
  (every run in runs {
    run.low <= run.high <= highest and every key: Int {
      if run.low <= key <= run.high { @outcome(key) == run.value }
    }
  })
    and (every key: Int {
      if key <= highest and @outcome(key) is not none {
        any run in runs { run.low <= key <= run.high }
      }
    })
    and every at in 1..runs.size {
      runs[at - 1].high < runs[at].low
        and (runs[at - 1].high + 1 < runs[at].low or runs[at - 1].value != runs[at].value)
    }
}

// Adds up what the rules cost.
pub fn Table.cost(self, cost: fn(V) -> Cost = one_each) -> Int {
  claim result == @values().sum(value => Int(cost(value)))

  @rules.sum(rule => Int(cost(rule.value)))
}

pub spec fn Table.values(self) -> [V] { @rules.map(rule => rule.value) }

// Returns the positions of the rules that decide no key, because earlier rules hide all of theirs.
pub fn Table.unused_rules(self) -> List<Int> {
  claim every at: Int {
    result.has(at) == (0 <= at < @rules.size and not @decides_a_key(at))
  }

  var is_used = List.filled(@rules.size, false)
  for done, span in @spans {
    invariant every at in 0..@rules.size {
      if is_used[at] { @decides_a_key(at) }
    }

    invariant every earlier in @spans[..done] {
      if earlier.label is some(at) { is_used[at] }
    }

    prove spans.wins(@rules, 0, @rules.size, span.low, span.label)
    prove @decider(span.low) == span.label
    if span.label is some(at) { is_used[at] = true }
  }

  prove every key: Int {
    if @decider(key) is some(at) { is_used[at] }
  } by {
    prove @spans[spans.locate(@spans, key)].label == @decider(key)
  }

  List.filled_by(@rules.size, at => at).filter(at => not is_used[at])
}

pub spec fn Table.decides_a_key(self, at: Int) -> Bool {
  any key: Int { @decider(key) == at }
}

// No table can meet the wants, because this key has to have one of no values.
pub data Impossible { key: Int }

Impossible is Shown {
  fn text(self) -> Text { "no outcome is acceptable for the key {@key}" }
}

// Returns the cheapest table that gives every key what `wants` does, and the shortest of those that
// cost the same. A key that `wants` doesn't cover gets no match. Wants that clash are refused.
pub fn minimize<V: Owned + Key + Copy>(
  wants: Table<Want<V>>,
  cost: fn(V) -> Cost = one_each,
) -> Table<V> fails Clash | Impossible {
  claim succeeds == (not has_clash(wants.rules) and can_be_met(wants))
  claim (fails Clash(_)) == has_clash(wants.rules)
  claim if fails Clash(clash) { clash.is_in(wants.rules) }
  claim if succeeds { meets(wants, result) }
  claim if succeeds {
    every key: Int { honors(wants, result, key) }
  }

  claim if succeeds {
    every rival: Table<V> {
      if meets(wants, rival) { is_as_cheap(result.values(), rival.values(), cost) }
    }
  }

  claim if succeeds {
    every at in 0..result.rules.size { result.decides_a_key(at) }
  }

  claim if fails Impossible(e) {
    every outcome: V? { not is_acceptable(wants.outcome(e.key), outcome) }
  }

  check_wants(wants)
  check_outcomes(wants)
  search_without_bars(wants, cost)
}

// Keeps the loaded table if it meets the wants, is as cheap as any that does, and has no unused
// rule. Otherwise replaces it with the table from `minimize`. It refuses the same wants as that.
pub fn minimize_or_keep<V: Owned + Key + Copy>(
  wants: Table<Want<V>>,
  take loaded: Table<V>,
  cost: fn(V) -> Cost = one_each,
) -> Choice<Table<V>> fails Clash | Impossible {
  claim succeeds == (not has_clash(wants.rules) and can_be_met(wants))
  claim (fails Clash(_)) == has_clash(wants.rules)
  claim if fails Clash(clash) { clash.is_in(wants.rules) }
  claim if fails Impossible(e) {
    every outcome: V? { not is_acceptable(wants.outcome(e.key), outcome) }
  }

  claim if succeeds {
    (result is :kept(_)) == is_cheapest_for(wants, old loaded, cost)
  }

  claim if succeeds {
    match result {
      :kept(table) => identical(table, old loaded)
      :replaced(table) => identical(table, minimize(wants, cost))
    }
  }

  claim if succeeds { is_cheapest_for(wants, result.table(), cost) }
  claim if succeeds {
    result.table().cost(cost) == minimize(wants, cost).cost(cost)
  }

  claim if succeeds {
    every key: Int { honors(wants, result.table(), key) }
  }

  cheapest = minimize(wants, cost)
  may_stay = unmet(wants, loaded).is_empty()
    and loaded.cost(cost) <= cheapest.cost(cost)
    and loaded.unused_rules().is_empty()

  // A table that's listed as wrong for some keys is wrong for the lowest of them.
  prove if unmet(wants, loaded).first() is some(wrong) {
    not is_acceptable(wants.outcome(wrong.low), loaded.outcome(wrong.low))
  }

  prove if loaded.unused_rules().first() is some(at) {
    0 <= at < loaded.rules.size and not loaded.decides_a_key(at)
  }

  if may_stay { :kept(loaded) } else { :replaced(cheapest) }
}

// The table meets the wants, each of its rules decides a key, and no other table costs less.
pub spec fn is_cheapest_for<V: Owned + Equal>(
  wants: Table<Want<V>>,
  table: Table<V>,
  cost: fn(V) -> Cost,
) -> Bool {
  meets(wants, table)
    and (every at in 0..table.rules.size { table.decides_a_key(at) })
    and every rival: Table<V> {
      if meets(wants, rival) {
        table.values().sum(value => Int(cost(value)))
          <= rival.values().sum(value => Int(cost(value)))
      }
    }
}

// Refuses wants in which some key accepts no outcome at all.
fn check_outcomes<V: Owned + Copy + Equal>(wants: Table<Want<V>>) fails Impossible {
  claim succeeds == can_be_met(wants)
  claim if fails Impossible(e) {
    every outcome: V? { not is_acceptable(wants.outcome(e.key), outcome) }
  }

  for at, span in wants.spans {
    invariant every key: Int {
      if at > 0 and key <= wants.spans[at - 1].high { has_an_outcome(wants.outcome(key)) }
    }

    if wants.value_in(at) is some(:one_of([])) {
      prove not has_an_outcome(wants.outcome(span.low))
      fail Impossible { key: span.low }
    }
  }
}

// The table gives every key an acceptable outcome.
pub spec fn meets<V: Owned + Equal>(wants: Table<Want<V>>, table: Table<V>) -> Bool {
  every key: Int { is_acceptable(wants.outcome(key), table.outcome(key)) }
}

// Every listed range that has the key gets what it wants there, unless an exception inside it has
// the key too. Unlike `meets`, this doesn't take it that the first range wins.
pub spec fn honors<V: Owned + Equal>(wants: Table<Want<V>>, table: Table<V>, key: Int) -> Bool {
  is_honored(wants, key, table.outcome(key))
}

pub spec fn is_honored<V: Owned + Equal>(wants: Table<Want<V>>, key: Int, outcome: V?) -> Bool {
  every at, listed in wants.rules {
    if listed.low <= key <= listed.high and not listed.value.accepts(outcome) {
      any inner in wants.rules[..at] {
        inner.low <= key <= inner.high and inner.is_exception_to(listed)
      }
    }
  }
}

// Each key can have a rule of its own, so it's enough that each accepts some outcome.
pub spec fn can_be_met<V: Owned + Equal>(wants: Table<Want<V>>) -> Bool {
  every key: Int { has_an_outcome(wants.outcome(key)) }
}

pub spec fn has_an_outcome<V: Owned + Equal>(want: Want<V>?) -> Bool {
  if want is some(given) { given.accepts(none) or given.accepts_some_value() }
}

// Returns the cheapest table that resolves every key as this one does.
pub fn shrink<V: Owned + Key + Copy>(table: Table<V>, cost: fn(V) -> Cost = one_each) -> Table<V> {
  claim every key: Int { result.outcome(key) == table.outcome(key) }
  claim every at in 0..result.rules.size { result.decides_a_key(at) }
  claim every rival: Table<V> {
    if every key: Int { rival.outcome(key) == table.outcome(key) } {
      is_as_cheap(result.values(), rival.values(), cost)
    }
  }

  search_without_bars(table.map_values(value => Want<V>.exactly(value)), cost)
}
