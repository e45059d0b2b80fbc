// Tables of rules over prefixes of texts, in which the longest prefix that covers a key decides it.
//
// This file has the Table. The calls that take one are in prefix/, with a file for each job.

pub module

part prefix/bars, prefix/compare, prefix/goals
part prefix/impossible, prefix/keep, prefix/minimize, prefix/search
part proofs/prefix_cheapest, proofs/prefix_possible, proofs/prefix_restated

import ./fewest { Action, Choice, Cost, Want, is_acceptable, is_as_cheap, one_each, outcome_of }
import ./key_space
import ./prefix_index { Index }
import ./prefix_overlay { Overlay }
import ./search/palette { Demand, Palette, RulePrice, ids_keep_prices, total_price }
import ./search/pricing { lower_price_is_cheaper, price_with_bars, price_without_bars }
import ./search/tree { Marking }

pub type KeySpace = key_space.KeySpace
pub type Codes = key_space.Codes
pub type Alphabet = key_space.Alphabet
pub type CodeLength = key_space.CodeLength

// The keys that have exactly `length` symbols from an alphabet, as `codes("01", 32)` has for IPv4.
pub fn codes(take alphabet: Alphabet, length: CodeLength) -> KeySpace {
  :codes(key_space.Codes { alphabet, length })
}

// Gives a value to the keys that a prefix covers. The empty prefix covers them all.
pub data Rule<V: Owned> { prefix: Text, value: V }

pub type Table<V: Owned> { pub readonly rules: List<Rule<V>>, index: Index }
  claim @index.prefixes.size == @rules.size
  claim every at, rule in @rules { @index.prefixes[at] == rule.prefix }

// Why a list of rules isn't a table. Each case holds the prefix at fault.
pub type BadRule =
  | no_such_keys(Text)  // It's longer than a code, or has a symbol that's not in the alphabet.
  | two_values(Text)

BadRule is Shown {
  fn text(self) -> Text {
    match self {
      :no_such_keys(prefix) => "no key starts with \"{prefix}\""
      :two_values(prefix) => "the prefix \"{prefix}\" is given two different values"
    }
  }
}

// The order of the rules doesn't matter.
pub fn Table.new<V: Owned + Equal>(take space: KeySpace, take rules: List<Rule<V>>) -> Table<V>
    fails BadRule {
  claim if succeeds {
    result.space() == old space and identical(result.rules, old rules)
  }

  claim succeeds == every i, a in old rules {
    (old space).has_prefix(a.prefix)
      and every j, b in old rules { i == j or a.prefix != b.prefix or a.value == b.value }
  }

  if rules.first_where(rule => not space.is_prefix(rule.prefix)) is some(rule) {
    fail :no_such_keys(rule.prefix)
  }

  index = Index.new(space, rules.map(rule => rule.prefix))
  for at, rule in rules {
    // A rule isn't compared with itself, since a NaN would differ.
    if index.find(rule.prefix) is some(first) and first != at and rules[first].value != rule.value {
      fail :two_values(rule.prefix)
    }
  }

  Table { rules, index }
}

pub fn Table.space(self) -> read KeySpace { @index.space }

// The position of the rule with the longest prefix that covers a key. Claims are written in terms
// of this.
pub spec fn Table.decider(self, key: [u8]) -> Int? {
  if @index.space.has_key(key) { @index.winner(key) } else { none }
}

// The value that the rules give a key, if they give it one.
pub spec fn Table.outcome(self, key: [u8]) -> V? {
  if @decider(key) is some(at) { @rules[at].value } else { none }
}

// Returns the value of the longest prefix that covers a key. In a table of codes, a text that isn't
// one of the codes has no match.
pub fn Table.lookup<V: Owned + Copy>(self, key: Str) -> V? {
  claim identical(result, @outcome(key))

  if not @index.space.is_key(key) { return none }
  @value_of(@index.find(key))
}

// Returns a key's outcome, given the position of the rule that decides it, if one does.
fn Table.value_of<V: Owned + Copy>(self, decider: Int?) -> V? { @rules[try decider].value }

// Returns the same prefixes with other values.
fn Table.map_values<V: Owned, W: Owned>(self, change: pure fn(V) -> W) -> Table<W> {
  rules = @rules.map(rule => Rule<W> { prefix: rule.prefix, value: change(rule.value) })
  Table { rules, index: @index }
}

// Adds up what the rules cost.
pub fn Table.cost(self, cost: fn(V) -> Cost = one_each) -> Int {
  claim result == @values().sum(value => Int(cost(value)))

  @rules.sum(rule => Int(cost(rule.value)))
}

pub spec fn Table.values(self) -> [V] { @rules.map(rule => rule.value) }

// Returns the positions of the rules that decide no key: repeats, and in a table of codes, those
// whose codes are all covered by longer prefixes.
pub fn Table.unused_rules(self) -> List<Int> {
  claim every at: Int {
    result.has(at) == (0 <= at < @rules.size and not @decides_a_key(at))
  }

  var unused = List<Int>()
  for at in 0..@rules.size {
    if @index.own_key(at) is none { unused.push(at) }
  }

  unused
}

pub spec fn Table.decides_a_key(self, at: Int) -> Bool {
  any key: Text { @decider(key) == at }
}
