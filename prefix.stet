// Tables of rules over prefixes of texts, in which the longest prefix that covers a key decides it.

pub module

part prefix/bars, prefix/compare, prefix/search
part proofs/prefix_cheapest, proofs/prefix_possible, proofs/prefix_restated

import ./fewest { Action, Choice, Cost, Want, is_acceptable, is_as_cheap, one_each, outcome_of }
import ./key_space
import ./prefix_index { Index }
import ./search/palette { Demand, Palette, RulePrice, ids_keep_prices, total_price }
import ./search/pricing { lower_price_is_cheaper, price_with_bars, price_without_bars }
import ./search/tree { Marking }

pub type KeySpace = key_space.KeySpace
pub type Codes = key_space.Codes
pub type Alphabet = key_space.Alphabet
pub type CodeLength = key_space.CodeLength

// The keys that have exactly `length` symbols from an alphabet, as `codes("01", 32)` has for IPv4.
pub fn codes(take alphabet: Alphabet, length: CodeLength) -> KeySpace {
  :codes(key_space.Codes { alphabet, length })
}

// Gives a value to the keys that a prefix covers. The empty prefix covers them all.
pub data Rule<V: Owned> { prefix: Text, value: V }

pub type Table<V: Owned> { pub readonly rules: List<Rule<V>>, index: Index }
  claim @index.prefixes.size == @rules.size
  claim every at, rule in @rules { @index.prefixes[at] == rule.prefix }

// Why a list of rules isn't a table. Each case holds the prefix at fault.
pub type BadRule =
  | no_such_keys(Text)  // It's longer than a code, or has a symbol that's not in the alphabet.
  | two_values(Text)

BadRule is Shown {
  fn text(self) -> Text {
    match self {
      :no_such_keys(prefix) => "no key starts with \"{prefix}\""
      :two_values(prefix) => "the prefix \"{prefix}\" is given two different values"
    }
  }
}

// The order of the rules doesn't matter.
pub fn Table.new<V: Owned + Equal>(take space: KeySpace, take rules: List<Rule<V>>) -> Table<V>
    fails BadRule {
  claim if succeeds {
    result.space() == old space and identical(result.rules, old rules)
  }

  claim succeeds == every i, a in old rules {
    (old space).has_prefix(a.prefix)
      and every j, b in old rules { i == j or a.prefix != b.prefix or a.value == b.value }
  }

  if rules.first_where(rule => not space.is_prefix(rule.prefix)) is some(rule) {
    fail :no_such_keys(rule.prefix)
  }

  index = Index.new(space, rules.map(rule => rule.prefix))
  for at, rule in rules {
    // A rule isn't compared with itself, since a NaN would differ.
    if index.find(rule.prefix) is some(first) and first != at and rules[first].value != rule.value {
      fail :two_values(rule.prefix)
    }
  }

  Table { rules, index }
}

pub fn Table.space(self) -> read KeySpace { @index.space }

// The position of the rule with the longest prefix that covers a key. Claims are written in terms
// of this.
pub spec fn Table.decider(self, key: [u8]) -> Int? {
  if @index.space.has_key(key) { @index.winner(key) } else { none }
}

// The value that the rules give a key, if they give it one.
pub spec fn Table.outcome(self, key: [u8]) -> V? {
  if @decider(key) is some(at) { @rules[at].value } else { none }
}

// Returns the value of the longest prefix that covers a key. In a table of codes, a text that isn't
// one of the codes has no match.
pub fn Table.lookup<V: Owned + Copy>(self, key: Str) -> V? {
  claim identical(result, @outcome(key))

  if not @index.space.is_key(key) { return none }
  @rules[try @index.find(key)].value
}

// Returns the same prefixes with other values.
fn Table.map_values<V: Owned, W: Owned>(self, change: pure fn(V) -> W) -> Table<W> {
  rules = @rules.map(rule => Rule<W> { prefix: rule.prefix, value: change(rule.value) })
  Table { rules, index: @index }
}

// Adds up what the rules cost.
pub fn Table.cost(self, cost: fn(V) -> Cost = one_each) -> Int {
  claim result == @values().sum(value => Int(cost(value)))

  @rules.sum(rule => Int(cost(rule.value)))
}

pub spec fn Table.values(self) -> [V] { @rules.map(rule => rule.value) }

// Returns the positions of the rules that decide no key: repeats, and in a table of codes, those
// whose codes are all covered by longer prefixes.
pub fn Table.unused_rules(self) -> List<Int> {
  claim every at: Int {
    result.has(at) == (0 <= at < @rules.size and not @decides_a_key(at))
  }

  var unused = List<Int>()
  for at in 0..@rules.size {
    if @index.own_key(at) is none { unused.push(at) }
  }

  unused
}

pub spec fn Table.decides_a_key(self, at: Int) -> Bool {
  any key: Text { @decider(key) == at }
}

// Why no table of prefixes can meet some wants.
pub type Impossible =
  // This key has to have one of no values.
  | no_outcome(Text)
  // The first key must have a match and the second none, but any rule for the first covers both.
  | hole(Text, Text)

Impossible is Shown {
  fn text(self) -> Text {
    match self {
      :no_outcome(key) => "no outcome is acceptable for the key \"{key}\""
      :hole(outer, inner) =>
        "\"{inner}\" must have no match, but any rule for \"{outer}\" covers it"
    }
  }
}

// Returns the cheapest table that gives every key what `wants` does, and the shortest of those that
// cost the same. A key that `wants` doesn't cover gets no match. The rules come longest first, so
// they also work where the first match wins.
pub fn minimize<V: Owned + Key + Copy>(
  wants: Table<Want<V>>,
  cost: fn(V) -> Cost = one_each,
) -> Table<V> fails Impossible {
  claim succeeds == can_be_met(wants)
  claim if succeeds { meets(wants, result) and is_longest_first(result.rules) }
  claim if succeeds {
    every rival: Table<V> {
      if meets(wants, rival) { is_as_cheap(result.values(), rival.values(), cost) }
    }
  }

  claim if succeeds {
    every at in 0..result.rules.size { result.decides_a_key(at) }
  }

  claim if fails Impossible(why) {
    every table: Table<V> {
      if table.space() == wants.space() { why.rules_out(wants, table) }
    }
  }

  claim if fails Impossible(why) {
    if why is :no_outcome(key) { wants.outcome(key) is some(:one_of([])) }
  }

  for at in 0..wants.rules.size {
    // No want is passed over, so the search is never given one that it can't meet.
    invariant every earlier in 0..at { is_clear(wants, earlier) }

    if obstacle(wants, at) is some(why) { fail why }
  }

  proof nothing_is_missed(wants)
  search_without_bars(wants, cost)
}

// Keeps the loaded table if it meets the wants, is as cheap as any that does, and has no unused
// rule. Otherwise replaces it with the table from `minimize`. A kept table's rules stay in their
// order, which needn't be longest first.
pub fn minimize_or_keep<V: Owned + Key + Copy>(
  wants: Table<Want<V>>,
  take loaded: Table<V>,
  cost: fn(V) -> Cost = one_each,
) -> Choice<Table<V>> fails DifferentKeys | Impossible {
  claim succeeds == (wants.space() == (old loaded).space() and can_be_met(wants))
  claim (fails DifferentKeys(_)) == (wants.space() != (old loaded).space())
  claim if fails Impossible(why) {
    every table: Table<V> {
      if table.space() == wants.space() { why.rules_out(wants, table) }
    }
  }

  claim if succeeds {
    (result is :kept(_)) == is_cheapest_for(wants, old loaded, cost)
  }

  claim if succeeds {
    match result {
      :kept(table) => identical(table, old loaded)
      :replaced(table) => identical(table, minimize(wants, cost))
    }
  }

  claim if succeeds { is_cheapest_for(wants, result.table(), cost) }
  claim if succeeds {
    result.table().cost(cost) == minimize(wants, cost).cost(cost)
  }

  if wants.space() != loaded.space() { fail DifferentKeys {} }
  cheapest = minimize(wants, cost)
  may_stay = is_right_and_all_used(wants, loaded, (want, outcome) => is_acceptable(want, outcome))
    and loaded.cost(cost) <= cheapest.cost(cost)
  if may_stay { :kept(loaded) } else { :replaced(cheapest) }
}

// The table meets the wants, each of its rules decides a key, and no other table costs less.
pub spec fn is_cheapest_for<V: Owned + Equal>(
  wants: Table<Want<V>>,
  table: Table<V>,
  cost: fn(V) -> Cost,
) -> Bool {
  meets(wants, table)
    and (every at in 0..table.rules.size { table.decides_a_key(at) })
    and every rival: Table<V> {
      if meets(wants, rival) {
        table.values().sum(value => Int(cost(value)))
          <= rival.values().sum(value => Int(cost(value)))
      }
    }
}

// The table has the same keys as the wants, and gives each an acceptable outcome.
pub spec fn meets<V: Owned + Equal>(wants: Table<Want<V>>, table: Table<V>) -> Bool {
  table.space() == wants.space()
    and every key: Text { is_acceptable(wants.outcome(key), table.outcome(key)) }
}

// No rule comes after a shorter one, which would hide it where the first match wins.
pub spec fn is_longest_first<V: Owned>(rules: [Rule<V>]) -> Bool {
  every j in 0..rules.size {
    every i in 0..j { rules[i].prefix.size >= rules[j].prefix.size }
  }
}

// Any rule that matches a key also matches the keys that it covers, so if the key must have a match
// they all have to accept some value. `plain_table_meets` shows that nothing else can be in the
// way.
pub spec fn can_be_met<V: Owned + Equal>(wants: Table<Want<V>>) -> Bool {
  every outer: Text {
    every inner: Text {
      if not is_acceptable(wants.outcome(outer), none)
          and wants.space().has_key(inner)
          and wants.space().is_cover_of(outer, inner) {
        wants.outcome(inner) is some(want) and want.accepts_some_value()
      }
    }
  }
}

// Returns the cheapest table that resolves every key as this one does.
pub fn shrink<V: Owned + Key + Copy>(table: Table<V>, cost: fn(V) -> Cost = one_each) -> Table<V> {
  claim result.space() == table.space() and is_longest_first(result.rules)
  claim every key: Text { result.outcome(key) == table.outcome(key) }
  claim every at in 0..result.rules.size { result.decides_a_key(at) }
  claim every rival: Table<V> {
    if rival.space() == table.space()
        and every key: Text { rival.outcome(key) == table.outcome(key) } {
      is_as_cheap(result.values(), rival.values(), cost)
    }
  }

  wants = table.map_values(value => Want<V>.exactly(value))
  proof nothing_is_missed(wants)
  search_without_bars(wants, cost)
}

// Returns why the want at a position can't be met, if it can't.
fn obstacle<V: Owned + Copy + Equal>(wants: Table<Want<V>>, at: Int) -> Impossible? {
  proved require 0 <= at < wants.rules.size
  claim if result is none { is_clear(wants, at) } else { not can_be_met(wants) }
  claim if result is some(why) {
    every table: Table<V> {
      if table.space() == wants.space() { why.rules_out(wants, table) }
    }
  }

  claim if result is some(:no_outcome(key)) { wants.outcome(key) is some(:one_of([])) }

  want = wants.rules[at].value
  if want.accepts_some_value() { return none }
  key = try wants.index.own_key(at)
  if not want.accepts(none) { return :no_outcome(key) }

  // Around a code there's no trouble, since a shorter prefix isn't a key and so wants nothing.
  var inner = at
  while wants.index.parent(inner) is some(outer) {
    invariant 0 <= inner < wants.rules.size
      and wants.space().is_cover_of(wants.index.prefixes[inner], key)
    invariant every passed in wants.index.prefixes {
      if wants.space().is_cover_of(passed, key)
          and passed.size >= wants.index.prefixes[inner].size {
        is_acceptable(wants.outcome(passed), none)
      }
    }

    decreases wants.index.prefixes[inner].size

    prefix = wants.index.prefixes[outer]
    if not is_acceptable(wants.lookup(prefix), none) { return :hole(prefix, key) }
    inner = outer
  }

  none
}

// Whether a table gets wrong one of the keys that the failure names.
pub spec fn Impossible.rules_out<V: Owned + Equal>(
  self,
  wants: Table<Want<V>>,
  table: Table<V>,
) -> Bool {
  match self {
    :no_outcome(key) => not is_acceptable(wants.outcome(key), table.outcome(key))
    :hole(outer, inner) => not is_acceptable(wants.outcome(outer), table.outcome(outer))
      or not is_acceptable(wants.outcome(inner), table.outcome(inner))
  }
}
