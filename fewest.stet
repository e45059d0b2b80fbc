// Finds the cheapest table of prefix or range rules that gives every key an acceptable value.
//
// This module has what the two rule styles share. The tables are in `prefix` and `range`.

pub module

// What a region of keys has to resolve to.
pub type Want<V: Owned> =
  | exactly(V)
  | one_of(List<V>)
  | no_match  // No rule may give these keys a value.
  | no_match_or(List<V>)
  | anything

// Whether a key may have this outcome, where none means that no rule matches it.
pub fn Want.accepts<V: Owned + Equal>(self, outcome: V?) -> Bool {
  claim if outcome is none { result == (self is :no_match | :no_match_or(_) | :anything) }
  claim if outcome is some(value) {
    result == match self {
      :exactly(wanted) => value == wanted
      :one_of(values) | :no_match_or(values) => values.has(value)
      :no_match => false
      :anything => true
    }
  }

  match self {
    :exactly(wanted) => outcome is some(value) and value == wanted
    :one_of(values) => outcome is some(value) and values.has(value)
    :no_match => outcome is none
    :no_match_or(values) => if outcome is some(value) { values.has(value) } else { true }
    :anything => true
  }
}

// Whether a rule could cover these keys at all.
pub fn Want.accepts_some_value<V: Owned + Equal>(self) -> Bool {
  // An importer whose claims rest on this proves it for its own types. The prover can't make up a
  // value of each of those for `:anything`, and only sees that a byte will do if it's in an
  // optional.
  claim result
    == (self is :anything or any outcome: V? { outcome is not none and @accepts(outcome) })

  prove if self is :one_of([first, ..]) | :no_match_or([first, ..]) | :exactly(first) {
    @accepts(first)
  }

  match self {
    :exactly(_) | :anything => true
    :one_of(values) | :no_match_or(values) => not values.is_empty()
    :no_match => false
  }
}

// Whether a key may have this outcome, given what a table of wants says of it. A key that the table
// leaves out must have no match, so that forgetting a region never lets a rule spread over it.
pub fn is_acceptable<V: Owned + Equal>(want: Want<V>?, outcome: V?) -> Bool {
  claim if want is none { result == (outcome is none) }
  claim if want is some(given) { result == given.accepts(outcome) }

  if want is some(given) { given.accepts(outcome) } else { outcome is none }
}

// What a rule does in a table that may have bars. The keys that a bar decides have no match.
pub type Action<V: Owned> = gives(V) | bar

// The outcome of a key, given the action of the rule that decides it, if one does.
pub fn outcome_of<V: Owned + Copy>(action: Action<V>?) -> V? {
  if action is some(:gives(value)) { some(value) } else { none }
}

// As `is_acceptable`, given the action of the rule that decides the key, if one does.
internal fn is_acceptable_action<V: Owned + Copy + Equal>(
  want: Want<V>?,
  action: Action<V>?,
) -> Bool {
  is_acceptable(want, outcome_of(action))
}

// The want that only this action's outcome meets.
internal fn Action.as_want<V: Owned + Copy>(self) -> Want<V> {
  match self {
    :gives(value) => :exactly(value)
    :bar => :no_match
  }
}

// Restates a want for a search in which a bar is one more value, and does wherever no match would.
internal fn allowing_bars<V: Owned + Copy + Equal>(want: Want<V>) -> Want<Action<V>> {
  claim every action: Action<V>? { result.accepts(action) == want.accepts(outcome_of(action)) }

  match want {
    :exactly(value) => :exactly(:gives(value))
    :one_of(values) => :one_of(values.map(value => Action<V>.gives(value)))
    :no_match => :no_match_or([:bar])
    :no_match_or(values) => :no_match_or(values.map(value => Action<V>.gives(value)) + [:bar])
    :anything => :anything
  }
}

// The table to have loaded, and whether it's the one that already is.
pub type Choice<T: Owned> = kept(T) | replaced(T)

// Returns the table, whether it was kept or replaced.
pub fn Choice.table(self) -> read T {
  claim if self is :kept(table) | :replaced(table) { identical(result, table) }

  match self {
    :kept(table) | :replaced(table) => table
  }
}

// What one rule costs. A table costs the sum of its rules.
pub type Cost = u32

// The default cost, which makes the cheapest table the one with the fewest rules.
pub fn one_each<V: Owned>(_value: V) -> Cost { 1 }

// Given the values of two tables' rules, whether the first costs less, or else costs the same and
// has no more rules.
pub spec fn is_as_cheap<V: Owned>(values: [V], rival: [V], cost: fn(V) -> Cost) -> Bool {
  total = values.sum(value => Int(cost(value)))
  rival_total = rival.sum(value => Int(cost(value)))
  total < rival_total or (total == rival_total and values.size <= rival.size)
}

// What one rule costs in a table that may have bars.
pub fn Action.cost(self, bar_cost: Cost, cost: fn(V) -> Cost = one_each) -> Cost {
  match self {
    :gives(value) => cost(value)
    :bar => bar_cost
  }
}

// What the rules with these actions cost in all.
pub spec fn total_cost<V: Owned>(actions: [Action<V>], bar_cost: Cost, cost: fn(V) -> Cost) -> Int {
  actions.sum(action => if action is :gives(value) { Int(cost(value)) } else { Int(bar_cost) })
}

// The claims about searches with bars cover the tables that have fewer rules than this. Cost, rules
// and bars have to share the 128 bits of a price.
pub const rival_limit = 1 << 32

// Given the actions of two tables' rules, whether the first costs less, or else has fewer rules, or
// else has no more bars.
pub spec fn is_as_cheap_with_bars<V: Owned>(
  actions: [Action<V>],
  rival: [Action<V>],
  bar_cost: Cost,
  cost: fn(V) -> Cost,
) -> Bool {
  (total, rival_total) = (total_cost(actions, bar_cost, cost), total_cost(rival, bar_cost, cost))
  if total != rival_total { return total < rival_total }
  if actions.size != rival.size { return actions.size < rival.size }
  actions.count(action => action is :bar) <= rival.count(action => action is :bar)
}
