// What a rival table spends on the rules that decide some keys. A search's price is shown to be the
// lowest by finding, for each part of it, a different rule that any rival has to pay for.
//
// `values` has the value of each of the rival's rules, and `winners` has the position of the rule
// that decides each of the keys, if one does.

import ./palette { RulePrice, ValueId, price_of }

pub spec fn spent(prices: [RulePrice], values: [ValueId], winners: [Int?]) -> Int {
  opaque

  claim 0 <= result <= values.sum(value => price_of(prices, value))

  last = values.last() else return 0
  spent(prices, values[..values.size - 1], winners)
    + if winners.has(values.size - 1) { price_of(prices, last) } else { 0 }
}

pub proof fn spent_on_one(prices: [RulePrice], values: [ValueId], winners: [Int?], rule: Int) {
  require 0 <= rule < values.size, winners.has(rule)
  claim price_of(prices, values[rule]) <= spent(prices, values, winners)
  decreases values.size

  if rule < values.size - 1 {
    spent_on_one(prices, values[..values.size - 1], winners, rule)
  }
}

// Two groups of keys that share no rule are paid for separately.
pub proof fn spent_apart(
  prices: [RulePrice],
  values: [ValueId],
  whole: [Int?],
  a: [Int?],
  b: [Int?],
) {
  require every rule in 0..values.size {
    not (a.has(rule) and b.has(rule)) and if a.has(rule) or b.has(rule) { whole.has(rule) }
  }

  claim spent(prices, values, a) + spent(prices, values, b) <= spent(prices, values, whole)
  decreases values.size

  if values.size > 0 { spent_apart(prices, values[..values.size - 1], whole, a, b) }
}

pub proof fn spent_on_one_more(
  prices: [RulePrice],
  values: [ValueId],
  before: [Int?],
  after: [Int?],
  added: Int?,
) {
  require every rule in 0..values.size {
    if before.has(rule) { after.has(rule) }
  }

  require if added is some(rule) {
    0 <= rule < values.size and after.has(rule) and not before.has(rule)
  }

  claim spent(prices, values, before)
      + (if added is some(rule) { price_of(prices, values[rule]) } else { 0 })
    <= spent(prices, values, after)

  spent_apart(prices, values, after, before, [added])
}
