// Prices the rules in a subtree, for each outcome that the rules above it might hand down.

import ./palette { Demand, Price, RulePrice, ValueId, price_of }

// What the rules inside some subtrees come to, for each outcome that may be handed down.
pub data Bill {
  unmatched: Price = 0,
  // The price under a value that isn't in `savings`, or none if some key must have no match.
  matched: Price? = 0,
  // How much less than `matched` the price is under each value that helps.
  savings: Map<ValueId, Price> = Map(),
}

// The rule that a node may get, and the outcomes from above that it's worth replacing.
pub data Plan {
  value: ValueId,
  replaces_no_match: Bool,
  replaces_values: Bool,
  kept_values: List<ValueId>,  // The exceptions to `replaces_values`.
}

pub spec fn Bill.allows(self, outcome: ValueId?) -> Bool { outcome is none or @matched is not none }

// The price under an outcome that the bill allows.
pub spec fn Bill.under(self, outcome: ValueId?) -> Int {
  value = outcome else return @unmatched
  (@matched else 0) - (@savings.get(value) else 0)
}

// A value that doesn't help is no better than no match, and no value is worse than that one.
pub spec fn Bill.is_sensible(self) -> Bool {
  (if @matched is some(price) { @unmatched <= price })
    and every _, saving in @savings { saving >= 0 }
}

pub spec fn Bill.is_sum(self, first: Bill, other: Bill, times: Int) -> Bool {
  every outcome: ValueId? {
    if first.allows(outcome) and other.allows(outcome) {
      @allows(outcome) and @under(outcome) == first.under(outcome) + times * other.under(outcome)
    }
  }
}

// A node's bill is no more than its children's under any outcome that the node may have, plus the
// price of a rule if that outcome isn't the inherited one. No rule can take a match away.
pub spec fn Bill.is_best_for(self, children: Bill, demand: Demand, prices: [RulePrice]) -> Bool {
  every inherited: ValueId? {
    every own: ValueId? {
      if demand.accepts(own) and children.allows(own) and (inherited is none or own is not none) {
        @allows(inherited)
          and @under(inherited) <= children.under(own) + price_of_change(prices, inherited, own)
      }
    }
  }
}

pub spec fn price_of_change(prices: [RulePrice], inherited: ValueId?, own: ValueId?) -> Int {
  if own is some(value) and own != inherited { price_of(prices, value) } else { 0 }
}

pub fn Bill.add(edit self, other: Bill, times: Int) {
  proved require @is_sensible() and other.is_sensible() and times >= 0
  claim @is_sensible() and @is_sum(old self, other, times)

  @unmatched += other.unmatched * Price(times)
  @matched = if (@matched, other.matched) is (some(sum), some(price)) {
    sum + price * Price(times)
  } else {
    none
  }

  for value, saving in other.savings {
    invariant every id: ValueId {
      (@savings.get(id) else 0)
        == ((old @savings).get(id) else 0)
          + if _rest.has(id) { 0 } else { (other.savings.get(id) else 0) * times }
    }

    @savings.get_or_insert(value, 0) += saving * Price(times)
  }
}

// Turns the bill for a node's children into the node's own, given what its own key demands. Returns
// none if a rule on the node could never help.
pub fn Bill.settle(edit self, demand: Demand, prices: [RulePrice]) -> Plan? {
  proved require @is_sensible()
  claim @is_sensible() and @is_best_for(old self, demand, prices)

  if not demand.allows_any_value {
    @savings = Map.of(demand.values, value => (value, @savings.get(value) else 0))
    if demand.values.is_empty() { @matched = none }
  }

  below = @matched else {
    @savings = Map()
    return none
  }

  (value, net_price) = try best_blanket(@savings, prices)
  with_rule = below + net_price
  replaces_no_match = with_rule < @unmatched or not demand.allows_no_match
  replaces_values = with_rule < below or not demand.allows_any_value
  if replaces_no_match { @unmatched = with_rule }
  if replaces_values {
    @matched = with_rule
    for _, edit saving in @savings { saving += net_price }
    @savings.retain((_, saving) => saving > 0)
  }

  Plan {
    value,
    replaces_no_match,
    replaces_values,
    kept_values: if replaces_values { @savings.keys() } else { [] },
  }
}

// Returns the value whose rule has the lowest price once its saving is taken off, and that price.
fn best_blanket(savings: Map<ValueId, Price>, prices: [RulePrice]) -> (ValueId, Price)? {
  claim every value, saving in savings {
    result is some((_, least)) and least <= price_of(prices, value) - saving
  }

  savings.map((value, saving) => (value, prices[value] - saving)).min_by(blanket => blanket.1)
}

// Returns the value of the rule that a node gets, if it gets one, under an outcome from above.
pub fn new_value(plan: Plan?, inherited: ValueId?) -> ValueId? {
  rule = try plan
  is_worth_it = if inherited is some(value) {
    rule.replaces_values and not rule.kept_values.has(value)
  } else {
    rule.replaces_no_match
  }

  if is_worth_it { rule.value } else { none }
}
