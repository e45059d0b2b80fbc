// Prices the rules in a subtree, for each outcome that the rules above it might hand down.
//
// A demand can list many values and be inherited by many nodes. So a bill keeps one saving for that
// whole group of values, and only has an entry for each value that saves more.

import ./palette { Demand, Price, RulePrice, ValueId, price_of }

// The values of the demand at this position, or no values.
pub type Group = Int?

pub spec fn is_member(demands: [Demand], group: Group, value: ValueId) -> Bool {
  demands.get(group else -1) is some(demand) and demand.values.has(value)
}

// The groups that bills refer to, and what a rule costs. `cheapest` has a value for each group.
pub type Menu {
  pub readonly demands: [Demand],
  pub readonly prices: [RulePrice],
  cheapest: List<ValueId?>,
}
  claim @cheapest.size == @demands.size
  claim every at, demand in @demands {
    every value in demand.values {
      @cheapest[at] is some(least) and price_of(@prices, least) <= price_of(@prices, value)
    }
  }

pub fn Menu.new(demands: [Demand], prices: [RulePrice]) -> Menu {
  claim result.demands == demands and result.prices == prices

  cheapest = demands.map(demand => cheapest_of(demand.values, prices))
  Menu { demands, prices, cheapest }
}

fn cheapest_of(values: [ValueId], prices: [RulePrice]) -> ValueId? {
  claim every value in values {
    result is some(least) and price_of(prices, least) <= price_of(prices, value)
  }

  values.min_by(value => prices[value])
}

fn Menu.has(self, group: Group, value: ValueId) -> Bool {
  claim result == is_member(@demands, group, value)

  at = group else return false
  values = @demands[at].values
  values.get(values.partition_point(other => other < value)) == value
}

// What the rules inside some subtrees come to, for each outcome that may be handed down.
pub data Bill {
  unmatched: Price = 0,
  // The price under a value that saves nothing, or none if some key must have no match.
  matched: Price? = 0,
  // Each value in the group takes `group_saving` off that price.
  group: Group = none,
  group_saving: Price = 0,
  // What each value takes off as well.
  savings: Map<ValueId, Price> = Map(),
}

// The rule that a node may get, and the outcomes from above that it's worth replacing.
pub data Plan {
  value: ValueId,
  replaces_no_match: Bool,
  replaces_values: Bool,
  // The exceptions to `replaces_values`.
  kept_group: Group,
  kept_values: List<ValueId>,
}

pub spec fn Bill.allows(self, outcome: ValueId?) -> Bool { outcome is none or @matched is not none }

// The price under an outcome that the bill allows.
pub spec fn Bill.under(self, demands: [Demand], outcome: ValueId?) -> Int {
  value = outcome else return @unmatched
  (@matched else 0) - @saving(demands, value)
}

pub spec fn Bill.saving(self, demands: [Demand], value: ValueId) -> Int {
  (@savings.get(value) else 0) + if is_member(demands, @group, value) { @group_saving } else { 0 }
}

// A value that doesn't help is no better than no match, and no value is worse than that one.
pub spec fn Bill.is_sensible(self) -> Bool {
  (if @matched is some(price) { @unmatched <= price })
    and @group_saving >= 0
    and every _, saving in @savings { saving >= 0 }
}

pub spec fn Bill.is_sum(self, demands: [Demand], first: Bill, other: Bill, times: Int) -> Bool {
  every outcome: ValueId? {
    if first.allows(outcome) and other.allows(outcome) {
      @allows(outcome)
        and @under(demands, outcome)
          == first.under(demands, outcome) + times * other.under(demands, outcome)
    }
  }
}

// A node's bill is no more than its children's under any outcome that the node may have, plus the
// price of a rule if that outcome isn't the inherited one. No rule can take a match away.
pub spec fn Bill.is_best_for(
  self,
  demands: [Demand],
  children: Bill,
  demand: Demand,
  prices: [RulePrice],
) -> Bool {
  every inherited: ValueId? {
    every own: ValueId? {
      if demand.accepts(own) and children.allows(own) and (inherited is none or own is not none) {
        @allows(inherited)
          and @under(demands, inherited)
            <= children.under(demands, own) + price_of_change(prices, inherited, own)
      }
    }
  }
}

pub spec fn price_of_change(prices: [RulePrice], inherited: ValueId?, own: ValueId?) -> Int {
  if own is some(value) and own != inherited { price_of(prices, value) } else { 0 }
}

// Changes the bill's group but none of its prices, by giving each value of the old one an entry.
internal fn Bill.regroup(edit self, menu: Menu, group: Group) {
  proved require @is_sensible()
  claim @is_sensible() and @group == group
  claim @unmatched == old @unmatched and @matched == old @matched
  claim every value: ValueId {
    @saving(menu.demands, value) == (old self).saving(menu.demands, value)
  }

  if @group == group { return }
  if @group is some(at) and @group_saving > 0 {
    values = menu.demands[at].values
    for done, value in values {
      invariant every id: ValueId {
        (@savings.get(id) else 0)
          == ((old @savings).get(id) else 0)
            + if values[..done].has(id) { @group_saving } else { 0 }
      }

      @savings.get_or_insert(value, 0) += @group_saving
    }
  }

  @group = group
  @group_saving = 0
}

internal fn Bill.add(edit self, menu: Menu, other: Bill, times: Int) {
  proved require @is_sensible() and other.is_sensible() and times >= 0
  claim @is_sensible() and @is_sum(menu.demands, old self, other, times)

  if other.group is not none {
    @regroup(menu, other.group)
    @group_saving += other.group_saving * Price(times)
  }

  @unmatched += other.unmatched * Price(times)
  @matched = if (@matched, other.matched) is (some(sum), some(price)) {
    sum + price * Price(times)
  } else {
    none
  }

  spec before = @savings
  for value, saving in other.savings {
    invariant every id: ValueId {
      (@savings.get(id) else 0)
        == (before.get(id) else 0)
          + if _rest.has(id) { 0 } else { (other.savings.get(id) else 0) * times }
    }

    @savings.get_or_insert(value, 0) += saving * Price(times)
  }
}

// Turns the bill for a node's children into the node's own, given what its own key demands and the
// group of that demand's values. Returns none if a rule on the node could never help.
internal fn Bill.settle(edit self, menu: Menu, demand: Demand, group: Group) -> Plan? {
  proved require @is_sensible()
  proved require demand.allows_any_value or every value: ValueId {
    demand.values.has(value) == is_member(menu.demands, group, value)
  }

  claim @is_sensible() and @is_best_for(menu.demands, old self, demand, menu.prices)

  if not demand.allows_any_value {
    @regroup(menu, group)
    @savings.retain((value, _) => menu.has(group, value))
    if demand.values.is_empty() { @matched = none }
  }

  below = @matched else {
    self = Bill { unmatched: @unmatched, matched: none }
    return none
  }

  (value, net_price) = try @best_blanket(menu)
  with_rule = below + net_price
  replaces_no_match = with_rule < @unmatched or not demand.allows_no_match
  replaces_values = with_rule < below or not demand.allows_any_value
  if replaces_no_match { @unmatched = with_rule }
  if replaces_values {
    @matched = with_rule
    @shift_savings(menu, net_price)
  }

  Plan {
    value,
    replaces_no_match,
    replaces_values,
    kept_group: if @group_saving > 0 { @group } else { none },
    kept_values: if replaces_values { @savings.keys() } else { [] },
  }
}

// Whether a value has an entry or is in the group.
spec fn Bill.lists(self, demands: [Demand], value: ValueId) -> Bool {
  @savings.has(value) or is_member(demands, @group, value)
}

// Returns the value whose rule has the lowest price once its saving is taken off, and that price.
fn Bill.best_blanket(self, menu: Menu) -> (ValueId, Price)? {
  proved require @is_sensible()
  claim every value: ValueId {
    if @lists(menu.demands, value) {
      result is some((_, least))
        and least <= price_of(menu.prices, value) - @saving(menu.demands, value)
    }
  }

  var blankets = @savings.map((value, saving) => {
    shared = if menu.has(@group, value) { @group_saving } else { 0 }
    (value, menu.prices[value] - saving - shared)
  })

  // The rest of the group all save the same, so only its cheapest value can be the best.
  if @group is some(at) and menu.cheapest[at] is some(value) {
    blankets.push((value, menu.prices[value] - @group_saving))
  }

  blankets.min_by(blanket => blanket.1)
}

// Adds `change` to what each listed value saves in all, and stops at 0.
fn Bill.shift_savings(edit self, menu: Menu, change: Price) {
  proved require @group_saving >= 0 and every _, saving in @savings { saving >= 0 }
  claim @group_saving >= 0 and every _, saving in @savings { saving >= 0 }
  claim @unmatched == old @unmatched and @matched == old @matched
  claim every value: ValueId {
    @saving(menu.demands, value)
      == if (old self).lists(menu.demands, value) {
        max((old self).saving(menu.demands, value) + change, 0)
      } else {
        0
      }
  }

  // A member's entry only bears the part of a fall that the group's saving can't.
  shifted = @group_saving + change
  @group_saving = max(shifted, 0)
  for value, edit saving in @savings {
    saving += if menu.has(@group, value) { min(shifted, 0) } else { change }
  }

  @savings.retain((_, saving) => saving > 0)
}

// Returns the value of the rule that a node gets, if it gets one, under an outcome from above.
pub fn new_value(menu: Menu, plan: Plan?, inherited: ValueId?) -> ValueId? {
  rule = try plan
  is_worth_it = if inherited is some(value) {
    rule.replaces_values and not (menu.has(rule.kept_group, value) or rule.kept_values.has(value))
  } else {
    rule.replaces_no_match
  }

  if is_worth_it { rule.value } else { none }
}
