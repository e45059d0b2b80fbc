// Finds the cheapest prefix rules for a tree of demands.
//
// Going up, it prices each subtree for every outcome that the rules above might hand down. Going
// down, it puts a rule on each node where that beats what's handed down. All the values that a
// subtree has no use for share one price, so the work doesn't grow with the number of values.

import ../prefix_index { Index }
import ./palette { Demand, Price, RulePrice, ValueId }
import ./trie

// A rule, with an id for its value.
pub data Mark { prefix: Text, value: ValueId }

// What the rules inside some subtrees come to, for each outcome that may be handed down.
data Bill {
  unmatched: Price = 0,
  // The price under a value that isn't in `savings`, or none if some key must have no match.
  matched: Price? = 0,
  // How much less than `matched` the price is under each value that helps.
  savings: Map<ValueId, Price> = Map(),
}

// The rule that a node may get, and the outcomes from above that it's worth replacing.
data Plan {
  value: ValueId,
  replaces_no_match: Bool,
  replaces_values: Bool,
  kept_values: List<ValueId>,  // The exceptions to `replaces_values`.
}

const no_match = Demand { values: [], allows_no_match: true }
const anything = Demand { values: [], allows_no_match: true, allows_any_value: true }

// Returns the cheapest rules that meet a demand for each of the index's prefixes, longest first.
// There has to be some table that meets them.
pub fn cheapest(index: Index, demands: [Demand], prices: [RulePrice]) -> List<Mark> {
  nodes = trie.nodes(index.space, index.prefixes)
  var plans = List<Plan?>.filled(nodes.size, none)
  var spare_plans = List<Plan?>.filled(nodes.size, none)

  // For each depth, the sum of the finished subtrees there whose parent is still to come.
  var bills = List<Bill>()
  for at, node in reverse nodes {
    bills.grow_to(node.depth + 2, Bill {})
    var bill = replace(edit bills[node.depth + 1], Bill {})
    demand = if index.find(node.prefix) is some(listed) { demands[listed] } else { no_match }

    // The spare prefixes have no nodes of their own, since they're all alike.
    spare_count = node.spare_symbols(index.space).size
    if spare_count > 0 {
      var spare = Bill {}
      spare_plans[at] = spare.settle(demand, prices)
      bill.add(spare, spare_count)
    }

    plans[at] = bill.settle(if index.space.is_key(node.prefix) { demand } else { anything }, prices)
    bills[node.depth].add(bill, 1)
  }

  // For each depth, the outcome that's handed down to it.
  var marks = List<Mark>(), outcomes: List<ValueId?> = [none]
  for at, node in nodes {
    outcomes.truncate(node.depth + 1)
    var outcome = outcomes[node.depth]
    if new_value(plans[at], outcome) is some(value) {
      marks.push(Mark { prefix: node.prefix, value })
      outcome = value
    }

    if new_value(spare_plans[at], outcome) is some(value) {
      for symbol in node.spare_symbols(index.space) {
        marks.push(Mark { prefix: "{node.prefix}{Char(symbol)}", value })
      }
    }

    outcomes.push(outcome)
  }

  marks.sort_by(mark => (-mark.prefix.size, mark.prefix[..]))
  marks
}

fn Bill.add(edit self, other: Bill, times: Int) {
  @unmatched += other.unmatched * Price(times)
  @matched = if (@matched, other.matched) is (some(sum), some(price)) {
    sum + price * Price(times)
  } else {
    none
  }

  for value, saving in other.savings { @savings.get_or_insert(value, 0) += saving * Price(times) }
}

// Turns the bill for a node's children into the node's own, given what its own key demands. Returns
// none if a rule on the node could never help.
fn Bill.settle(edit self, demand: Demand, prices: [RulePrice]) -> Plan? {
  if not demand.allows_any_value {
    @savings = Map.of(demand.values, value => (value, @savings.get(value) else 0))
    if demand.values.is_empty() { @matched = none }
  }

  below = @matched else {
    @savings = Map()
    return none
  }

  (value, net_price) = try best_blanket(@savings, prices)
  with_rule = below + net_price
  replaces_no_match = with_rule < @unmatched or not demand.allows_no_match
  replaces_values = with_rule < below or not demand.allows_any_value
  if replaces_no_match { @unmatched = with_rule }
  if replaces_values {
    @matched = with_rule
    for _, edit saving in @savings { saving += net_price }
    @savings.retain((_, saving) => saving > 0)
  }

  Plan {
    value,
    replaces_no_match,
    replaces_values,
    kept_values: if replaces_values { @savings.keys() } else { [] },
  }
}

// Returns the value whose rule has the lowest price once its saving is taken off, and that price.
fn best_blanket(savings: Map<ValueId, Price>, prices: [RulePrice]) -> (ValueId, Price)? {
  savings.map((value, saving) => (value, prices[value] - saving)).min_by(blanket => blanket.1)
}

// Returns the value of the rule that a node gets, if it gets one, under an outcome from above.
fn new_value(plan: Plan?, inherited: ValueId?) -> ValueId? {
  rule = try plan
  is_worth_it = if inherited is some(value) {
    rule.replaces_values and not rule.kept_values.has(value)
  } else {
    rule.replaces_no_match
  }

  if is_worth_it { rule.value } else { none }
}
