// Finds the cheapest prefix rules for a tree of demands.
//
// Going up, it prices each subtree for every outcome that the rules above might hand down. Going
// down, it puts a rule on each node where that beats what's handed down. All the values that a
// subtree has no use for share one price, so the work doesn't grow with the number of values.

import ../prefix_index { Index }
import ./bill { Bill, Plan, new_value }
import ./palette { Demand, Price, RulePrice, ValueId }
import ./trie

// A rule, with an id for its value.
pub data Mark { prefix: Text, value: ValueId }

const no_match = Demand { values: [], allows_no_match: true }
const anything = Demand { values: [], allows_no_match: true, allows_any_value: true }

// Returns the cheapest rules that meet a demand for each of the index's prefixes, longest first.
// There has to be some table that meets them.
pub fn cheapest(index: Index, demands: [Demand], prices: [RulePrice]) -> List<Mark> {
  nodes = trie.nodes(index.space, index.prefixes)
  var plans = List<Plan?>.filled(nodes.size, none)
  var spare_plans = List<Plan?>.filled(nodes.size, none)

  // For each depth, the sum of the finished subtrees there whose parent is still to come.
  var bills = List<Bill>()
  for at, node in reverse nodes {
    invariant every each in bills { each.is_sensible() }

    bills.grow_to(node.depth + 2, Bill {})
    var bill = replace(edit bills[node.depth + 1], Bill {})
    demand = if index.find(node.prefix) is some(listed) { demands[listed] } else { no_match }

    // The spare prefixes have no nodes of their own, since they're all alike.
    spare_count = node.spare_symbols(index.space).size
    if spare_count > 0 {
      var spare = Bill {}
      spare_plans[at] = spare.settle(demand, prices)
      bill.add(spare, spare_count)
    }

    plans[at] = bill.settle(if index.space.is_key(node.prefix) { demand } else { anything }, prices)
    bills[node.depth].add(bill, 1)
  }

  // For each depth, the outcome that's handed down to it.
  var marks = List<Mark>(), outcomes: List<ValueId?> = [none]
  for at, node in nodes {
    outcomes.truncate(node.depth + 1)
    var outcome = outcomes[node.depth]
    if new_value(plans[at], outcome) is some(value) {
      marks.push(Mark { prefix: node.prefix, value })
      outcome = value
    }

    if new_value(spare_plans[at], outcome) is some(value) {
      for symbol in node.spare_symbols(index.space) {
        marks.push(Mark { prefix: "{node.prefix}{Char(symbol)}", value })
      }
    }

    outcomes.push(outcome)
  }

  marks.sort_by(mark => (-mark.prefix.size, mark.prefix[..]))
  marks
}
