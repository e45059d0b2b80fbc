// Finds the cheapest prefix rules for a tree of demands.
//
// Going up, it prices each subtree for every outcome that the rules above might hand down. Going
// down, it puts a rule on each node where that beats what's handed down. All the values that a
// subtree has no use for share one price, and so do those that it only inherits a demand for, so
// the work at a node doesn't grow with the number of values.

part proofs/tree_floor

import ../key_space { Codes, KeySpace }
import ../prefix_index { Index, longest_match }
import ./bill { Bill, Menu, Plan, new_value, price_of_change }
import ./palette { Demand, Price, RulePrice, ValueId, anything, no_match, price_of }
import ./spending { spent, spent_on_one_more }
import ./trie { Node }

// A rule, with an id for its value.
pub data Mark { prefix: Text, value: ValueId }

type Search { index: read Index, nodes: List<Node>, demands: [Demand], prices: [RulePrice] }
  claim trie.is_tree(@index.space, @nodes) and trie.has_codes(@index.space, @nodes, @index.prefixes)
  claim @demands.size == @index.prefixes.size

// The plan for each node, and for its spare prefixes. No table has a lower price than `floor`.
data Plans { own: List<Plan?>, spare: List<Plan?>, floor: Price }

// Any table of prefixes, with ids for its values. Only claims use this.
pub data Marking { prefixes: List<Text>, values: List<ValueId> }

pub spec fn Marking.outcome(self, space: KeySpace, key: [u8]) -> ValueId? {
  @values.get(try longest_match(space, @prefixes, key))
}

pub spec fn Marking.meets(self, index: Index, demands: [Demand]) -> Bool {
  @values.size == @prefixes.size and every key: Text {
    if index.space.has_key(key) {
      demand_for(index, demands, key).accepts(@outcome(index.space, key))
    }
  }
}

pub spec fn demand_for(index: Index, demands: [Demand], key: [u8]) -> Demand {
  demands.get(index.winner(key) else -1) else no_match
}

// Returns the cheapest rules that meet a demand for each of the index's prefixes, longest first.
// There has to be some table that meets them.
pub fn cheapest(index: Index, demands: [Demand], prices: [RulePrice]) -> List<Mark> {
  require demands.size == index.prefixes.size
  claim result.is_sorted_by(mark => -mark.prefix.size)
  claim every rival: Marking {
    if rival.meets(index, demands) {
      result.sum(mark => price_of(prices, mark.value))
        <= rival.values.sum(value => price_of(prices, value))
    }
  }

  search = Search { index, nodes: trie.nodes(index.space, index.prefixes), demands, prices }
  menu = Menu.new(demands, prices)
  plans = search.plans(menu)
  marks = search.marks(menu, plans)

  // The floor is proved, but the way back from it to the rules isn't.
  if marks.sum(mark => Price(prices[mark.value])) != plans.floor {
    panic("the search's rules don't have the lowest price")
  }

  marks
}

// Goes up the tree.
fn Search.plans(self, menu: Menu) -> Plans {
  proved require menu.demands == @demands and menu.prices == @prices
  claim every rival: Marking {
    if rival.meets(@index, @demands) {
      result.floor <= rival.values.sum(value => price_of(@prices, value))
    }
  }

  var plans = List<Plan?>.filled(@nodes.size, none)
  var spare_plans = List<Plan?>.filled(@nodes.size, none)

  // For each depth, the sum of the finished subtrees there whose parent is still to come.
  var bills = List<Bill>()
  for at, node in reverse @nodes {
    invariant every each in bills { each.is_sensible() }
    invariant @are_paid_by_all(bills, at)

    spec before = bills
    bills.grow_to(node.depth + 2, Bill {})
    var bill = replace(edit bills[node.depth + 1], Bill {})
    group = @index.find(node.prefix)
    demand = if group is some(listed) { @demands[listed] } else { no_match }

    // The spare prefixes have no nodes of their own, since they're all alike.
    spares = node.spare_symbols(@index.space)
    spec children = bill
    spec var one_spare = bill
    if spares.size > 0 {
      var spare = Bill {}
      spare_plans[at] = spare.settle(menu, demand, group)
      bill.add(menu, spare, spares.size)
      spec one_spare = spare
    }

    spec below = bill
    own_demand = if @index.space.is_key(node.prefix) { demand } else { anything }
    plans[at] = bill.settle(menu, own_demand, group)

    // A group ends at its own prefix, so the bills that are added up never have different ones.
    if group is some(listed) and @index.prefixes[listed].size == node.prefix.size {
      bill.regroup(menu, none)
    }

    spec siblings = bills[node.depth]
    bills[node.depth].add(menu, bill, 1)

    prove @are_paid_by_all(bills, at) by {
      prove every rival: Marking {
        if rival.meets(@index, @demands) { @are_paid(rival, bills, at) }
      } by {
        node_is_paid(self, rival, at, spares, children, one_spare, below, bill)
        bills_are_paid(self, rival, at, before, children, bill, siblings, bills)
      }
    }
  }

  prove every rival: Marking {
    if rival.meets(@index, @demands) {
      bills.sum(bill => bill.unmatched) <= rival.values.sum(value => price_of(@prices, value))
    }
  } by {
    owed_at_the_root(self, rival, bills, 0)
  }

  Plans { own: plans, spare: spare_plans, floor: bills.sum(bill => bill.unmatched) }
}

// Goes down the tree.
fn Search.marks(self, menu: Menu, plans: Plans) -> List<Mark> {
  claim result.is_sorted_by(mark => -mark.prefix.size)

  // For each depth, the outcome that's handed down to it.
  var marks = List<Mark>(), outcomes: List<ValueId?> = [none]
  for at, node in @nodes {
    outcomes.truncate(node.depth + 1)
    var outcome = outcomes[node.depth]
    if new_value(menu, plans.own[at], outcome) is some(value) {
      marks.push(Mark { prefix: node.prefix, value })
      outcome = value
    }

    if new_value(menu, plans.spare[at], outcome) is some(value) {
      for symbol in node.spare_symbols(@index.space) {
        marks.push(Mark { prefix: "{node.prefix}{Char(symbol)}", value })
      }
    }

    outcomes.push(outcome)
  }

  marks.sort_by(mark => (-mark.prefix.size, mark.prefix[..]))
  marks
}
