// Finds two ranges that clash in a list of wants, in n log n steps however they overlap.

part proofs/clashes

import ./range { Rule }

// A rule's keys, and its position in the list.
data Extent { at: Int, low: Int, high: Int }

// A rule that the sweep has reached. `outer` is the first that covers it with another value.
data Reached { extent: Extent, outer: Extent? }

// Returns the positions of two rules that clash, the earlier first.
pub fn find<V: Owned + Copy + Equal>(rules: [Rule<V>]) -> (Int, Int)? {
  proved require every rule in rules { rule.low <= rule.high }
  claim if result is some((i, j)) { 0 <= i < j < rules.size and rules[i].clashes_with(rules[j]) }
  claim if result is none { not range.has_clash(rules) }

  // An earlier rule may stick out of a later one at either end, and a sweep only has to see one.
  sweep(rules) else sweep(rules.map(rule => mirrored(rule)))
}

// Turns the line of Ints around, so that the highest is the lowest.
fn mirrored<V: Owned + Copy>(rule: Rule<V>) -> Rule<V> {
  Rule { low: -1 - rule.high, high: -1 - rule.low, value: rule.value }
}

// Visits the rules from the lowest key up, and broad ones before those inside them. It's sure to
// find a clash if the earlier of two rules that clash is visited first.
fn sweep<V: Owned + Equal>(rules: [Rule<V>]) -> (Int, Int)? {
  proved require every rule in rules { rule.low <= rule.high }
  claim if result is some((i, j)) { 0 <= i < j < rules.size and rules[i].clashes_with(rules[j]) }
  claim if result is none {
    every j in 0..rules.size {
      every i in 0..j {
        not is_in_the_way(rules, extent_of(rules, i), extent_of(rules, j))
      }
    }
  }

  order = in_visiting_order(rules)
  var reached = Heap<Reached>()
  for done, next in order {
    invariant is_heap(reached.items(), is_earlier)
    invariant every each in reached.items() { is_placed(rules, order[..done], each) }
    invariant if done > 0 {
      holds_all(reached.items(), order[..done], order[done - 1].low)
    }

    invariant are_in_order(rules, order[..done])

    while reached.peek() is some(first) and first.extent.high < next.low {
      invariant is_heap(reached.items(), is_earlier)
      invariant every each in reached.items() { is_placed(rules, order[..done], each) }
      invariant holds_all(reached.items(), order[..done], next.low)
      decreases reached.size

      reached.pop(is_earlier)
    }

    proof heap_root_is_minimum(reached.items(), is_earlier)

    // Only the earliest rule here with another value matters. If the earliest of all has the same
    // value, it has already found that one.
    var outer: Extent? = none
    if reached.peek() is some(first) {
      is_different = rules[first.extent.at].value != rules[next.at].value
      outer = if is_different { first.extent } else { first.outer }
    }

    prove is_first_in_the_way(rules, order[..done], next, outer)
    if outer is some(broad) {
      if broad.at < next.at { return (broad.at, next.at) }
      if broad.high < next.high or (broad.low == next.low and broad.high == next.high) {
        return (next.at, broad.at)
      }
    }

    reached.push(Reached { extent: next, outer }, is_earlier)
  }

  none
}

fn in_visiting_order<V: Owned>(rules: [Rule<V>]) -> List<Extent> {
  claim is_visiting_order(rules, result)

  List
    .filled_by(rules.size, at => extent_of(rules, at))
    .sorted_by(extent => (extent.low, -1 - extent.high, extent.at))
}

fn extent_of<V: Owned>(rules: [Rule<V>], at: Int) -> Extent {
  Extent { at, low: rules[at].low, high: rules[at].high }
}

fn is_earlier(a: Reached, b: Reached) -> Bool { a.extent.at < b.extent.at }
