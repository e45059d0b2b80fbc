// Finds two ranges that clash in a list of wants, in n log n steps however they overlap.

part proofs/clashes

import ./range { Rule }

// A rule's keys, and its position in the list.
data Extent { at: Int, low: Int, high: Int }

// A rule that the sweep has reached. `outer` is the first that covers it with another value.
data Reached { extent: Extent, outer: Extent? }

// Returns the positions of two rules that clash, the earlier first.
internal fn find<V: Owned + Copy + Equal>(rules: [Rule<V>]) -> (Int, Int)? {
  proved require every rule in rules { rule.low <= rule.high }
  claim if result is some((i, j)) { 0 <= i < j < rules.size and rules[i].clashes_with(rules[j]) }
  claim if result is none { not range.has_clash(rules) }

  // An earlier rule may stick out of a later one at either end, and a sweep only has to see one.
  sweep(rules) else sweep(rules.map(rule => mirrored(rule)))
}

// Turns the line of Ints around, so that the highest is the lowest.
fn mirrored<V: Owned + Copy>(rule: Rule<V>) -> Rule<V> {
  Rule { low: -1 - rule.high, high: -1 - rule.low, value: rule.value }
}

// Visits the rules from the lowest key up, and broad ones before those inside them. It's sure to
// find a clash if the earlier of two rules that clash is visited first.
fn sweep<V: Owned + Equal>(rules: [Rule<V>]) -> (Int, Int)? {
  proved require every rule in rules { rule.low <= rule.high }
  claim if result is some((i, j)) { 0 <= i < j < rules.size and rules[i].clashes_with(rules[j]) }
  claim if result is none {
    every j in 0..rules.size {
      every i in 0..j {
        not is_in_the_way(rules, extent_of(rules, i), extent_of(rules, j))
      }
    }
  }

  order = in_visiting_order(rules)
  var reached = Heap<Reached>()
  for done, next in order {
    invariant every each in reached.items() { is_placed(rules, order[..done], each) }
    invariant if done > 0 {
      holds_all(reached.items(), order[..done], order[done - 1].low)
    }

    invariant are_in_order(rules, order[..done])

    spec before = reached.items()
    drop_ended(edit reached, next.low)
    spec kept = reached.items()

    // Only the earliest rule here with another value matters. If the earliest of all has the same
    // value, it has already found that one.
    var outer: Extent? = none
    if reached.peek() is some(first) {
      is_different = rules[first.extent.at].value != rules[next.at].value
      outer = if is_different { first.extent } else { first.outer }
      proof first_gives_outer(rules, order[..done], first, next)
    }

    prove is_first_in_the_way(rules, order[..done], next, outer)
    if outer is some(broad) {
      if broad.at < next.at { return (broad.at, next.at) }
      if broad.high < next.high or (broad.low == next.low and broad.high == next.high) {
        return (next.at, broad.at)
      }
    }

    added = Reached { extent: next, outer }
    reached.push(added, is_earlier)
    proof still_holds_all(before, kept, reached.items(), added, order, done)
    proof still_placed(rules, kept, reached.items(), added, order, done)
  }

  none
}

// Drops rules that end before the key, until the earliest that's left has it. Others that have
// ended can wait, since only the earliest is ever read.
fn drop_ended(edit reached: Heap<Reached>, key: Int) {
  proved require is_heap(reached.items(), is_earlier)
  spec before = (old reached).items()
  claim is_heap(reached.items(), is_earlier) and keeps_open(reached.items(), before, key)
  claim if reached.peek() is some(first) {
    key <= first.extent.high and every each in reached.items() { first.extent.at <= each.extent.at }
  }

  while reached.peek() is some(first) and first.extent.high < key {
    decreases reached.size

    reached.pop(is_earlier)
  }
}

fn in_visiting_order<V: Owned>(rules: [Rule<V>]) -> List<Extent> {
  claim is_visiting_order(rules, result)

  extents = List.filled_by(rules.size, at => extent_of(rules, at))
  extents.sorted_by(extent => (extent.low, -1 - extent.high, extent.at))
}

fn extent_of<V: Owned>(rules: [Rule<V>], at: Int) -> Extent {
  Extent { at, low: rules[at].low, high: rules[at].high }
}

fn is_earlier(a: Reached, b: Reached) -> Bool { a.extent.at < b.extent.at }
