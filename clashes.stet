// Finds two ranges that clash in a list of wants, in n log n steps however they overlap.

import ./range { Rule }

// A rule's keys, and its position in the list.
data Extent { at: Int, low: Int, high: Int }

// A rule that the sweep has reached. `outer` is the earliest rule that covers it with another
// value.
data Reached { extent: Extent, outer: Extent? }

// Returns the positions of two rules that clash, the earlier first.
pub fn find<V: Owned + Copy + Equal>(rules: [Rule<V>]) -> (Int, Int)? {
  // An earlier rule may stick out of a later one at either end, and a sweep only has to see one.
  sweep(rules) else sweep(rules.map(rule => mirrored(rule)))
}

// Turns the line of Ints around, so that the highest is the lowest.
fn mirrored<V: Owned + Copy>(rule: Rule<V>) -> Rule<V> {
  Rule { low: -1 - rule.high, high: -1 - rule.low, value: rule.value }
}

// Visits the rules from the lowest key up, and broad ones before those inside them. It's sure to
// find a clash if the earlier of two rules that clash is visited first.
fn sweep<V: Owned + Equal>(rules: [Rule<V>]) -> (Int, Int)? {
  extents =
    List.filled_by(rules.size, at => Extent { at, low: rules[at].low, high: rules[at].high })
  order = extents.sorted_by(extent => (extent.low, -1 - extent.high, extent.at))
  var reached = Heap<Reached>()
  for next in order {
    while reached.peek() is some(first) and first.extent.high < next.low { reached.pop(is_earlier) }

    // Only the earliest rule here with another value matters. If the earliest of all has the same
    // value, it has already found that one.
    var outer: Extent? = none
    if reached.peek() is some(first) {
      outer = if rules[first.extent.at].value != rules[next.at].value {
        first.extent
      } else {
        first.outer
      }
    }

    if outer is some(broad) {
      if broad.at < next.at { return (broad.at, next.at) }
      if broad.high < next.high or (broad.low == next.low and broad.high == next.high) {
        return (next.at, broad.at)
      }
    }

    reached.push(Reached { extent: next, outer }, is_earlier)
  }

  none
}

fn is_earlier(a: Reached, b: Reached) -> Bool { a.extent.at < b.extent.at }
