// What the sweep for clashes knows of the rules that it has visited.

part of range

spec fn is_extent<V: Owned>(rules: [Rule<V>], extent: Extent) -> Bool {
  0 <= extent.at < rules.size
    and extent.low == rules[extent.at].low
    and extent.high == rules[extent.at].high
}

spec fn precedes(a: Extent, b: Extent) -> Bool {
  a.low < b.low or (a.low == b.low and (a.high > b.high or (a.high == b.high and a.at < b.at)))
}

spec fn is_visiting_order<V: Owned>(rules: [Rule<V>], order: [Extent]) -> Bool {
  (every extent in order { is_extent(rules, extent) })
    and (every at in 0..rules.size { order.has(extent_of(rules, at)) })
    and every j in 0..order.size {
      every i in 0..j { precedes(order[i], order[j]) }
    }
}

// `other` is visited first, and has another value for the lowest key of `extent`.
spec fn is_in_the_way<V: Owned + Equal>(rules: [Rule<V>], other: Extent, extent: Extent) -> Bool {
  is_extent(rules, other)
    and is_extent(rules, extent)
    and precedes(other, extent)
    and extent.low <= other.high
    and rules[other.at].value != rules[extent.at].value
}

// `outer` is the earliest of the rules that are in the way, or none if there are none.
spec fn is_first_in_the_way<V: Owned + Equal>(
  rules: [Rule<V>],
  visited: [Extent],
  extent: Extent,
  outer: Extent?,
) -> Bool {
  (if outer is some(broad) { is_in_the_way(rules, broad, extent) }) and every other in visited {
    if is_in_the_way(rules, other, extent) { outer is some(broad) and broad.at <= other.at }
  }
}

spec fn is_placed<V: Owned + Equal>(rules: [Rule<V>], visited: [Extent], each: Reached) -> Bool {
  visited.has(each.extent)
    and is_first_in_the_way(rules, visited, each.extent, each.outer)
    and if each.outer is some(broad) { each.extent.high <= broad.high }
}

// No rule that reaches the key has been dropped.
spec fn holds_all(reached: [Reached], visited: [Extent], key: Int) -> Bool {
  every extent in visited {
    if key <= extent.high {
      any each in reached { each.extent == extent }
    }
  }
}

// Each rule is listed before all that are in its way.
spec fn are_in_order<V: Owned + Equal>(rules: [Rule<V>], visited: [Extent]) -> Bool {
  every extent in visited {
    every other in visited {
      if is_in_the_way(rules, other, extent) { extent.at < other.at }
    }
  }
}

// Nothing is added, and only rules that end before the key are dropped.
spec fn keeps_open(reached: [Reached], before: [Reached], key: Int) -> Bool {
  (every each in reached { before.has(each) })
    and every each in before { each.extent.high < key or reached.has(each) }
}

// The earliest rule that has the next one's lowest key is either in its way, or has the same
// earliest rule in its own way.
proof fn first_gives_outer<V: Owned + Equal>(
  rules: [Rule<V>],
  visited: [Extent],
  first: Reached,
  next: Extent,
) {
  require is_extent(rules, next), is_placed(rules, visited, first), are_in_order(rules, visited)
  require next.low <= first.extent.high
  require every other in visited {
    is_extent(rules, other)
      and precedes(other, next)
      and (other.high < next.low or first.extent.at <= other.at)
  }

  claim if rules[first.extent.at].value != rules[next.at].value {
    is_first_in_the_way(rules, visited, next, first.extent)
  } else {
    is_first_in_the_way(rules, visited, next, first.outer)
  }
}

proof fn still_holds_all(
  before: [Reached],
  kept: [Reached],
  after: [Reached],
  added: Reached,
  order: [Extent],
  done: Int,
) {
  require 0 <= done < order.size, added.extent == order[done]
  require if done > 0 {
    order[done - 1].low <= added.extent.low
      and holds_all(before, order[..done], order[done - 1].low)
  }

  require keeps_open(kept, before, added.extent.low), is_permutation(after, kept + [added])
  claim holds_all(after, order[..done + 1], added.extent.low)
}

// The rule that was just visited is in the way of none that were visited before it.
proof fn still_placed<V: Owned + Equal>(
  rules: [Rule<V>],
  kept: [Reached],
  after: [Reached],
  added: Reached,
  order: [Extent],
  done: Int,
) {
  require 0 <= done < order.size, added.extent == order[done]
  require every other in order[..done] { precedes(other, added.extent) }
  require every each in kept { is_placed(rules, order[..done], each) }
  require is_first_in_the_way(rules, order[..done], added.extent, added.outer)
  require if added.outer is some(broad) { added.extent.high <= broad.high }
  require every each in after { each == added or kept.has(each) }
  claim every each in after { is_placed(rules, order[..done + 1], each) }
}
