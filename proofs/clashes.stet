// What the sweep for clashes knows of the rules that it has visited.

part of clashes

spec fn is_extent<V: Owned>(rules: [Rule<V>], extent: Extent) -> Bool {
  0 <= extent.at < rules.size
    and extent.low == rules[extent.at].low
    and extent.high == rules[extent.at].high
}

spec fn precedes(a: Extent, b: Extent) -> Bool {
  a.low < b.low or (a.low == b.low and (a.high > b.high or (a.high == b.high and a.at < b.at)))
}

spec fn is_visiting_order<V: Owned>(rules: [Rule<V>], order: [Extent]) -> Bool {
  (every extent in order { is_extent(rules, extent) })
    and (every at in 0..rules.size { order.has(extent_of(rules, at)) })
    and every j in 0..order.size {
      every i in 0..j { precedes(order[i], order[j]) }
    }
}

// `other` is visited first, and has another value for the lowest key of `extent`.
spec fn is_in_the_way<V: Owned + Equal>(rules: [Rule<V>], other: Extent, extent: Extent) -> Bool {
  is_extent(rules, other)
    and is_extent(rules, extent)
    and precedes(other, extent)
    and extent.low <= other.high
    and rules[other.at].value != rules[extent.at].value
}

// `outer` is the earliest of the rules that are in the way, or none if there are none.
spec fn is_first_in_the_way<V: Owned + Equal>(
  rules: [Rule<V>],
  visited: [Extent],
  extent: Extent,
  outer: Extent?,
) -> Bool {
  (if outer is some(broad) { is_in_the_way(rules, broad, extent) }) and every other in visited {
    if is_in_the_way(rules, other, extent) { outer is some(broad) and broad.at <= other.at }
  }
}

spec fn is_placed<V: Owned + Equal>(rules: [Rule<V>], visited: [Extent], each: Reached) -> Bool {
  visited.has(each.extent)
    and is_first_in_the_way(rules, visited, each.extent, each.outer)
    and if each.outer is some(broad) { each.extent.high <= broad.high }
}

// No rule that reaches the key has been dropped.
spec fn holds_all(reached: [Reached], visited: [Extent], key: Int) -> Bool {
  every extent in visited {
    if key <= extent.high {
      any each in reached { each.extent == extent }
    }
  }
}

// Each rule is listed before all that are in its way.
spec fn are_in_order<V: Owned + Equal>(rules: [Rule<V>], visited: [Extent]) -> Bool {
  every extent in visited {
    every other in visited {
      if is_in_the_way(rules, other, extent) { extent.at < other.at }
    }
  }
}
