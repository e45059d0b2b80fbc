// Says when two ranges in a table of wants clash, and finds two that do.

part of range

// A range in a table of wants, and its position there, counted from 0.
pub data Listed { position: Int, low: Int, high: Int }

Listed is Shown {
  fn text(self) -> Text { "the range from {@low} to {@high} at position {@position}" }
}

// Two ranges want different things of the same key, and the earlier isn't an exception to the
// later. Nothing says which was meant, and to go by the first could match a key that must have no
// match.
pub data Clash { earlier: Listed, later: Listed }

Clash is Shown {
  fn text(self) -> Text {
    "{@earlier} clashes with {@later}: "
      + "an exception must lie inside the broader range and be listed before it"
  }
}

// Refuses wants in which two ranges clash. If the first range really should win, make a table of
// the wants' `runs()`.
pub fn check_wants<V: Owned + Copy + Equal>(wants: Table<Want<V>>) fails Clash {
  claim fails == has_clash(wants.rules)
  claim if fails Clash(clash) { clash.is_in(wants.rules) }

  if find_clash(wants.rules) is some((earlier, later)) {
    fail Clash { earlier: wants.listed(earlier), later: wants.listed(later) }
  }
}

fn Table.listed(self, position: Int) -> Listed {
  Listed { position, low: @rules[position].low, high: @rules[position].high }
}

// One range lies wholly inside the other, and has fewer keys.
pub spec fn Rule.is_exception_to(self, broad: Rule<V>) -> Bool {
  broad.low <= @low and @high <= broad.high and @high - @low < broad.high - broad.low
}

pub spec fn Rule.clashes_with<V: Owned + Equal>(self, later: Rule<V>) -> Bool {
  max(@low, later.low) <= min(@high, later.high)
    and @value != later.value
    and not @is_exception_to(later)
}

pub spec fn has_clash<V: Owned + Equal>(rules: [Rule<V>]) -> Bool {
  any j in 0..rules.size {
    any i in 0..j { rules[i].clashes_with(rules[j]) }
  }
}

// The two ranges are where it says, with those bounds, and they do clash.
pub spec fn Clash.is_in<V: Owned + Equal>(self, rules: [Rule<V>]) -> Bool {
  (i, j) = (@earlier.position, @later.position)
  0 <= i < j < rules.size
    and (@earlier.low, @earlier.high) == (rules[i].low, rules[i].high)
    and (@later.low, @later.high) == (rules[j].low, rules[j].high)
    and rules[i].clashes_with(rules[j])
}

// A rule's keys, and its position in the list.
data Extent { at: Int, low: Int, high: Int }

// A rule that the sweep has reached. `outer` is the first that covers it with another value.
data Reached { extent: Extent, outer: Extent? }

// Returns the positions of two rules that clash, the earlier first. It takes n log n steps however
// the rules overlap.
fn find_clash<V: Owned + Copy + Equal>(rules: [Rule<V>]) -> (Int, Int)? {
  proved require every rule in rules { rule.low <= rule.high }
  claim if result is some((i, j)) { 0 <= i < j < rules.size and rules[i].clashes_with(rules[j]) }
  claim if result is none { not has_clash(rules) }

  // An earlier rule may stick out of a later one at either end, and a sweep only has to see one.
  sweep(rules) else sweep(rules.map(rule => mirrored(rule)))
}

// Turns the line of Ints around, so that the highest is the lowest.
fn mirrored<V: Owned + Copy>(rule: Rule<V>) -> Rule<V> {
  Rule { low: -1 - rule.high, high: -1 - rule.low, value: rule.value }
}

// Visits the rules from the lowest key up, and broad ones before those inside them. It's sure to
// find a clash if the earlier of two rules that clash is visited first.
fn sweep<V: Owned + Equal>(rules: [Rule<V>]) -> (Int, Int)? {
  proved require every rule in rules { rule.low <= rule.high }
  claim if result is some((i, j)) { 0 <= i < j < rules.size and rules[i].clashes_with(rules[j]) }
  claim if result is none {
    every j in 0..rules.size {
      every i in 0..j {
        not is_in_the_way(rules, extent_of(rules, i), extent_of(rules, j))
      }
    }
  }

  order = in_visiting_order(rules)
  var reached = Heap<Reached>()
  for done, next in order {
    invariant every each in reached.items() { is_placed(rules, order[..done], each) }
    invariant if done > 0 {
      holds_all(reached.items(), order[..done], order[done - 1].low)
    }

    invariant are_in_order(rules, order[..done])

    spec before = reached.items()
    drop_ended(edit reached, next.low)
    spec kept = reached.items()

    // Only the earliest rule here with another value matters. If the earliest of all has the same
    // value, it has already found that one.
    var outer: Extent? = none
    if reached.peek() is some(first) {
      is_different = rules[first.extent.at].value != rules[next.at].value
      outer = if is_different { first.extent } else { first.outer }
      proof first_gives_outer(rules, order[..done], first, next)
    }

    prove is_first_in_the_way(rules, order[..done], next, outer)
    if outer is some(broad) {
      if broad.at < next.at { return (broad.at, next.at) }
      if broad.high < next.high or (broad.low == next.low and broad.high == next.high) {
        return (next.at, broad.at)
      }
    }

    added = Reached { extent: next, outer }
    reached.push(added, is_earlier)
    proof still_holds_all(before, kept, reached.items(), added, order, done)
    proof still_placed(rules, kept, reached.items(), added, order, done)
  }

  none
}

// Drops rules that end before the key, until the earliest that's left has it. Others that have
// ended can wait, since only the earliest is ever read.
fn drop_ended(edit reached: Heap<Reached>, key: Int) {
  proved require is_heap(reached.items(), is_earlier)
  spec before = (old reached).items()
  claim is_heap(reached.items(), is_earlier) and keeps_open(reached.items(), before, key)
  claim if reached.peek() is some(first) {
    key <= first.extent.high and every each in reached.items() { first.extent.at <= each.extent.at }
  }

  while reached.peek() is some(first) and first.extent.high < key {
    decreases reached.size

    reached.pop(is_earlier)
  }
}

fn in_visiting_order<V: Owned>(rules: [Rule<V>]) -> List<Extent> {
  claim is_visiting_order(rules, result)

  extents = List.filled_by(rules.size, at => extent_of(rules, at))
  extents.sorted_by(extent => (extent.low, -1 - extent.high, extent.at))
}

fn extent_of<V: Owned>(rules: [Rule<V>], at: Int) -> Extent {
  Extent { at, low: rules[at].low, high: rules[at].high }
}

fn is_earlier(a: Reached, b: Reached) -> Bool { a.extent.at < b.extent.at }
