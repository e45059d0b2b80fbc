// Shortens a row of pieces before the range search, by settling those that need no search.
//
// Say that a piece lies between two that accept just one value, the same one, and that its own rule
// is no dearer than theirs. Then some cheapest table makes it an exception, so the three can be
// folded into one piece, which may in turn be folded into its neighbors.
//
// The search is slowest where a value alternates with a dearer one, since it can then leave out few
// links. So without this, a blanket whose exceptions have another cost would take cubic time. So
// would ranges with gaps between them, since a bar is a little dearer than a value of its cost.

part proofs/folding_floor

import ./line { Painting, Stroke }
import ./palette { Demand, RulePrice, ValueId, price_of }

// The pieces from `first` to `last`, inclusive, which have been folded into one.
data Block { first: Int, last: Int }

// As `line.cheapest`, though it may choose another of the tables that have the lowest price.
pub fn cheapest(take demands: List<Demand>, prices: [RulePrice]) -> List<Stroke> {
  claim every rival: Painting {
    if rival.meets(old demands) {
      result.sum(stroke => price_of(prices, stroke.value))
        <= rival.values.sum(value => price_of(prices, value))
    }
  }

  spec whole = demands
  needed = needed_values(demands)
  var row = List<Demand>(), blocks = List<Block>(), strokes = List<Stroke>()
  row.reserve(demands.size)
  blocks.reserve(demands.size)
  for piece, demand in take demands {
    invariant lists_needed(needed, row)
    invariant is_folded(whole, row + whole[piece..], prices, price_of_all(strokes, prices))

    spec before = row + whole[piece..]
    if row.size >= 2
        and row[row.size - 2] == demand
        and exception_value(demand, row[row.size - 1], needed, prices) is some(value) {
      row.truncate(row.size - 1)
      spec after = row + whole[piece + 1..]
      proof one_fold(before, after, prices, row.size, price_of(prices, value))
      inner = blocks.pop() else panic("each piece of the row has a block")
      strokes.push(Stroke { first: inner.first, last: inner.last, value })
      blocks[blocks.size - 1].last = piece
    } else {
      row.push(demand)
      blocks.push(Block { first: piece, last: piece })
    }
  }

  searched = line.cheapest(row, prices)
  spec floor = price_of_all(searched, prices) + price_of_all(strokes, prices)
  prove every rival: Painting {
    if rival.meets(whole) { floor <= total(rival, prices) }
  }

  strokes.append(searched.map(stroke => Stroke {
    ..stroke,
    first: blocks[stroke.first].first,
    last: blocks[stroke.last].last,
  }))

  strokes.sort_by_int(stroke => stroke.last)
  strokes
}

// Returns the values that some piece accepts where it wouldn't accept no match. A bar isn't one.
fn needed_values(demands: [Demand]) -> Set<ValueId> {
  claim lists_needed(result, demands)

  var needed = Set<ValueId>()
  for demand in demands {
    if not demand.allows_no_match { needed.extend(demand.values) }
  }

  needed
}

// Returns the value for a piece, if it can be made an exception to the `outer` on both its sides.
fn exception_value(
  outer: Demand,
  inner: Demand,
  needed: Set<ValueId>,
  prices: [RulePrice],
) -> ValueId? {
  claim if result is some(value) { can_fold(outer, inner, prices, price_of(prices, value)) }
  claim if result is not none and outer.allows_no_match { not needed.has(outer.values[0]) }

  [blanket] = outer.values else return none
  if inner.values.has(blanket) { return none }

  // The best table might leave just one side unmatched, unless no match is as good everywhere.
  if outer.allows_no_match and (inner.allows_no_match or needed.has(blanket)) { return none }

  value = try inner.values.min_by(each => prices[each])
  if prices[value] <= prices[blanket] { value } else { none }
}
