// Shortens a row of pieces before the range search, by settling those that need no search.
//
// Say that a piece lies between two that accept just one value, the same one, and that its own rule
// is no dearer than theirs. Then some cheapest table makes it an exception, so the three can be
// folded into one piece, which may in turn be folded into its neighbors.
//
// The search is slowest where a value alternates with a dearer one, since it can then leave out few
// links. To break ties a bar is always a little dearer than a value of the same cost, so without
// this, ranges with gaps between them would take cubic time.

import ./line { Painting, Stroke }
import ./palette { Demand, RulePrice, ValueId, price_of }

// The pieces from `first` to `last`, inclusive, which have been folded into one.
data Block { first: Int, last: Int }

// As `line.cheapest`, though it may choose another of the tables that have the lowest price.
pub fn cheapest(demands: [Demand], prices: [RulePrice]) -> List<Stroke> {
  proved require every demand in demands { demand.has_no_repeats() }
  claim every rival: Painting {
    if rival.meets(demands) {
      result.sum(stroke => price_of(prices, stroke.value))
        <= rival.values.sum(value => price_of(prices, value))
    }
  }

  var row = List<Demand>(), blocks = List<Block>(), strokes = List<Stroke>()
  for piece, demand in demands {
    if row.size >= 2
        and row[row.size - 2] == demand
        and exception_value(demand, row[row.size - 1], prices) is some(value) {
      row.truncate(row.size - 1)
      inner = blocks.pop() else panic("each piece of the row has a block")
      strokes.push(Stroke { first: inner.first, last: inner.last, value })
      blocks[blocks.size - 1].last = piece
    } else {
      row.push(demand)
      blocks.push(Block { first: piece, last: piece })
    }
  }

  strokes.append(line.cheapest(row, prices).map(stroke => Stroke {
    ..stroke,
    first: blocks[stroke.first].first,
    last: blocks[stroke.last].last,
  }))

  strokes.sort_by_int(stroke => stroke.last)
  strokes
}

// Returns the value for a piece, if it can be made an exception to the `outer` on both its sides.
fn exception_value(outer: Demand, inner: Demand, prices: [RulePrice]) -> ValueId? {
  [blanket] = outer.values else return none
  if inner.values.has(blanket) or (inner.allows_no_match and outer.allows_no_match) { return none }

  value = try inner.values.min_by(each => prices[each])
  if prices[value] <= prices[blanket] { value } else { none }
}
