// Shortens a row of pieces before the range search, by settling those that need no search.
//
// Say that a piece lies between two that accept just one value, the same one, and that its own rule
// is no dearer than theirs. Then some cheapest table makes it an exception, so the three can be
// folded into one piece, which may in turn be folded into its neighbors. So can three whose middle
// one accepts all that the others do, and that takes no rule.
//
// The search is slowest where a value alternates with a dearer one, since it can then leave out few
// links. So without this, a blanket whose exceptions have another cost would take cubic time. So
// would ranges with gaps between them, since a bar is a little dearer than a value of its cost.

part proofs/folding_floor

import ./line { Painting, Stroke }
import ./palette { Demand, RulePrice, ValueId, price_of }

// The pieces from `first` to `last`, inclusive, which have been folded into one.
data Block { first: Int, last: Int }

// What becomes of a piece that's folded into the two around it.
type Fold = same_outcome | exception(ValueId)

// As `line.cheapest`, though it may choose another of the tables that have the lowest price.
pub fn cheapest(take demands: List<Demand>, prices: [RulePrice]) -> List<Stroke> {
  claim every rival: Painting {
    if rival.meets(old demands) {
      result.sum(stroke => price_of(prices, stroke.value))
        <= rival.values.sum(value => price_of(prices, value))
    }
  }

  spec whole = demands
  needed = needed_values(demands)
  var row = List<Demand>(), blocks = List<Block>(), strokes = List<Stroke>()
  row.reserve(demands.size)
  blocks.reserve(demands.size)
  for piece, demand in take demands {
    invariant lists_needed(needed, row)
    invariant is_folded(whole, row + whole[piece..], prices, price_of_all(strokes, prices))

    spec before = row + whole[piece..]
    if row.size >= 2
        and row[row.size - 2] == demand
        and fold_for(demand, row[row.size - 1], needed, prices) is some(how) {
      row.truncate(row.size - 1)
      spec after = row + whole[piece + 1..]
      inner = blocks.pop() else panic("each piece of the row has a block")
      blocks[blocks.size - 1].last = piece
      if how is :exception(value) {
        proof one_fold(before, after, prices, row.size, price_of(prices, value))
        strokes.push(Stroke { first: inner.first, last: inner.last, value })
      } else {
        proof one_free_fold(before, after, prices, row.size)
      }
    } else {
      row.push(demand)
      blocks.push(Block { first: piece, last: piece })
    }
  }

  searched = line.cheapest(row, prices)
  spec floor = price_of_all(searched, prices) + price_of_all(strokes, prices)
  prove every rival: Painting {
    if rival.meets(whole) { floor <= total(rival, prices) }
  }

  strokes.append(searched.map(stroke => Stroke {
    ..stroke,
    first: blocks[stroke.first].first,
    last: blocks[stroke.last].last,
  }))

  strokes.sort_by_int(stroke => stroke.last)
  strokes
}

// Returns the values that some piece accepts where it wouldn't accept no match. A bar isn't one.
fn needed_values(demands: [Demand]) -> Set<ValueId> {
  claim lists_needed(result, demands)

  var needed = Set<ValueId>()
  for demand in demands {
    if not demand.allows_no_match { needed.extend(demand.values) }
  }

  needed
}

// Returns how a piece can be folded into the `outer` on both its sides, if it can.
fn fold_for(outer: Demand, inner: Demand, needed: Set<ValueId>, prices: [RulePrice]) -> Fold? {
  claim if result is some(:exception(value)) {
    can_fold(outer, inner, prices, price_of(prices, value))
      and not (outer.allows_no_match and needed.has(outer.values[0]))
  }

  [blanket] = outer.values else return none
  if inner.values.has(blanket) {
    return if inner.allows_no_match or not outer.allows_no_match { :same_outcome } else { none }
  }

  // The best table might leave just one side unmatched, unless no match is as good everywhere.
  if outer.allows_no_match and (inner.allows_no_match or needed.has(blanket)) { return none }

  value = try inner.values.min_by(each => prices[each])
  if prices[value] <= prices[blanket] { :exception(value) } else { none }
}
