// Shortens a row of pieces before the range search, by settling those that need no search.
//
// Say that a piece lies between two that accept just one value, the same one, and that its own rule
// is no dearer than theirs. Then some cheapest table makes it an exception, so the three can be
// folded into one piece, which may in turn be folded into its neighbors. So can three whose middle
// one accepts all that the others do, and that takes no rule.
//
// The search is slowest where a value alternates with a dearer one, since it can then leave out few
// links. So without this, a blanket whose exceptions have another cost would take cubic time. So
// would ranges with gaps between them if bars are allowed, since a bar reaches this module as one
// more value, which is a little dearer than a value of its cost.
//
// One kind of fold can lose time. An exception at just its blanket's price lets the search leave
// out links, so the shorter row without it can take longer than the whole one. `cheapest_with_bars`
// and `cheapest_without_bars` differ only in when they run that risk.

part proofs/folding_floor

import ./line { Painting, Stroke }
import ./palette { Demand, RulePrice, ValueId, price_of }

// The pieces from `first` to `last`, inclusive, which have been folded into one.
data Block { first: Int, last: Int }

// What becomes of a piece that's folded into the two around it.
type Fold = same_outcome | exception(ValueId)

// Which exceptions to fold, by how their price compares with their blanket's.
type Exceptions = cheaper | cheaper_or_same_price

// A shorter row, with a block for each of its pieces, and the rules that have been settled.
data Folded { row: List<Demand>, blocks: List<Block>, strokes: List<Stroke> }

// As `line.cheapest`, though it may choose another of the tables that have the lowest price.
//
// A bar can go on a gap, so no gap cuts this row into short ones. Folding all that it can then
// saves time far more often than it loses any.
pub fn cheapest_with_bars(demands: [Demand], prices: [RulePrice]) -> List<Stroke> {
  claim has_lowest_price(result, demands, prices)

  search_rest(demands, prices, fold_row(demands, prices, :cheaper_or_same_price))
}

// The same, for a row in which no value stands for a bar. If folding all that it can leaves a row
// that could take longer, it starts again, and leaves same-price exceptions to the search.
pub fn cheapest_without_bars(demands: [Demand], prices: [RulePrice]) -> List<Stroke> {
  claim has_lowest_price(result, demands, prices)

  var folded = fold_row(demands, prices, :cheaper_or_same_price)
  if could_take_longer(folded.row, demands) { folded = fold_row(demands, prices, :cheaper) }
  search_rest(demands, prices, folded)
}

// No table that meets the demands has a lower price than the strokes.
pub spec fn has_lowest_price(strokes: [Stroke], demands: [Demand], prices: [RulePrice]) -> Bool {
  every rival: Painting {
    if rival.meets(demands) {
      strokes.sum(stroke => price_of(prices, stroke.value))
        <= rival.values.sum(value => price_of(prices, value))
    }
  }
}

// Searches the shorter row, and returns its rules and the settled ones, as rules for the whole row.
fn search_rest(whole: [Demand], prices: [RulePrice], take folded: Folded) -> List<Stroke> {
  proved require is_folded(whole, folded.row, prices, price_of_all(folded.strokes, prices))
  claim has_lowest_price(result, whole, prices)

  searched = line.cheapest(folded.row, prices)

  // A rival pays for the settled rules, and then for some table of the shorter row.
  spec floor = price_of_all(searched, prices) + price_of_all(folded.strokes, prices)
  prove every rival: Painting {
    if rival.meets(whole) { floor <= total(rival, prices) }
  }

  var strokes = take folded.strokes
  strokes.append(searched.map(stroke => Stroke {
    ..stroke,
    first: folded.blocks[stroke.first].first,
    last: folded.blocks[stroke.last].last,
  }))

  strokes.sort_by_int(stroke => stroke.last)
  strokes
}

// Whether searching one row with every link could take longer than searching another with few.
fn could_take_longer(shorter: [Demand], whole: [Demand]) -> Bool {
  // The 16 allows for how few pairs of candidates can be linked, and how quick a link is to try. It
  // was measured on 12,000 random rows that repeat a few wants, without bars: none took longer than
  // it did with no folding, and together they took half as long. Another number could also change
  // which of several equally good tables a caller gets.
  shorter.size < whole.size
    and work(shorter, pieces => pieces * pieces) > 16 * work(whole, pieces => pieces)
}

// Adds up the work on each candidate, which depends on how many pieces lie side by side with its
// own.
fn work(demands: [Demand], per_candidate: fn(i128) -> i128) -> i128 {
  demands
    .split_where(demand => demand.values.is_empty())
    .sum(row => per_candidate(row.size) * row.sum(demand => demand.values.size))
}

fn fold_row(demands: [Demand], prices: [RulePrice], exceptions: Exceptions) -> Folded {
  claim is_folded(demands, result.row, prices, price_of_all(result.strokes, prices))

  needed = needed_values(demands)
  var row = List<Demand>(), blocks = List<Block>(), strokes = List<Stroke>()
  row.reserve(demands.size)
  blocks.reserve(demands.size)
  for piece, demand in demands {
    invariant lists_needed(needed, row)
    invariant is_folded(demands, row + demands[piece..], prices, price_of_all(strokes, prices))

    spec before = row + demands[piece..]
    if row.size >= 2
        and row[row.size - 2] == demand
        and fold_for(demand, row[row.size - 1], needed, prices, exceptions) is some(how) {
      row.truncate(row.size - 1)
      spec after = row + demands[piece + 1..]
      inner = blocks.pop() else panic("each piece of the row has a block")
      blocks[blocks.size - 1].last = piece
      if how is :exception(value) {
        proof one_fold(before, after, prices, row.size, price_of(prices, value))
        strokes.push(Stroke { first: inner.first, last: inner.last, value })
      } else {
        proof one_free_fold(before, after, prices, row.size)
      }
    } else {
      row.push(demand)
      blocks.push(Block { first: piece, last: piece })
    }
  }

  Folded { row, blocks, strokes }
}

// Returns the values that are accepted by some piece that must have a match.
fn needed_values(demands: [Demand]) -> Set<ValueId> {
  claim lists_needed(result, demands)

  var needed = Set<ValueId>()
  for demand in demands {
    if not demand.allows_no_match { needed.extend(demand.values) }
  }

  needed
}

// Returns how a piece can be folded into the `outer` on both its sides, if it can.
fn fold_for(
  outer: Demand,
  inner: Demand,
  needed: Set<ValueId>,
  prices: [RulePrice],
  exceptions: Exceptions,
) -> Fold? {
  claim if result is some(:exception(value)) {
    can_fold(outer, inner, prices, price_of(prices, value))
      and not (outer.allows_no_match and needed.has(outer.values[0]))
  }

  [blanket] = outer.values else return none
  if inner.values.has(blanket) {
    return if inner.allows_no_match or not outer.allows_no_match { :same_outcome } else { none }
  }

  // The best table might leave just one side unmatched, unless no match is as good everywhere.
  if outer.allows_no_match and (inner.allows_no_match or needed.has(blanket)) { return none }

  value = try inner.values.min_by(each => prices[each])
  is_cheap_enough = match exceptions {
    :cheaper => prices[value] < prices[blanket]
    :cheaper_or_same_price => prices[value] <= prices[blanket]
  }

  if is_cheap_enough { :exception(value) } else { none }
}
