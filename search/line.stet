// Finds the cheapest range rules for a row of pieces, each of which is a region with one demand.
//
// Trimming the hidden ends of a table's rules changes neither its cost nor its outcomes. So only
// tables need be tried in which rules nest, and each rule decides its own first and last piece.
// Such a rule is a chain of pieces that accept its value, and each gap in the chain is a smaller
// problem of the same kind, whose rules go on top.
//
// The search moves an end along the row, and prices every stretch that stops there. It keeps only
// the prices for the current end, and the links that a best chain might use. For n choices and k
// links, that takes n * (n + k) steps and n + k memory.

import ./palette { Demand, Price, ValueId }

// A rule over the pieces from `first` to `last`, inclusive.
pub data Stroke { first: Int, last: Int, value: ValueId }

// The pieces from `start` up to, but not including, `end`.
data Stretch { start: Int, end: Int }

// A way for a chain to go on to a later choice, and the price of covering the pieces that it skips.
data Link { choice: Int, gap: Price }

// One value that one piece accepts. `previous` is the nearest earlier choice of the same value.
data Choice { piece: Int, value: ValueId, previous: Int?, links: List<Link> }

type Search {
  prices: [Price],
  choices: List<Choice>,
  // A piece's choices are those from its own entry up to the next piece's.
  first_choice: List<Int>,
  // For each piece, the price of covering it and all the others before the current end.
  cover: List<Price>,
  // For each choice, the price of the pieces between it and the current end, once its rule is paid
  // for.
  remainder: List<Price>,
}

// Returns the cheapest rules that meet the demands, with each exception before its broader rule.
// Every demand has to list at least one value.
pub fn cheapest(demands: [Demand], prices: [Price]) -> List<Stroke> {
  var search = Search.new(demands, prices)
  var stretches = search.stretches_to_cover(demands), strokes = List<Stroke>()
  while stretches.pop() is some(stretch) {
    search.price_stretches(stretch)
    var piece = stretch.start
    while piece < stretch.end {
      stroke = search.best_stroke(piece, stretch.end, edit stretches)
      strokes.push(stroke)
      piece = stroke.last + 1
    }
  }

  strokes.sort_by_int(stroke => stroke.last)
  strokes
}

fn Search.new(demands: [Demand], prices: [Price]) -> Search {
  var choices = List<Choice>(), first_choice: List<Int> = [0], latest = Map<ValueId, Int>()
  for piece, demand in demands {
    for value in demand.values {
      previous = latest.put(value, choices.size)
      choices.push(Choice { piece, value, previous, links: [] })
    }

    first_choice.push(choices.size)
  }

  cover = List.filled(demands.size + 1, Price(0))
  Search { prices, remainder: List.filled(choices.size, Price(0)), choices, first_choice, cover }
}

// Finds every link, and decides which pieces are better left with no match. Returns the stretches
// between those.
fn Search.stretches_to_cover(edit self, demands: [Demand]) -> List<Stretch> {
  // For each end, the lowest price of the pieces before it, and where the last covered stretch
  // starts.
  var totals: List<Price> = [0], starts: List<Int> = [0]
  for piece in 0..demands.size {
    @link_to(piece)
    end = piece + 1
    @price_stretches(Stretch { start: 0, end })

    var best = @cover[0], best_start = 0
    for start in 1..=end {
      // Only a piece that's left unmatched can come just before a covered stretch.
      if demands[start - 1].allows_no_match and totals[start - 1] + @cover[start] <= best {
        best = totals[start - 1] + @cover[start]
        best_start = start
      }
    }

    totals.push(best)
    starts.push(best_start)
  }

  var stretches = List<Stretch>(), end = demands.size
  while end > 0 {
    stretches.push(Stretch { start: starts[end], end })
    end = starts[end] - 1
  }

  stretches
}

// Makes the stretch's end the current one, and prices the pieces and choices within the stretch.
fn Search.price_stretches(edit self, stretch: Stretch) {
  end_choice = @first_choice[stretch.end]
  @cover[stretch.end] = 0
  for piece in reverse stretch.start..stretch.end {
    var best = Price.max_value()
    for at in @first_choice[piece]..@first_choice[piece + 1] {
      var remainder = @cover[piece + 1]
      for link in @choices[at].links {
        if link.choice >= end_choice { break }
        remainder = min(remainder, link.gap + @remainder[link.choice])
      }

      @remainder[at] = remainder
      best = min(best, @prices[@choices[at].value] + remainder)
    }

    @cover[piece] = best
  }
}

// Links earlier choices to those of the piece at the current end. A link is left out if the chain
// could get there as cheaply by way of a piece in between, which keeps the links few.
fn Search.link_to(edit self, piece: Int) {
  for target in @first_choice[piece]..@first_choice[piece + 1] {
    var earlier = @choices[target].previous
    while earlier is some(at) {
      if @best_link(at, piece) is none {
        gap = @cover[@choices[at].piece + 1]
        @choices[at].links.push(Link { choice: target, gap })
      }

      earlier = @choices[at].previous
    }
  }
}

// Returns the choice that a cheapest chain goes on to, or none if it has to stop at this one.
fn Search.best_link(self, at: Int, end: Int) -> Int? {
  for link in @choices[at].links {
    if link.choice >= @first_choice[end] { break }
    if link.gap + @remainder[link.choice] == @remainder[at] { return link.choice }
  }

  none
}

// Returns the rule that starts at a piece in the cheapest cover, and adds its gaps to `gaps`.
fn Search.best_stroke(self, first: Int, end: Int, edit gaps: List<Stretch>) -> Stroke {
  var at = @first_choice[first]
  while @prices[@choices[at].value] + @remainder[at] != @cover[first] { at += 1 }
  while @best_link(at, end) is some(next) {
    gaps.push(Stretch { start: @choices[at].piece + 1, end: @choices[next].piece })
    at = next
  }

  Stroke { first, last: @choices[at].piece, value: @choices[at].value }
}
