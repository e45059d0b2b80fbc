// Finds the cheapest range rules for a row of pieces, each of which is a region with one demand.
//
// Trimming the hidden ends of a table's rules changes neither its cost nor its outcomes. So only
// tables need be tried in which rules nest, and each rule decides its own first and last piece.
// Such a rule is a chain of pieces that accept its value, and each gap in the chain is a smaller
// problem of the same kind, whose rules go on top.
//
// The search moves an end along the row, and prices every stretch that stops there. It keeps only
// the prices for the current end, and the links that a best chain might use. For n candidates and k
// links, that takes n * (n + k) steps and n + k memory.

part proofs/line_floor, proofs/line_recurrence

import ./palette { Demand, Price, RulePrice, ValueId, price_of }
import ./spending { spent, spent_apart, spent_on_one }

// A rule over the pieces from `first` to `last`, inclusive.
pub data Stroke { first: Int, last: Int, value: ValueId }

// The pieces from `start` up to, but not including, `end`.
data Stretch { start: Int, end: Int }

// A way for a chain to go on to a later candidate, and the price of covering the pieces that it
// skips.
data Link { candidate: Int, gap: Price }

// One value that one piece accepts. `previous` is the nearest earlier candidate of the same value.
data Candidate { piece: Int, value: ValueId, previous: Int? }

type Search {
  demands: [Demand],
  prices: [RulePrice],
  candidates: List<Candidate>,
  // A piece's candidates are those from its own entry up to the next piece's.
  first_candidate: List<Int>,
  // For each candidate, the links from it, nearest first.
  links: List<List<Link>>,
  // For each piece, the price of covering it and all the others before the current end.
  cover: List<Price>,
  // For each candidate, the price of the pieces between it and the current end, once its rule is
  // paid for.
  remainder: List<Price>,
}
  claim is_row(@demands)
  claim lists_candidates(@demands, @candidates, @first_candidate)
  claim chains_values(@candidates)
  claim @links.size == @candidates.size and @remainder.size == @candidates.size
  claim @cover.size == @demands.size + 1

// Any first-match table, as the pieces see it: the value of each of its rules, and the position of
// the rule that decides each piece.
pub spec data Painting { values: List<ValueId>, winners: List<Int?> }

pub spec fn Painting.meets(self, demands: [Demand]) -> Bool {
  @winners.size == demands.size
    and (every piece, winner in @winners {
      if winner is some(rule) {
        0 <= rule < @values.size and demands[piece].values.has(@values[rule])
      } else {
        demands[piece].allows_no_match
      }
    })
    // A rule covers all that lies between two of its pieces, so only an earlier one can show there.
    and every last in 0..@winners.size {
      every first in 0..last {
        if @winners[first] is some(rule) and @winners[last] == rule {
          every piece in first..last { @winners[piece] is some(above) and above <= rule }
        }
      }
    }
}

// Returns the cheapest rules that meet the demands, with each exception before its broader rule.
pub fn cheapest(demands: [Demand], prices: [RulePrice]) -> List<Stroke> {
  claim every rival: Painting {
    if rival.meets(demands) {
      result.sum(stroke => price_of(prices, stroke.value))
        <= rival.values.sum(value => price_of(prices, value))
    }
  }

  // No rule can cross a piece that accepts no value, so the rows between those are independent.
  var strokes = List<Stroke>(), floor = Price(0), start = 0
  for end in 0..demands.size + 1 {
    invariant 0 <= start <= end and is_floor_before(demands, prices, floor, start - 1)
    invariant start == 0 or start > demands.size or demands[start - 1].values.is_empty()

    if end < demands.size and not demands[end].values.is_empty() { continue }
    (row, row_floor) = cheapest_in_row(demands[start..end], prices)
    for stroke in row {
      strokes.push(Stroke { ..stroke, first: start + stroke.first, last: start + stroke.last })
    }

    proof one_more_row(demands, prices, start, end, floor, row_floor)
    floor += row_floor
    start = end + 1
  }

  // The floor is proved, but the way back from it to the rules isn't.
  if strokes.sum(stroke => Price(prices[stroke.value])) != floor {
    panic("the search's rules don't have the lowest price")
  }

  strokes
}

// Returns the cheapest rules for a row, and a price that no table goes below.
fn cheapest_in_row(demands: [Demand], prices: [RulePrice]) -> (List<Stroke>, Price) {
  proved require is_row(demands)
  claim is_floor_before(demands, prices, result.1, demands.size)

  var search = Search.new(demands, prices)
  (outermost, floor) = search.stretches_to_cover()
  var stretches = outermost, strokes = List<Stroke>()
  while stretches.pop() is some(stretch) {
    search.price_stretches(stretch)
    var piece = stretch.start
    while piece < stretch.end {
      stroke = search.best_stroke(piece, stretch.end, edit stretches)
      strokes.push(stroke)
      piece = stroke.last + 1
    }
  }

  strokes.sort_by_int(stroke => stroke.last)
  (strokes, floor)
}

fn Search.new(demands: [Demand], prices: [RulePrice]) -> Search {
  proved require is_row(demands)
  claim result.demands == demands and result.prices == prices
  claim result.has_links(0) and result.is_priced(0, 0)

  var candidates = List<Candidate>(), first_candidate: List<Int> = [0], latest = Map<ValueId, Int>()
  for piece, demand in demands {
    invariant chains_values(candidates) and has_latest(latest, candidates)

    spec before = candidates
    for done, value in demand.values {
      invariant candidates.size == before.size + done and candidates[..before.size] == before
      invariant every at in before.size..candidates.size {
        candidates[at].piece == piece and candidates[at].value == demand.values[at - before.size]
      }

      invariant chains_values(candidates) and has_latest(latest, candidates)

      previous = latest.put(value, candidates.size)
      candidates.push(Candidate { piece, value, previous })
    }

    first_candidate.push(candidates.size)
  }

  Search {
    demands,
    prices,
    links: List.filled(candidates.size, List<Link>()),
    cover: List.filled(demands.size + 1, Price(0)),
    remainder: List.filled(candidates.size, Price(0)),
    candidates,
    first_candidate,
  }
}

// Finds every link, and decides which pieces are better left with no match. Returns the stretches
// between those, and their price.
fn Search.stretches_to_cover(edit self) -> (List<Stretch>, Price) {
  proved require @has_links(0) and @is_priced(0, 0)
  claim is_floor_before(@demands, @prices, result.1, @demands.size)

  // For each end, the lowest price of the pieces before it, and where the last covered stretch
  // starts.
  var totals: List<Price> = [0], starts: List<Int> = [0]
  for piece in 0..@demands.size {
    // The links and prices are right for the current end, and no table beats any of the totals.
    invariant @has_links(@first_candidate[piece]) and @is_priced(0, piece)
    invariant totals.size == piece + 1 and are_floors(@demands, @prices, totals)

    @link_to(piece)
    end = piece + 1
    @price_stretches(Stretch { start: 0, end })

    var best = @cover[0], best_start = 0
    for start in 1..end + 1 {
      invariant is_least_total(@demands, @prices, totals, best, end, start)

      // Only a piece that's left unmatched can come just before a covered stretch.
      if @demands[start - 1].allows_no_match and totals[start - 1] + @cover[start] <= best {
        best = totals[start - 1] + @cover[start]
        best_start = start
      }
    }

    proof one_more_total(@demands, @prices, totals, best)
    totals.push(best)
    starts.push(best_start)
  }

  var stretches = List<Stretch>(), end = @demands.size
  while end > 0 {
    stretches.push(Stretch { start: starts[end], end })
    end = starts[end] - 1
  }

  (stretches, totals[@demands.size])
}

// Makes the stretch's end the current one, and prices the pieces and candidates within the stretch.
fn Search.price_stretches(edit self, stretch: Stretch) {
  require 0 <= stretch.start <= stretch.end <= @demands.size
  claim if (old self).has_links(@first_candidate[stretch.end]) {
    @is_priced(stretch.start, stretch.end)
  }

  spec is_linked = @has_links(@first_candidate[stretch.end])
  @cover[stretch.end] = 0
  for piece in reverse stretch.start..stretch.end {
    invariant if is_linked { @is_priced(piece, stretch.end) }

    var best = Price.max_value()
    for at in @first_candidate[piece]..@first_candidate[piece + 1] {
      invariant if is_linked { @is_priced(piece + 1, stretch.end) }
      invariant every done in @first_candidate[piece]..at {
        best <= price_of(@prices, @candidates[done].value) + @remainder[done]
          and if is_linked { @remainder[done] == @plain_remainder(done, stretch.end) }
      }

      invariant if at == @first_candidate[piece] {
        best == Price.max_value()
      } else {
        any done in @first_candidate[piece]..at {
          best == price_of(@prices, @candidates[done].value) + @remainder[done]
        }
      }

      remainder = @best_remainder(at, piece, stretch.end)
      @remainder[at] = remainder
      best = min(best, @prices[@candidates[at].value] + remainder)
    }

    proof if is_linked { cheapest_candidate(self, piece, stretch.end, best) }
    @cover[piece] = best
  }
}

// Prices what follows a candidate at some piece, given the prices of the later pieces and
// candidates.
fn Search.best_remainder(self, at: Int, piece: Int, end: Int) -> Price {
  proved require 0 <= piece < end <= @demands.size
  proved require @first_candidate[piece] <= at < @first_candidate[piece + 1]
  claim if @has_links(@first_candidate[end]) and @is_priced(piece + 1, end) {
    result == @plain_remainder(at, end)
  }

  spec is_ready = @has_links(@first_candidate[end]) and @is_priced(piece + 1, end)
  proof best_next_is_least(@demands, @prices, piece, @candidates[at].value, end, end - 1)
  end_candidate = @first_candidate[end]
  var best = @cover[piece + 1]
  for done, link in @links[at] {
    invariant if is_ready { @is_least(best, at, done, end) }

    if link.candidate >= end_candidate { break }
    best = min(best, link.gap + @remainder[link.candidate])
  }

  proof if is_ready { links_suffice(self, best, at, end) }
  best
}

// Links earlier candidates to those of the piece at the current end. A link is left out if the
// chain could get there as cheaply by way of a piece in between, which keeps the links few.
fn Search.link_to(edit self, piece: Int) {
  proved require 0 <= piece < @demands.size
  proved require @has_links(@first_candidate[piece]) and @is_priced(0, piece)
  claim @has_links(@first_candidate[piece + 1])

  for target in @first_candidate[piece]..@first_candidate[piece + 1] {
    invariant @has_links(target)

    var earlier = @candidates[target].previous
    while earlier is some(at) {
      @link_if_needed(at, target)
      earlier = @candidates[at].previous
    }
  }
}

fn Search.link_if_needed(edit self, at: Int, target: Int) {
  proved require @is_linking(at, target) and @is_priced(0, @candidates[target].piece)
  claim @is_linking(@candidates[at].previous, target)

  if @best_link(at, @candidates[target].piece) is none {
    gap = @cover[@candidates[at].piece + 1]
    @links[at].push(Link { candidate: target, gap })
  }

  proof best_next_is_least(
    @demands,
    @prices,
    @candidates[at].piece,
    @candidates[at].value,
    @candidates[target].piece,
    @candidates[target].piece - 1,
  )
  prove @reaches(at, target)
}

// Returns the candidate that a cheapest chain goes on to, or none if it has to stop at this one.
fn Search.best_link(self, at: Int, end: Int) -> Int? {
  claim if result is some(next) {
    next < @first_candidate[end] and any link in @links[at] {
      link.candidate == next and link.gap + @remainder[next] == @remainder[at]
    }
  }

  for link in @links[at] {
    if link.candidate >= @first_candidate[end] { break }
    if link.gap + @remainder[link.candidate] == @remainder[at] { return link.candidate }
  }

  none
}

// Returns the rule that starts at a piece in the cheapest cover, and adds its gaps to `gaps`.
fn Search.best_stroke(self, first: Int, end: Int, edit gaps: List<Stretch>) -> Stroke {
  var at = @first_candidate[first]
  while @prices[@candidates[at].value] + @remainder[at] != @cover[first] { at += 1 }
  while @best_link(at, end) is some(next) {
    gaps.push(Stretch { start: @candidates[at].piece + 1, end: @candidates[next].piece })
    at = next
  }

  Stroke { first, last: @candidates[at].piece, value: @candidates[at].value }
}
