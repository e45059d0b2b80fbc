// The plain recurrence for a row, which tries every link, and why the search's prices are the same.

part of line

spec fn is_row(demands: [Demand]) -> Bool {
  every demand in demands { demand.values.size > 0 }
}

// The price of matching every piece from `start` up to `end`.
spec fn plain_cover(demands: [Demand], prices: [RulePrice], start: Int, end: Int) -> Int {
  decreases (end - start, 2, 0)

  if not (0 <= start < end <= demands.size) { return 0 }
  best_value(demands, prices, start, end, demands[start].values.size - 1)
}

// As `plain_cover`, if the first piece gets one of its values up to the one at `last`.
spec fn best_value(demands: [Demand], prices: [RulePrice], start: Int, end: Int, last: Int) -> Int {
  opaque

  decreases (end - start, 1, last)

  if not (0 <= start < end <= demands.size and 0 <= last < demands[start].values.size) { return 0 }
  value = demands[start].values[last]
  price = price_of(prices, value) + plain_remainder(demands, prices, start, value, end)
  if last == 0 {
    price
  } else {
    min(price, best_value(demands, prices, start, end, last - 1))
  }
}

// The price of the pieces between `piece` and `end`, once a rule for `piece` is paid for. That rule
// either stops there, or goes on to decide some next piece.
spec fn plain_remainder(
  demands: [Demand],
  prices: [RulePrice],
  piece: Int,
  value: ValueId,
  end: Int,
) -> Int {
  decreases (end - piece, 0, end)

  if not (0 <= piece < end <= demands.size) { return 0 }
  best_next(demands, prices, piece, value, end, end - 1)
}

// As `plain_remainder`, if the next piece is no later than `last`.
spec fn best_next(
  demands: [Demand],
  prices: [RulePrice],
  piece: Int,
  value: ValueId,
  end: Int,
  last: Int,
) -> Int {
  opaque

  decreases (end - piece, 0, last)

  if not (0 <= piece <= last < end <= demands.size) { return 0 }
  if last == piece { return plain_cover(demands, prices, piece + 1, end) }
  nearer = best_next(demands, prices, piece, value, end, last - 1)
  if not demands[last].values.has(value) { return nearer }
  gap = plain_cover(demands, prices, piece + 1, last)
  min(nearer, gap + plain_remainder(demands, prices, last, value, end))
}

proof fn best_value_is_least(
  demands: [Demand],
  prices: [RulePrice],
  start: Int,
  end: Int,
  last: Int,
) {
  require 0 <= start < end <= demands.size, 0 <= last < demands[start].values.size

  spec (best, values) = (best_value(demands, prices, start, end, last), demands[start].values)
  claim every i in 0..last + 1 {
    best <= price_of(prices, values[i]) + plain_remainder(demands, prices, start, values[i], end)
  }

  claim any i in 0..last + 1 {
    best == price_of(prices, values[i]) + plain_remainder(demands, prices, start, values[i], end)
  }

  decreases last

  if last > 0 { best_value_is_least(demands, prices, start, end, last - 1) }
}

proof fn best_next_is_least(
  demands: [Demand],
  prices: [RulePrice],
  piece: Int,
  value: ValueId,
  end: Int,
  last: Int,
) {
  require 0 <= piece <= last < end <= demands.size

  spec best = best_next(demands, prices, piece, value, end, last)
  claim best <= plain_cover(demands, prices, piece + 1, end)
  claim every next in piece + 1..last + 1 {
    if demands[next].values.has(value) {
      best
        <= plain_cover(demands, prices, piece + 1, next)
          + plain_remainder(demands, prices, next, value, end)
    }
  }

  claim best == plain_cover(demands, prices, piece + 1, end) or any next in piece + 1..last + 1 {
    demands[next].values.has(value)
      and best
        == plain_cover(demands, prices, piece + 1, next)
          + plain_remainder(demands, prices, next, value, end)
  }

  decreases last

  if last > piece {
    best_next_is_least(demands, prices, piece, value, end, last - 1)
  }
}

// Making a chain pass through a piece can't lower its price.
proof fn by_way_of(
  demands: [Demand],
  prices: [RulePrice],
  piece: Int,
  value: ValueId,
  middle: Int,
  end: Int,
) {
  require 0 <= piece <= middle < end <= demands.size, demands[middle].values.has(value)

  spec first_leg = plain_remainder(demands, prices, piece, value, middle)
  claim plain_remainder(demands, prices, piece, value, end)
    <= first_leg + plain_remainder(demands, prices, middle, value, end)

  decreases middle - piece

  if piece < middle {
    best_next_is_least(demands, prices, piece, value, middle, middle - 1)
    prove every next in piece + 1..middle {
      plain_remainder(demands, prices, next, value, end)
        <= plain_remainder(demands, prices, next, value, middle)
          + plain_remainder(demands, prices, middle, value, end)
    } by {
      by_way_of(demands, prices, next, value, middle, end)
    }
  }
}

// The candidates are each piece's values in turn.
spec fn lists_candidates(
  demands: [Demand],
  candidates: [Candidate],
  first_candidate: [Int],
) -> Bool {
  first_candidate.size == demands.size + 1
    and first_candidate[0] == 0
    and first_candidate[demands.size] == candidates.size
    and (every j in 0..first_candidate.size {
      every i in 0..j { first_candidate[i] <= first_candidate[j] }
    })
    and (every piece, demand in demands {
      first_candidate[piece + 1] == first_candidate[piece] + demand.values.size
    })
    and every at, candidate in candidates {
      0 <= candidate.piece < demands.size
        and first_candidate[candidate.piece] <= at < first_candidate[candidate.piece + 1]
        and demands[candidate.piece].values.get(at - first_candidate[candidate.piece])
          == candidate.value
    }
}

// Whether `found` is the last candidate of a value before `end`.
spec fn is_latest(candidates: [Candidate], value: ValueId, end: Int, found: Int?) -> Bool {
  (if found is some(at) {
    0 <= at < end <= candidates.size and candidates[at].value == value
  })
    and every at, candidate in candidates {
      if (found else -1) < at < end { candidate.value != value }
    }
}

spec fn chains_values(candidates: [Candidate]) -> Bool {
  every at, candidate in candidates {
    is_latest(candidates, candidate.value, at, candidate.previous)
  }
}

spec fn has_latest(latest: Map<ValueId, Int>, candidates: [Candidate]) -> Bool {
  every value: ValueId {
    is_latest(candidates, value, candidates.size, latest.get(value))
  }
}

spec fn Search.plain_remainder(self, at: Int, end: Int) -> Int {
  candidate = @candidates.get(at) else return 0
  plain_remainder(@demands, @prices, candidate.piece, candidate.value, end)
}

// The pieces from `start` up to `end`, and their candidates, have the plain recurrence's prices.
spec fn Search.is_priced(self, start: Int, end: Int) -> Bool {
  0 <= start <= end <= @demands.size
    and (every piece in start..end + 1 {
      @cover[piece] == plain_cover(@demands, @prices, piece, end)
    })
    and every at, candidate in @candidates {
      if start <= candidate.piece < end {
        @remainder[at] == plain_remainder(@demands, @prices, candidate.piece, candidate.value, end)
      }
    }
}

// Each link leads to a later candidate of the same value, before `limit`, and has the right price.
spec fn Search.has_true_links(self, limit: Int) -> Bool {
  limit <= @candidates.size and every at, candidate in @candidates {
    every link in @links[at] {
      0 <= link.candidate < limit
        and candidate.piece < @candidates[link.candidate].piece
        and candidate.value == @candidates[link.candidate].value
        and link.gap
          == plain_cover(@demands, @prices, candidate.piece + 1, @candidates[link.candidate].piece)
    }
  }
}

// Some link from one candidate gets a chain to another as cheaply as a direct link would.
spec fn Search.reaches(self, at: Int, target: Int) -> Bool {
  if not (0 <= at < target < @candidates.size) { return false }
  end = @candidates[target].piece
  any link in @links[at] {
    0 <= link.candidate < @candidates.size
      and @candidates[link.candidate].piece <= end
      and link.gap + @plain_remainder(link.candidate, end)
        <= plain_cover(@demands, @prices, @candidates[at].piece + 1, end)
  }
}

spec fn Search.reaches_all(self, limit: Int) -> Bool {
  limit <= @candidates.size and every target in 0..limit {
    every at in 0..target {
      if @candidates[at].value == @candidates[target].value { @reaches(at, target) }
    }
  }
}

// The candidates before `limit` have all the links that they need.
spec fn Search.has_links(self, limit: Int) -> Bool {
  @has_true_links(limit) and @reaches_all(limit)
}

// Linking to `target` has been done for the candidates after `next`.
spec fn Search.is_linking(self, next: Int?, target: Int) -> Bool {
  0 <= target < @candidates.size
    and @has_true_links(target + 1)
    and @reaches_all(target)
    and (if next is some(at) {
      0 <= at < target and @candidates[at].value == @candidates[target].value
    })
    and every at in (next else -1) + 1..target {
      if @candidates[at].value == @candidates[target].value { @reaches(at, target) }
    }
}

// A price is no more than stopping at a candidate, or taking one of its first links, would come to.
spec fn Search.is_least(self, price: Int, at: Int, link_count: Int, end: Int) -> Bool {
  0 <= at < @candidates.size
    and link_count <= @links[at].size
    and @plain_remainder(at, end) <= price
    and price <= plain_cover(@demands, @prices, @candidates[at].piece + 1, end)
    and every i in 0..link_count {
      price <= @links[at][i].gap + @plain_remainder(@links[at][i].candidate, end)
    }
}

// No link that was left out would have given a lower price.
proof fn links_suffice(search: Search, price: Int, at: Int, end: Int) {
  require 0 <= at < search.candidates.size, search.candidates[at].piece < end <= search.demands.size
  require search.has_links(search.first_candidate[end])
  require search.is_least(price, at, search.links[at].size, end)
  claim price == search.plain_remainder(at, end)

  (demands, prices, candidate) = (search.demands, search.prices, search.candidates[at])
  best_next_is_least(demands, prices, candidate.piece, candidate.value, end, end - 1)
  prove every next in candidate.piece + 1..end {
    if demands[next].values.has(candidate.value) {
      price
        <= plain_cover(demands, prices, candidate.piece + 1, next)
          + plain_remainder(demands, prices, next, candidate.value, end)
    }
  } by {
    target = search.first_candidate[next] + (demands[next].values.find(candidate.value) else 0)
    prove search.reaches(at, target)
    prove every link in search.links[at] {
      if search.candidates[link.candidate].piece <= next {
        search.plain_remainder(link.candidate, end)
          <= search.plain_remainder(link.candidate, next) + search.plain_remainder(target, end)
      }
    } by {
      by_way_of(
        demands,
        prices,
        search.candidates[link.candidate].piece,
        candidate.value,
        next,
        end,
      )
    }
  }
}

proof fn cheapest_candidate(search: Search, piece: Int, end: Int, best: Int) {
  require 0 <= piece < end <= search.demands.size

  spec (first, limit) = (search.first_candidate[piece], search.first_candidate[piece + 1])

  require every at in first..limit {
    best <= price_of(search.prices, search.candidates[at].value) + search.plain_remainder(at, end)
  }

  require any at in first..limit {
    best == price_of(search.prices, search.candidates[at].value) + search.plain_remainder(at, end)
  }

  claim best == plain_cover(search.demands, search.prices, piece, end)

  best_value_is_least(search.demands, search.prices, piece, end, limit - first - 1)
  prove every i, value in search.demands[piece].values {
    search.candidates[first + i].value == value
  }
}
