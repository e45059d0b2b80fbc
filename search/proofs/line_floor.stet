// Why no table at all has a lower price than the plain recurrence gives.

part of line

spec fn Painting.spent_on(self, prices: [RulePrice], start: Int, end: Int) -> Int {
  claim result >= 0

  if 0 <= start <= end <= @winners.size { spent(prices, @values, @winners[start..end]) } else { 0 }
}

spec fn Painting.matches_all(self, start: Int, end: Int) -> Bool {
  0 <= start <= end <= @winners.size and every piece in start..end { @winners[piece] is not none }
}

// Two stretches that share no rule are paid for separately, within one that holds both.
proof fn stretches_apart(
  rival: Painting,
  prices: [RulePrice],
  whole: (Int, Int),
  left: (Int, Int),
  right: (Int, Int),
) {
  require 0 <= whole.0 <= left.0 <= left.1 <= right.0 <= right.1 <= whole.1 <= rival.winners.size
  require every i in left.0..left.1 {
    every j in right.0..right.1 {
      rival.winners[i] is none or rival.winners[i] != rival.winners[j]
    }
  }

  claim rival.spent_on(prices, left.0, left.1) + rival.spent_on(prices, right.0, right.1)
    <= rival.spent_on(prices, whole.0, whole.1)
}

proof fn cover_is_floor(
  demands: [Demand],
  prices: [RulePrice],
  rival: Painting,
  start: Int,
  end: Int,
) {
  require rival.meets(demands), rival.matches_all(start, end)
  claim plain_cover(demands, prices, start, end) <= rival.spent_on(prices, start, end)
  decreases (end - start, 1)

  if start < end {
    rule = rival.winners[start] else 0
    best_value_is_least(demands, prices, start, end, demands[start].values.size - 1)
    chain_is_floor(demands, prices, rival, rule, start, end)
  }
}

// The rules that show between two pieces of one rule lie on top of it, so they show nowhere else.
proof fn chain_is_floor(
  demands: [Demand],
  prices: [RulePrice],
  rival: Painting,
  rule: Int,
  piece: Int,
  end: Int,
) {
  require rival.meets(demands), rival.matches_all(piece, end)
  require piece < end, rival.winners[piece] == rule

  spec value = rival.values.get(rule) else 0
  claim price_of(prices, value) + plain_remainder(demands, prices, piece, value, end)
    <= rival.spent_on(prices, piece, end)

  decreases (end - piece, 0)

  best_next_is_least(demands, prices, piece, value, end, end - 1)
  if rival.winners[piece + 1..end].find(rule) is some(skipped) {
    next = piece + 1 + skipped
    cover_is_floor(demands, prices, rival, piece + 1, next)
    chain_is_floor(demands, prices, rival, rule, next, end)
    stretches_apart(rival, prices, (piece, end), (piece + 1, next), (next, end))
  } else {
    // The rule shows nowhere else, so other rules cover the rest.
    cover_is_floor(demands, prices, rival, piece + 1, end)
    spent_on_one(prices, rival.values, rival.winners[piece..piece + 1], rule)
    stretches_apart(rival, prices, (piece, end), (piece, piece + 1), (piece + 1, end))
  }
}

// A price for the pieces before `end` is no more than it takes to cover them all, or to leave one
// unmatched and cover the rest, if that rest starts before `limit`.
spec fn is_least_total(
  demands: [Demand],
  prices: [RulePrice],
  totals: [Price],
  price: Int,
  end: Int,
  limit: Int,
) -> Bool {
  limit <= totals.size + 1
    and limit <= demands.size + 1
    and price <= plain_cover(demands, prices, 0, end)
    and every start in 1..limit {
      if demands[start - 1].allows_no_match {
        price <= totals[start - 1] + plain_cover(demands, prices, start, end)
      }
    }
}

spec fn are_floors(demands: [Demand], prices: [RulePrice], totals: [Price]) -> Bool {
  every rival: Painting {
    if rival.meets(demands) {
      every end, total in totals { total <= rival.spent_on(prices, 0, end) }
    }
  }
}

proof fn one_more_total(demands: [Demand], prices: [RulePrice], totals: [Price], price: Price) {
  spec end = totals.size

  require are_floors(demands, prices, totals)
  require is_least_total(demands, prices, totals, price, end, end + 1)

  claim are_floors(demands, prices, totals + [price])

  prove every rival: Painting {
    if rival.meets(demands) { price <= rival.spent_on(prices, 0, end) }
  } by {
    if rival.winners[..end].find_last_where(winner => winner is none) is some(gap) {
      cover_is_floor(demands, prices, rival, gap + 1, end)
      stretches_apart(rival, prices, (0, end), (0, gap), (gap + 1, end))
    } else {
      // The rival leaves no piece unmatched.
      cover_is_floor(demands, prices, rival, 0, end)
    }
  }
}

// Every rival spends at least `price` on the pieces before `end`.
spec fn is_floor_before(demands: [Demand], prices: [RulePrice], price: Int, end: Int) -> Bool {
  every rival: Painting {
    if rival.meets(demands) { price <= rival.spent_on(prices, 0, end) }
  }
}

// No rule is in two rows, so their lowest prices add up.
proof fn one_more_row(
  demands: [Demand],
  prices: [RulePrice],
  start: Int,
  end: Int,
  before: Int,
  price: Int,
) {
  require 0 <= start <= end <= demands.size, start == 0 or demands[start - 1].values.is_empty()
  require is_floor_before(demands, prices, before, start - 1)
  require is_floor_before(demands[start..end], prices, price, end - start)
  claim is_floor_before(demands, prices, before + price, end)

  prove every rival: Painting {
    if rival.meets(demands) { before + price <= rival.spent_on(prices, 0, end) }
  } by {
    row = Painting { values: rival.values, winners: rival.winners[start..end] }
    prove row.meets(demands[start..end])
    prove row.winners[0..end - start] == rival.winners[start..end]
    prove price <= row.spent_on(prices, 0, end - start)
    prove before <= rival.spent_on(prices, 0, start - 1)
    if start > 0 {
      prove rival.winners[start - 1] is none
      stretches_apart(rival, prices, (0, end), (0, start - 1), (start, end))
    }
  }
}
