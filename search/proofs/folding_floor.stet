// Why folding three pieces into one never loses the cheapest table.
//
// If a rival decides the two outer pieces alike, it has a rule just for the inner one. Otherwise it
// has two rules that could be joined once the inner piece is gone. Either way it becomes a table
// for the shorter row, with one rule fewer that's at least as dear as the exception's.

part of folding

spec fn total(painting: Painting, prices: [RulePrice]) -> Int {
  painting.values.sum(value => price_of(prices, value))
}

spec fn price_of_all(strokes: [Stroke], prices: [RulePrice]) -> Int {
  strokes.sum(stroke => price_of(prices, stroke.value))
}

// Any table for the whole row costs `saving` more than some table for the shorter one.
spec fn is_folded(whole: [Demand], shorter: [Demand], prices: [RulePrice], saving: Int) -> Bool {
  every rival: Painting {
    if rival.meets(whole) { is_within(shorter, prices, total(rival, prices) - saving) }
  }
}

spec fn is_within(demands: [Demand], prices: [RulePrice], budget: Int) -> Bool {
  any painting: Painting {
    painting.meets(demands) and total(painting, prices) <= budget
  }
}

// One rule can't decide an inner piece and an outer one, and any rule for either costs `saving`.
spec fn can_fold(outer: Demand, inner: Demand, prices: [RulePrice], saving: Int) -> Bool {
  outer.values.size == 1
    and not inner.values.has(outer.values[0])
    and not (inner.allows_no_match and outer.allows_no_match)
    and saving <= price_of(prices, outer.values[0])
    and every value in inner.values { saving <= price_of(prices, value) }
}

spec fn lists_needed(needed: Set<ValueId>, demands: [Demand]) -> Bool {
  every demand in demands {
    demand.allows_no_match or every value in demand.values { needed.has(value) }
  }
}

// Where a piece was before the one at `inner` and the next were taken out.
spec fn unfolded(piece: Int, inner: Int) -> Int {
  if piece < inner { piece } else { piece + 2 }
}

// The winner is a rule that comes no later than `rule`.
spec fn is_above(winner: Int?, rule: Int) -> Bool { winner is some(above) and above <= rule }

spec fn is_layered(winners: [Int?]) -> Bool {
  every last in 0..winners.size {
    every first in 0..last {
      if winners[first] is some(rule) and winners[last] == rule {
        every piece in first..last { is_above(winners[piece], rule) }
      }
    }
  }
}

proof fn between(winners: [Int?], a: Int, b: Int, piece: Int) {
  require is_layered(winners), 0 <= a < winners.size, 0 <= b < winners.size
  claim if winners[a] is some(rule) and winners[b] == rule and min(a, b) <= piece <= max(a, b) {
    is_above(winners[piece], rule)
  }
}

// `after` lacks the piece at `inner` and the next, and gives those of one rule to `heir`.
spec fn is_handed_over(
  before: [Int?],
  after: [Int?],
  inner: Int,
  dropped: Int,
  heir: Int?,
) -> Bool {
  1 <= inner < before.size - 1 and after.size == before.size - 2 and every piece, winner in after {
    winner
      == if before[unfolded(piece, inner)] == dropped {
        heir
      } else {
        before[unfolded(piece, inner)]
      }
  }
}

// The upper of the two outer pieces' rules can give its pieces to the lower, or leave them
// unmatched if the other is.
proof fn joining_keeps_layers(
  before: [Int?],
  after: [Int?],
  inner: Int,
  upper: Int,
  lower: Int,
  dropped: Int,
) {
  require is_layered(before), 1 <= inner < before.size - 1
  require min(upper, lower) == inner - 1, max(upper, lower) == inner + 1
  require before[upper] == dropped, not is_above(before[lower], dropped)
  require is_handed_over(before, after, inner, dropped, before[lower])
  claim is_layered(after)

  prove every last in 0..after.size {
    every first in 0..last {
      every piece in first..last {
        if after[first] is some(rule) and after[last] == rule { is_above(after[piece], rule) }
      }
    }
  } by {
    (start, middle, end) = (unfolded(first, inner), unfolded(piece, inner), unfolded(last, inner))
    if after[first] != before[lower] {
      // A third rule that lies under a piece of the dropped one lies under both outer pieces.
      between(before, start, end, middle)
    }
  }
}

// If the outer pieces are decided alike, the inner one's rule decides no other.
proof fn dropping_keeps_layers(before: [Int?], after: [Int?], inner: Int, dropped: Int) {
  require is_layered(before), is_handed_over(before, after, inner, dropped, none)
  require before[inner] == dropped, before[inner - 1] == before[inner + 1]
  require before[inner - 1] != dropped
  claim every piece in 0..after.size { before[unfolded(piece, inner)] != dropped }
  claim is_layered(after)
}

// The dropped rule keeps its position, with a value that's free.
spec fn fold(rival: Painting, inner: Int, dropped: Int, heir: Int?) -> Painting {
  if not (1 <= inner < rival.winners.size - 1 and 0 <= dropped < rival.values.size) { return rival }
  Painting {
    values: rival.values[..dropped] + [-1] + rival.values[dropped + 1..],
    winners: (rival.winners[..inner] + rival.winners[inner + 2..]).map(
      winner => if winner == dropped { heir } else { winner }
    ),
  }
}

proof fn folded_is_cheaper(
  rival: Painting,
  prices: [RulePrice],
  inner: Int,
  dropped: Int,
  heir: Int?,
) {
  require 1 <= inner < rival.winners.size - 1, 0 <= dropped < rival.values.size

  spec folded = fold(rival, inner, dropped, heir)
  claim is_handed_over(rival.winners, folded.winners, inner, dropped, heir)
  claim total(folded, prices) + price_of(prices, rival.values[dropped]) == total(rival, prices)
}

// Each piece that's left still has a rule that suits it.
proof fn folded_meets(
  rival: Painting,
  before: [Demand],
  after: [Demand],
  inner: Int,
  dropped: Int,
  heir: Int?,
) {
  require 1 <= inner < before.size - 1, after == before[..inner] + before[inner + 2..]
  require rival.meets(before), 0 <= dropped < rival.values.size, heir != dropped

  spec folded = fold(rival, inner, dropped, heir)

  require is_handed_over(rival.winners, folded.winners, inner, dropped, heir)
  require is_layered(folded.winners)
  require every piece in 0..after.size {
    if rival.winners[unfolded(piece, inner)] == dropped {
      if heir is some(rule) {
        0 <= rule < rival.values.size and rival.values[rule] == rival.values[dropped]
      } else {
        before[unfolded(piece, inner)].allows_no_match
      }
    }
  }

  claim folded.meets(after)
}

proof fn one_fold(before: [Demand], after: [Demand], prices: [RulePrice], inner: Int, saving: Int) {
  require 1 <= inner < before.size - 1, after == before[..inner] + before[inner + 2..]
  require before[inner - 1] == before[inner + 1]
  require can_fold(before[inner - 1], before[inner], prices, saving)
  require if before[inner - 1].allows_no_match {
    every demand in before {
      demand.allows_no_match or not demand.values.has(before[inner - 1].values[0])
    }
  }

  claim is_folded(before, after, prices, saving)

  prove every rival: Painting {
    if rival.meets(before) { is_within(after, prices, total(rival, prices) - saving) }
  } by {
    winners = rival.winners
    if winners[inner - 1] == winners[inner + 1] {
      between(winners, inner - 1, inner + 1, inner)
      dropped = winners[inner] else 0
      prove winners[inner] == dropped
      folded = fold(rival, inner, dropped, none)

      // The inner piece's rule decides no other, so it can go.
      folded_is_cheaper(rival, prices, inner, dropped, none)
      dropping_keeps_layers(winners, folded.winners, inner, dropped)
      folded_meets(rival, before, after, inner, dropped, none)
    } else {
      is_left_upper = winners[inner - 1] is some(left) and not is_above(winners[inner + 1], left)
      (upper, lower) = if is_left_upper { (inner - 1, inner + 1) } else { (inner + 1, inner - 1) }
      dropped = winners[upper] else 0
      folded = fold(rival, inner, dropped, winners[lower])

      // The two outer pieces' rules are joined, which saves the upper one.
      folded_is_cheaper(rival, prices, inner, dropped, winners[lower])
      joining_keeps_layers(winners, folded.winners, inner, upper, lower, dropped)
      folded_meets(rival, before, after, inner, dropped, winners[lower])
    }
  }
}

// A table for a row is also one for that row with two pieces taken out.
proof fn one_free_fold(before: [Demand], after: [Demand], prices: [RulePrice], inner: Int) {
  require 1 <= inner < before.size - 1, after == before[..inner] + before[inner + 2..]
  claim is_folded(before, after, prices, 0)

  prove every rival: Painting {
    if rival.meets(before) { is_within(after, prices, total(rival, prices)) }
  } by {
    winners = rival.winners[..inner] + rival.winners[inner + 2..]
    shorter = Painting { values: rival.values, winners }
    prove every piece, winner in winners { winner == rival.winners[unfolded(piece, inner)] }
    prove is_layered(winners)
    prove shorter.meets(after)
    prove total(shorter, prices) == total(rival, prices)
  }
}
