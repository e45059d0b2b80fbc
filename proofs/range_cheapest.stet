// Shows that a table that meets some wants is one of the paintings that the search's price beats.

part of range

// The pieces are in order, and each has the demand of its lowest key.
spec fn are_pieces_of<V: Owned + Key>(
  wants: Table<Want<V>>,
  palette: Palette<V>,
  pieces: [Piece],
) -> Bool {
  (every piece in pieces {
    not piece.demand.allows_any_value and palette.translates(wants.outcome(piece.low), piece.demand)
  })
    and every j in 0..pieces.size {
      every i in 0..j { pieces[i].low < pieces[j].low }
    }
}

spec fn as_painting<V: Owned + Key>(
  table: Table<V>,
  palette: Palette<V>,
  pieces: [Piece],
) -> Painting {
  Painting {
    values: table.values().map(value => palette.id_of(value)),
    winners: pieces.map(piece => table.decider(piece.low)),
  }
}

proof fn rival_paints<V: Owned + Key>(
  wants: Table<Want<V>>,
  palette: Palette<V>,
  pieces: [Piece],
  rival: Table<V>,
) {
  require are_pieces_of(wants, palette, pieces), meets(wants, rival)
  claim as_painting(rival, palette, pieces).meets(pieces.map(piece => piece.demand))
}
