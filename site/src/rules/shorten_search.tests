import ./shorten_picks { as_they_are }

type Peg = Int where 0 <= it <= 9

// A clip along one line, which overlaps any other in the same pile.
data Piece { ends: [Peg; 2], keeps_direction: Bool, pile: Peg }

fn run_of(pieces: [Piece]) -> Run {
  Run {
    prices: Prices(pieces.size, (before, after) => {
      from = pieces[before.at].ends[if before.is_turned { 0 } else { 1 }]
      to = pieces[after.at].ends[if after.is_turned { 1 } else { 0 }]
      F64((to - from).abs())
    }),
    overlaps: pieces.map(a => pieces.map(b => a.pile == b.pile)),
    keeps_direction: pieces.map(piece => piece.keeps_direction),
  }
}

test "no directions are cheaper than those that are found" (pieces: [Piece; 5]) {
  run = run_of(pieces)
  prices = List.filled_by(32, bits => {
    run.price(List.filled_by(5, at => Pick {
      at,
      is_turned: not pieces[at].keeps_direction and (bits >> at) & 1 == 1,
    }))
  })

  expect run.price(run.turned(as_they_are(5))) == prices.min()
}

test "a polished tour has each clip once, breaks no rule and is no dearer" (pieces: List<Piece>) {
  run = run_of(pieces)
  tour = run.polished(as_they_are(pieces.size))
  expect tour.map(pick => pick.at).sorted() == List.filled_by(pieces.size, at => at)
  expect run.price(tour) <= run.price(run.turned(as_they_are(pieces.size)))
  for place, pick in tour {
    piece = pieces[pick.at]
    expect not (pick.is_turned and piece.keeps_direction)
    expect tour[..place].all(
      earlier => earlier.at < pick.at or pieces[earlier.at].pile != piece.pile
    )
  }
}

test "clips that lie end to end are strung together" {
  pieces = [(0, 1), (4, 3), (2, 3), (5, 4), (2, 1)].map(((from, to)) => Piece {
    ends: [from, to],
    keeps_direction: false,
    pile: 0,
  })

  var run = run_of(pieces)
  for edit row in run.overlaps { row.fill(false) }
  expect run.price(run.polished(as_they_are(5))) == 0.0
}
