type Peg = Int where 0 <= it <= 9

// A clip along one line, which overlaps any other in the same pile.
data Piece { ends: [Peg; 2], keeps_direction: Bool, pile: Peg }

fn run_of(pieces: [Piece]) -> Run {
  ends = pieces.flat_map(piece => piece.ends.list())
  Run {
    prices: ends.map(from => ends.map(to => F64((to - from).abs()))),
    overlaps: pieces.map(a => pieces.map(b => a.pile == b.pile)),
    keeps_direction: pieces.map(piece => piece.keeps_direction),
  }
}

fn as_given(count: Int) -> List<Int> { List.filled_by(count, clip => 2 * clip) }

test "no directions are cheaper than those that are found" (pieces: [Piece; 5]) {
  run = run_of(pieces)
  prices = List.filled_by(32, bits => {
    run.price(
      List.filled_by(
        5,
        at => 2 * at + if pieces[at].keeps_direction { 0 } else { (bits >> at) & 1 },
      )
    )
  })

  expect run.price(run.turned(as_given(5))) == prices.min()
}

test "a polished tour has each clip once, breaks no rule and is no dearer" (pieces: List<Piece>) {
  run = run_of(pieces)
  tour = run.polished(as_given(pieces.size))
  expect tour.map(end => end / 2 * 2).sorted() == as_given(pieces.size)
  expect run.price(tour) <= run.price(run.turned(as_given(pieces.size)))
  for at, end in tour {
    piece = pieces[end / 2]
    expect end % 2 == 0 or not piece.keeps_direction
    expect tour[..at].all(earlier => earlier < end or pieces[earlier / 2].pile != piece.pile)
  }
}

test "clips that lie end to end are strung together" {
  pieces = [(0, 1), (4, 3), (2, 3), (5, 4), (2, 1)].map(((from, to)) => Piece {
    ends: [from, to],
    keeps_direction: false,
    pile: 0,
  })

  var run = run_of(pieces)
  for edit row in run.overlaps { row.fill(false) }
  expect run.price(run.polished(as_given(5))) == 0.0
}
