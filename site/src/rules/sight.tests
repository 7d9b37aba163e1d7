import ./fixtures { line }
import ./vector { Vector }

// The rule as the owner put it, tried at 25 spots to a millimeter.
pub fn is_seen(strands: [Strand], way: Stitch, next: Int) -> Bool {
  thread = strands[next].thread
  (from, to) = (Vector.of(way.from), Vector.of(way.to))
  close = List
    .filled_by(strands.size, at => at)
    .filter(at => distance(from, strands[at]) <= way.length() + 4.0)
  count = (way.length() * 2.5).ceil().to_int_clamped(1)
  for i in 0..=count {
    spot = from.toward(to, F64(i) / F64(count))
    near = close.filter(at => distance(spot, strands[at]) <= 3.0 + 1e-9)
    is_covered =
      near.any(at => at >= next and (strands[at].is_dense or strands[at].thread == thread))
    blends_in = near.last_where(at => at < next) is some(at) and strands[at].thread == thread
    if not is_covered and not blends_in { return true }
  }

  false
}

fn distance(spot: Vector, strand: Strand) -> F64 {
  spot.distance_to_line(Vector.of(strand.stitch.from), Vector.of(strand.stitch.to))
}

fn running(thread: Thread, stitch: Stitch) -> Strand { Strand { stitch, thread, is_dense: false } }
fn dense(thread: Thread, stitch: Stitch) -> Strand { Strand { stitch, thread, is_dense: true } }

// Whether a gold stitch is hidden, if it's sewn between these strands.
fn is_hidden(earlier: [Strand], way: Stitch, later: [Strand]) -> Bool {
  Layers(earlier + [running(:gold, line(600, 400, 610, 400))] + later).hide(way, earlier.size)
}

const level = line(0, 0, 40, 0)

test "a later strand hides a stitch if it's dense or in the same thread" {
  expect is_hidden([], level, [dense(:navy, level)])
    and is_hidden([], level, [running(:gold, level)])
  expect not is_hidden([], level, [running(:navy, level)]) and not is_hidden([], level, [])
}

test "an earlier strand hides a stitch only in its own thread, with no other over it" {
  across = running(:navy, line(20, -9, 20, 9))
  expect is_hidden([across, running(:gold, level)], level, [across])
  expect not is_hidden([running(:gold, level), across], level, [])
  expect not is_hidden([dense(:navy, level)], level, [])
}

test "a strand reaches 0.3 mm, and the least gap leaves a stitch in sight" {
  expect is_hidden([], level, [dense(:navy, line(0, 2, 40, 2))])
  expect not is_hidden([], level, [dense(:navy, line(0, 4, 40, 4))])
  expect is_hidden([], level, [dense(:navy, line(0, 0, 17, 0)), dense(:navy, line(23, 0, 40, 0))])
  expect not is_hidden([], level, [
    dense(:navy, line(0, 0, 17, 0)), dense(:navy, line(23, 1, 40, 1)),
  ])
}

type Peg = Int where -7 <= it <= 7
type Corner = Int where -1 <= it <= 1

test "no stitch that's called hidden can be seen, even at the hoop's edge" (
  tangle: [([Peg; 4], Bool, Bool); 12],
  way: [Peg; 4],
  corner: (Corner, Corner),
) {
  (x, y) = (corner.0 * 693, corner.1 * 493)
  stitch = line(x + way[0], y + way[1], x + way[2], y + way[3])
  strands = tangle.map(((ends, is_gold, is_dense)) => Strand {
    stitch: line(x + ends[0], y + ends[1], x + ends[2], y + ends[3]),
    thread: if is_gold { :gold } else { :navy },
    is_dense,
  })

  layers = Layers(strands)
  for next in 0..strands.size {
    expect not (layers.hide(stitch, next) and is_seen(strands, stitch, next))
  }
}
