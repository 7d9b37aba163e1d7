import ./drawing { Drawing, corners, oval }
import ./shape { stitches_for }
import ./stitch { Across, Down, MaxLength, Point, Stitch }

pub fn filled(places: [(Across, Down)], angle: Angle = 45) -> Drawing {
  Drawing { nodes: corners(places), is_closed: true, style: :fill(angle) }
}

// How often the needle goes into the hole that it uses most.
pub fn most_in_one_hole(stitches: [Stitch]) -> Int {
  first = stitches.first() else return 0
  var counts = Map<Point, Int>()
  counts[first.from] = 1
  for stitch in stitches { counts.get_or_insert(stitch.to, 0) += 1 }
  counts.values().max() else panic("it has a hole")
}

fn thread_in(stitches: [Stitch]) -> F64 { stitches.sum(stitch => stitch.length()) }

test "a blade isn't knotted at any row angle, and is sewn to its tip" {
  angle = each(0..180)
  blade = stitches_for(filled([(0, 0), (10, 0), (0, -400)], angle), 40, none)
  expect 1 <= most_in_one_hole(blade) <= 3 and thread_in(blade) <= 1500.0
  if angle is 45 | 135 { expect blade.any(it => min(it.from.y, it.to.y) <= -390) }

  wider = stitches_for(filled([(0, 0), (20, 0), (10, -400)], angle), 40, none)
  expect 1 <= most_in_one_hole(wider) <= 3
}

test "a fill with no width isn't knotted" {
  angle = each(0..180)
  for nodes in [
    corners([(0, 0), (200, 0), (400, 0)]),
    oval(Vector { x: 0.0, y: 0.0 }, 200.0, 0.0),
  ] {
    stitches = stitches_for(Drawing { nodes, is_closed: true, style: :fill(angle) }, 40, none)
    expect most_in_one_hole(stitches) <= 3 and thread_in(stitches) <= 1000.0
    if 2 <= angle <= 178 { expect not stitches.is_empty() }
  }
}
