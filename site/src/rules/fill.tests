import crc
import ./drawing { Drawing, oval }
import ./fixtures { along_x, letter_i, most_in_one_hole, stitches_of, thread_in, through }
import ./stitch { Across, Down, MaxLength }
import ./vector { path_length }

test "a blade isn't knotted at any row angle, and is sewn to its tip" {
  angle = each(0..180)
  blade = stitches_of(through([(0, 0), (10, 0), (0, -400)], :fill(angle)))
  expect 1 <= most_in_one_hole(blade) <= 3 and thread_in(blade) <= 1500.0
  if angle is 45 | 135 { expect blade.any(it => min(it.from.y, it.to.y) <= -390) }

  wider = stitches_of(through([(0, 0), (20, 0), (10, -400)], :fill(angle)))
  expect 1 <= most_in_one_hole(wider) <= 3
}

test "a fill with no width isn't knotted" {
  (angle, curves_as_ellipse) = (each(0..180), each(false, true))
  for nodes in [along_x([0, 200, 400]).nodes, oval(Vector { x: 0.0, y: 0.0 }, 200.0, 0.0)] {
    stitches =
      stitches_of(Drawing { nodes, is_closed: true, style: :fill(angle), curves_as_ellipse })
    expect most_in_one_hole(stitches) <= 3 and thread_in(stitches) <= 1000.0
    if 2 <= angle <= 178 { expect not stitches.is_empty() }
  }
}

type Reach = Int where -300 <= it <= 300
type Nudge = Int where -12 <= it <= 12
type Width = Int where 0 <= it <= 8

// Rows 0.4 mm apart take this much thread to cover what's inside an edge that doesn't cross itself.
fn thread_to_cover(edge: [Vector]) -> F64 {
  var doubled_area = 0.0
  for i in 1..edge.size {
    doubled_area += edge[i - 1].x * edge[i].y - edge[i].x * edge[i - 1].y
  }

  doubled_area.abs() / 2.0 / 4.0
}

// It sews every row, and beyond that takes less thread than would go twice round its edge.
fn expect_no_knot(drawing: Drawing, max_length: MaxLength, in_one_hole: Int) {
  (stitches, edge) = (stitches_of(drawing, max_length), drawing.line())
  expect most_in_one_hole(stitches) <= in_one_hole
  expect thread_in(stitches) <= thread_to_cover(edge) + 2.0 * path_length(edge)

  :fill(angle) = drawing.style else panic("it's a fill")
  holes = Set.of(stitches.flat_map(stitch => [stitch.from, stitch.to]))
  for span in Layout(edge.map(at => at.turned(-F64(angle)))).rows.flatten() {
    ends = [span.left, span.right].map(end => end.at.turned(F64(angle)).point())
    expect ends.all(end => holes.has(end)) or (stitches.is_empty() and ends[0] == ends[1])
  }
}

test "no sliver is knotted, whichever way it points" (
  tip: (Reach, Reach),
  base: (Nudge, Nudge),
  angle: Angle,
  max_length: MaxLength,
) {
  expect_no_knot(through([(0, 0), base, tip], :fill(angle)), max_length, in_one_hole: 3)
}

// Where the rows fork, the needle has to come back for the other arm, so a bend may be passed
// again.
test "no thin band is knotted, however it bends" (
  heights: [Reach; 4],
  width: Width,
  angle: Angle,
  max_length: MaxLength,
) {
  top = List<(Across, Down)>.filled_by(4, i => (i * 100, heights[i]))
  bottom = List<(Across, Down)>.filled_by(4, i => (300 - i * 100, heights[3 - i] + width))
  expect_no_knot(through(top + bottom, :fill(angle)), max_length, in_one_hole: 5)
}

test "no thin neck or spike on a wide fill is knotted" (
  width: Width,
  lean: Reach,
  has_head: Bool,
  angle: Angle,
  max_length: MaxLength,
) {
  (left, right) = (lean, lean + width)
  head: List<(Across, Down)> = if has_head { [(left - 40, -260), (right + 40, -260)] } else { [] }
  places: List<(Across, Down)> = [(width, 0), (100, 100), (-100, 100), (0, 0), (left, -200)]
  drawing = through(places + head + [(right, -200)], :fill(angle))
  expect_no_knot(drawing, max_length, in_one_hole: 5)
}

fn checksum_at_every_angle(places: [(Across, Down)]) -> u32 {
  var sum: u32 = 0
  for angle in 0..180 {
    for stitch in stitches_of(through(places, :fill(angle))) {
      sum = crc.crc32(sum, "{stitch.to.x},{stitch.to.y};".bytes)
    }
  }

  sum
}

// Stitches aren't saved, so a change to these would alter designs that have been published.
test "fills with forks and sharp corners, but no knot, have the stitches that they always had" {
  star: List<(Across, Down)> = [
    (0, -100), (22, -31), (95, -31), (36, 12), (59, 81), (0, 38), (-59, 81), (-36, 12), (-95, -31),
    (-22, -31),
  ]
  thorn: List<(Across, Down)> = [(0, 0), (50, 0), (25, -200)]
  expect [letter_i, star, thorn].map(it => checksum_at_every_angle(it))
    == [1489829629, 2128867814, 2719285464]
}
