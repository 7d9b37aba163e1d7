import ./drawing { corners, oval }
import ./saved { read_saved, saved_text }
import ./stitch { Across, Down, line, point }
import ./vector { Vector }

pub fn straight(from: (Across, Down), to: (Across, Down)) -> Drawing {
  Drawing { nodes: corners([from, to]), is_closed: false, style: :running }
}

// A design of running stitches, which are named "Line", "Line 2" and so on.
pub fn lines(wanted: [(Thread, Drawing)]) -> Design {
  var design = Design()
  for (thread, drawing) in wanted { _ = design.add("Line", thread, drawing) }
  design
}

fn two_lines() -> Design {
  lines([(:gold, straight((0, 0), (80, 0))), (:navy, straight((0, 50), (40, 50)))])
}

test "each clip has its own id and name, however it came about" {
  var design = two_lines()
  design.split(1, 1)
  design.split(0, 1)
  design.remove(0)
  _ = design.add("Line 2", :gold, straight((0, 0), (9, 9)))
  expect design.clips.map(clip => clip.name) == ["Line 4", "Line 2", "Line 3", "Line 5"]
  expect design.clips.map(clip => (clip.id, clip.shape.id)) == [(4, 1), (2, 2), (3, 2), (5, 5)]
}

test "redrawing a shape moves both of its halves, wherever they're sewn" {
  var design = two_lines()
  design.split(0, 1)
  design.move(1, 2)
  expect design.redraw(0, straight((0, 10), (80, 10)))
  expect design.clips.map(clip => clip.first_point()) == [point(0, 10), point(0, 50), point(20, 10)]
}

test "a drawing with nothing to sew is refused" {
  var design = two_lines()
  expect design.add("Dot", :gold, straight((5, 5), (5, 5))) is none
  expect not design.redraw(0, straight((5, 5), (5, 5)))
  expect design == two_lines()
}

test "a shorter maximum adds stitches, and a longer one takes them out again" {
  var design = two_lines()
  design.set_max_length(12)
  expect design.stitches().size == 8 + 4
  design.set_max_length(40)
  expect design == two_lines()
}

// It's so small that its outline only has stitches at a short maximum.
pub fn speck() -> Drawing {
  Drawing { nodes: oval(Vector { x: 0.0, y: 0.0 }, 3.0, 3.0), is_closed: true, style: :running }
}

test "a speck outlasts a longer maximum" {
  var design = Design(10)
  expect design.add("Speck", :gold, speck()) == 1
  before = design.stitches()
  design.set_max_length(120)
  expect design.stitches() == before
}

// A line of eight stitches, whose first few are each a clip.
pub fn finely_cut(cuts: Int) -> Design {
  var design = Design(12)
  _ = design.add("Line", :gold, straight((0, 0), (80, 0)))
  for at in 0..cuts { design.split(at, 1) }
  design
}

test "cuts that are close together make room for each other, so nothing is sewn twice" {
  var design = finely_cut(3)
  design.set_max_length(40)
  expect design.clips.map(clip => clip.stitches())
    == [[line(0, 0, 20, 0)], [line(20, 0, 40, 0)], [line(40, 0, 60, 0)], [line(60, 0, 80, 0)]]
}

test "a shape keeps its stitches if a longer maximum would leave too few for its clips" {
  var design = finely_cut(4)
  design.set_max_length(40)
  expect design.max_length == 40
  expect design.clips.map(it => it.stitches()) == finely_cut(4).clips.map(it => it.stitches())
  expect read_saved(saved_text(design))?.design()?.stitches() == design.stitches()
}

test "a shape can shrink until each of its clips is one stitch, and no further" {
  var design = finely_cut(2)
  expect not design.redraw(0, straight((0, 0), (20, 0))) and design == finely_cut(2)
  expect design.redraw(0, straight((0, 0), (30, 0)))
  expect design.stitches() == [line(0, 0, 10, 0), line(10, 0, 20, 0), line(20, 0, 30, 0)]
}

test "a stitch that was deleted doesn't come back when its shape has fewer" {
  var design = finely_cut(2)
  design.remove(1)
  design.set_max_length(40)
  expect design.stitches() == [line(0, 0, 20, 0), line(40, 0, 60, 0), line(60, 0, 80, 0)]
}

test "the line between a fill's two colors stays where it is at a new maximum" {
  nodes = corners([(0, -200), (100, 200), (-100, 200)])
  var design = lines([(:gold, Drawing { nodes, is_closed: true, style: :fill(0) })])
  design.set_max_length(120)
  design.split(0, design.stitches().count(stitch => stitch.to.y <= 2))
  design.set_thread(1, :navy)
  expect design.clips[1].first_point().y == 2
  design.set_max_length(each(10, 40))
  expect design.clips[1].first_point().y == 2
}
