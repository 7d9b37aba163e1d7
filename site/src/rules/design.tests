import ./fixtures { design_of, line, point, read_back, speck, straight, through }

fn two_lines() -> Design {
  design_of([(:gold, straight((0, 0), (80, 0))), (:navy, straight((0, 50), (40, 50)))])
}

test "each clip has its own id and name, however it came about" {
  var design = two_lines()
  design.split(1, 1)
  design.split(0, 1)
  design.remove(0)
  _ = design.add("Line 2", :gold, straight((0, 0), (9, 9)))
  expect design.clips.map(clip => clip.name) == ["Line 4", "Line 2", "Line 3", "Line 5"]
  expect design.clips.map(clip => (clip.id, clip.shape.id)) == [(4, 1), (2, 2), (3, 2), (5, 5)]
}

test "redrawing a shape moves both of its halves, wherever they're sewn" {
  var design = two_lines()
  design.split(0, 1)
  design.reorder(1, 2)
  expect design.redraw(0, straight((0, 10), (80, 10)))
  expect design.clips.map(clip => clip.first_point()) == [point(0, 10), point(0, 50), point(20, 10)]
}

test "a drawing with nothing to sew is refused" {
  var design = two_lines()
  expect design.add("Dot", :gold, straight((5, 5), (5, 5))) is none
  expect not design.redraw(0, straight((5, 5), (5, 5)))
  expect design == two_lines()
}

test "a shorter maximum adds stitches, and a longer one takes them out again" {
  var design = two_lines()
  design.set_max_length(12)
  expect design.stitches().size == 8 + 4
  design.set_max_length(40)
  expect design == two_lines()
}

test "a speck outlasts a longer maximum" {
  var design = Design(10)
  expect design.add("Speck", :gold, speck()) == 1
  before = design.stitches()
  design.set_max_length(120)
  expect design.stitches() == before
}

// A line of eight stitches, whose first few are each a clip.
fn line_cut_near_start(cuts: Int) -> Design {
  var design = Design(12)
  _ = design.add("Line", :gold, straight((0, 0), (80, 0)))
  for at in 0..cuts { design.split(at, 1) }
  design
}

test "cuts that are close together make room for each other, so nothing is sewn twice" {
  var design = line_cut_near_start(3)
  design.set_max_length(40)
  expect design.clips.map(clip => clip.stitches())
    == [[line(0, 0, 20, 0)], [line(20, 0, 40, 0)], [line(40, 0, 60, 0)], [line(60, 0, 80, 0)]]
}

test "a shape keeps its stitches if a longer maximum would leave too few for its clips" {
  var design = line_cut_near_start(4)
  design.set_max_length(40)
  expect design.max_length == 40
  expect design.clips.map(it => it.stitches())
    == line_cut_near_start(4).clips.map(it => it.stitches())
  expect read_back(design).stitches() == design.stitches()
}

test "a shape can shrink until each of its clips is one stitch, and no further" {
  var design = line_cut_near_start(2)
  expect not design.redraw(0, straight((0, 0), (20, 0))) and design == line_cut_near_start(2)
  expect design.redraw(0, straight((0, 0), (30, 0)))
  expect design.stitches() == [line(0, 0, 10, 0), line(10, 0, 20, 0), line(20, 0, 30, 0)]
}

test "a stitch that was deleted doesn't come back when its shape has fewer" {
  var design = line_cut_near_start(2)
  design.remove(1)
  design.set_max_length(40)
  expect design.stitches() == [line(0, 0, 20, 0), line(40, 0, 60, 0), line(60, 0, 80, 0)]
}

test "the line between a fill's two colors stays where it is at a new maximum" {
  var design = design_of([(:gold, through([(0, -200), (100, 200), (-100, 200)], :fill(0)))])
  design.set_max_length(120)
  design.split(0, design.stitches().count(stitch => stitch.to.y <= 2))
  design.set_thread(1, :navy)
  expect design.clips[1].first_point().y == 2
  design.set_max_length(each(10, 40))
  expect design.clips[1].first_point().y == 2
}
