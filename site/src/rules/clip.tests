import ./cuts { moved_cuts }
import ./drawing { Drawing, Style, corners }
import ./stitch { Across, Down, MaxLength, line, point }

pub fn shape_through(
  id: Int,
  places: [(Across, Down)],
  style: Style,
  max_length: MaxLength = 40,
) -> Shape {
  drawing = Drawing { nodes: corners(places), is_closed: false, style }
  Shape.of(id, drawing, max_length) else panic("the test's shape has no stitches")
}

// A straight running stitch, with a needle point every 2 mm if its length allows.
pub fn stroke(id: Int, thread: Thread, from: (Across, Down), to: (Across, Down)) -> Clip {
  Clip.whole("Line {id}", thread, shape_through(id, [from, to], :running))
}

test "a reversed clip is split where it's sewn, and not where it was drawn" {
  (head, tail) = stroke(1, :gold, (0, 0), (60, 0)).reversed().split(1)
  expect head.stitches() == [line(60, 0, 40, 0)]
  expect tail.stitches() == [line(40, 0, 20, 0), line(20, 0, 0, 0)]
  expect (tail.first_point(), tail.last_point()) == (point(40, 0), point(0, 0))
}

test "the halves of a shape that's stitched afresh still meet at the cut" {
  (head, tail) = stroke(1, :gold, (0, 0), (60, 0)).split(2)
  finer = Frozen.of(shape_through(1, [(0, 0), (60, 0)], :running, max_length: 12))
  cuts = cuts_in(head.shape, [tail, head])
  moved = moved_cuts(cuts, head.shape.stitches, finer.stitches)
  expect head.recut(cuts, moved, finer).size() == 4 and tail.recut(cuts, moved, finer).size() == 2
  expect tail.recut(cuts, moved, finer).first_point() == point(40, 0)
}

test "a short clip isn't lost when its shape has fewer stitches" {
  (head, tail) = stroke(1, :gold, (0, 0), (200, 0)).split(1)
  shorter = Frozen.of(shape_through(1, [(0, 0), (40, 0)], :running))
  cuts = cuts_in(head.shape, [head, tail])
  moved = moved_cuts(cuts, head.shape.stitches, shorter.stitches)
  expect head.recut(cuts, moved, shorter).stitches() == [line(0, 0, 20, 0)]
  expect tail.recut(cuts, moved, shorter).stitches() == [line(20, 0, 40, 0)]
}

test "going back to a thread is a change too" {
  threads: List<Thread> = [:gold, :gold, :navy, :gold]
  expect thread_changes(threads.map(thread => stroke(1, thread, (0, 0), (9, 0)))) == 2
  expect thread_changes([]) == 0
}
