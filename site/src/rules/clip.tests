import ./cuts { refitted_cuts }
import ./fixtures { along_x, line, point, shape_of }
import ./stitch { Across }

// A straight outline, with a needle point every 2 mm if its length allows.
fn stroke(length: Across, thread: Thread = :gold) -> Clip {
  Clip.whole("Line", thread, shape_of(along_x([0, length])))
}

test "a reversed clip is split where it's sewn, and not where it was drawn" {
  (head, tail) = stroke(60).reversed().split(1)
  expect head.stitches() == [line(60, 0, 40, 0)]
  expect tail.stitches() == [line(40, 0, 20, 0), line(20, 0, 0, 0)]
  expect (tail.first_point(), tail.last_point()) == (point(40, 0), point(0, 0))
}

test "the halves of a shape that's stitched afresh still meet at the cut" {
  (head, tail) = stroke(60).split(2)
  finer = Frozen.of(shape_of(along_x([0, 60]), max_length: 12))
  cuts = cuts_in(head.shape, [tail, head])
  refitted = refitted_cuts(cuts, head.shape.stitches, finer.stitches)
  expect head.recut(cuts, refitted, finer).size() == 4
    and tail.recut(cuts, refitted, finer).size() == 2
  expect tail.recut(cuts, refitted, finer).first_point() == point(40, 0)
}

test "a short clip isn't lost when its shape has fewer stitches" {
  (head, tail) = stroke(200).split(1)
  shorter = Frozen.of(shape_of(along_x([0, 40])))
  cuts = cuts_in(head.shape, [head, tail])
  refitted = refitted_cuts(cuts, head.shape.stitches, shorter.stitches)
  expect head.recut(cuts, refitted, shorter).stitches() == [line(0, 0, 20, 0)]
  expect tail.recut(cuts, refitted, shorter).stitches() == [line(20, 0, 40, 0)]
}

test "going back to a thread is a change too" {
  threads: List<Thread> = [:gold, :gold, :navy, :gold]
  expect thread_changes(threads.map(thread => stroke(9, thread))) == 2
  expect thread_changes([]) == 0
}
