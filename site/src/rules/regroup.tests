import ./edits { Edit, design_after }
import ./fixtures { design_of, rectangle, regrouped_meadow, straight }
import ./samples
import ./stitch { Point }
import ./thread { Thread }
import ./vector { Vector, spaced_evenly }

fn order_for(design: Design) -> List<Int>? { regroup(design)?.order }

test "shapes that are apart are gathered by thread" {
  design = design_of([
    (:gold, straight((0, 0), (90, 0))),
    (:navy, straight((0, 20), (90, 20))),
    (:gold, straight((0, 40), (90, 40))),
    (:navy, straight((0, 60), (90, 60))),
  ])
  expect order_for(design) == [0, 2, 1, 3]
}

test "a shape that's sandwiched stays where it is" {
  design = design_of([
    (:gold, straight((0, 0), (90, 0))),
    (:navy, straight((40, -20), (40, 60))),
    (:gold, straight((0, 40), (90, 40))),
  ])
  expect order_for(design) is none
  expect order_for(Design()) is none
}

test "the first thread waits if that saves a change" {
  design = design_of([
    (:gold, straight((0, 0), (20, 0))),
    (:navy, straight((40, 20), (40, 60))),
    (:gold, straight((0, 40), (90, 40))),
  ])
  expect order_for(design) == [1, 0, 2]
}

test "a speck in the middle of a fill overlaps it, though it's far from the edge" {
  patch = rectangle(0, 0, 200, 200, angle: 30)
  dot = straight((100, 100), (101, 100))
  expect order_for(design_of([(:gold, dot), (:navy, patch), (:gold, dot)])) is none
}

test "half of a split shape doesn't pass a shape that overlaps its other half" {
  var design = design_of([
    (:gold, straight((0, 0), (200, 0))),
    (:navy, straight((10, -20), (10, 20))),
    (:poppy, straight((0, 15), (20, 15))),
  ])
  design.split(0, 5)
  design.set_thread(1, :poppy)
  expect order_for(design) is none
}

test "a thread's clips are sewn in the order that keeps its jumps short" {
  design = design_of([
    (:gold, straight((0, 0), (20, 0))),
    (:gold, straight((200, 0), (220, 0))),
    (:navy, straight((0, 60), (90, 60))),
    (:gold, straight((100, 0), (120, 0))),
  ])
  expect order_for(design) == [0, 3, 1, 2]
}

type Peg = Int where 0 <= it <= 4
type Spool = Int where 0 <= it <= 2

// A short line on a coarse grid, so that some of a handful cross and some don't.
data Stroke { spool: Spool, x: Peg, y: Peg, is_upright: Bool }

fn Stroke.pegs(self) -> List<(Int, Int)> {
  List.filled_by(3, i => if @is_upright { (@x, @y + i) } else { (@x + i, @y) })
}

fn Stroke.meets(self, other: Stroke) -> Bool { @pegs().any(peg => other.pegs().has(peg)) }

// Tries every order that keeps the strokes that meet in theirs.
fn least_changes(left: [Stroke], spool: Spool?) -> Int {
  var costs = List<Int>()
  for at, stroke in left {
    if left[..at].any(other => other.meets(stroke)) { continue }
    change = if spool is none or spool == stroke.spool { 0 } else { 1 }
    costs.push(change + least_changes(left[..at] + left[at + 1..], stroke.spool))
  }

  costs.min() else 0
}

test "a small design gets the best order that there is" (strokes: [Stroke; 7]) {
  design = design_of(strokes.map(stroke => {
    (start, end) = (stroke.pegs()[0], stroke.pegs()[2])
    (Thread.all[stroke.spool], straight((start.0 * 30, start.1 * 30), (end.0 * 30, end.1 * 30)))
  }))

  clips = regroup(design)?.design.clips else design.clips
  expect thread_changes(clips) == least_changes(strokes, none)
  for later, over in clips {
    for under in clips[..later] {
      expect under.id < over.id or not strokes[under.id - 1].meets(strokes[over.id - 1])
    }
  }
}

// The clip that's on top at each tenth of a millimeter that a thread passes through.
fn picture_of(design: Design) -> Map<Point, Int> {
  var picture = Map<Point, Int>()
  for clip in design.clips {
    for stitch in clip.stitches() {
      for spot in spaced_evenly([Vector.of(stitch.from), Vector.of(stitch.to)], 1.0) {
        picture[spot.point()] = clip.id
      }
    }
  }

  picture
}

test "the meadow goes from 26 changes to 9, and looks the same" {
  (meadow, regrouped) = (samples.meadow(), regrouped_meadow())
  expect (thread_changes(meadow.clips), thread_changes(regrouped.clips)) == (26, 9)
  expect picture_of(regrouped) == picture_of(meadow)
  expect regroup(regrouped) is none
}

test "whatever edits reach looks the same once it's regrouped" (changes: List<Edit>) {
  design = design_after(changes)
  regrouped = regroup(design)?.design else return
  expect picture_of(regrouped) == picture_of(design) and regrouped.title == design.title
}

test "a hoop-sized fill in 300 clips is regrouped without freezing the page" {
  var design = design_of([(:gold, rectangle(-700, -500, 700, 500, angle: 0))])
  for at in 0..299 { design.split(at, 20) }
  design.set_max_length(10)
  expect regroup(design) is none
}
