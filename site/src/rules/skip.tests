import ./design { Design }
import ./edits { Edit, design_after }
import ./fixtures {
  along_x, design_of, line, narrow_fill, point, shape_of, skipping, straight, through, tiny_stitch,
}
import ./regroup { regroup }
import ./samples
import ./shape { Shape }
import ./stitch { Across, Down, Point }

fn points_of(shape: Shape) -> List<Point> {
  [shape.stitches[0].from] + shape.stitches.map(stitch => stitch.to)
}

// What's left of an outline along y = 0.
fn left_of(places: List<Across>, under: SkipLength, max_length: MaxLength) -> List<Across> {
  shape = shape_of(along_x(places), max_length)
  shape.skipper(under).staying_points(0, shape.stitches.size).map(at => points_of(shape)[at].x)
}

test left_of {
  [0, 20, 22, 40], 5, 40 => [0, 22, 40]
  [0, 20, 25, 45], 5, 40 => [0, 20, 25, 45]
  [0, 20, 25, 45], 6, 40 => [0, 25, 45]
  [0, 2, 20, 22], 5, 40  => [0, 22]
  [0, 3], 5, 40          => [0, 3]
}

test "a point stays if the stitch past it would be too long" {
  expect left_of([0, 8, 12, 18], 5, 10) == [0, 8, 18]
  expect left_of([0, 8, 12, 20], 5, 10) == [0, 8, 12, 20]
}

test "a shorter stitch that skipping has made is skipped too" {
  expect left_of([0, 3, -3, 15], 5, 40) == [0, 15]
}

test "a speck that ends where it began doesn't vanish" {
  expect left_of([0, 1, 2, 0], 8, 40) == [0, 2, 0]
}

test "a run of tiny stitches is thinned, and not flattened" {
  expect left_of([0, 2, 4, 6, 8, 10, 12, 14, 16, 18], 5, 40) == [0, 6, 12, 18]
}

// Trying every two of its points would run out of time.
test "a long satin that's scribbled in one spot is gone through promptly" {
  places = List.filled_by<(Across, Down)>(2000, i => (i % 2 * 60, i % 7 * 10))
  shape = shape_of(through(places, :satin(20)), 120)
  expect shape.skipper(8).staying_points(0, shape.stitches.size).size > 60_000
}

fn distance(from: Point, to: Point) -> F64 {
  F64((to.x - from.x) * (to.x - from.x) + (to.y - from.y) * (to.y - from.y)).sqrt()
}

// How many shorter stitches are sewn through these points, and how many points are left out. It's
// none if that breaks a rule.
fn score(points: [Point], stay: [Int], under: F64, max_length: F64) -> (Int, Int)? {
  var shorter = 0
  for i in 1..stay.size {
    (from, to) = (points[stay[i - 1]], points[stay[i]])
    if from == to or distance(from, to) > max_length { return none }
    if distance(from, to) < under { shorter += 1 }
    for at in stay[i - 1] + 1..stay[i] {
      if [from, to].all(it => distance(it, points[at]) > 2.0 * under) { return none }
      if [stay[i - 1], at - 1, at + 1, stay[i]].all(
        it => distance(points[it], points[at]) >= under
      ) {
        return none
      }
    }
  }

  (shorter, points.size - stay.size)
}

type Near = Int where -5 <= it <= 5

test "no choice of points does better" (
  places: [(Near, Near); 7],
  under: SkipLength,
  is_tight: Bool,
) {
  max_length: MaxLength = if is_tight { 10 } else { 40 }
  shape = shape_of(through(places.map(((x, y)) => (x, y)) + [(6, 0)]), max_length)
  (points, end) = (points_of(shape), shape.stitches.size)
  scores = List.filled_by(1 << (end - 1), choice => {
    stay = List
      .filled_by(end + 1, at => at)
      .filter(at => at == 0 or at == end or (choice >> (at - 1)) % 2 == 1)
    score(points, stay, F64(under), F64(max_length))
  })

  stay = shape.skipper(under).staying_points(0, end)
  expect stay.first() == 0 and stay.last() == end
  expect score(points, stay, F64(under), F64(max_length)) == scores.filter_map(it => it).min()
}

test "a fill's turns are skipped only if they're shorter, and it starts and ends where it did" {
  all = narrow_fill().stitches()
  expect all.size == 49 and all.count(it => it.length() == 4.0) == 24
  expect skipping(narrow_fill(), 4).stitches() == all
  left = skipping(narrow_fill(), 5).stitches()
  expect left.size == 25 and left.all(it => it.length() >= 20.0)
  expect (left[0].from, left[24].to) == (point(0, -98), point(20, -2))
}

test "a cut stays at either end of a tiny stitch, and the other end is left out" {
  (count, x) = each<(Int, Across)>((1, 20), (2, 22))
  var design = tiny_stitch()
  design.split(0, count)
  expect skipping(design, 5).stitches() == [line(0, 0, x, 0), line(x, 0, 40, 0)]
}

test "a clip that's one tiny stitch keeps it, and a deleted one doesn't come back" {
  var design = tiny_stitch()
  for at in 0..2 { design.split(at, 1) }
  if each(false, true) { design.remove(1) }
  expect skipping(design, 5).stitches() == design.stitches()
}

test "a shape that's drawn, redrawn or stitched afresh is skipped too" {
  var design = skipping(Design(), 5)
  _ = design.add("Line", :gold, along_x([0, 20, 22, 40]))
  expect design.stitches().size == 2
  expect design.redraw(0, narrow_fill().clips[0].shape.drawing) and design.stitches().size == 25
  design.set_max_length(30)
  expect design.stitches().size == 25
}

test "the meadow loses all 469 of its tiny stitches, and no split changes which points stay" {
  expect samples.meadow().stitches().count(it => it.length() < 5.0) == 469
  var design = skipping(samples.meadow(), 5)
  whole = design.stitches()
  expect whole.all(it => it.length() >= 5.0)
  for at in reverse 0..design.clips.size {
    for count in reverse 1..design.clips[at].size() {
      if count % 29 == 1 { design.split(at, count) }
    }
  }

  expect design.stitches() == whole
}

test "whatever edits reach, skipping only leaves out points, and Off brings them back" (
  changes: List<Edit>,
  under: SkipLength,
) {
  design = skipping(design_after(changes), none)
  skipped = skipping(design, under)
  expect skipping(skipped, none) == design
  for at, clip in design.clips {
    left = skipped.clips[at]
    expect (left.first_point(), left.last_point()) == (clip.first_point(), clip.last_point())
    stay = [left.first_point()] + left.stitches().map(it => it.to)
    var found = 1
    for stitch in clip.stitches() {
      if stay.get(found) == stitch.to { found += 1 }
      expect stay.any(it => distance(it, stitch.to) <= 2.0 * F64(under))
    }

    expect found == stay.size
  }
}

// A gold hook whose corner at (20, 0) can be skipped, under a navy line. Sewing the line first
// would save a change, since the hook lies on navy and the line lies under gold.
fn hook_and_line(from: (Across, Down), to: (Across, Down)) -> Design {
  hook = through([(-40, 0), (20, 0), (20, 7)])
  design_of([
    (:navy, straight((-40, 0), (-60, 0))),
    (:gold, hook),
    (:navy, straight(from, to)),
    (:gold, straight(to, (60, to.1))),
  ])
}

test "regrouping doesn't swap shapes that only overlap once a corner is skipped" {
  design = hook_and_line((10, 6), (10, 60))
  expect design.overlapping(1) == [0] and regroup(design) is not none
  expect skipping(design, 8).overlapping(1) == [0, 2] and regroup(skipping(design, 8)) is none
}

test "regrouping doesn't swap shapes that will overlap again when skipping is turned off" {
  design = skipping(hook_and_line((22, -4), (22, -60)), 8)
  expect design.clips[1].stitches().last() == line(0, 0, 20, 7)
  expect design.overlapping(1) == [0, 2] and regroup(design) is none
}
