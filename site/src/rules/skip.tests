import ./clip { shape_through }
import ./stitch { Across, MaxLength, Point, Stitch }

fn points_of(shape: Shape) -> List<Point> {
  [shape.stitches[0].from] + shape.stitches.map(stitch => stitch.to)
}

// What's left of an outline along y = 0.
fn left_of(places: List<Across>, under: SkipLength, max_length: MaxLength) -> List<Across> {
  shape = shape_through(1, places.map(x => (x, 0)), :running, max_length)
  staying_points(shape, under, 0, shape.stitches.size).map(at => points_of(shape)[at].x)
}

test left_of {
  [0, 20, 22, 40], 5, 40 => [0, 22, 40]
  [0, 20, 25, 45], 5, 40 => [0, 20, 25, 45]
  [0, 20, 25, 45], 6, 40 => [0, 25, 45]
  [0, 2, 20, 22], 5, 40  => [0, 22]
  [0, 3], 5, 40          => [0, 3]
}

test "a point stays if the stitch past it would be too long" {
  expect left_of([0, 8, 12, 18], 5, 10) == [0, 8, 18]
  expect left_of([0, 8, 12, 20], 5, 10) == [0, 8, 12, 20]
}

test "a shorter stitch that skipping has made is skipped too" {
  expect left_of([0, 3, -3, 15], 5, 40) == [0, 15]
}

test "a speck that ends where it began doesn't vanish" {
  expect left_of([0, 1, 2, 0], 8, 40) == [0, 2, 0]
}

test "a run of tiny stitches is thinned, and not flattened" {
  expect left_of([0, 2, 4, 6, 8, 10, 12, 14, 16, 18], 5, 40) == [0, 6, 12, 18]
}

fn distance(from: Point, to: Point) -> F64 {
  F64((to.x - from.x) * (to.x - from.x) + (to.y - from.y) * (to.y - from.y)).sqrt()
}

// How many shorter stitches are sewn through these points, and how many points are left out. It's
// none if that breaks a rule.
fn score(points: [Point], stay: [Int], under: F64, max_length: F64) -> (Int, Int)? {
  var shorter = 0
  for i in 1..stay.size {
    (from, to) = (points[stay[i - 1]], points[stay[i]])
    if from == to or distance(from, to) > max_length { return none }
    if distance(from, to) < under { shorter += 1 }
    for at in stay[i - 1] + 1..stay[i] {
      if [from, to].all(it => distance(it, points[at]) > 2.0 * under) { return none }
      if [stay[i - 1], at - 1, at + 1, stay[i]].all(
        it => distance(points[it], points[at]) >= under
      ) {
        return none
      }
    }
  }

  (shorter, points.size - stay.size)
}

type Near = Int where -5 <= it <= 5

test "no choice of points does better" (
  places: [(Near, Near); 7],
  under: SkipLength,
  is_tight: Bool,
) {
  max_length: MaxLength = if is_tight { 10 } else { 40 }
  shape = shape_through(1, places.map(((x, y)) => (x, y)) + [(6, 0)], :running, max_length)
  (points, end) = (points_of(shape), shape.stitches.size)
  scores = List.filled_by(1 << (end - 1), choice => {
    stay = List
      .filled_by(end + 1, at => at)
      .filter(at => at == 0 or at == end or (choice >> (at - 1)) % 2 == 1)
    score(points, stay, F64(under), F64(max_length))
  })

  stay = staying_points(shape, under, 0, end)
  expect stay.first() == 0 and stay.last() == end
  expect score(points, stay, F64(under), F64(max_length)) == scores.filter_map(it => it).min()
}
