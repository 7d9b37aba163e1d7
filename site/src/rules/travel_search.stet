// Looks for a travel, which is a way between two needle points that stays out of sight. Nothing
// here is proved, and travel.stet checks whatever it finds.
import ./halving { sew_through }
import ./sight { Layers }
import ./stitch { MaxLength, Point, Stitch, half_height, half_width, rounding_room, shortcut }
import ./vector { Vector, spaced_evenly }

// A way that bends is found on a grid. The first crosses a fill quickly, and the second is fine
// enough to follow one thread.
const pitches = [16, 4]

// How much the search favors spots that are near its goal. At 1 it would find the shortest way on
// the grid, and take far longer.
const haste = 1.5

// A way on the grid is up to this much longer than it will be once it's pulled straight.
const slack = 1.1

// The ground that a jump crosses: it's made just before the strand at `next`.
pub data Crossing { line: Stitch, next: Int, longest: F64, max_length: MaxLength }

pub fn straight_way(line: Stitch, max_length: MaxLength) -> List<Stitch> {
  ends = [Vector.of(line.from), Vector.of(line.to)]
  points = spaced_evenly(ends, F64(max_length) - rounding_room).map(at => at.point())
  sew_through(points, max_length)
}

// It gives up when it has used its `effort`, which is the length of each step that it tries,
// weighted by how many strands lie there.
pub fn bent_way(layers: Layers, crossing: Crossing, edit effort: Int) -> List<Stitch>? {
  for pitch in pitches {
    path = path_on_grid(pitch, layers, crossing, edit effort) else continue
    way = pulled(path, layers, crossing) else continue
    if way.sum(stitch => stitch.length()) <= crossing.longest { return way }
  }

  none
}

// The two ends take turns, since it's soon clear that there's no way if either is on an island.
fn path_on_grid(pitch: Int, layers: Layers, crossing: Crossing, edit effort: Int) -> List<Point>? {
  var onward = Front(crossing.line, pitch), back = Front(crossing.line.flipped(), pitch)
  while effort > 0 and not onward.steps.is_empty() and not back.steps.is_empty() {
    if onward.advance(layers, crossing, edit effort) { return onward.path() }
    if back.advance(layers, crossing, edit effort) { return back.path().reversed() }
  }

  none
}

// A step that's waiting to be tried, at the end of a way of this length.
data Step { stitch: Stitch, length: F64, rank: F64 }

fn is_before(a: Step, b: Step) -> Bool { a.rank < b.rank }

// An A* search from one end of a line to the other.
data Front { line: Stitch, pitch: Int, steps: Heap<Step>, came_from: Map<Int, Point> }

fn key_of(point: Point) -> Int { (point.y + half_height) * 2048 + point.x + half_width }

fn Front.new(line: Stitch, pitch: Int) -> Front {
  start = Step { stitch: Stitch { from: line.from, to: line.from }, length: 0.0, rank: 0.0 }
  Front { line, pitch, steps: Heap.of([start], is_before), came_from: Map() }
}

// Tries the most promising step, and returns whether that reached the goal.
fn Front.advance(edit self, layers: Layers, crossing: Crossing, edit effort: Int) -> Bool {
  step = @steps.pop(is_before) else return false
  here = step.stitch.to
  if @came_from.has(key_of(here)) { return false }
  effort -= @pitch * (10 + layers.near(here).size)
  if not layers.hide(step.stitch, crossing.next) { return false }
  @came_from[key_of(here)] = step.stitch.from
  if here == @line.to { return true }

  for to in @spots_round(here) {
    if @came_from.has(key_of(to)) { continue }
    length = step.length + distance(here, to)
    left = distance(to, @line.to)
    if length + left > crossing.longest * slack { continue }
    @steps.push(
      Step { stitch: Stitch { from: here, to }, length, rank: length + left * haste },
      is_before,
    )
  }

  false
}

fn distance(from: Point, to: Point) -> F64 { (Vector.of(to) - Vector.of(from)).length() }

fn Front.spots_round(self, here: Point) -> List<Point> {
  var spots = List<Point>()
  if distance(here, @line.to) <= F64(2 * @pitch) { spots.push(@line.to) }
  for down in -1..=1 {
    for across in -1..=1 {
      (x, y) = (here.x + across * @pitch, here.y + down * @pitch)
      if x.abs() <= half_width and y.abs() <= half_height { spots.push(Point { x, y }) }
    }
  }

  spots
}

fn Front.path(self) -> List<Point> {
  var path: List<Point> = [@line.to], here = @line.to
  while here != @line.from {
    here = @came_from[key_of(here)]
    path.push(here)
  }

  path.reversed()
}

// Sews along a path with stitches that are as long as they can be while they stay out of sight.
fn pulled(path: [Point], layers: Layers, crossing: Crossing) -> List<Stitch>? {
  hops = sew_through(path, crossing.max_length)
  var stitches = List<Stitch>(), first = 0
  while first < hops.size {
    var end = first + 1
    while end < hops.size and shortcut(hops, first, end + 1).fits(crossing.max_length) { end += 1 }
    while not layers.hide(shortcut(hops, first, end), crossing.next) {
      end -= 1
      if end == first { return none }
    }

    stitches.push(shortcut(hops, first, end))
    first = end
  }

  stitches
}
