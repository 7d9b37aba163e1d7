// Looks for a way between two needle points that stays out of sight. Nothing here is proved, and
// travel.stet checks whatever it finds.
import ./sight { Layers }
import ./stitch { MaxLength, Point, Stitch, half_height, half_width, rounding_room, sew_through }
import ./vector { Vector, spaced_evenly }

// A way that bends is found on a grid of this pitch, which is fine enough to follow one thread.
const pitch = 4

// From this close to its goal, a way may leave the grid.
const last_hop = 8.0

// How much the search favors spots that are near its goal. At 1 it would find the shortest way on
// the grid, and take far longer.
const haste = 1.5

// A way on the grid is up to this much longer than it will be once it's pulled straight.
const slack = 1.1

// The ground that a jump crosses: it's made just before the strand at `next`.
pub data Crossing { line: Stitch, next: Int, longest: F64, max_length: MaxLength }

// It gives up when it has used its `effort`, which counts the strands that it has looked through.
pub fn find_way(layers: Layers, crossing: Crossing, edit effort: Int) -> List<Stitch>? {
  Crossing { line, next, max_length, .. } = crossing
  ends = [Vector.of(line.from), Vector.of(line.to)]
  points = spaced_evenly(ends, F64(max_length) - rounding_room).map(at => at.point())
  straight = sew_through(points, max_length)
  if straight.all(stitch => layers.hide(stitch, next)) { return straight }

  // The two ends take turns, since it's soon clear that there's no way if either is on an island.
  var onward = Front(line), back = Front(line.flipped())
  while effort > 0 and not onward.steps.is_empty() and not back.steps.is_empty() {
    if onward.advance(layers, crossing, edit effort) { return pulled(onward.path(), layers, crossing) }
    if back.advance(layers, crossing, edit effort) {
      return pulled(back.path().reversed(), layers, crossing)
    }
  }

  none
}

// A step that's waiting to be tried, at the end of a way of this length.
data Step { stitch: Stitch, length: F64, rank: F64 }

fn is_before(a: Step, b: Step) -> Bool { a.rank < b.rank }

// An A* search from one end of a line to the other.
data Front { line: Stitch, steps: Heap<Step>, came_from: Map<Int, Point> }

fn key_of(point: Point) -> Int { (point.y + half_height) * 2048 + point.x + half_width }

fn Front.new(line: Stitch) -> Front {
  start = Step { stitch: Stitch { from: line.from, to: line.from }, length: 0.0, rank: 0.0 }
  Front { line, steps: Heap.of([start], is_before), came_from: Map() }
}

// Tries the most promising step, and returns whether that reached the goal.
fn Front.advance(edit self, layers: Layers, crossing: Crossing, edit effort: Int) -> Bool {
  step = @steps.pop(is_before) else return false
  here = step.stitch.to
  if @came_from.has(key_of(here)) { return false }
  effort -= 10 + layers.near(here).size
  if not layers.hide(step.stitch, crossing.next) { return false }
  @came_from[key_of(here)] = step.stitch.from
  if here == @line.to { return true }

  for to in @spots_round(here) {
    if @came_from.has(key_of(to)) { continue }
    length = step.length + distance(here, to)
    left = distance(to, @line.to)
    if length + left > crossing.longest * slack { continue }
    @steps.push(Step { stitch: Stitch { from: here, to }, length, rank: length + left * haste }, is_before)
  }

  false
}

fn distance(from: Point, to: Point) -> F64 { (Vector.of(to) - Vector.of(from)).length() }

fn Front.spots_round(self, here: Point) -> List<Point> {
  var spots = List<Point>()
  if distance(here, @line.to) <= last_hop { spots.push(@line.to) }
  for down in -1..=1 {
    for across in -1..=1 {
      (x, y) = (here.x + across * pitch, here.y + down * pitch)
      if x.abs() <= half_width and y.abs() <= half_height { spots.push(Point { x, y }) }
    }
  }

  spots
}

fn Front.path(self) -> List<Point> {
  var path: List<Point> = [@line.to], here = @line.to
  while here != @line.from {
    here = @came_from[key_of(here)]
    path.push(here)
  }

  path.reversed()
}

// Sews along a path with stitches that are as long as they can be while they stay out of sight.
fn pulled(path: [Point], layers: Layers, crossing: Crossing) -> List<Stitch> {
  var stitches = List<Stitch>(), from = 0
  while from < path.size - 1 {
    var to = from + 1
    while to < path.size - 1 and hop(path, from, to + 1).fits(crossing.max_length) { to += 1 }
    while to > from + 1 and not layers.hide(hop(path, from, to), crossing.next) { to -= 1 }
    stitches.push(hop(path, from, to))
    from = to
  }

  stitches
}

fn hop(path: [Point], from: Int, to: Int) -> Stitch { Stitch { from: path[from], to: path[to] } }
