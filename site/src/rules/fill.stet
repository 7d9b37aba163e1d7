// Fills a shape with rows of stitches, as one unbroken thread. Where the rows fork, as they do in a
// heart, the needle walks along the edge to the part that's left, so a fill has no jumps in it.
import ./drawing { Angle }
import ./vector { Vector, path_length }

const row_spacing = 4.0

// A turn that is longer than this would visibly cut the corner of a hollow.
const longest_turn = 8.0

// Each row's needle points are shifted along by this share of a stitch, like bricks in a wall.
const stagger = 0.3

// A part is narrow if its sides are less than this far apart, and meet at less than this many
// degrees. A blunter tip has too few rows of that width to knot.
const narrow_width = 10.0
const narrow_angle = 12.0

// The needle may walk along a narrow part and back. Passing it again begins a knot.
const knot_passes = 3

// Where a row meets the edge, which is between the edge's points `leg` and `leg + 1`.
data Crossing { at: Vector, leg: Int }

fn Crossing.heading(self, edge: [Vector]) -> Vector { (edge[@leg + 1] - edge[@leg]).unit() }

// A piece of a row that's inside the shape. `passes` counts the walks that pass each of its ends.
data Span { left: Crossing, right: Crossing, is_sewn: Bool = false, passes: Int = 0 }

// The edge goes out along one side of a narrow part, and comes back along the other.
fn Span.is_narrow(self, edge: [Vector]) -> Bool {
  (out, back) = (@left.heading(edge), @right.heading(edge))
  width = (@right.at.x - @left.at.x) * out.y.abs()
  width < narrow_width and out.x * back.x + out.y * back.y < -narrow_angle.to_radians().cos()
}

fn Span.adjoins(self, other: Span) -> Bool {
  @left.at.x <= other.right.at.x and other.left.at.x <= @right.at.x
}

// One end of the span at `column` of a row.
data End { row: Int, column: Int, is_right: Bool }

// A fill that's being sewn, turned so that its rows are level.
data Fill {
  edge: List<Vector>,
  step: F64,
  rows: List<List<Span>>,
  // The spans' ends in the order that the edge passes them, and each one's place in that order.
  ends: List<End>,
  places: Map<End, Int>,
  route: List<Vector> = [],
}

// The needle's route over the inside of `edge`, whose last point is its first. Stitches aren't
// saved, so a fill that doesn't knot when it's sewn from the top has to go on being sewn that way.
pub fn fill_route(edge: [Vector], angle: Angle, step: F64) -> List<Vector> {
  level_edge = edge.map(at => at.turned(-F64(angle)))
  route = Fill(level_edge, step).topmost_first() else Fill(level_edge, step).nearest_first()
  route.map(at => at.turned(F64(angle)))
}

fn Fill.new(take edge: List<Vector>, step: F64) -> Fill {
  var fill = Fill { rows: rows_in(edge), edge, step, ends: [], places: Map() }
  var ends = List<End>()
  for row, spans in fill.rows {
    for column in 0..spans.size {
      for is_right in [false, true] { ends.push(End { row, column, is_right }) }
    }
  }

  ends.sort_by(end => {
    Crossing { at, leg } = fill.crossing(end)
    (leg, (at - fill.edge[leg]).length())
  })

  for place, end in ends { fill.places[end] = place }
  fill.ends = ends
  fill
}

fn Fill.crossing(self, end: End) -> Crossing {
  span = @rows[end.row][end.column]
  if end.is_right { span.right } else { span.left }
}

// The end that's this many further along the edge.
fn Fill.end_past(self, end: End, count: Int) -> End {
  @ends[(@places[end] + count).floor_mod(@ends.size)]
}

// Whenever the rows run out, this walks along the edge to the left end of the topmost span that's
// left. In a narrow part they may run out at every row, and the walks then pile up there. It's none
// if they do.
fn Fill.topmost_first(take self) -> List<Vector>? {
  var needle: End? = none
  while first_unsewn(@rows) is some(start) {
    if needle is some(from) {
      (path, passed) = @walk(from, start)
      for end in passed {
        edit span = @rows[end.row][end.column]
        span.passes += 1
        if span.passes >= knot_passes and span.is_narrow(@edge) { return none }
      }

      @route.append(path)
    }

    needle = @sew_down_from(start)
  }

  @route
}

// The shorter way round the edge from one end to another, and all the ends that are on it.
fn Fill.walk(self, from: End, to: End) -> (List<Vector>, List<End>) {
  (start, goal) = (@crossing(from), @crossing(to))
  forward = walk_forward(@edge, start, goal)
  backward = walk_forward(@edge, goal, start).reversed()
  goes_forward = if start.leg == goal.leg {
    @places[from] < @places[to]
  } else {
    path_length(forward) <= path_length(backward)
  }

  if goes_forward { (forward, @ends_from(from, to)) } else { (backward, @ends_from(to, from)) }
}

fn Fill.ends_from(self, first: End, last: End) -> List<End> {
  count = (@places[last] - @places[first]).floor_mod(@ends.size) + 1
  List.filled_by(count, i => @end_past(first, i))
}

// Whenever the rows run out, this goes on to whichever span is nearest, so it follows a narrow part
// up or down to its end.
fn Fill.nearest_first(take self) -> List<Vector> {
  var needle = @sew_down_from(first_unsewn(@rows) else return [])
  while @way_to_nearest(needle) is some((path, start)) {
    // Points that are closer than the rows would only crowd a sharp bend.
    for at in path {
      if (at - @route[@route.size - 1]).length() > row_spacing { @route.push(at) }
    }

    needle = @sew_down_from(start)
  }

  @route
}

// The last stretch of a way of this length.
data Stretch { from: End, to: End, path: List<Vector>, length: F64 }

fn is_shorter(a: Stretch, b: Stretch) -> Bool { a.length < b.length }

// The shortest way to a span that's ready, and the end of it that's reached. The way keeps to the
// edge, but may cross to the other side along a row.
fn Fill.way_to_nearest(self, needle: End) -> (List<Vector>, End)? {
  var waiting = Heap.of([Stretch { from: needle, to: needle, path: [], length: 0.0 }], is_shorter)
  var reached = Map<End, Stretch>()
  while waiting.pop(is_shorter) is some(stretch) {
    (here, length) = (stretch.to, stretch.length)
    if reached.has(here) { continue }
    reached[here] = stretch
    if is_ready(@rows, here.row, here.column) { return (way_to(here, reached), here) }
    for (to, path) in @paths_from(here) {
      waiting.push(Stretch { from: here, to, length: length + path_length(path), path }, is_shorter)
    }
  }

  none
}

fn Fill.paths_from(self, end: End) -> List<(End, List<Vector>)> {
  (before, after) = (@end_past(end, -1), @end_past(end, 1))
  across = End { ..end, is_right: not end.is_right }
  [
    (before, walk_forward(@edge, @crossing(before), @crossing(end)).reversed()),
    (after, walk_forward(@edge, @crossing(end), @crossing(after))),
    (across, [@crossing(end).at, @crossing(across).at]),
  ]
}

fn way_to(goal: End, reached: Map<End, Stretch>) -> List<Vector> {
  var backward = List<Vector>(), here = goal
  while reached[here].from != here {
    backward.append(reached[here].path.reversed())
    here = reached[here].from
  }

  backward.reversed()
}

// Sews to and fro for as long as there's a span below to go on to, and returns where it stops.
fn Fill.sew_down_from(edit self, start: End) -> End {
  var row = start.row, column = start.column, goes_right = not start.is_right
  loop {
    edit span = @rows[row][column]
    span.is_sewn = true
    var points = row_points(span, row, @step)
    if not goes_right { points.reverse() }
    if @route.last() is some(last) { @route.append(elbow(last, points[0], goes_right)) }
    @route.append(points)
    column = span_below(@rows, row, column, goes_right) else break
    row += 1
    goes_right = not goes_right
  }

  End { row, column, is_right: goes_right }
}

fn rows_in(edge: [Vector]) -> List<List<Span>> {
  top = edge.min_by(at => at.y)?.y else return []
  bottom = edge.max_by(at => at.y)?.y else return []
  count = ((bottom - top) / row_spacing).round().to_int_clamped(0)
  List.filled_by(count, i => spans_at(edge, top + row_spacing * (F64(i) + 0.5)))
}

fn spans_at(edge: [Vector], y: F64) -> List<Span> {
  var crossings = List<Crossing>()
  for leg in 0..edge.size - 1 {
    (start, end) = (edge[leg], edge[leg + 1])
    if (start.y <= y) != (end.y <= y) {
      crossings.push(Crossing { at: start.toward(end, (y - start.y) / (end.y - start.y)), leg })
    }
  }

  crossings.sort_by(crossing => crossing.at.x)
  List.filled_by(crossings.size / 2, i => Span {
    left: crossings[2 * i],
    right: crossings[2 * i + 1],
  })
}

fn first_unsewn(rows: [List<Span>]) -> End? {
  for row, spans in rows {
    column = spans.find_where(span => not span.is_sewn) else continue
    return End { row, column, is_right: false }
  }

  none
}

// Two branches that join are both sewn before what's below them, which keeps the walks short.
fn is_ready(rows: [List<Span>], row: Int, column: Int) -> Bool {
  span = rows[row][column]
  not span.is_sewn
    and (row == 0 or rows[row - 1].all(above => above.is_sewn or not above.adjoins(span)))
}

// The span to go on to from the end of this one.
fn span_below(rows: [List<Span>], row: Int, column: Int, is_at_right: Bool) -> Int? {
  below = try rows.get(row + 1)
  are_next = List.filled_by(
    below.size,
    at => below[at].adjoins(rows[row][column]) and is_ready(rows, row + 1, at),
  )
  if is_at_right { are_next.find_last(true) } else { are_next.find(true) }
}

// A span's needle points from left to right. A short span is one stitch, which lies like satin.
fn row_points(span: Span, row: Int, step: F64) -> List<Vector> {
  (left, right) = (span.left.at, span.right.at)
  if right.x - left.x <= step { return [left, right] }

  shift = F64(row) * stagger * step
  margin = step / 6.0
  var points: List<Vector> = [left]
  var x = ((left.x + margin - shift) / step).ceil() * step + shift
  while x < right.x - margin {
    points.push(Vector { x, y: left.y })
    x += step
  }

  points.push(right)
  points
}

// Where one row ends far from the start of the next, a straight stitch between them would leave the
// shape. So the needle keeps to whichever of the two rows is the longer.
fn elbow(end: Vector, start: Vector, goes_right: Bool) -> List<Vector> {
  if (start.x - end.x).abs() <= longest_turn { return [] }
  is_next_longer = (start.x < end.x) == goes_right
  [if is_next_longer { Vector { x: end.x, y: start.y } } else { Vector { x: start.x, y: end.y } }]
}

fn walk_forward(edge: [Vector], from: Crossing, to: Crossing) -> List<Vector> {
  legs = edge.size - 1
  var path: List<Vector> = [from.at]
  for passed in 0..(to.leg - from.leg).floor_mod(legs) {
    path.push(edge[(from.leg + passed + 1) % legs])
  }

  path.push(to.at)
  path
}
