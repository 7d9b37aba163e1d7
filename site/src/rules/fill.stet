// Sews a fill's rows as one unbroken thread. The needle goes to and fro down the rows until they
// run out, as they do where a heart forks. It then walks to a part that's left, so a fill has no
// jumps in it.
//
// There are two ways to choose that part. Going to the topmost is the usual one, but in a narrow
// part the rows may run out at every row, and the walks then pile up into a knot. Such a fill is
// sewn by going to the nearest part instead.
//
// fill_rows.stet lays out the rows, fill_walks.stet finds the walks, and fill_knots.stet spots a
// knot.
import ./drawing { Angle }
import ./fill_knots { KnotWatch }
import ./fill_rows { End, Layout, Span, row_spacing }
import ./fill_walks { walk_round, walk_to_nearest }
import ./vector { Vector }

// A turn that is longer than this would visibly cut the corner of a hollow.
const longest_turn = 8.0

// The needle's route over the inside of `edge`, whose last point is its first. Stitches aren't
// saved, so a fill that doesn't knot when it's sewn from the top has to go on being sewn that way.
pub fn fill_route(edge: [Vector], angle: Angle, step: F64) -> List<Vector> {
  layout = Layout(edge.map(at => at.turned(-F64(angle))))
  route = match take topmost_first(layout, step) {
    :sewn(from_the_top) => from_the_top
    :knotted => nearest_first(layout, step)
  }

  route.map(at => at.turned(F64(angle)))
}

type Attempt = sewn(List<Vector>) | knotted

// Each walk goes along the edge to the left end of the topmost span that's left. It stops at the
// first knot, since the rest of such a route can be very long.
fn topmost_first(layout: Layout, step: F64) -> Attempt {
  var fill = Fill(layout, step), watch = KnotWatch(layout), needle: End? = none
  while fill.first_unsewn() is some(start) {
    if needle is some(from) {
      (path, passed) = walk_round(layout, from, start)
      watch.count_walk(layout, passed)
      if watch.has_knot { return :knotted }
      fill.route.append(path)
    }

    needle = fill.sew_down_from(start)
  }

  :sewn(take fill.route)
}

// Each walk goes to whichever span is nearest, so it follows a narrow part up or down to its end.
fn nearest_first(layout: Layout, step: F64) -> List<Vector> {
  var fill = Fill(layout, step)
  var needle = fill.sew_down_from(fill.first_unsewn() else return [])
  while walk_to_nearest(layout, needle, end => fill.is_ready(end.row, end.column))
      is some((path, start)) {
    // Points that are closer than the rows would only crowd a sharp bend.
    for at in path {
      if (at - fill.route[fill.route.size - 1]).length() > row_spacing { fill.route.push(at) }
    }

    needle = fill.sew_down_from(start)
  }

  take fill.route
}

// A fill that's being sewn, with a mark in `is_sewn` for each span of its rows.
data Fill { rows: [List<Span>], step: F64, is_sewn: List<List<Bool>>, route: List<Vector> = [] }

fn Fill.new(layout: Layout, step: F64) -> Fill {
  Fill {
    rows: layout.rows,
    step,
    is_sewn: layout.rows.map(spans => List.filled(spans.size, false)),
  }
}

// Sews to and fro for as long as there's a span below to go on to, and returns where it stops.
fn Fill.sew_down_from(edit self, start: End) -> End {
  var row = start.row, column = start.column, goes_right = not start.is_right
  loop {
    @is_sewn[row][column] = true
    var points = @rows[row][column].needle_points(row, @step)
    if not goes_right { points.reverse() }
    if @route.last() is some(last) { @route.append(elbow(last, points[0], goes_right)) }
    @route.append(points)
    column = @span_below(row, column, goes_right) else break
    row += 1
    goes_right = not goes_right
  }

  End { row, column, is_right: goes_right }
}

fn Fill.first_unsewn(self) -> End? {
  for row, marks in @is_sewn {
    column = marks.find(false) else continue
    return End { row, column, is_right: false }
  }

  none
}

// Two branches that join are both sewn before what's below them, which keeps the walks short.
fn Fill.is_ready(self, row: Int, column: Int) -> Bool {
  if @is_sewn[row][column] { return false }
  if row == 0 { return true }
  (span, above, is_sewn) = (@rows[row][column], @rows[row - 1], @is_sewn[row - 1])
  above.size.all_below(at => is_sewn[at] or not above[at].adjoins(span))
}

// The span to go on to from the end of this one.
fn Fill.span_below(self, row: Int, column: Int, is_at_right: Bool) -> Int? {
  below = try @rows.get(row + 1)
  are_next = List.filled_by(
    below.size,
    at => below[at].adjoins(@rows[row][column]) and @is_ready(row + 1, at),
  )
  if is_at_right { are_next.find_last(true) } else { are_next.find(true) }
}

// Where one row ends far from the start of the next, a straight stitch between them would leave the
// shape. So the needle keeps to whichever of the two rows is the longer.
fn elbow(end: Vector, start: Vector, goes_right: Bool) -> List<Vector> {
  if (start.x - end.x).abs() <= longest_turn { return [] }
  is_next_longer = (start.x < end.x) == goes_right
  [if is_next_longer { Vector { x: end.x, y: start.y } } else { Vector { x: start.x, y: end.y } }]
}
