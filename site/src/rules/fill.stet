// Fills a shape with rows of stitches, as one unbroken thread. Where the rows fork, as they do in a
// heart, the needle walks along the edge to the part that's left, so a fill has no jumps in it.
import ./drawing { Angle }
import ./vector { Vector, path_length }

const row_spacing = 4.0

// A turn that is longer than this would visibly cut the corner of a hollow.
const longest_turn = 8.0

// Each row's needle points are shifted along by this share of a stitch, like bricks in a wall.
const stagger = 0.3

// Where a row meets the edge, which is between the edge's points `leg` and `leg + 1`.
data Crossing { at: Vector, leg: Int }

// A piece of a row that's inside the shape.
data Span { left: Crossing, right: Crossing, is_sewn: Bool = false }

fn Span.adjoins(self, other: Span) -> Bool {
  @left.at.x <= other.right.at.x and other.left.at.x <= @right.at.x
}

// The needle's route over the inside of `edge`, whose last point is its first.
pub fn fill_route(edge: [Vector], angle: Angle, step: F64) -> List<Vector> {
  level_edge = edge.map(at => at.turned(-F64(angle)))
  var rows = rows_in(level_edge), route = List<Vector>()
  var needle: Crossing? = none, row = 0, column = 0
  while first_unsewn(rows) is some(start) {
    (row, column) = start
    if needle is some(from) { route.append(walk(level_edge, from, rows[row][column].left)) }
    var goes_right = true
    loop {
      edit span = rows[row][column]
      span.is_sewn = true
      var points = row_points(span, row, step)
      if not goes_right { points.reverse() }
      if route.last() is some(last) { route.append(elbow(last, points[0], goes_right)) }
      route.append(points)
      needle = if goes_right { span.right } else { span.left }
      column = span_below(rows, row, column, goes_right) else break
      row += 1
      goes_right = not goes_right
    }
  }

  route.map(at => at.turned(F64(angle)))
}

fn rows_in(edge: [Vector]) -> List<List<Span>> {
  top = edge.min_by(at => at.y)?.y else return []
  bottom = edge.max_by(at => at.y)?.y else return []
  count = ((bottom - top) / row_spacing).round().to_int_clamped(0)
  List.filled_by(count, i => spans_at(edge, top + row_spacing * (F64(i) + 0.5)))
}

fn spans_at(edge: [Vector], y: F64) -> List<Span> {
  var crossings = List<Crossing>()
  for leg in 0..edge.size - 1 {
    (start, end) = (edge[leg], edge[leg + 1])
    if (start.y <= y) != (end.y <= y) {
      crossings.push(Crossing { at: start.toward(end, (y - start.y) / (end.y - start.y)), leg })
    }
  }

  crossings.sort_by(crossing => crossing.at.x)
  List.filled_by(crossings.size / 2, i => Span {
    left: crossings[2 * i],
    right: crossings[2 * i + 1],
  })
}

fn first_unsewn(rows: [List<Span>]) -> (Int, Int)? {
  for row, spans in rows {
    if spans.find_where(span => not span.is_sewn) is some(column) { return (row, column) }
  }

  none
}

// The span to go on to from the end of this one. Two branches that join are both sewn before
// what's below them, which keeps the walks short.
fn span_below(rows: [List<Span>], row: Int, column: Int, is_at_right: Bool) -> Int? {
  below = try rows.get(row + 1)
  are_ready = below.map(
    span => not span.is_sewn
      and span.adjoins(rows[row][column])
      and rows[row].all(above => above.is_sewn or not above.adjoins(span))
  )
  if is_at_right { are_ready.find_last(true) } else { are_ready.find(true) }
}

// A span's needle points from left to right. A short span is one stitch, which lies like satin.
fn row_points(span: Span, row: Int, step: F64) -> List<Vector> {
  (left, right) = (span.left.at, span.right.at)
  if right.x - left.x <= step { return [left, right] }

  shift = F64(row) * stagger * step
  margin = step / 6.0
  var points: List<Vector> = [left]
  var x = ((left.x + margin - shift) / step).ceil() * step + shift
  while x < right.x - margin {
    points.push(Vector { x, y: left.y })
    x += step
  }

  points.push(right)
  points
}

// Where one row ends far from the start of the next, a straight stitch between them would leave the
// shape. So the needle keeps to whichever of the two rows is the longer.
fn elbow(end: Vector, start: Vector, goes_right: Bool) -> List<Vector> {
  if (start.x - end.x).abs() <= longest_turn { return [] }
  is_next_longer = (start.x < end.x) == goes_right
  [if is_next_longer { Vector { x: end.x, y: start.y } } else { Vector { x: start.x, y: end.y } }]
}

// The shorter way round the edge from one crossing to another.
fn walk(edge: [Vector], from: Crossing, to: Crossing) -> List<Vector> {
  forward = walk_forward(edge, from, to)
  backward = walk_forward(edge, to, from).reversed()
  if path_length(forward) <= path_length(backward) { forward } else { backward }
}

fn walk_forward(edge: [Vector], from: Crossing, to: Crossing) -> List<Vector> {
  legs = edge.size - 1
  var path: List<Vector> = [from.at]
  for passed in 0..(to.leg - from.leg).floor_mod(legs) {
    path.push(edge[(from.leg + passed + 1) % legs])
  }

  path.push(to.at)
  path
}
