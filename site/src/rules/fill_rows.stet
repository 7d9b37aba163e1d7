// Lays out a fill's rows, and finds where they meet its edge. The fill has been turned so that
// they're level.
import ./vector { Vector }

pub const row_spacing = 4.0

// Each row's needle points are shifted along by this share of a stitch, like bricks in a wall.
const stagger = 0.3

// Where a row meets the edge, which is between the edge's points `leg` and `leg + 1`.
pub data EdgePoint { at: Vector, leg: Int }

// A piece of a row that's inside the shape.
pub data Span { left: EdgePoint, right: EdgePoint }

pub fn Span.adjoins(self, other: Span) -> Bool {
  @left.at.x <= other.right.at.x and other.left.at.x <= @right.at.x
}

// Its needle points from left to right. A short span is one stitch, which lies like satin.
pub fn Span.needle_points(self, row: Int, step: F64) -> List<Vector> {
  (left, right) = (@left.at, @right.at)
  if right.x - left.x <= step { return [left, right] }

  shift = F64(row) * stagger * step
  margin = step / 6.0
  var points: List<Vector> = [left]
  var x = ((left.x + margin - shift) / step).ceil() * step + shift
  while x < right.x - margin {
    points.push(Vector { x, y: left.y })
    x += step
  }

  points.push(right)
  points
}

// One end of the span at `column` of a row.
pub data End { row: Int, column: Int, is_right: Bool }

pub type Layout {
  // Its last point is its first.
  pub readonly edge: List<Vector>,
  pub readonly rows: List<List<Span>>,
  // The spans' ends in the order that the edge passes them, and each one's place in that order.
  ends: List<End>,
  places: Map<End, Int>,
}

pub fn Layout.new(take edge: List<Vector>) -> Layout {
  var layout = Layout { rows: rows_in(edge), edge, ends: [], places: Map() }
  var ends = List<End>()
  for row, spans in layout.rows {
    for column in 0..spans.size {
      for is_right in [false, true] { ends.push(End { row, column, is_right }) }
    }
  }

  ends.sort_by(end => {
    EdgePoint { at, leg } = layout.point_at(end)
    (leg, (at - layout.edge[leg]).length())
  })

  for place, end in ends { layout.places[end] = place }
  layout.ends = ends
  layout
}

fn rows_in(edge: [Vector]) -> List<List<Span>> {
  top = edge.min_by(at => at.y)?.y else return []
  bottom = edge.max_by(at => at.y)?.y else return []
  count = ((bottom - top) / row_spacing).round().to_int_clamped(0)
  List.filled_by(count, i => spans_at(edge, top + row_spacing * (F64(i) + 0.5)))
}

fn spans_at(edge: [Vector], y: F64) -> List<Span> {
  var points = List<EdgePoint>()
  for leg in 0..edge.size - 1 {
    (start, end) = (edge[leg], edge[leg + 1])
    if (start.y <= y) != (end.y <= y) {
      points.push(EdgePoint { at: start.toward(end, (y - start.y) / (end.y - start.y)), leg })
    }
  }

  points.sort_by(point => point.at.x)
  List.filled_by(points.size / 2, i => Span { left: points[2 * i], right: points[2 * i + 1] })
}

pub fn Layout.point_at(self, end: End) -> EdgePoint {
  span = @rows[end.row][end.column]
  if end.is_right { span.right } else { span.left }
}

pub fn Layout.comes_before(self, end: End, other: End) -> Bool { @places[end] < @places[other] }

// The end that's this many further along the edge.
pub fn Layout.end_past(self, end: End, count: Int) -> End {
  @ends[(@places[end] + count).floor_mod(@ends.size)]
}

// These two, and all those that the edge passes on its way from one to the other.
pub fn Layout.ends_from(self, first: End, last: End) -> List<End> {
  count = (@places[last] - @places[first]).floor_mod(@ends.size) + 1
  List.filled_by(count, i => @end_past(first, i))
}
