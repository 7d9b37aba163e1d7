// Spots a knot in a fill, which is where the needle's walks along the edge pile up in a narrow
// part.
import ./fill_rows { EdgePoint, End, Layout, Span }
import ./vector { Vector }

// A part is narrow if its sides are less than this far apart, and meet at less than this many
// degrees. A blunter tip has too few rows of that width to knot.
const narrow_width = 10.0
const narrow_angle = 12.0

// The needle may walk along a narrow part and back. Passing it again begins a knot.
const knot_passes = 3

pub type KnotWatch {
  // For each span of each row, how often a walk has passed either of its ends.
  passes: List<List<Int>>,
  pub readonly has_knot: Bool = false,
}

pub fn KnotWatch.new(layout: Layout) -> KnotWatch {
  KnotWatch { passes: layout.rows.map(spans => List.filled(spans.size, 0)) }
}

pub fn KnotWatch.count_walk(edit self, layout: Layout, passed: [End]) {
  for end in passed {
    edit passes = @passes[end.row][end.column]
    passes += 1
    if passes >= knot_passes and is_narrow(layout.rows[end.row][end.column], layout.edge) {
      @has_knot = true
    }
  }
}

// The edge goes out along one side of a narrow part, and comes back along the other.
fn is_narrow(span: Span, edge: [Vector]) -> Bool {
  (out, back) = (heading_at(span.left, edge), heading_at(span.right, edge))
  width = (span.right.at.x - span.left.at.x) * out.y.abs()
  width < narrow_width and out.x * back.x + out.y * back.y < -narrow_angle.to_radians().cos()
}

fn heading_at(point: EdgePoint, edge: [Vector]) -> Vector {
  (edge[point.leg + 1] - edge[point.leg]).unit()
}
