// Curves and rows are worked out in floats, and rounded to needle points at the end.
import ./stitch { Point, half_height, half_width }

pub data Vector { x: F64, y: F64 }
pub Vector is vector

pub fn Vector.of(point: Point) -> Vector { Vector { x: F64(point.x), y: F64(point.y) } }

pub fn Vector.rounded(self) -> Vector { Vector { x: @x.round(), y: @y.round() } }

// The nearest point in the hoop.
pub fn Vector.point(self) -> Point {
  Point {
    x: @x.round().to_int_clamped(-half_width, half_width),
    y: @y.round().to_int_clamped(-half_height, half_height),
  }
}

pub fn Vector.in_hoop(self) -> Vector { Vector.of(@point()) }

// Whether its needle point has to be pulled in to the hoop's edge.
pub fn Vector.is_past_edge(self) -> Bool {
  @x.round().abs() > F64(half_width) or @y.round().abs() > F64(half_height)
}

pub fn Vector.length(self) -> F64 { (@x * @x + @y * @y).sqrt() }

pub fn Vector.unit(self) -> Vector {
  length = @length()
  if length == 0.0 { self } else { self / length }
}

// Turns clockwise, as it's seen on the screen.
pub fn Vector.turned(self, degrees: F64) -> Vector {
  (sin, cos) = (degrees.to_radians().sin(), degrees.to_radians().cos())
  Vector { x: @x * cos - @y * sin, y: @x * sin + @y * cos }
}

pub fn Vector.toward(self, other: Vector, share: F64) -> Vector { self + (other - self) * share }

pub fn Vector.distance_to_line(self, start: Vector, end: Vector) -> F64 {
  (line, offset) = (end - start, self - start)
  squared = line.x * line.x + line.y * line.y
  if squared == 0.0 { return offset.length() }
  share = ((offset.x * line.x + offset.y * line.y) / squared).clamp(0.0, 1.0)
  (offset - line * share).length()
}

pub fn path_length(path: [Vector]) -> F64 {
  var length = 0.0
  for i in 1..path.size { length += (path[i] - path[i - 1]).length() }
  length
}

// Points at equal distances along a path, from its start to its end, at most `step` apart.
pub fn spaced_evenly(path: [Vector], step: F64) -> List<Vector> {
  end = path.last() else return []
  length = path_length(path)
  count = (length / step).ceil().to_int_clamped(1)
  var points: List<Vector> = [path[0]], traveled = 0.0
  for i in 1..path.size {
    leg = (path[i] - path[i - 1]).length()
    while points.size < count {
      next = length * F64(points.size) / F64(count)
      if next >= traveled + leg { break }
      points.push(path[i - 1].toward(path[i], (next - traveled) / leg))
    }

    traveled += leg
  }

  points.push(end)
  points
}
