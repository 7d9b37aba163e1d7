import ./drawing { Angle, Node, Style, oval }
import ./fixtures { point, rectangle, shape_of, stitches_of, straight, through }
import ./stitch { Across, Down }

fn distance_to(stitches: [Stitch], x: Int, y: Int) -> F64 {
  spot = Vector { x: F64(x), y: F64(y) }
  distances = stitches.map(it => spot.distance_to_line(Vector.of(it.from), Vector.of(it.to)))
  distances.min() else panic("there are no stitches")
}

test "a running stitch is even, and puts the needle in each corner" {
  stitches = stitches_of(through([(0, 0), (60, 0), (60, 30)]))
  expect stitches.map(it => it.to)
    == [point(20, 0), point(40, 0), point(60, 0), point(60, 15), point(60, 30)]
}

test "satin crosses its line from side to side" {
  stitches = stitches_of(through([(0, 0), (6, 0)], :satin(20)))
  expect stitches.map(it => it.from) == [point(0, 10), point(2, -10), point(4, 10)]
}

test "satin that's wider than the longest stitch is pinned down in the middle" {
  expect stitches_of(through([(0, 0), (6, 0)], :satin(60)))[0].to == point(1, 0)
}

test "a narrow fill goes to and fro in rows 0.4 mm apart" {
  stitches = stitches_of(Drawing { ..rectangle(0, 0, 30, 12, angle: 0), is_closed: false })
  expect stitches.map(it => it.to)
    == [point(30, 2), point(30, 6), point(0, 6), point(0, 10), point(30, 10)]
}

test "a U is covered at any angle, and no thread crosses its gap" (angle: Angle) {
  u: List<(Across, Down)> = [
    (0, 0), (40, 0), (40, 80), (100, 80), (100, 0), (140, 0), (140, 120), (0, 120),
  ]
  stitches = stitches_of(Drawing { ..through(u), style: :fill(angle) })
  for x in 5..140 by 10 {
    for y in 5..120 by 10 {
      is_in_gap = 40 < x < 100 and y < 80
      expect (distance_to(stitches, x, y) <= 3.0) == not is_in_gap
    }
  }
}

test "a drawing with nothing to sew isn't a shape" {
  expect stitches_of(through([])).is_empty()
  expect stitches_of(through([(5, 5), (5, 5)], :satin(20))).is_empty()
  expect stitches_of(Drawing { ..straight((0, 0), (50, 50)), style: :fill(0) }).is_empty()
}

test "any shape is one unbroken thread of stitches that fit" (
  drawing: Drawing,
  max_length: MaxLength,
) {
  shape = Shape.of(1, drawing, max_length) else return
  expect shape.stitches.all(stitch => 0.0 < stitch.length() <= F64(max_length))
  for i in 1..shape.stitches.size { expect shape.stitches[i - 1].to == shape.stitches[i].from }
}

test "a closed satin square is as round at its first corner as at the others" (width: SatinWidth) {
  square = through([(-100, -100), (100, -100), (100, 100), (-100, 100)], :satin(width))
  stitches = stitches_of(Drawing { ..square, is_closed: true }, 120)

  // The cloth shows as much along its diagonal, out to the satin's edge.
  for out in 100..=100 + width / 3 {
    first = distance_to(stitches, -out, -out)
    for (x, y) in [(out, -out), (out, out), (-out, out)] {
      expect distance_to(stitches, x, y).is_near(first, 0.5)
    }
  }
}

// The gaps between the needle points on a ring's outer edge. The last is where its ends meet.
fn outer_gaps(radius: Down, width: SatinWidth, is_clockwise: Bool) -> List<F64> {
  top = if is_clockwise { -radius } else { radius }
  nodes =
    [point(-radius, 0), point(0, top), point(radius, 0), point(0, -top)].map(at => Node { at })
  outer = needle_route(Drawing { nodes, is_closed: true, style: :satin(width) }, 40)
    .map(at => at.point())
    .filter(at => Vector.of(at).length() > F64(max(radius, width / 2)))
  List
    .filled_by(outer.size, i => Stitch { from: outer[i], to: outer[(i + 1) % outer.size] })
    .map(gap => gap.length())
}

test "a wide satin ring has no gap over 0.8 mm in its outer edge" {
  expect outer_gaps(80, 60, each(true, false)).all(gap => gap <= 8.0)
}

test "a ring's ends are as close as its other needle points, however tight it is" {
  gaps = outer_gaps(each(5..100), each<SatinWidth>(10, 35, 60), each(true, false))
  widest = gaps[..gaps.size - 1].max() else panic("it has an outer edge")
  expect gaps[gaps.size - 1] <= widest + rounding_room
}

test "a shape is flattened if its stitches would pass the hoop's edge, and not if they only reach it" {
  (y, style, is_flattened) = each<(Down, Style, Bool)>(
    (490, :satin(20), false),
    (491, :satin(20), true),
    (-491, :satin(20), true),
    (500, :running, false),
    (500, :fill(30), false),
  )
  drawing = Drawing { ..through([(0, y), (100, y), (50, y / 2)]), style }
  expect shape_of(drawing).is_flattened == is_flattened
}

test "a curve that swings past the hoop's edge is flattened, though its nodes are inside" {
  nodes = [point(400, -300), point(695, -200), point(695, 200)].map(at => Node { at })
  drawing = Drawing { nodes, is_closed: true, style: each<Style>(:running, :fill(0)) }
  expect shape_of(drawing).is_flattened
}

// What the Oval tool draws in a box.
fn oval_in(corner: Vector, opposite: Vector, style: Style) -> Drawing {
  radius = (opposite - corner) / 2.0
  Drawing {
    nodes: oval(corner + radius, radius.x.abs(), radius.y.abs()),
    is_closed: true,
    style,
    curves_as_ellipse: true,
  }
}

// The true ellipse in a box, as many short lines.
fn ellipse_in(corner: Vector, opposite: Vector) -> List<Vector> {
  radius = (opposite - corner) / 2.0
  List.filled_by(181, i => {
    spoke = Vector { x: 1.0, y: 0.0 }.turned(2.0 * F64(i))
    corner + radius + Vector { x: spoke.x * radius.x, y: spoke.y * radius.y }
  })
}

fn distance_to_path(spot: Vector, path: [Vector]) -> F64 {
  distances = List.filled_by(path.size - 1, i => spot.distance_to_line(path[i], path[i + 1]))
  distances.min() else panic("it's a path")
}

test "an oval of any proportions follows the true ellipse, to within 0.15 mm" (
  from: Point,
  to: Point,
) {
  (corner, opposite) = (Vector.of(from), Vector.of(to))
  (line, ellipse) = (oval_in(corner, opposite, :running).line(), ellipse_in(corner, opposite))
  if line.size < 2 { return }
  expect line.all(at => distance_to_path(at, ellipse) <= 1.5)
  expect ellipse.all(at => distance_to_path(at, line) <= 1.5)
}

test "an oval's needle points are all in its box" (from: Point, to: Point, angle: Angle) {
  for stitch in stitches_of(oval_in(Vector.of(from), Vector.of(to), :fill(angle))) {
    for at in [stitch.from, stitch.to] {
      expect min(from.x, to.x) <= at.x <= max(from.x, to.x)
      expect min(from.y, to.y) <= at.y <= max(from.y, to.y)
    }
  }
}

test "a long, thin oval has no needle point over 0.5 mm outside its ellipse" {
  (corner, opposite) = (Vector { x: -500.0, y: 0.0 }, Vector { x: 500.0, y: each(-40.0, -20.0) })
  (ellipse, radius) = (ellipse_in(corner, opposite), (opposite - corner) / 2.0)
  for stitch in stitches_of(oval_in(corner, opposite, :fill(each(0, 5, 45, 90, 170)))) {
    spoke = Vector.of(stitch.to) - (corner + radius)
    is_inside = (spoke.x / radius.x).hypot(spoke.y / radius.y) <= 1.0
    expect is_inside or distance_to_path(Vector.of(stitch.to), ellipse) <= 5.0
  }
}
