// What the designer draws: a line through some nodes, and the style to sew it in.
import json { Json }
import ./shift { Shift }
import ./stitch { Point }
import ./vector { Vector }

// Curves are traced as straight pieces of about this length.
const curve_step = 10.0

// How far a curve's handles reach toward the next node. This share makes the roundest circles.
const handle_share = 0.37

// An oval's handles are this share of the way between a node's neighbors. That makes a circle of
// eight nodes, and stretching them stretches it into an ellipse.
const oval_handle_share = 0.1875

// The line turns sharply at a corner, and curves smoothly through any other node.
pub data Node { at: Point, is_corner: Bool = false }

fn Node.dragged(self, offset: Vector) -> Node {
  Node { ..self, at: (Vector.of(@at) + offset).point() }
}

pub fn Node.distance_to(self, spot: Vector) -> F64 { (Vector.of(@at) - spot).length() }

pub type SatinWidth = Int where 10 <= it <= 60

// The direction of a fill's rows, in degrees clockwise from level.
pub type Angle = Int where 0 <= it < 180

pub type Style = running | satin(width: SatinWidth) | fill(angle: Angle)

pub data Drawing {
  nodes: List<Node>,
  is_closed: Bool,
  style: Style,
  // The Oval tool sets this. The meadow's ovals, and those in older files, curve like any other
  // line.
  curves_as_ellipse: Bool = false,
  // Where its first node was before the whole of it was dragged. shift.stet says why that's kept.
  drawn_at: Point? = none,
}

// Saved files have the field's first name.
pub Drawing is Json { curves_as_ellipse as "is_oval" }

// A fill always has an edge all the way round.
pub fn Drawing.is_loop(self) -> Bool { (@is_closed or @style is :fill(_)) and @nodes.size > 2 }

// Moves it as far as it can go with all its nodes in the hoop.
pub fn Drawing.dragged(self, offset: Vector) -> Drawing {
  var step = offset.rounded()
  for node in @nodes {
    step = (Vector.of(node.at) + step).in_hoop() - Vector.of(node.at)
  }

  nodes = @nodes.map(node => node.dragged(step))
  origin = if @drawn_at is none { @nodes.first()?.at } else { @drawn_at }
  Drawing { ..self, nodes, drawn_at: if origin == nodes.first()?.at { none } else { origin } }
}

// How far it has been dragged since it was drawn, or since one of its nodes was dragged.
pub fn Drawing.shift(self) -> Shift {
  (some(origin), some(first)) = (@drawn_at, @nodes.first()) else return Shift {}
  Shift { x: first.at.x - origin.x, y: first.at.y - origin.y }
}

pub fn Drawing.as_drawn(self) -> Drawing { @dragged(@shift().vector() * -1.0) }

pub fn Drawing.with_node_dragged(self, at: Int, offset: Vector) -> Drawing {
  var nodes = @nodes
  nodes[at] = @nodes[at].dragged(offset)
  if nodes == @nodes { self } else { Drawing { ..self, nodes, drawn_at: none } }
}

pub fn Drawing.node_near(self, spot: Vector, reach: F64) -> Int? {
  nearest = try @nodes.find_min_by(node => node.distance_to(spot))
  if @nodes[nearest].distance_to(spot) <= reach { nearest } else { none }
}

// The line in stretches, each of which runs from a corner or an end to the next.
pub fn Drawing.stretches(self) -> List<List<Vector>> {
  first = @nodes.first() else return []
  legs = if @is_loop() { @nodes.size } else { @nodes.size - 1 }
  var stretches = List<List<Vector>>(), stretch: List<Vector> = [Vector.of(first.at)]
  for i in 0..legs {
    next = (i + 1) % @nodes.size
    stretch.append(@leg(i, next))
    if @nodes[next].is_corner or i == legs - 1 {
      stretches.push(stretch)
      stretch = [Vector.of(@nodes[next].at)]
    }
  }

  stretches
}

// The whole line. A loop's last point is its first.
pub fn Drawing.line(self) -> List<Vector> {
  var line = @stretches().flatten()
  line.dedup()
  line
}

// The points after node `from`, up to node `to`, on a cubic Bézier curve.
fn Drawing.leg(self, from: Int, to: Int) -> List<Vector> {
  (start, end) = (Vector.of(@nodes[from].at), Vector.of(@nodes[to].at))
  chord = (end - start).length()
  leaving = @handle(from, chord).map(handle => start + handle)
  arriving = @handle(to, chord).map(handle => end - handle)
  if leaving is none and arriving is none { return [end] }

  first = leaving else start.toward(arriving else end, 0.5)
  second = arriving else end.toward(first, 0.5)
  count = (chord / curve_step).ceil().to_int_clamped(4)
  List.filled_by(count, i => bezier(start, first, second, end, F64(i + 1) / F64(count)))
}

// It points the way that the line goes at a node, for a leg whose ends are `chord` apart. There's
// none at a corner or an end.
fn Drawing.handle(self, at: Int, chord: F64) -> Vector? {
  count = @nodes.size
  if @nodes[at].is_corner or (not @is_loop() and (at == 0 or at == count - 1)) { return none }
  here = Vector.of(@nodes[at].at)
  before = Vector.of(@nodes[(at + count - 1) % count].at)
  after = Vector.of(@nodes[(at + 1) % count].at)
  if @curves_as_ellipse { return (after - before) * oval_handle_share }
  ((here - before).unit() + (after - here).unit()).unit() * (chord * handle_share)
}

fn bezier(a: Vector, b: Vector, c: Vector, d: Vector, t: F64) -> Vector {
  u = 1.0 - t
  a * (u * u * u) + b * (3.0 * u * u * t) + c * (3.0 * u * t * t) + d * (t * t * t)
}

// Eight nodes round an ellipse, clockwise from its right.
pub fn oval(center: Vector, radius_x: F64, radius_y: F64) -> List<Node> {
  List.filled_by(8, i => {
    spoke = Vector { x: 1.0, y: 0.0 }.turned(45.0 * F64(i))
    Node { at: (center + Vector { x: spoke.x * radius_x, y: spoke.y * radius_y }).point() }
  })
}
