// Whether a stitch that's sewn between two clips would be out of sight in the finished embroidery.
import ./overlap { box_of, thread_width, touch }
import ./stitch { Point, Stitch, half_height, half_width }
import ./thread { Thread }

// A thread hides what's this close to its middle.
const reach = 3

// A point of a strand is picked from this many steps along it.
const steps_along = 64

// The hoop is divided into square cells, so that a spot is only compared with the strands near it.
const cell_size = 12
const columns = 2 * half_width / cell_size + 1
const rows = 2 * half_height / cell_size + 1

// A clip's stitch. Those of satins and fills are dense, and hide a thread of any color.
pub data Strand { stitch: Stitch, thread: Thread, is_dense: Bool }

pub type Layers {
  // In the order that they're sewn.
  pub readonly strands: List<Strand>,
  // For each cell, the positions of the strands that come near it.
  cells: List<List<Int>>,
}

pub fn Layers.new(take strands: List<Strand>) -> Layers {
  var cells = List.filled_by(rows * columns, _ => List<Int>())
  for at, strand in strands {
    box = box_of(strand.stitch)
    (left, right) = (column_of(box.left - thread_width), column_of(box.right + thread_width))
    for row in row_of(box.top - thread_width)..=row_of(box.bottom + thread_width) {
      for column in left..=right { cells[row * columns + column].push(at) }
    }
  }

  Layers { strands, cells }
}

fn column_of(x: Int) -> Int { (x.clamp(-half_width, half_width) + half_width) / cell_size }

fn row_of(y: Int) -> Int {
  (y.clamp(-half_height, half_height) + half_height) / cell_size
}

// The positions of all the strands that come within a thread's width of a point, among others.
pub fn Layers.near(self, point: Point) -> [Int] {
  @cells[row_of(point.y) * columns + column_of(point.x)]
}

// Whether all of `way` is out of sight, if it's sewn just before the strand at `next`, in that
// one's thread. It's judged in pieces of 0.1 mm at most, and a piece that's in doubt counts as in
// sight.
pub fn Layers.hide(self, way: Stitch, next: Int) -> Bool {
  require 0 <= next < @strands.size

  count = max(way.dx().abs() + way.dy().abs(), 1)
  count.all_below(at => @hide_piece(Piece { way, at, count }, next))
}

// One of the `count` equal pieces of a stitch.
data Piece { way: Stitch, at: Int, count: Int } where 0 <= at < count <= 2400

// The point that's nearest its middle.
fn Piece.middle(self) -> Point {
  Point {
    x: @way.from.x + (@way.dx() * (2 * @at + 1) + @count).floor_div(2 * @count),
    y: @way.from.y + (@way.dy() * (2 * @at + 1) + @count).floor_div(2 * @count),
  }
}

fn Layers.hide_piece(self, piece: Piece, next: Int) -> Bool {
  (middle, thread) = (piece.middle(), @strands[next].thread)
  near = @near(middle)
  cover = near.last_where(
    at => (@strands[at].thread == thread or (at >= next and @strands[at].is_dense))
      and is_in_line(@strands[at].stitch, middle)
      and piece.lies_under(@strands[at].stitch)
  ) else return false

  // An earlier strand hides it only if no other thread has been sewn over that since.
  spot = Stitch { from: middle, to: middle }
  cover >= next
    or not near.any(
      at => cover < at < next and @strands[at].thread != thread and touch(spot, @strands[at].stitch)
    )
}

// This quickly rules out most of the rows of a fill.
fn is_in_line(stitch: Stitch, point: Point) -> Bool {
  (dx, dy) = (stitch.dx(), stitch.dy())
  offset = dx * (point.y - stitch.from.y) - dy * (point.x - stitch.from.x)
  offset * offset <= thread_width * thread_width * (dx * dx + dy * dy)
}

// Whether one point of the stitch has both ends of the piece within reach, and so all of it.
fn Piece.lies_under(self, stitch: Stitch) -> Bool {
  step = @nearest_step(stitch)
  @is_in_reach(@at, stitch, step) and @is_in_reach(@at + 1, stitch, step)
}

fn Piece.nearest_step(self, stitch: Stitch) -> Int {
  share = (F64(@at) + 0.5) / F64(@count)
  across = F64(@way.from.x - stitch.from.x) + F64(@way.dx()) * share
  down = F64(@way.from.y - stitch.from.y) + F64(@way.dy()) * share
  (dx, dy) = (F64(stitch.dx()), F64(stitch.dy()))
  (F64(steps_along) * (across * dx + down * dy) / (dx * dx + dy * dy)).round()
    .to_int_clamped(0, steps_along)
}

// Whether the end of this many pieces is within reach of the point `step` steps along the stitch.
fn Piece.is_in_reach(self, pieces: Int, stitch: Stitch, step: Int) -> Bool {
  across = (steps_along * (@way.from.x - stitch.from.x) - stitch.dx() * step) * @count
    + steps_along * @way.dx() * pieces
  down = (steps_along * (@way.from.y - stitch.from.y) - stitch.dy() * step) * @count
    + steps_along * @way.dy() * pieces
  limit = reach * steps_along * @count
  across * across + down * down <= limit * limit
}
