// Whether a stitch that's sewn between two clips would be out of sight in the finished embroidery.
import ./overlap { along, box_of, close_stitches_touch, thread_width, touch }
import ./stitch { Point, Stitch, half_height, half_width }
import ./thread { Thread }

part proofs/sight

// A thread hides what's this close to its middle.
const reach = 3

// A point of a strand is picked from this many steps along it.
const steps_along = 64

// The hoop is divided into square cells, so that a spot is only compared with the strands near it.
const cell_size = 12
const columns = 2 * half_width / cell_size + 1
const rows = 2 * half_height / cell_size + 1

// A clip's stitch. Those of satins and fills are dense, and hide a thread of any color.
pub data Strand { stitch: Stitch, thread: Thread, is_dense: Bool }

// Any place along a stitch, as a fraction of the way from its start.
pub spec data Share { part: Int, whole: Int } where 0 <= part <= whole and whole > 0

// Whether `spot` along `way` is within 0.3 mm of `point` along `stitch`. That's spelled out, so
// that a slip in `reach` can't change the claims with it.
spec fn are_within_reach(way: Stitch, spot: Share, stitch: Stitch, point: Share) -> Bool {
  across = along(way.from.x, way.to.x, spot.part, spot.whole) * point.whole
    - along(stitch.from.x, stitch.to.x, point.part, point.whole) * spot.whole
  down = along(way.from.y, way.to.y, spot.part, spot.whole) * point.whole
    - along(stitch.from.y, stitch.to.y, point.part, point.whole) * spot.whole
  whole = spot.whole * point.whole
  across * across + down * down <= 9 * whole * whole
}

spec fn passes_near(stitch: Stitch, way: Stitch, spot: Share) -> Bool {
  any point: Share { are_within_reach(way, spot, stitch, point) }
}

// The owner's rule, for a spot along a stitch that's sewn just before the strand at `next`.
spec fn is_out_of_sight(strands: [Strand], next: Int, way: Stitch, spot: Share) -> Bool {
  thread = strands[next].thread
  is_covered = any later in next..strands.size {
    passes_near(strands[later].stitch, way, spot)
      and (strands[later].is_dense or strands[later].thread == thread)
  }

  is_covered or any earlier in 0..next {
    passes_near(strands[earlier].stitch, way, spot) and every since in earlier..next {
      if passes_near(strands[since].stitch, way, spot) { strands[since].thread == thread }
    }
  }
}

pub spec fn is_never_in_sight(strands: [Strand], next: Int, way: Stitch) -> Bool {
  0 <= next < strands.size and every spot: Share { is_out_of_sight(strands, next, way, spot) }
}

pub type Layers {
  // In the order that they're sewn.
  pub readonly strands: List<Strand>,
  // For each cell, the positions of the strands that come near it.
  cells: List<List<Int>>,
}
  claim are_filed(@cells, @strands)

pub fn Layers.new(take strands: List<Strand>) -> Layers {
  claim result.strands == strands

  var cells = List.filled_by(rows * columns, _ => List<Int>())
  for at, strand in strands {
    box = box_of(strand.stitch)
    (left, right) = (column_of(box.left - thread_width), column_of(box.right + thread_width))
    for row in row_of(box.top - thread_width)..=row_of(box.bottom + thread_width) {
      for column in left..=right { cells[row * columns + column].push(at) }
    }
  }

  Layers { strands, cells }
}

fn column_of(x: Int) -> Int { (x.clamp(-half_width, half_width) + half_width) / cell_size }

fn row_of(y: Int) -> Int {
  (y.clamp(-half_height, half_height) + half_height) / cell_size
}

// The positions of all the strands that come within a thread's width of a point, among others.
pub fn Layers.near(self, point: Point) -> [Int] {
  claim every at in result { 0 <= at < @strands.size }
  claim every at, strand in @strands {
    if touch(Stitch { from: point, to: point }, strand.stitch) { result.has(at) }
  }

  @cells[row_of(point.y) * columns + column_of(point.x)]
}

// Whether all of `way` is out of sight, if it's sewn just before the strand at `next`, in that
// one's thread. It's judged in pieces of 0.1 mm at most, and a piece that's in doubt counts as in
// sight.
pub fn Layers.hide(self, way: Stitch, next: Int) -> Bool {
  require 0 <= next < @strands.size
  claim if result { is_never_in_sight(@strands, next, way) }

  count = max(way.dx().abs() + way.dy().abs(), 1)
  for at in 0..count {
    invariant every spot: Share {
      if at > 0 and spot.part * count <= at * spot.whole {
        is_out_of_sight(@strands, next, way, spot)
      }
    }

    if not @hide_piece(Piece { way, at, count }, next) { return false }
  }

  true
}

// One of the `count` equal pieces of a stitch.
data Piece { way: Stitch, at: Int, count: Int }
  where 0 <= at < count <= 2400 and way.dx().abs() + way.dy().abs() <= count

spec fn Piece.has(self, spot: Share) -> Bool {
  @at * spot.whole <= spot.part * @count <= (@at + 1) * spot.whole
}

// The point that's nearest its middle.
fn Piece.middle(self) -> Point {
  claim @has_middle(result)

  Point {
    x: @way.from.x + (@way.dx() * (2 * @at + 1) + @count).floor_div(2 * @count),
    y: @way.from.y + (@way.dy() * (2 * @at + 1) + @count).floor_div(2 * @count),
  }
}

fn Layers.hide_piece(self, piece: Piece, next: Int) -> Bool {
  proved require 0 <= next < @strands.size
  claim if result {
    every spot: Share {
      if piece.has(spot) { is_out_of_sight(@strands, next, piece.way, spot) }
    }
  }

  (middle, thread) = (piece.middle(), @strands[next].thread)
  cover = @near(middle).last_where(
    at => (@strands[at].thread == thread or (at >= next and @strands[at].is_dense))
      and is_in_line(@strands[at].stitch, middle)
      and piece.lies_under(@strands[at].stitch)
  ) else return false

  // An earlier strand hides it only if no other thread has been sewn over that since.
  cover >= next or @is_left_clear(piece, middle, cover, next)
}

// Whether the strands from `first` up to `next` that come near the piece are all in next's thread.
fn Layers.is_left_clear(self, piece: Piece, middle: Point, first: Int, next: Int) -> Bool {
  proved require 0 <= first < next < @strands.size and piece.has_middle(middle)
  claim if result {
    every spot: Share {
      every at in first..next {
        if piece.has(spot) and passes_near(@strands[at].stitch, piece.way, spot) {
          @strands[at].thread == @strands[next].thread
        }
      }
    }
  }

  (dot, thread) = (Stitch { from: middle, to: middle }, @strands[next].thread)
  prove every spot: Share {
    every at in first..next {
      if piece.has(spot) and passes_near(@strands[at].stitch, piece.way, spot) {
        touch(dot, @strands[at].stitch)
      }
    }
  } by {
    near_stitch_touches_middle(piece, spot, @strands[at].stitch, middle)
  }

  not @near(middle).any(
    at => first <= at < next and @strands[at].thread != thread and touch(dot, @strands[at].stitch)
  )
}

// This quickly rules out most of the rows of a fill.
fn is_in_line(stitch: Stitch, point: Point) -> Bool {
  (dx, dy) = (stitch.dx(), stitch.dy())
  offset = dx * (point.y - stitch.from.y) - dy * (point.x - stitch.from.x)
  offset * offset <= thread_width * thread_width * (dx * dx + dy * dy)
}

// Whether one point of the stitch has both ends of the piece within reach, and so all of it.
fn Piece.lies_under(self, stitch: Stitch) -> Bool {
  claim if result {
    every spot: Share {
      if @has(spot) { passes_near(stitch, @way, spot) }
    }
  }

  step = @nearest_step(stitch)
  if not @is_in_reach(@at, stitch, step) or not @is_in_reach(@at + 1, stitch, step) { return false }
  prove every spot: Share {
    if @has(spot) { passes_near(stitch, @way, spot) }
  } by {
    between_ends_is_near(self, spot, stitch, step)
  }

  true
}

fn Piece.nearest_step(self, stitch: Stitch) -> Int {
  share = (F64(@at) + 0.5) / F64(@count)
  across = F64(@way.from.x - stitch.from.x) + F64(@way.dx()) * share
  down = F64(@way.from.y - stitch.from.y) + F64(@way.dy()) * share
  (dx, dy) = (F64(stitch.dx()), F64(stitch.dy()))
  (F64(steps_along) * (across * dx + down * dy) / (dx * dx + dy * dy)).round()
    .to_int_clamped(0, steps_along)
}

// Whether the end of this many pieces is within reach of the point `step` steps along the stitch.
fn Piece.is_in_reach(self, pieces: Int, stitch: Stitch, step: Int) -> Bool {
  claim result == is_end_in_reach(self, pieces, stitch, step)

  across = (steps_along * (@way.from.x - stitch.from.x) - stitch.dx() * step) * @count
    + steps_along * @way.dx() * pieces
  down = (steps_along * (@way.from.y - stitch.from.y) - stitch.dy() * step) * @count
    + steps_along * @way.dy() * pieces
  limit = reach * steps_along * @count
  across * across + down * down <= limit * limit
}
