// A drawing, together with the stitches that sew it.
import ./drawing { Drawing, SatinWidth }
import ./fill { fill_route }
import ./halving { sew_through }
import ./overlap { bounds_of }
import ./skip { SkipLength, Skipper }
import ./stitch { MaxLength, Point, Stitch, is_one_thread, rounding_room }
import ./vector { Vector, spaced_evenly }

// A longer running stitch would make curves look angular.
const running_step = 22.0

// A satin line advances this far with each crossing, so each side has a thread every 0.4 mm.
const satin_step = 2

pub type Shape {
  pub readonly id: Int,
  pub readonly drawing: Drawing,
  pub readonly max_length: MaxLength,
  // Needle points from an earlier maximum, if it's sewn through those in place of its drawing's.
  pub readonly kept_points: List<Point>?,
  pub readonly stitches: List<Stitch>,
  // It passes the hoop's edge, and is sewn along the edge there.
  pub readonly is_flattened: Bool,
}
  claim @stitches.size > 0 and is_one_thread(@stitches)
  // So its stitches can be worked out again from what's saved.
  claim @stitches == stitches_for(@drawing, @max_length, @kept_points)
  claim every stitch in @stitches { stitch.fits(@max_length) }

// It's none if the drawing is too small or too thin to hold a stitch.
pub fn Shape.of(
  id: Int,
  drawing: Drawing,
  max_length: MaxLength,
  kept_points: List<Point>? = none,
) -> Shape? {
  claim (result is none) == stitches_for(drawing, max_length, kept_points).is_empty()
  claim if result is some(shape) {
    shape.id == id
      and shape.drawing == drawing
      and shape.max_length == max_length
      and shape.kept_points == kept_points
  }

  stitches = stitches_for(drawing, max_length, kept_points)
  if stitches.is_empty() { return none }
  is_flattened = bounds_of(stitches).reaches_edge()
    and needle_route(drawing, max_length).any(at => at.is_past_edge())
  Shape { id, drawing, max_length, kept_points, stitches, is_flattened }
}

// It keeps the needle points that it has if it would be left with fewer than `least` stitches, as a
// speck or a finely cut shape may be.
pub fn Shape.restitched(self, max_length: MaxLength, least: Int = 1) -> Shape {
  claim result.id == @id and result.drawing == @drawing and result.max_length == max_length
  claim result.stitches.size >= min(least, @stitches.size)

  if Shape.of(@id, @drawing, max_length) is some(shape) and shape.stitches.size >= least {
    return shape
  }

  Shape.of(@id, @drawing, max_length, @needle_points()) else panic("a shape has a stitch")
}

// Needle points that it has kept go with it, unless the hoop's edge flattens it.
pub fn Shape.dragged(self, offset: Vector) -> Shape? {
  claim if result is some(shape) {
    shape.id == @id
      and shape.drawing == @drawing.dragged(offset)
      and shape.max_length == @max_length
  }

  drawing = @drawing.dragged(offset)
  step = drawing.shift().vector() - @drawing.shift().vector()
  spots = (@kept_points else []).map(at => Vector.of(at) + step)
  if spots.is_empty() or @is_flattened or spots.any(at => at.is_past_edge()) {
    return Shape.of(@id, drawing, @max_length)
  }

  Shape.of(@id, drawing, @max_length, spots.map(at => at.point()))
}

pub fn Shape.needle_points(self) -> List<Point> {
  [@stitches[0].from] + @stitches.map(stitch => stitch.to)
}

pub fn Shape.skipper(self, under: SkipLength) -> Skipper {
  Skipper { stitches: @stitches, max_length: @max_length, under }
}

pub fn stitches_for(
  drawing: Drawing,
  max_length: MaxLength,
  kept_points: List<Point>?,
) -> List<Stitch> {
  points = kept_points else needle_route(drawing, max_length).map(at => at.point())
  sew_through(points, max_length, drawing.shift())
}

// Where the needle would go if the hoop had no edge. It's laid out where the shape was drawn, for
// the reason that shift.stet gives.
fn needle_route(drawing: Drawing, max_length: MaxLength) -> List<Vector> {
  (drawn, shift) = (drawing.as_drawn(), drawing.shift())
  step = F64(max_length) - rounding_room
  route: List<Vector> = match drawn.style {
    :running =>
      drawn.stretches().flat_map(stretch => spaced_evenly(stretch, min(step, running_step)))
    :satin(width) => satin_route(drawn, width)
    :fill(angle) => if drawn.is_loop() { fill_route(drawn.line(), angle, step) } else { [] }
  }

  route.map(at => shift.carry(at))
}

// Zigzags across the line. Its direction is taken over a distance, so that it fans round corners.
// If it ends where it began, that distance reaches round from each end to the other.
fn satin_route(drawing: Drawing, width: SatinWidth) -> List<Vector> {
  middle = spaced_evenly(drawing.line(), F64(satin_step))
  last = middle.size - 1
  is_ring = drawing.is_loop() and not drawing.nodes[0].is_corner

  // This many steps each way is half the satin's width, so the fan at a corner is as long as the
  // satin is wide.
  usual_reach = width / 2 / satin_step

  // That would go right round a tight ring, which takes a quarter of the way round instead.
  reach = if is_ring and last <= 2 * usual_reach { max(last / 4, 1) } else { usual_reach }
  List.filled_by(middle.size, i => {
    heading = if drawing.is_loop() and last > 2 * reach {
      middle[(i + reach) % last] - middle[(i - reach).floor_mod(last)]
    } else {
      middle[min(i + reach, last)] - middle[max(i - reach, 0)]
    }

    side = if i % 2 == 0 { 90.0 } else { -90.0 }
    middle[i] + heading.unit().turned(side) * (F64(width) / 2.0)
  })
}
