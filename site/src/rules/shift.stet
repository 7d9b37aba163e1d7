// A shape that's dragged is the same picture in a new place, so each of its needle points has to go
// just as far as its nodes do. Stitching it afresh wouldn't do that, since rounding, a fill's
// stagger and the order of its arms all depend on where a drawing lies. Nor can its stitches simply
// be taken along, since they aren't saved, and a new maximum changes them. So it's done in these
// steps:
//
// 1. A dragged drawing remembers where its first node was, in `drawn_at`, which is saved. Its shift
//    is how far it has come from there. Dragging one node reshapes it, and it then has no shift.
// 2. `needle_route` lays the drawing out where it was drawn, and carries each spot by the shift.
//    Only then is anything flattened against the hoop's edge.
// 3. `sew_through` halves the stitches that are too long. That has to follow the flattening, so
//    it's given the shift, and rounds each middle as it would have where the shape was drawn.
//
// A shape that has kept its needle points from an earlier maximum has no route. `Shape.dragged`
// takes those points along, and then only the last step applies.
import ./stitch { Point, Stitch, half_height, half_width }
import ./vector { Vector }

pub data Shift { x: Int = 0, y: Int = 0 }
  where x.abs() <= 2 * half_width and y.abs() <= 2 * half_height

pub fn Shift.vector(self) -> Vector { Vector { x: F64(@x), y: F64(@y) } }

// The spot is rounded first, so that its needle point goes exactly this far.
pub fn Shift.carry(self, spot: Vector) -> Vector { spot.rounded() + @vector() }

// The middle of a stitch that has come this far. A half is rounded toward the hoop's center, as
// that lay when the stitch was drawn.
pub fn Shift.middle_of(self, stitch: Stitch) -> Point {
  Stitch { from, to } = stitch
  Point { x: halfway(from.x, to.x, center: @x), y: halfway(from.y, to.y, center: @y) }
}

fn halfway(a: Int, b: Int, center: Int) -> Int { center + (a + b - 2 * center) / 2 }
