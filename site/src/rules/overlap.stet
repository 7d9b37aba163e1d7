// Whether two pieces of stitching overlap, so that it matters which is sewn first.
import ./stitch { Point, Stitch, half_height, half_width }

part proofs/overlap

// Threads are 0.4 mm wide, so two of them touch when their middles come this close.
pub const thread_width = 4

// Below this many stitches, comparing every pair is quicker than halving the list again.
const few = 8

pub data Bounds { left: Int, top: Int, right: Int, bottom: Int }

pub fn Bounds.has(self, point: Point) -> Bool {
  @left <= point.x <= @right and @top <= point.y <= @bottom
}

pub fn Bounds.reaches_edge(self) -> Bool {
  max(-@left, @right) >= half_width or max(-@top, @bottom) >= half_height
}

pub fn bounds_of(stitches: [Stitch]) -> Bounds {
  claim every stitch in stitches { result.has(stitch.from) and result.has(stitch.to) }

  var left = half_width, top = half_height, right = -half_width, bottom = -half_height
  for stitch in stitches {
    left = min(left, min(stitch.from.x, stitch.to.x))
    right = max(right, max(stitch.from.x, stitch.to.x))
    top = min(top, min(stitch.from.y, stitch.to.y))
    bottom = max(bottom, max(stitch.from.y, stitch.to.y))
  }

  Bounds { left, top, right, bottom }
}

pub fn box_of(stitch: Stitch) -> Bounds {
  Stitch { from, to } = stitch
  Bounds {
    left: min(from.x, to.x),
    top: min(from.y, to.y),
    right: max(from.x, to.x),
    bottom: max(from.y, to.y),
  }
}

pub fn Bounds.is_near(self, other: Bounds) -> Bool {
  @left - thread_width <= other.right
    and other.left - thread_width <= @right
    and @top - thread_width <= other.bottom
    and other.top - thread_width <= @bottom
}

// How far a point is to one side of a stitch's line, times the stitch's length.
fn offset_from(stitch: Stitch, point: Point) -> Int {
  stitch.dx() * (point.y - stitch.from.y) - stitch.dy() * (point.x - stitch.from.x)
}

// Whether all of `other` stays clear of the line that `stitch` lies on.
fn is_beside(stitch: Stitch, other: Stitch) -> Bool {
  margin = thread_width * (stitch.dx().abs() + stitch.dy().abs())
  (start, end) = (offset_from(stitch, other.from), offset_from(stitch, other.to))
  (start > margin and end > margin) or (start < -margin and end < -margin)
}

// Whether two stitches come within a thread's width of each other, both across and down.
pub fn touch(a: Stitch, b: Stitch) -> Bool {
  box_of(a).is_near(box_of(b)) and not is_beside(a, b) and not is_beside(b, a)
}

pub spec fn any_touch(first: [Stitch], second: [Stitch]) -> Bool {
  any a in first {
    any b in second { touch(a, b) }
  }
}

// Fills have thousands of stitches, so this drops those that are far from the other piece, and
// halves what's left.
pub fn overlap(first: [Stitch], second: [Stitch]) -> Bool {
  claim result == any_touch(first, second)

  bounds = bounds_of(first)
  near = second.filter(stitch => box_of(stitch).is_near(bounds))
  if near.size <= few { return near.any(b => first.any(a => touch(a, b))) }
  half = near.size / 2
  overlap(near[..half], first) or overlap(near[half..], first)
}

// The point that's `part` out of `whole` of the way from `start` to `end`, times `whole`.
pub spec fn along(start: Int, end: Int, part: Int, whole: Int) -> Int {
  start * (whole - part) + end * part
}

// Whether the point that's `i` out of `whole` of the way along `a`, and the one that's `j` out of
// `whole` along `b`, are within 0.4 mm of each other. That's spelled out, and isn't `thread_width`,
// so that a slip in the constant can't change the claims with it.
pub spec fn are_close(a: Stitch, b: Stitch, i: Int, j: Int, whole: Int) -> Bool {
  across = along(b.from.x, b.to.x, j, whole) - along(a.from.x, a.to.x, i, whole)
  down = along(b.from.y, b.to.y, j, whole) - along(a.from.y, a.to.y, i, whole)
  whole > 0
    and 0 <= i <= whole
    and 0 <= j <= whole
    and across.abs() <= 4 * whole
    and down.abs() <= 4 * whole
}

// `touch` misses nothing: if any point of one stitch is close to any point of another, they touch.
pub proof fn close_stitches_touch(a: Stitch, b: Stitch, i: Int, j: Int, whole: Int) {
  require are_close(a, b, i, j, whole)
  claim touch(a, b)

  close_ranges_are_near(a.from.x, a.to.x, b.from.x, b.to.x, i, j, whole)
  close_ranges_are_near(a.from.y, a.to.y, b.from.y, b.to.y, i, j, whole)

  // Neither lies wholly to one side of the other's line.
  close_stitch_is_not_beside(a, b, i, j, whole)
  close_stitch_is_not_beside(b, a, j, i, whole)
}
