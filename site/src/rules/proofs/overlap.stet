part of overlap

proof fn close_ranges_are_near(a1: Int, a2: Int, b1: Int, b2: Int, i: Int, j: Int, whole: Int) {
  require whole > 0 and 0 <= i <= whole and 0 <= j <= whole
  require (along(b1, b2, j, whole) - along(a1, a2, i, whole)).abs() <= thread_width * whole
  claim min(a1, a2) - thread_width <= max(b1, b2) and min(b1, b2) - thread_width <= max(a1, a2)
}

proof fn product_is_bounded(factor: Int, value: Int, limit: Int) {
  require value.abs() <= limit
  claim -factor.abs() * limit <= factor * value <= factor.abs() * limit
}

proof fn ends_are_not_both_beyond(start: Int, end: Int, part: Int, whole: Int, margin: Int) {
  require whole > 0 and 0 <= part <= whole
  require -margin * whole <= along(start, end, part, whole) <= margin * whole
  claim min(start, end) <= margin and max(start, end) >= -margin
}

// The offset of the close point of `b` lies between the offsets of its ends, and is within the
// margin.
proof fn close_stitch_is_not_beside(a: Stitch, b: Stitch, i: Int, j: Int, whole: Int) {
  require are_close(a, b, i, j, whole)
  claim not is_beside(a, b)

  across = along(b.from.x, b.to.x, j, whole) - along(a.from.x, a.to.x, i, whole)
  down = along(b.from.y, b.to.y, j, whole) - along(a.from.y, a.to.y, i, whole)
  (start, end) = (offset_from(a, b.from), offset_from(a, b.to))

  // Moving along `a` doesn't change an offset from it, so only the gap between the points counts.
  prove along(start, end, j, whole) == a.dx() * down - a.dy() * across
  product_is_bounded(a.dx(), down, thread_width * whole)
  product_is_bounded(a.dy(), across, thread_width * whole)
  ends_are_not_both_beyond(start, end, j, whole, thread_width * (a.dx().abs() + a.dy().abs()))
}
