part of sight

spec fn is_filed_under(stitch: Stitch, row: Int, column: Int) -> Bool {
  box = box_of(stitch)
  row_of(box.top - thread_width) <= row <= row_of(box.bottom + thread_width)
    and column_of(box.left - thread_width) <= column <= column_of(box.right + thread_width)
}

// The cells list only these strands, and miss none that comes near them.
spec fn are_filed(cells: [List<Int>], strands: [Strand]) -> Bool {
  cells.size == rows * columns and every cell, listed in cells {
    (every at in listed { 0 <= at < strands.size }) and every at, strand in strands {
      if is_filed_under(strand.stitch, cell / columns, cell % columns) { listed.has(at) }
    }
  }
}

// Along one axis, it's within half a unit of the middle of piece `at` out of `count`.
spec fn is_middle(middle: Int, start: Int, length: Int, at: Int, count: Int) -> Bool {
  (2 * count * (middle - start) - length * (2 * at + 1)).abs() <= count
}

spec fn Piece.has_middle(self, middle: Point) -> Bool {
  is_middle(middle.x, @way.from.x, @way.dx(), @at, @count)
    and is_middle(middle.y, @way.from.y, @way.dy(), @at, @count)
}

spec fn square(x: Int, y: Int) -> Int { x * x + y * y }

spec fn is_end_in_reach(piece: Piece, pieces: Int, stitch: Stitch, step: Int) -> Bool {
  way = piece.way
  square(
    (steps_along * (way.from.x - stitch.from.x) - stitch.dx() * step) * piece.count
      + steps_along * way.dx() * pieces,
    (steps_along * (way.from.y - stitch.from.y) - stitch.dy() * step) * piece.count
      + steps_along * way.dy() * pieces,
  ) <= square(reach * steps_along * piece.count, 0)
}

// A disc has every point that's between two of its points.
proof fn disc_is_convex(x: Int, y: Int, dx: Int, dy: Int, part: Int, whole: Int, limit: Int) {
  require 0 <= part <= whole and square(x, y) <= limit and square(x + dx, y + dy) <= limit
  claim square(x * whole + dx * part, y * whole + dy * part) <= limit * whole * whole

  rest = whole - part
  prove square(x * whole + dx * part, y * whole + dy * part) + part * rest * square(dx, dy)
    == whole * rest * square(x, y) + whole * part * square(x + dx, y + dy)
}

proof fn scaled_down(x: Int, y: Int, limit: Int, scale: Int) {
  require scale > 0 and square(x * scale, y * scale) <= limit * scale * scale
  claim square(x, y) <= limit
}

proof fn between_ends_is_near(piece: Piece, spot: Share, stitch: Stitch, step: Int) {
  require piece.has(spot) and 0 <= step <= steps_along
  require is_end_in_reach(piece, piece.at, stitch, step)
    and is_end_in_reach(piece, piece.at + 1, stitch, step)
  claim passes_near(stitch, piece.way, spot)

  (way, at, count) = (piece.way, piece.at, piece.count)
  x = steps_along * (way.from.x - stitch.from.x) - stitch.dx() * step
  y = steps_along * (way.from.y - stitch.from.y) - stitch.dy() * step
  (dx, dy) = (steps_along * way.dx(), steps_along * way.dy())
  line_stays_in_disc(x, y, dx, dy, at, count, spot.part, spot.whole, reach * steps_along)
  prove are_within_reach(way, spot, stitch, Share { part: step, whole: steps_along })
}

// If a line is within `radius` at both ends of piece `at` out of `count`, then it is in between.
proof fn line_stays_in_disc(
  x: Int,
  y: Int,
  dx: Int,
  dy: Int,
  at: Int,
  count: Int,
  part: Int,
  whole: Int,
  radius: Int,
) {
  require count > 0 and at * whole <= part * count <= (at + 1) * whole
  require square(x * count + dx * at, y * count + dy * at) <= square(radius * count, 0)
  require square(x * count + dx * (at + 1), y * count + dy * (at + 1)) <= square(radius * count, 0)
  claim square(x * whole + dx * part, y * whole + dy * part) <= square(radius * whole, 0)

  disc_is_convex(
    x * count + dx * at,
    y * count + dy * at,
    dx,
    dy,
    part * count - at * whole,
    whole,
    square(radius * count, 0),
  )
  scaled_down(x * whole + dx * part, y * whole + dy * part, square(radius * whole, 0), count)
}

// Along one axis, a piece that's no longer than a unit is within a unit of its rounded middle.
proof fn spot_is_by_middle(
  middle: Int,
  start: Int,
  length: Int,
  at: Int,
  count: Int,
  part: Int,
  whole: Int,
) {
  require count > 0
    and whole > 0
    and length.abs() <= count
    and is_middle(middle, start, length, at, count)
  require at * whole <= part * count <= (at + 1) * whole
  claim (start * whole + length * part - middle * whole).abs() <= whole

  (miss, off) =
    (2 * count * (middle - start) - length * (2 * at + 1), 2 * part * count - (2 * at + 1) * whole)

  // The gap is the spot's distance from the true middle, less what rounding moved that by.
  prove 2 * count * (start * whole + length * part - middle * whole) == length * off - miss * whole
  product_grows(length.abs(), off.abs(), count, whole)
}

proof fn sides_are_within(x: Int, y: Int, whole: Int) {
  require whole > 0 and square(x, y) <= 9 * whole * whole
  claim x.abs() <= 3 * whole and y.abs() <= 3 * whole
}

// 0.3 mm from a spot is within a thread's width of the middle of the spot's piece.
proof fn near_stitch_touches_middle(piece: Piece, spot: Share, stitch: Stitch, middle: Point) {
  require piece.has(spot) and passes_near(stitch, piece.way, spot) and piece.has_middle(middle)
  claim touch(Stitch { from: middle, to: middle }, stitch)

  (way, dot) = (piece.way, Stitch { from: middle, to: middle })
  spot_is_by_middle(middle.x, way.from.x, way.dx(), piece.at, piece.count, spot.part, spot.whole)
  spot_is_by_middle(middle.y, way.from.y, way.dy(), piece.at, piece.count, spot.part, spot.whole)
  prove every point: Share {
    if are_within_reach(way, spot, stitch, point) { touch(dot, stitch) }
  } by {
    (x, y) = (
      along(way.from.x, way.to.x, spot.part, spot.whole),
      along(way.from.y, way.to.y, spot.part, spot.whole),
    )
    (u, v) = (
      along(stitch.from.x, stitch.to.x, point.part, point.whole),
      along(stitch.from.y, stitch.to.y, point.part, point.whole),
    )
    sides_are_within(
      x * point.whole - u * spot.whole,
      y * point.whole - v * spot.whole,
      spot.whole * point.whole,
    )
    gaps_add_up(middle.x, x, spot.whole, u, point.whole)
    gaps_add_up(middle.y, y, spot.whole, v, point.whole)
    close_stitches_touch(dot, stitch, 0, point.part, point.whole)
  }
}

// If `spot / whole` is within 1 of `middle` and 3 of `point / other`, those are within 4.
proof fn gaps_add_up(middle: Int, spot: Int, whole: Int, point: Int, other: Int) {
  require whole > 0 and other > 0 and (spot - middle * whole).abs() <= whole
  require (spot * other - point * whole).abs() <= 3 * whole * other
  claim (point - middle * other).abs() <= 4 * other

  product_grows((spot - middle * whole).abs(), other, whole, other)
}
