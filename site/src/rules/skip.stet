// Chooses the needle points that stay when tiny stitches are skipped. A shape's points are numbered
// as its cuts are, so stitch `at` goes from point `at` to point `at + 1`.
//
// It takes the cheapest way through the points. Any part of that is the cheapest way between its
// own ends, which is why the halves of a split clip keep the points that the whole did.
import ./shape { Shape }
import ./stitch { Stitch }

pub type SkipLength = Int where 3 <= it <= 8

// The cheapest way to a needle point, whose last stitch is from the point `from`.
data Way { from: Int, price: Int }

// The points from `start` to `end` that stay, in order. They leave as few shorter stitches as they
// can, and for that they leave out as few points as they can.
pub fn staying_points(shape: Shape, under: SkipLength, start: Int, end: Int) -> List<Int> {
  require 0 <= start < end <= shape.stitches.size

  ways = cheapest_ways(shape, under, start, end)
  var points: List<Int> = [end], at = end
  while at > start {
    at = ways[at - start].from
    points.push(at)
  }

  points.reversed()
}

// The way to each point from `start` to `end`. Of two as cheap, it has the later last stitch.
fn cheapest_ways(shape: Shape, under: SkipLength, start: Int, end: Int) -> List<Way> {
  var ways: List<Way> = [Way { from: start, price: 0 }]
  for to in start + 1..=end { ways.push(cheapest_way(shape, under, start, ways, to)) }
  ways
}

fn cheapest_way(shape: Shape, under: SkipLength, start: Int, ways: [Way], to: Int) -> Way {
  var best = Way {
    from: to - 1,
    price: ways[to - 1 - start].price + price_of(shape, under, to - 1, to),
  }

  for from in reverse max(start, earliest_for(shape, under, to))..to - 1 {
    price = ways[from - start].price + price_of(shape, under, from, to)
    if price < best.price and can_go_straight(shape, under, from, to) { best = Way { from, price } }
  }

  best
}

// A shorter stitch costs more than leaving out every point would.
fn price_of(shape: Shape, under: SkipLength, from: Int, to: Int) -> Int {
  left_out = to - from - 1
  left_out + if shape.straight(from, to).is_shorter_than(under) { shape.stitches.size } else { 0 }
}

// No stitch to the point `to` can begin before this one, which is too far off to be left out.
fn earliest_for(shape: Shape, under: SkipLength, to: Int) -> Int {
  var at = to - 1
  while at > 0 and not shape.straight(at, to).is_longer_than(shape.max_length + 2 * under) {
    at -= 1
  }

  at
}

// Whether one stitch may leave out all the points between these two.
fn can_go_straight(shape: Shape, under: SkipLength, from: Int, to: Int) -> Bool {
  stitch = shape.straight(from, to)
  if stitch.from == stitch.to or not stitch.fits(shape.max_length) { return false }
  for at in from + 1..to {
    (before, after) = (shape.straight(from, at), shape.straight(at, to))
    if before.is_longer_than(2 * under) and after.is_longer_than(2 * under) { return false }

    // It has to end a shorter stitch, though that may be one that leaving out the others has made.
    ended = [shape.stitches[at - 1], shape.stitches[at], before, after]
    if not ended.any(it => it.is_shorter_than(under)) { return false }
  }

  true
}
