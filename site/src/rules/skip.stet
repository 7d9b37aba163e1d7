// Chooses the needle points that stay when tiny stitches are skipped. A shape's points are numbered
// as its cuts are, so stitch `at` goes from point `at` to point `at + 1`.
//
// It takes the cheapest way through the points. Any part of that is the cheapest way between its
// own ends, which is why the halves of a split clip keep the points that the whole did.
import ./stitch { MaxLength, Stitch, shortcut }

pub const lowest_skip = 3
pub const highest_skip = 8

pub type SkipLength = Int where lowest_skip <= it <= highest_skip

// All that the choice depends on. A shape's id isn't saved, so it's no part of this.
pub data Skipper { stitches: [Stitch], max_length: MaxLength, under: SkipLength }

// The cheapest way to a needle point, whose last stitch is from the point `from`.
data Way { from: Int, price: Int }

// The points from `start` to `end` that stay, in order. They leave as few shorter stitches as they
// can, and for that they leave out as few points as they can.
pub fn Skipper.staying_points(self, start: Int, end: Int) -> List<Int> {
  require 0 <= start < end <= @stitches.size

  ways = @cheapest_ways(start, end)
  var points: List<Int> = [end], at = end
  while at > start {
    at = ways[at - start].from
    points.push(at)
  }

  points.reversed()
}

// The way to each point from `start` to `end`.
fn Skipper.cheapest_ways(self, start: Int, end: Int) -> List<Way> {
  var ways: List<Way> = [Way { from: start, price: 0 }]
  for to in start + 1..=end { ways.push(@cheapest_way(ways, start, to)) }
  ways
}

// Of two that are as cheap, it's the one whose last stitch begins later.
fn Skipper.cheapest_way(self, ways: [Way], start: Int, to: Int) -> Way {
  var best = Way { from: to - 1, price: ways[to - 1 - start].price + @price(to - 1, to) }
  for from in reverse max(start, @earliest_for(to))..to - 1 {
    price = ways[from - start].price + @price(from, to)
    if price < best.price and @can_go_straight(from, to) { best = Way { from, price } }
  }

  best
}

// A shorter stitch costs more than leaving out every point would.
fn Skipper.price(self, from: Int, to: Int) -> Int {
  left_out = to - from - 1
  left_out + if shortcut(@stitches, from, to).is_shorter_than(@under) { @stitches.size } else { 0 }
}

// No stitch to the point `to` can begin before this one. The points that it leaves out are near its
// start unless they're near `to`, so no two of those can be far apart.
fn Skipper.earliest_for(self, to: Int) -> Int {
  var last_far: Int? = none
  for at in reverse 1..to {
    if not shortcut(@stitches, at, to).is_longer_than(2 * @under) { continue }
    match last_far {
      none => last_far = at
      some(other) => if shortcut(@stitches, at, other).is_longer_than(4 * @under) { return at }
    }
  }

  0
}

// Whether one stitch may leave out all the points between these two.
fn Skipper.can_go_straight(self, from: Int, to: Int) -> Bool {
  stitch = shortcut(@stitches, from, to)
  if stitch.from == stitch.to or not stitch.fits(@max_length) { return false }
  for at in from + 1..to {
    (before, after) = (shortcut(@stitches, from, at), shortcut(@stitches, at, to))
    if before.is_longer_than(2 * @under) and after.is_longer_than(2 * @under) { return false }

    // It has to end a shorter stitch, though that may be one that leaving out the others has made.
    ended = [@stitches[at - 1], @stitches[at], before, after]
    if not ended.any(it => it.is_shorter_than(@under)) { return false }
  }

  true
}
