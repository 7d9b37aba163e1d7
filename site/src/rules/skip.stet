// Chooses the needle points that stay when tiny stitches are skipped. A shape's points are numbered
// as its cuts are, so stitch `at` goes from point `at` to point `at + 1`.
//
// It takes the cheapest way through the points. Any part of that is the cheapest way between its
// own ends, which is why the halves of a split clip keep the points that the whole did.
import ./stitch { MaxLength, Point, Stitch, shortcut }

part proofs/skip

pub const lowest_skip = 3
pub const highest_skip = 8

pub type SkipLength = Int where lowest_skip <= it <= highest_skip

// All that the choice depends on. A shape's id isn't saved, so it's no part of this.
pub data Skipper { stitches: [Stitch], max_length: MaxLength, under: SkipLength }

// The cheapest way to a needle point, whose last stitch is from the point `from`.
data Way { from: Int, price: Int }

pub spec fn squared_gap(a: Point, b: Point) -> Int {
  (b.x - a.x) * (b.x - a.x) + (b.y - a.y) * (b.y - a.y)
}

// The stitch between these two points fits. Each point that it passes is within twice the set
// length of one of them, and is closer than the set length to one of them or to a neighbor.
spec fn Skipper.may_leave_out_between(self, from: Int, to: Int) -> Bool {
  if not (0 <= from < to <= @stitches.size) { return false }
  stitch = Stitch { from: @stitches[from].from, to: @stitches[to - 1].to }
  stitch.from != stitch.to and stitch.fits(@max_length) and every at in from + 1..to {
    (arriving, leaving) = (@stitches[at - 1], @stitches[at])
    to_stitch = min(squared_gap(stitch.from, arriving.to), squared_gap(stitch.to, leaving.from))
    to_neighbor =
      min(squared_gap(arriving.from, arriving.to), squared_gap(leaving.from, leaving.to))
    to_stitch <= (2 * @under) * (2 * @under) and min(to_stitch, to_neighbor) < @under * @under
  }
}

// They're some of the points from `start` to `end`, in order, and include both of those.
spec fn lead_from(points: [Int], start: Int, end: Int) -> Bool {
  points.size >= 2
    and points[0] == start
    and points[points.size - 1] == end
    and every later in 0..points.size {
      start <= points[later] <= end
        and every earlier in 0..later { points[earlier] < points[later] }
    }
}

pub spec fn Skipper.may_stay(self, points: [Int], start: Int, end: Int) -> Bool {
  lead_from(points, start, end) and every i in 1..points.size {
    points[i] == points[i - 1] + 1 or @may_leave_out_between(points[i - 1], points[i])
  }
}

pub spec fn Skipper.are_cheapest(self, points: [Int], start: Int, end: Int) -> Bool {
  opaque

  any ways: List<Way> {
    @are_cheapest_ways(ways, start, end) and follow(points, ways, start, end)
  }
}

// Skipping afresh between two of the points that stay changes nothing.
pub proof fn a_part_keeps_its_points(
  skipper: Skipper,
  points: [Int],
  first: Int,
  last: Int,
  some_points: [Int],
) {
  require 0 <= first < last < points.size
  require skipper.are_cheapest(points, points[0], points[points.size - 1])
  require skipper.are_cheapest(some_points, points[first], points[last])
  claim some_points == points[first..last + 1]

  (start, end) = (points[0], points[points.size - 1])
  prove every whole: List<Way>, part: List<Way> {
    if skipper.are_cheapest_ways(whole, start, end)
        and follow(points, whole, start, end)
        and skipper.are_cheapest_ways(part, points[first], points[last])
        and follow(some_points, part, points[first], points[last]) {
      some_points == points[first..last + 1]
    }
  } by {
    part_follows_the_whole(skipper, whole, start, end, points, part, first, last, some_points)
  }
}

// The points from `start` to `end` that stay, in order. They leave as few shorter stitches as they
// can, and for that they leave out as few points as they can.
pub fn Skipper.staying_points(self, start: Int, end: Int) -> List<Int> {
  require 0 <= start < end <= @stitches.size
  claim @may_stay(result, start, end) and @are_cheapest(result, start, end)

  ways = @cheapest_ways(start, end)
  var points: List<Int> = [end], at = end
  while at > start {
    invariant start <= at <= end
      and points.size > 0
      and points[0] == end
      and points[points.size - 1] == at
    invariant every later in 0..points.size {
      at <= points[later] <= end and every earlier in 0..later { points[earlier] > points[later] }
    }

    invariant every i in 1..points.size { ways[points[i - 1] - start].from == points[i] }

    at = ways[at - start].from
    points.push(at)
  }

  points.reverse()
  prove follow(points, ways, start, end)
  points
}

// The way to each point from `start` to `end`.
fn Skipper.cheapest_ways(self, start: Int, end: Int) -> List<Way> {
  proved require 0 <= start < end <= @stitches.size
  claim @are_cheapest_ways(result, start, end)

  var ways: List<Way> = [Way { from: start, price: 0 }]
  for to in start + 1..=end { ways.push(@cheapest_way(ways, start, to)) }
  ways
}

// Of two that are as cheap, it's the one whose last stitch begins later.
fn Skipper.cheapest_way(self, ways: [Way], start: Int, to: Int) -> Way {
  proved require 0 <= start < to <= @stitches.size and ways.size == to - start
  claim @is_cheapest_way(result, ways, start, to)

  var best = Way { from: to - 1, price: ways[to - 1 - start].price + @price(to - 1, to) }
  for from in reverse max(start, @earliest_for(to))..to - 1 {
    invariant start <= best.from < to and from <= best.from and @tries(best.from, to)
    invariant best.price == ways[best.from - start].price + @price(best.from, to)
    invariant every later in start..to {
      if later >= from and @tries(later, to) {
        other = ways[later - start].price + @price(later, to)
        best.price < other or (best.price == other and later <= best.from)
      }
    }

    price = ways[from - start].price + @price(from, to)
    if price < best.price and @can_go_straight(from, to) { best = Way { from, price } }
  }

  best
}

// A shorter stitch costs more than leaving out every point would.
fn Skipper.price(self, from: Int, to: Int) -> Int {
  left_out = to - from - 1
  left_out + if shortcut(@stitches, from, to).is_shorter_than(@under) { @stitches.size } else { 0 }
}

// No stitch to the point `to` can begin before this one. The points that it leaves out are near its
// start unless they're near `to`, so no two of those can be far apart.
fn Skipper.earliest_for(self, to: Int) -> Int {
  require 0 < to <= @stitches.size

  var last_far: Int? = none
  for at in reverse 1..to {
    if not shortcut(@stitches, at, to).is_longer_than(2 * @under) { continue }
    match last_far {
      none => last_far = at
      some(other) => if shortcut(@stitches, at, other).is_longer_than(4 * @under) { return at }
    }
  }

  0
}

// Whether one stitch may leave out all the points between these two.
fn Skipper.can_go_straight(self, from: Int, to: Int) -> Bool {
  proved require 0 <= from < to <= @stitches.size
  claim result == @may_leave_out_between(from, to)

  stitch = shortcut(@stitches, from, to)
  if stitch.from == stitch.to or not stitch.fits(@max_length) { return false }
  for at in from + 1..to {
    (before, after) = (shortcut(@stitches, from, at), shortcut(@stitches, at, to))
    if before.is_longer_than(2 * @under) and after.is_longer_than(2 * @under) { return false }

    // It has to end a shorter stitch, though that may be one that leaving out the others has made.
    ended = [@stitches[at - 1], @stitches[at], before, after]
    if not ended.any(it => it.is_shorter_than(@under)) { return false }
  }

  true
}
