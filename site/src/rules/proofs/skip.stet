part of skip

spec fn Skipper.tries(self, from: Int, to: Int) -> Bool {
  0 <= from < to <= @stitches.size
    and (from == to - 1 or (@earliest_for(to) <= from and @may_leave_out_between(from, to)))
}

// No way to `to` is cheaper, and none that's as cheap has a later last stitch.
spec fn Skipper.is_cheapest_way(self, way: Way, ways: [Way], start: Int, to: Int) -> Bool {
  0 <= start <= way.from < to <= start + ways.size
    and @tries(way.from, to)
    and way.price == ways[way.from - start].price + @price(way.from, to)
    and every from in start..to {
      if @tries(from, to) {
        price = ways[from - start].price + @price(from, to)
        way.price < price or (way.price == price and from <= way.from)
      }
    }
}

spec fn Skipper.are_cheapest_ways(self, ways: [Way], start: Int, end: Int) -> Bool {
  0 <= start <= end <= @stitches.size
    and ways.size == end - start + 1
    and ways[0].price == 0
    and every at in 1..ways.size { @is_cheapest_way(ways[at], ways, start, start + at) }
}

// Each point is the one that the way to the next comes from.
spec fn follow(points: [Int], ways: [Way], start: Int, end: Int) -> Bool {
  lead_from(points, start, end)
    and ways.size == end - start + 1
    and every i in 1..points.size { ways[points[i] - start].from == points[i - 1] }
}

// Going by way of `middle` is never cheaper than the cheapest way.
proof fn no_detour_is_cheaper(
  skipper: Skipper,
  whole: [Way],
  start: Int,
  end: Int,
  part: [Way],
  middle: Int,
  stop: Int,
  to: Int,
) {
  require skipper.are_cheapest_ways(whole, start, end)
    and skipper.are_cheapest_ways(part, middle, stop)
  require start <= middle <= to <= stop <= end
  claim whole[to - start].price <= whole[middle - start].price + part[to - middle].price
  decreases to

  if to > middle {
    no_detour_is_cheaper(skipper, whole, start, end, part, middle, stop, part[to - middle].from)
  }
}

// From one of the points that stay, the cheapest way to a later one is the same as in the whole.
proof fn ways_agree(
  skipper: Skipper,
  whole: [Way],
  start: Int,
  end: Int,
  points: [Int],
  part: [Way],
  first: Int,
  last: Int,
  at: Int,
) {
  require skipper.are_cheapest_ways(whole, start, end) and follow(points, whole, start, end)
  require 0 <= first <= at <= last < points.size
  require skipper.are_cheapest_ways(part, points[first], points[last])
  claim whole[points[at] - start].price
    == whole[points[first] - start].price + part[points[at] - points[first]].price
  claim if at > first { part[points[at] - points[first]].from == points[at - 1] }
  decreases at

  if at > first {
    (middle, to) = (points[first], points[at])
    ways_agree(skipper, whole, start, end, points, part, first, last, at - 1)
    no_detour_is_cheaper(
      skipper,
      whole,
      start,
      end,
      part,
      middle,
      points[last],
      part[to - middle].from,
    )
  }
}

// Counting back from their ends, two lists of points that follow the same ways are the same.
proof fn followers_agree(a: [Int], b: [Int], ways: [Way], start: Int, end: Int, back: Int) {
  require follow(a, ways, start, end) and follow(b, ways, start, end) and 1 <= back <= a.size
  claim back <= b.size and a[a.size - back] == b[b.size - back]
  decreases back

  if back > 1 { followers_agree(a, b, ways, start, end, back - 1) }
}

proof fn part_follows_the_whole(
  skipper: Skipper,
  whole: [Way],
  start: Int,
  end: Int,
  points: [Int],
  part: [Way],
  first: Int,
  last: Int,
  some_points: [Int],
) {
  require skipper.are_cheapest_ways(whole, start, end) and follow(points, whole, start, end)
  require 0 <= first < last < points.size
  require skipper.are_cheapest_ways(part, points[first], points[last])
  require follow(some_points, part, points[first], points[last])
  claim some_points == points[first..last + 1]

  stretch = points[first..last + 1]
  prove every i in 1..stretch.size { part[stretch[i] - points[first]].from == stretch[i - 1] } by {
    ways_agree(skipper, whole, start, end, points, part, first, last, first + i)
  }

  followers_agree(stretch, some_points, part, points[first], points[last], stretch.size)

  // Both reach their first point together, so they're as long as each other.
  prove every i in 0..stretch.size { some_points[i] == stretch[i] } by {
    followers_agree(stretch, some_points, part, points[first], points[last], stretch.size - i)
  }
}
