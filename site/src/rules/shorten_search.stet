// The search for shorter jumps, which improves the order and directions of one thread's clips, a
// move at a time. Nothing here is proved, and shorten.stet checks whatever it finds.
//
// A tour has a pick for each clip of a run, whose positions are counted from the run's first.
import ./shorten_picks { Pick, Prices }

const most_rounds = 20

// A gain that's smaller than this may only be rounding.
pub const least_gain = 0.001

// A long run only has short stretches moved, so that it stays quick.
fn longest_moved(clips: Int) -> Int { max(900 / clips, 3) }

pub data Run {
  prices: Prices,
  // For each two clips, whether they have to stay in order.
  overlaps: List<List<Bool>>,
  keeps_direction: List<Bool>,
}

// The price of sewing one clip after another. It costs nothing to come first or last.
fn Run.step(self, before: Pick?, after: Pick?) -> F64 {
  (some(from), some(to)) = (before, after) else return 0.0
  @prices.between(from, to)
}

pub fn Run.price(self, tour: [Pick]) -> F64 {
  var price = 0.0
  for i in 1..tour.size { price += @step(tour[i - 1], tour[i]) }
  price
}

// The same order, in the cheapest directions that there are for it.
pub fn Run.turned(self, tour: [Pick]) -> List<Pick> {
  // The cheapest tours so far, one for each direction of the latest clip.
  var best: List<(F64, List<Pick>)> = [(0.0, [])]
  for pick in tour {
    ways: List<Pick> = if @keeps_direction[pick.at] { [pick] } else { [pick, pick.turned()] }
    best = ways.map(next => {
      prices = best.map(((price, so_far)) => price + @step(so_far.last(), next))
      cheapest = prices.find_min_by(it => it) else panic("there's always a tour")
      (prices[cheapest], best[cheapest].1 + [next])
    })
  }

  (price, turned) = best.min_by(it => it.0) else panic("there's always a tour")
  if price < @price(tour) - least_gain { turned } else { tour.list() }
}

// Of two tours that cost the same, it's the one that reverses fewer clips.
pub fn Run.cheaper(self, a: [Pick], b: [Pick]) -> List<Pick> {
  gain = @price(a) - @price(b)
  takes_b = if gain.abs() > least_gain {
    gain > 0.0
  } else {
    b.count(it => it.is_turned) < a.count(it => it.is_turned)
  }

  if takes_b { b.list() } else { a.list() }
}

pub fn Run.polished(self, start: [Pick]) -> List<Pick> {
  var tour = start.list()
  for _ in 0..most_rounds {
    before = @price(tour)
    tour = @turned(tour)
    for first in 0..tour.size {
      moved = @best_move(tour, first)?.made_in(tour) else continue
      if @price(moved) < @price(tour) - least_gain { tour = moved }
    }

    if @price(tour) >= before - least_gain { break }
  }

  tour
}

// Takes out the stretch `first..end`, and puts it back before the clip that was at `to`.
data Move { first: Int, end: Int, to: Int, is_reversed: Bool }

fn Move.made_in(self, tour: [Pick]) -> List<Pick> {
  stretch = tour[@first..@end]
  sewn = if @is_reversed { stretch.reversed().map(it => it.turned()) } else { stretch.list() }
  if @to <= @first {
    tour[..@to] + sewn + tour[@to..@first] + tour[@end..]
  } else {
    tour[..@first] + tour[@end..@to] + sewn + tour[@to..]
  }
}

// The move of a stretch that begins at `first` that saves the most where it's joined on, if any
// does.
fn Run.best_move(self, tour: [Pick], first: Int) -> Move? {
  var best: Move? = none, best_gain = least_gain
  var can_reverse = true
  for end in first + 1..=tour.size {
    (head, tail) = (tour[first], tour[end - 1])
    if @keeps_direction[tail.at] or @blocks(tail, tour[first..end - 1]) { can_reverse = false }
    can_move = end - first <= longest_moved(tour.size)
    if not can_move and not can_reverse { break }

    (turned_head, turned_tail) = (head.turned(), tail.turned())
    taken_out = @detour(tour.get(first - 1), head, tail, tour.get(end))
    for to in if can_move { @places_for(tour, first, end) } else { [first] } {
      (left, right) = (tour.get(to - 1), tour.get(if to == first { end } else { to }))
      for is_reversed in [false, true] {
        if is_reversed and not can_reverse { continue }
        put_back = if is_reversed {
          @detour(left, turned_tail, turned_head, right)
        } else {
          @detour(left, head, tail, right)
        }

        gain = taken_out - put_back
        if gain > best_gain {
          (best, best_gain) = (Move { first, end, to, is_reversed }, gain)
        }
      }
    }
  }

  best
}

// What it adds to go from `left` to `right` by way of a stretch from `head` to `tail`, apart from
// the stretch's own jumps.
fn Run.detour(self, left: Pick?, head: Pick, tail: Pick, right: Pick?) -> F64 {
  @step(left, head) + @step(tail, right) - @step(left, right)
}

// Where a stretch can go without passing a clip that it overlaps. Its own place is `first`.
fn Run.places_for(self, tour: [Pick], first: Int, end: Int) -> List<Int> {
  var places: List<Int> = [first]
  for at in reverse 0..first {
    if @blocks(tour[at], tour[first..end]) { break }
    places.push(at)
  }

  for at in end..tour.size {
    if @blocks(tour[at], tour[first..end]) { break }
    places.push(at + 1)
  }

  places
}

fn Run.blocks(self, pick: Pick, stretch: [Pick]) -> Bool {
  stretch.any(it => @overlaps[pick.at][it.at])
}
