// Improves the order and directions of one thread's clips, a move at a time. Nothing here is
// proved, and shorten.stet checks whatever it finds.
//
// The ends of clip `n` are numbered `2n` and `2n + 1`, first and last. A tour lists the end at
// which each clip is entered, so an odd number is a clip that's reversed.

const most_rounds = 20

// A gain that's smaller than this may only be rounding.
pub const least_gain = 0.001

// A long run only has short stretches moved, so that it stays quick.
fn longest_moved(clips: Int) -> Int { max(900 / clips, 3) }

pub data Run {
  // The price of going from each end to each other.
  prices: List<List<F64>>,
  // For each two clips, whether they have to stay in order.
  overlaps: List<List<Bool>>,
  keeps_direction: List<Bool>,
}

fn other_end(end: Int) -> Int { end + 1 - 2 * (end % 2) }

// The price of sewing one clip after another. It costs nothing to come first or last.
fn Run.step(self, before: Int?, after: Int?) -> F64 {
  (some(from), some(to)) = (before, after) else return 0.0
  @prices[other_end(from)][to]
}

pub fn Run.price(self, tour: [Int]) -> F64 {
  var price = 0.0
  for i in 1..tour.size { price += @step(tour[i - 1], tour[i]) }
  price
}

// The same order, in the cheapest directions that there are for it.
pub fn Run.turned(self, tour: [Int]) -> List<Int> {
  // The cheapest tours so far, one for each direction of the latest clip.
  var best: List<(F64, List<Int>)> = [(0.0, [])]
  for end in tour {
    ends: List<Int> = if @keeps_direction[end / 2] { [end] } else { [end, other_end(end)] }
    best = ends.map(next => {
      prices = best.map(((price, so_far)) => price + @step(so_far.last(), next))
      cheapest = prices.find_min_by(it => it) else panic("there's always a tour")
      (prices[cheapest], best[cheapest].1 + [next])
    })
  }

  (price, turned) = best.min_by(it => it.0) else panic("there's always a tour")
  if price < @price(tour) - least_gain { turned } else { tour.list() }
}

// Of two tours that cost the same, it's the one that reverses fewer clips.
pub fn Run.cheaper(self, a: [Int], b: [Int]) -> List<Int> {
  gain = @price(a) - @price(b)
  takes_b = if gain.abs() > least_gain {
    gain > 0.0
  } else {
    b.sum(it => it % 2) < a.sum(it => it % 2)
  }

  if takes_b { b.list() } else { a.list() }
}

pub fn Run.polished(self, start: [Int]) -> List<Int> {
  var tour = start.list()
  for _ in 0..most_rounds {
    before = @price(tour)
    tour = @turned(tour)
    for first in 0..tour.size {
      moved = @best_move(tour, first)?.made_in(tour) else continue
      if @price(moved) < @price(tour) - least_gain { tour = moved }
    }

    if @price(tour) >= before - least_gain { break }
  }

  tour
}

// Takes out the stretch `first..end`, and puts it back before the clip that was at `to`.
data Move { first: Int, end: Int, to: Int, is_reversed: Bool }

fn Move.made_in(self, tour: [Int]) -> List<Int> {
  stretch = tour[@first..@end]
  sewn = if @is_reversed { stretch.reversed().map(other_end) } else { stretch.list() }
  if @to <= @first {
    tour[..@to] + sewn + tour[@to..@first] + tour[@end..]
  } else {
    tour[..@first] + tour[@end..@to] + sewn + tour[@to..]
  }
}

// The move of a stretch that begins at `first` that saves the most where it's joined on, if any
// does.
fn Run.best_move(self, tour: [Int], first: Int) -> Move? {
  var best: Move? = none, best_gain = least_gain
  var can_reverse = true
  for end in first + 1..=tour.size {
    clip = tour[end - 1] / 2
    if @keeps_direction[clip] or @blocks(tour[end - 1], tour[first..end - 1]) {
      can_reverse = false
    }

    can_move = end - first <= longest_moved(tour.size)
    if not can_move and not can_reverse { break }
    for to in if can_move { @places_for(tour, first, end) } else { [first] } {
      for is_reversed in [false, true] {
        if is_reversed and not can_reverse { continue }
        move = Move { first, end, to, is_reversed }
        gain = @gain_from(move, tour)
        if gain > best_gain { (best, best_gain) = (move, gain) }
      }
    }
  }

  best
}

// Where a stretch can go without passing a clip that it overlaps. Its own place is `first`.
fn Run.places_for(self, tour: [Int], first: Int, end: Int) -> List<Int> {
  var places: List<Int> = [first]
  for at in reverse 0..first {
    if @blocks(tour[at], tour[first..end]) { break }
    places.push(at)
  }

  for at in end..tour.size {
    if @blocks(tour[at], tour[first..end]) { break }
    places.push(at + 1)
  }

  places
}

fn Run.blocks(self, end: Int, stretch: [Int]) -> Bool {
  stretch.any(it => @overlaps[end / 2][it / 2])
}

fn Run.gain_from(self, move: Move, tour: [Int]) -> F64 {
  (head, tail) = (tour[move.first], tour[move.end - 1])
  (before, after) = (tour.get(move.first - 1), tour.get(move.end))
  (left, right) = if move.to == move.first {
    (before, after)
  } else {
    (tour.get(move.to - 1), tour.get(move.to))
  }

  (entered, left_by) = if move.is_reversed {
    (other_end(tail), other_end(head))
  } else {
    (head, tail)
  }

  taken_out = @step(before, head) + @step(tail, after) - @step(before, after)
  put_back = @step(left, entered) + @step(left_by, right) - @step(left, right)
  taken_out - put_back
}
