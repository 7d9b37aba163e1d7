// What it would cost a customer to go from each end of a run's clips to each other. These are
// estimates to search by, and shorten.stet goes by the sewing itself.
import ./design { Design }
import ./jump { is_trimmed, would_be_hidden }
import ./sewing { Slot }
import ./sight { Layers }
import ./stitch { Stitch }
import ./travel { travel_for }

// A jump to snip, or a trim, outweighs any length of jumps.
const chore = 1e7

// About this many pairs of clips are looked at closely, nearest first, and their searches for
// travels share this much effort. Any other jump is taken to be loose.
const pairs_examined = 2000
const shared_effort = 15_000_000

// The price of the way that a clip is really reached.
pub fn price_of(slot: Slot) -> F64 {
  slot.jump_length() + if slot.is_loose() or slot.is_trimmed() { chore } else { 0.0 }
}

pub type Pricer {
  design: Design,
  layers: Layers,
  // For each clip, the position of the strand that follows its last.
  strands_after: List<Int>,
  neighbors: Int,
  effort: Int,
}

pub fn Pricer.new(design: Design) -> Pricer {
  var strands_after = List<Int>(), pairs = 1
  for clip in design.clips {
    strands_after.push((strands_after.last() else 0) + clip.size())
  }

  neighbors = max(pairs_examined / max(design.clips.size, 1), 4)
  for run in design.clips.chunks_by(clip => clip.thread) {
    pairs += run.size * min(run.size - 1, neighbors)
  }

  Pricer {
    design,
    layers: Layers(design.strands()),
    strands_after,
    neighbors,
    effort: shared_effort / (2 * pairs),
  }
}

// The prices for a run whose first clip is at `first`, with its ends numbered as in
// shorten_search.stet. Clips that are next to each other, now or in the order `other`, are always
// looked at closely.
pub fn Pricer.prices(self, first: Int, slots: [Slot], other: [Int]) -> List<List<F64>> {
  ends = slots.flat_map(slot => [slot.clip.first_point(), slot.clip.last_point()])
  var prices = ends.map(from => ends.map(to => plain_price(Stitch { from, to })))
  var pairs = Set<(Int, Int)>()
  for a in 0..slots.size {
    gaps = List.filled_by(slots.size, b => min(gap(prices[2 * a], b), gap(prices[2 * a + 1], b)))
    nearest =
      List.filled_by(slots.size, b => b).sorted_by(b => gaps[b]).first_items(@neighbors + 1).list()
    for b in nearest { pairs.add((min(a, b), max(a, b))) }
    if a > 0 {
      pairs.add((a - 1, a))
      pairs.add((min(other[a - 1], other[a]), max(other[a - 1], other[a])))
    }
  }

  for (a, b) in pairs {
    for (from, to) in [
      (2 * a, 2 * b),
      (2 * a, 2 * b + 1),
      (2 * a + 1, 2 * b),
      (2 * a + 1, 2 * b + 1),
    ] {
      line = Stitch { from: ends[from], to: ends[to] }
      if a == b or line.from == line.to { continue }
      (prices[from][to], prices[to][from]) = if @can_travel(line, first + a) {
        (0.0, 0.0)
      } else {
        (@jump_price(line, first + a), @jump_price(line.flipped(), first + b))
      }
    }
  }

  for at in 1..slots.size { prices[2 * at - 1][2 * at] = price_of(slots[at]) }
  prices
}

fn gap(prices: [F64], clip: Int) -> F64 { min(prices[2 * clip], prices[2 * clip + 1]) }

fn plain_price(line: Stitch) -> F64 {
  if line.from == line.to { 0.0 } else { chore + line.length() }
}

// The same spots are out of sight for every travel in a run, however its clips are arranged.
fn Pricer.can_travel(self, line: Stitch, clip: Int) -> Bool {
  var effort = @effort
  @design.has_travels
    and travel_for(line, @layers, @strands_after[clip], @design.max_length, edit effort) is not none
}

// It supposes that the clips after the one that the jump leaves will still be after it.
fn Pricer.jump_price(self, line: Stitch, clip: Int) -> F64 {
  is_hidden = would_be_hidden(line, @layers, @strands_after[clip])
  if is_hidden and not is_trimmed(line, is_hidden, @design.trim_over) {
    line.length()
  } else {
    plain_price(line)
  }
}
