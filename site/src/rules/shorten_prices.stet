// What it would cost a customer to go from each clip of a run to each other. These are estimates
// for Shorten jumps to search by, and shorten.stet goes by the sewing itself.
import ./design { Design }
import ./jump { is_trimmed, would_be_hidden }
import ./sewing { Slot }
import ./shorten_picks { Pick, Prices, both_ways }
import ./sight { Layers }
import ./stitch { Point, Stitch }
import ./travel { travel_for }

// A jump to snip, or a trim, outweighs any length of jumps.
const chore = 1e7

// About this many pairs of clips are looked at closely, nearest first, and their searches for
// travels share this much effort. Any other jump is taken to be loose.
const pairs_examined = 2000
const shared_effort = 15_000_000

// The price of the way that a clip is really reached.
pub fn price_of(slot: Slot) -> F64 {
  slot.jump_length() + if slot.is_loose() or slot.is_trimmed() { chore } else { 0.0 }
}

pub type Pricer {
  design: Design,
  layers: Layers,
  // For each clip, the position of the strand that follows its last.
  strands_after: List<Int>,
  neighbors: Int,
  effort: Int,
}

pub fn Pricer.new(design: Design) -> Pricer {
  var strands_after = List<Int>(), pairs = 1
  for clip in design.clips {
    strands_after.push((strands_after.last() else 0) + clip.size())
  }

  neighbors = max(pairs_examined / max(design.clips.size, 1), 4)
  for run in design.clips.chunks_by(clip => clip.thread) {
    pairs += run.size * min(run.size - 1, neighbors)
  }

  Pricer {
    design,
    layers: Layers(design.strands()),
    strands_after,
    neighbors,
    effort: shared_effort / (2 * pairs),
  }
}

// The prices for a run whose first clip is at `first`. Clips that are next to each other, now or in
// the order `other`, are always looked at closely.
pub fn Pricer.prices(self, first: Int, slots: [Slot], other: [Pick]) -> Prices {
  ends = slots.map(slot => Ends { first: slot.clip.first_point(), last: slot.clip.last_point() })
  var prices = Prices(slots.size, (before, after) => plain_price(jump_between(before, after, ends)))
  var pairs = Set<(Int, Int)>()
  for a in 0..slots.size {
    gaps = List.filled_by(slots.size, b => prices.least_between(a, b))
    nearest =
      List.filled_by(slots.size, b => b).sorted_by(b => gaps[b]).first_items(@neighbors + 1).list()
    for b in nearest { pairs.add(pair_of(a, b)) }
    if a > 0 {
      pairs.add(pair_of(a - 1, a))
      pairs.add(pair_of(other[a - 1].at, other[a].at))
    }
  }

  for (a, b) in pairs {
    for before in both_ways(a) {
      for after in both_ways(b) {
        line = jump_between(before, after, ends)
        if a == b or line.from == line.to { continue }
        (onward, back) = if @can_travel(line, first + a) {
          (0.0, 0.0)
        } else {
          (@jump_price(line, first + a), @jump_price(line.flipped(), first + b))
        }

        prices.set(before, after, onward)
        prices.set(after.turned(), before.turned(), back)
      }
    }
  }

  for at in 1..slots.size {
    prices.set(Pick { at: at - 1 }, Pick { at }, price_of(slots[at]))
  }

  prices
}

fn pair_of(a: Int, b: Int) -> (Int, Int) { (min(a, b), max(a, b)) }

// Where a clip starts and stops, as it's sewn now.
data Ends { first: Point, last: Point }

fn jump_between(before: Pick, after: Pick, ends: [Ends]) -> Stitch {
  Stitch {
    from: if before.is_turned { ends[before.at].first } else { ends[before.at].last },
    to: if after.is_turned { ends[after.at].last } else { ends[after.at].first },
  }
}

fn plain_price(line: Stitch) -> F64 {
  if line.from == line.to { 0.0 } else { chore + line.length() }
}

// The same spots are out of sight for every travel in a run, however its clips are arranged.
fn Pricer.can_travel(self, line: Stitch, clip: Int) -> Bool {
  var effort = @effort
  @design.has_travels
    and travel_for(line, @layers, @strands_after[clip], @design.max_length, edit effort) is not none
}

// It supposes that the clips after the one that the jump leaves will still be after it.
fn Pricer.jump_price(self, line: Stitch, clip: Int) -> F64 {
  is_hidden = would_be_hidden(line, @layers, @strands_after[clip])
  if is_hidden and not is_trimmed(line, is_hidden, @design.trim_over) {
    line.length()
  } else {
    plain_price(line)
  }
}
