// A shape's cuts are the places where its clips start and end, counted in stitches. They're listed
// in order, with the shape's own two ends. A piece between two cuts is a clip, or a deleted one.
import ./stitch { Stitch }

pub spec fn are_cuts(cuts: [Int], size: Int) -> Bool {
  cuts.size >= 2 and cuts[0] == 0 and cuts[cuts.size - 1] == size and every later in 0..cuts.size {
    every earlier in 0..later { cuts[earlier] < cuts[later] }
  }
}

proof fn each_piece_has_a_stitch(cuts: [Int], size: Int, at: Int) {
  require are_cuts(cuts, size) and 0 <= at < cuts.size
  claim cuts[at] >= at

  if at > 0 { each_piece_has_a_stitch(cuts, size, at - 1) }
}

// The cuts that these starts and ends of clips make in a shape of this size.
pub fn cuts_at(take ends: List<Int>, size: Int) -> List<Int> {
  proved require size > 0 and every end in ends { 0 <= end <= size }
  claim are_cuts(result, size) and result.size - 1 <= size
  claim every cut: Int {
    result.has(cut) == (cut == 0 or cut == size or (old ends).has(cut))
  }

  var cuts = ends
  cuts.extend([0, size])
  cuts.sort()
  cuts.dedup()
  prove cuts.has(0) and cuts.has(size)
  proof each_piece_has_a_stitch(cuts, size, cuts.size - 1)
  cuts
}

// Each cut is where it's wanted in a shape of this size, unless it has to make room so that every
// piece has a stitch.
pub fn with_room(wanted: [Int], size: Int) -> List<Int> {
  proved require 2 <= wanted.size <= size + 1
  claim result.size == wanted.size and are_cuts(result, size)

  pieces = wanted.size - 1
  var cuts: List<Int> = [0]
  for i in 1..pieces {
    cuts.push(wanted[i].clamp(cuts[i - 1] + 1, size - (pieces - i)))
  }

  cuts.push(size)
  cuts
}

// Where the cuts fall once their shape has the stitches `now`. Each stays at the same share of the
// way along its thread, as nearly as there's room for.
pub fn refitted_cuts(cuts: [Int], was: [Stitch], now: [Stitch]) -> List<Int> {
  proved require 2 <= cuts.size <= now.size + 1
  claim result.size == cuts.size and are_cuts(result, now.size)

  (before, after) = (shares_along(was), shares_along(now))
  with_room(cuts.map(cut => nearest(after, before[cut])), now.size)
}

// How far along the thread each needle point is, from 0 to 1. Counting stitches wouldn't do, since
// a new maximum changes their number more in some parts of a shape than in others.
fn shares_along(stitches: [Stitch]) -> List<F64> {
  var lengths: List<F64> = [0.0], total = 0.0
  for stitch in stitches {
    total += stitch.length()
    lengths.push(total)
  }

  lengths.map(length => length / total)
}

fn nearest(shares: [F64], wanted: F64) -> Int {
  next = shares.partition_point(share => share < wanted)
  if next > 0 and wanted - shares[next - 1] < shares[next] - wanted { next - 1 } else { next }
}
