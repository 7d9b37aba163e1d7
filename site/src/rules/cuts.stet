// A shape's cuts are the places where its clips start and end, counted in stitches. They're listed
// in order, with the shape's own two ends. A piece between two cuts is a clip, or a deleted one.

pub spec fn are_cuts(cuts: [Int], size: Int) -> Bool {
  cuts.size >= 2 and cuts[0] == 0 and cuts[cuts.size - 1] == size and every later in 0..cuts.size {
    every earlier in 0..later { cuts[earlier] < cuts[later] }
  }
}

pub proof fn each_piece_has_a_stitch(cuts: [Int], size: Int, at: Int) {
  require are_cuts(cuts, size) and 0 <= at < cuts.size
  claim cuts[at] >= at

  if at > 0 { each_piece_has_a_stitch(cuts, size, at - 1) }
}

// Where stitch `at` out of `before` falls, when there are `after` of them.
pub fn same_share(at: Int, before: Int, after: Int) -> Int {
  require 0 <= at <= before and before > 0 and after > 0

  (at * after + before / 2) / before
}

// Where the cuts fall once their shape has `size` stitches. Each stays at the same share of the way
// through it, unless it has to make room so that every piece has a stitch.
pub fn moved_cuts(cuts: [Int], size: Int) -> List<Int> {
  proved require 2 <= cuts.size <= size + 1
  claim result.size == cuts.size and are_cuts(result, size)

  pieces = cuts.size - 1
  var moved: List<Int> = [0]
  for i in 1..=pieces {
    moved.push(same_share(cuts[i], cuts[pieces], size).clamp(moved[i - 1] + 1, size - (pieces - i)))
  }

  moved
}
