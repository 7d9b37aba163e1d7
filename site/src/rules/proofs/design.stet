part of design

proof fn halves_sew_the_same(clips: [Clip], at: Int, head: Clip, tail: Clip) {
  require 0 <= at < clips.size and head.stitches() + tail.stitches() == clips[at].stitches()
  require head.thread == clips[at].thread and tail.thread == clips[at].thread
  require head.shape == clips[at].shape and tail.shape == clips[at].shape
  claim (clips[..at] + [head, tail] + clips[at + 1..]).flat_map(clip => clip.sewn())
    == clips.flat_map(clip => clip.sewn())
  claim (clips[..at] + [head, tail] + clips[at + 1..]).flat_map(clip => clip.stitches())
    == clips.flat_map(clip => clip.stitches())
  claim (clips[..at] + [head, tail] + clips[at + 1..]).flat_map(clip => clip.strands())
    == clips.flat_map(clip => clip.strands())
}

// Each clip of the shape with this id has gone from two of `cuts` to the same two of `refitted`.
spec fn follow(before: [Clip], clips: [Clip], id: Int, cuts: [Int], refitted: [Int]) -> Bool {
  clips.size == before.size and refitted.size == cuts.size and every i, clip in before {
    if clip.shape.id == id {
      clips[i].shape.id == id
        and cuts.has(clip.start)
        and cuts.has(clip.end)
        and every k, cut in cuts {
          (if cut == clip.start { refitted[k] == clips[i].start })
            and (if cut == clip.end { refitted[k] == clips[i].end })
        }
    }
  }
}

proof fn recutting_leaves_no_gap(
  before: [Clip],
  clips: [Clip],
  cuts: [Int],
  was: Shape,
  now: Shape,
) {
  require are_cuts(cuts, was.stitches.size) and cuts.size - 1 <= now.stitches.size
  require follow(before, clips, was.id, cuts, refitted_cuts(cuts, was.stitches, now.stitches))
  require sew_all_of(before, was) and now.id == was.id
  claim sew_all_of(clips, now)

  refitted = refitted_cuts(cuts, was.stitches, now.stitches)
  prove every at in 0..now.stitches.size {
    any clip in clips { clip.shape.id == now.id and clip.start <= at < clip.end }
  } by {
    stitch_is_sewn(before, clips, cuts, refitted, was, at, 0)
  }
}

// Looks for the piece that has stitch `at`, from `piece` on. The clip that had that piece still
// does.
proof fn stitch_is_sewn(
  before: [Clip],
  clips: [Clip],
  cuts: [Int],
  refitted: [Int],
  was: Shape,
  at: Int,
  piece: Int,
) {
  require are_cuts(cuts, was.stitches.size) and follow(before, clips, was.id, cuts, refitted)
  require are_cuts(refitted, refitted[refitted.size - 1]) and sew_all_of(before, was)
  require 0 <= piece < cuts.size - 1 and refitted[piece] <= at < refitted[refitted.size - 1]
  claim any clip in clips { clip.shape.id == was.id and clip.start <= at < clip.end }
  decreases cuts.size - piece

  if refitted[piece + 1] <= at {
    stitch_is_sewn(before, clips, cuts, refitted, was, at, piece + 1)
  } else {
    prove 0 <= cuts[piece] < was.stitches.size
  }
}
