part of clip

proof fn part_sews_the_same(whole: Clip, part: Clip, first: Int, last: Int) {
  require 0 <= first < last <= whole.size()
  require part.shape == whole.shape and part.skip_under() == whole.skip_under()
  require part.start == whole.place(first) and part.end == whole.place(last)
  claim part.size() == last - first
  claim every at in 0..part.size() { part.forward_stitch(at) == whole.forward_stitch(first + at) }

  if whole.skipping is some(all) and part.skipping is some(own) {
    a_part_keeps_its_points(whole.shape.skipper(all.under), all.points, first, last, own.points)
  }
}

proof fn an_end_is_within(clip: Clip, reach: Int, point: Point, stitch: Stitch) {
  require clip.pierces(stitch.from) and clip.pierces(stitch.to)
  require min(squared_gap(stitch.from, point), squared_gap(stitch.to, point)) <= reach * reach
  claim clip.pierces_within(reach, point)
}

// Looks for the stitch that's sewn in place of the shape's stitch `at`, from `next` on.
proof fn ends_are_near_a_stitch(clip: Clip, under: SkipLength, at: Int, next: Int) {
  require clip.skip_under() == under
    and 0 <= next < clip.size()
    and clip.place(next) <= at < clip.end
  claim clip.pierces_within(2 * under, clip.shape.stitches[at].from)
  claim clip.pierces_within(2 * under, clip.shape.stitches[at].to)
  decreases clip.size() - next

  if clip.place(next + 1) <= at {
    ends_are_near_a_stitch(clip, under, at, next + 1)
  } else {
    sewn = clip.stitch(if clip.is_reversed { clip.size() - 1 - next } else { next })
    prove clip.pierces(sewn.from) and clip.pierces(sewn.to)
    (stitch, own) = (clip.forward_stitch(next), clip.shape.stitches[at])
    prove clip.pierces(stitch.from) and clip.pierces(stitch.to)
    prove if at + 1 < clip.place(next + 1) { own.to == clip.shape.stitches[at + 1].from }
    an_end_is_within(clip, 2 * under, own.from, stitch)
    an_end_is_within(clip, 2 * under, own.to, stitch)
  }
}
