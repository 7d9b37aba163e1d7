// Repairs for older files, whose clips may not fit the stitches that are worked out today. None of
// them changes a file that this version saved. They're made in this order:
//
// 1. A speck that has no stitches at the file's maximum is given those of the shortest one.
// 2. A fill that has fewer stitches than pieces, now that it isn't knotted, is given more.
// 3. The cuts in a shape that had another number of stitches are rescaled.
// 4. A stitch that two clips share is left to one of them.
part of saved

import ./cuts { cuts_at, with_room }
import ./vector { Vector }

// The shortest maximum that a designer could choose when those files were saved.
const speck_max_length: MaxLength = 10

// The first two repairs, for the drawing at `at`. `found` is its shape as the file describes it.
fn Saved.repaired_shape(self, at: Int, take found: Shape?) -> Shape? {
  shape = take found else return @speck(at)
  clip = @clips.first_where(it => it.shape == at) else return shape
  if clip.count == shape.stitches.size or shape.drawing.style is not :fill(_) { return shape }
  subdivided(shape, least: @cuts_with(clip).size - 1)
}

// A file from before needle points were saved has none for a speck that only shows at a shorter
// maximum.
fn Saved.speck(self, at: Int) -> Shape? {
  Shape.of(at + 1, @drawings[at], speck_max_length)?.restitched(@max_length)
}

// Halves a shape's stitches in turn until it has `least`. One that's too short for that is sewn
// back and forth.
fn subdivided(take shape: Shape, least: Int) -> Shape {
  if shape.stitches.size >= least { return shape }
  var points = shape.needle_points(), at = 1
  while points.size <= least {
    if at == points.size { at = 1 }
    (from, to) = (points[at - 1], points[at])
    middle = Vector.of(from).toward(Vector.of(to), 0.5).point()
    added: List<Point> = if middle == from or middle == to { [to, from] } else { [middle] }
    points = points[..at] + added + points[at..]
    at += added.size + 1
  }

  Shape.of(shape.id, shape.drawing, shape.max_length, points) else panic("a shape has a stitch")
}

// The third repair gives a clip's start and end in a shape of this size. Close cuts make room for
// each other if they can, so that no clip is lost.
//
// A cut keeps its share of the stitches here, and not of the thread as it does in `refitted_cuts`.
// That's because the old stitches are gone, and the file only says how many there were. Going by
// anything else would also change the clips that an older file opens with.
fn Saved.repaired_stretch(self, clip: SavedClip, size: Int) -> (Int, Int) {
  claim if size == clip.count { result.0 == clip.start and result.1 == clip.end }

  if size == clip.count { return (clip.start, clip.end) }
  cuts = @cuts_with(clip)
  wanted = cuts.map(cut => same_share(cut, clip.count, size))
  rescaled = if cuts.size - 1 <= size { with_room(wanted, size) } else { wanted }
  start = min(rescaled[cuts.partition_point(cut => cut < clip.start)], size - 1)
  (start, max(rescaled[cuts.partition_point(cut => cut < clip.end)], start + 1))
}

// All the cuts in a clip's shape, as the file counts them.
fn Saved.cuts_with(self, clip: SavedClip) -> List<Int> {
  var ends = List<Int>()
  for other in @clips {
    if other.shape == clip.shape and other.count == clip.count {
      ends.extend([other.start, other.end])
    }
  }

  cuts_at(ends, clip.count)
}

// Where stitch `at` out of `before` falls, when there are `after` of them.
fn same_share(at: Int, before: Int, after: Int) -> Int {
  require 0 <= at <= before and before > 0 and after > 0

  (at * after + before / 2) / before
}

// The last repair is for clips whose cuts were so close together that they share stitches. Those go
// to the clip that's first along the shape, and a clip that's left with none is dropped.
fn repaired_clips(clips: [Clip]) -> List<Clip> {
  claim if are_distinct(clips) { identical(result, clips.list()) }

  var kept = List<Clip>()
  for at, clip in clips {
    var start = clip.start
    for other_at, other in clips {
      invariant if are_distinct(clips) { start == clip.start }

      is_before = (other.start, other.end, other_at) < (clip.start, clip.end, at)
      if other.shape.id == clip.shape.id and is_before { start = max(start, other.end) }
    }

    if start < clip.end { kept.push(Clip { ..clip, start }) }
  }

  kept
}
