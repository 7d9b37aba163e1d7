// A design as it's kept in the browser or in a file. Stitches aren't saved, but worked out again,
// so not even a damaged file can bring in one that's too long. What older files need is in
// saved_repairs.stet.
import json { Json }
import ./clip { Clip, same_stretch_sews_the_same }
import ./design { Design, are_distinct }
import ./drawing { Drawing }
import ./jump { TrimLength }
import ./shape { Shape, stitches_for }
import ./skip { SkipLength }
import ./stitch { MaxLength, Point }
import ./thread { Thread }

part proofs/saved
part saved_repairs

// It has stitches `start` to `end` of the `count` that the drawing at position `shape` had.
pub data SavedClip {
  name: Text,
  thread: Thread,
  shape: Int,
  start: u32,
  end: u32,
  count: u32,
  is_reversed: Bool,
  keeps_direction: Bool = false,
} where start < end <= count <= 100_000_000

pub data Saved {
  title: Text,
  max_length: MaxLength,
  has_travels: Bool = false,
  trim_over: TrimLength? = none,
  skip_under: SkipLength? = none,
  drawings: List<Drawing>,
  // For each drawing, the needle points that its shape has kept from an earlier maximum, if any.
  kept_points: List<List<Point>?> = [],
  clips: List<SavedClip>,
}

pub Saved is Json { is_saved = true }

// They differ in nothing but their ids, which aren't saved.
spec fn are_alike(a: Design, b: Design) -> Bool {
  a.has_settings_of(b) and a.clips.size == b.clips.size and every i, clip in a.clips {
    identical(b.clips[i], Clip {
      ..clip,
      id: b.clips[i].id,
      shape: b.clips[i].shape,
      skipping: b.clips[i].skipping,
    })
      and b.clips[i].stitches() == clip.stitches()
      and b.clips[i].shape.drawing == clip.shape.drawing
      and b.clips[i].shape.stitches == clip.shape.stitches
      and every j, other in a.clips {
        (other.shape.id == clip.shape.id) == (b.clips[j].shape.id == b.clips[i].shape.id)
      }
  }
}

// Every design that's saved can be read back, with the same clips of the same stitches.
pub proof fn reads_back(design: Design) {
  claim if Saved.of(design) returns saved {
    if saved.design() returns opened { opened is some(back) and are_alike(design, back) }
  }

  if Saved.of(design) returns saved and saved.design() returns some(back) {
    prove every i, clip in design.clips { back.clips[i].stitches() == clip.stitches() } by {
      same_stretch_sews_the_same(clip, back.clips[i])
    }
  }
}

// Nothing is lost on the way through its text.
pub proof fn text_reads_back(design: Design) {
  claim if Saved.of(design) returns saved {
    if json.encode(saved) returns text {
      if read_saved(text) returns found { found == saved }
    }
  }
}

pub fn Saved.of(design: Design) -> Saved {
  claim result.describes(design) and result.is_exact()

  var ids = List<Int>(), drawings = List<Drawing>(), clips = List<SavedClip>()
  var kept_points = List<List<Point>?>()
  for at, clip in design.clips {
    invariant drawings.size == ids.size and kept_points.size == ids.size and clips.size == at
    invariant every k, id in ids {
      not stitches_for(drawings[k], design.max_length, kept_points[k]).is_empty()
        and (every l in 0..k { ids[l] != id })
        and every other in design.clips {
          if other.shape.id == id {
            other.shape.drawing == drawings[k] and other.shape.kept_points == kept_points[k]
          }
        }
    }

    invariant every i, saved in clips {
      saved.describes(design.clips[i]) and ids.get(saved.shape) == design.clips[i].shape.id
    }

    shape = ids.find(clip.shape.id) else ids.size
    if shape == ids.size {
      ids.push(clip.shape.id)
      drawings.push(clip.shape.drawing)
      kept_points.push(clip.shape.kept_points)
    }

    (start, end, count) = (u32(clip.start), u32(clip.end), u32(clip.shape.stitches.size))
    clips.push(SavedClip {
      name: clip.name,
      thread: clip.thread,
      shape,
      start,
      end,
      count,
      is_reversed: clip.is_reversed,
      keeps_direction: clip.keeps_direction,
    })
  }

  Saved {
    title: design.title,
    max_length: design.max_length,
    has_travels: design.has_travels,
    trim_over: design.trim_over,
    skip_under: design.skip_under,
    drawings,
    kept_points,
    clips,
  }
}

// It's none if a clip has no shape to sew.
pub fn Saved.design(self) -> Design? {
  claim if @is_exact() { result is some(design) and @describes(design) }

  var shapes = List<Frozen<Shape>>(), clips = List<Clip>()
  for at in 0..@drawings.size {
    invariant if @is_exact() {
      every k, shape in shapes { @has_shape(k, shape) and shape.id == k + 1 }
    }

    shapes.push(Frozen.of(try @repaired_shape(at, @shape(at))))
  }

  for at, saved in @clips {
    invariant clips.size == at
    invariant if @is_exact() {
      every i, clip in clips {
        @clips[i].describes(clip)
          and clip.skipping is none
          and clip.id == i + 1
          and shapes.get(@clips[i].shape) == clip.shape
      }
    }

    shape = try shapes.get(saved.shape)
    (start, end) = @repaired_stretch(saved, shape.stitches.size)
    clips.push(Clip {
      id: at + 1,
      name: saved.name,
      thread: saved.thread,
      shape,
      start,
      end,
      is_reversed: saved.is_reversed,
      keeps_direction: saved.keeps_direction,
    })
  }

  var design = try Design.of(@title, @max_length, repaired_clips(clips))
  design.has_travels = @has_travels
  design.trim_over = @trim_over
  design.set_skip_under(@skip_under)
  design
}

// It's none if the drawing has nothing to sew.
fn Saved.shape(self, at: Int) -> Shape? {
  kept_points = if at < @kept_points.size { @kept_points[at] } else { none }
  Shape.of(at + 1, @drawings[at], @max_length, kept_points)
}

// It's none unless the text is a design that can be sewn.
pub fn read_saved(text: Str) -> Saved? {
  saved = try json.try_decode<Saved>(text)
  if saved.design() is none { none } else { saved }
}
