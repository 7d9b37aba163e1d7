// A design as it's kept in the browser or in a file. Only drawings and cuts are saved, and the
// stitches are worked out again, so not even a damaged file can bring in a stitch that's too long.
import json { Json }
import ./clip { Clip, rescaled }
import ./design { Design }
import ./drawing { Drawing }
import ./shape { Shape }
import ./stitch { MaxLength }
import ./thread { Thread }

// It has stitches `start` to `end` of the `count` that the drawing at position `shape` had.
pub data SavedClip {
  name: Text,
  thread: Thread,
  shape: Int,
  start: u32,
  end: u32,
  count: u32,
  is_reversed: Bool,
} where start < end <= count <= 100_000_000

pub data Saved {
  title: Text,
  max_length: MaxLength,
  drawings: List<Drawing>,
  clips: List<SavedClip>,
}

pub Saved is Json { is_saved = true }

pub fn Saved.of(design: Design) -> Saved {
  var ids = List<Int>(), drawings = List<Drawing>(), clips = List<SavedClip>()
  for clip in design.clips {
    shape = ids.find(clip.shape.id) else ids.size
    if shape == ids.size {
      ids.push(clip.shape.id)
      drawings.push(clip.shape.drawing)
    }

    (start, end, count) = (u32(clip.start), u32(clip.end), u32(clip.shape.stitches.size))
    clips.push(SavedClip {
      name: clip.name,
      thread: clip.thread,
      shape,
      start,
      end,
      count,
      is_reversed: clip.is_reversed,
    })
  }

  Saved { title: design.title, max_length: design.max_length, drawings, clips }
}

// It's none if a clip has no shape to sew.
pub fn Saved.design(self) -> Design? {
  var shapes = List<Frozen<Shape>>(), clips = List<Clip>()
  for at, drawing in @drawings {
    shapes.push(Frozen.of(try Shape.of(at + 1, drawing, @max_length)))
  }

  for at, saved in @clips {
    shape = try shapes.get(saved.shape)
    (start, end) = rescaled(saved.start, saved.end, saved.count, shape.stitches.size)
    clips.push(Clip {
      id: at + 1,
      name: saved.name,
      thread: saved.thread,
      shape,
      start,
      end,
      is_reversed: saved.is_reversed,
    })
  }

  Design.of(@title, @max_length, clips)
}

// It's none unless the text is a design that can be sewn.
pub fn read_saved(text: Str) -> Saved? {
  saved = try json.try_decode<Saved>(text)
  if saved.design() is none { none } else { saved }
}
