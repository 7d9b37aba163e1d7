part of saved

spec fn SavedClip.describes(self, clip: Clip) -> Bool {
  (@name == clip.name and @thread == clip.thread and @is_reversed == clip.is_reversed)
    and @keeps_direction == clip.keeps_direction
    and (@start == clip.start and @end == clip.end and @count == clip.shape.stitches.size)
}

spec fn Saved.has_shape(self, at: Int, shape: Shape) -> Bool {
  0 <= at < min(@drawings.size, @kept_points.size)
    and shape.drawing == @drawings[at]
    and shape.kept_points == @kept_points[at]
    and shape.max_length == @max_length
}

spec fn Saved.describes(self, design: Design) -> Bool {
  (@title == design.title and @max_length == design.max_length and @clips.size == design.clips.size)
    and (@has_travels == design.has_travels and @trim_over == design.trim_over)
    and @skip_under == design.skip_under
    and every i, saved in @clips {
      saved.describes(design.clips[i])
        and @has_shape(saved.shape, design.clips[i].shape)
        and every j, other in @clips {
          (other.shape == saved.shape) == (design.clips[j].shape.id == design.clips[i].shape.id)
        }
    }
}

// Nothing in it has to be repaired or refused.
spec fn Saved.is_exact(self) -> Bool {
  @kept_points.size == @drawings.size
    and (every at, drawing in @drawings {
      not stitches_for(drawing, @max_length, @kept_points[at]).is_empty()
    })
    and every i, saved in @clips {
      0 <= saved.shape < @drawings.size
        and saved.count
          == stitches_for(@drawings[saved.shape], @max_length, @kept_points[saved.shape]).size
        and every j, other in @clips {
          if i != j and other.shape == saved.shape {
            saved.end <= other.start or other.end <= saved.start
          }
        }
    }
}
