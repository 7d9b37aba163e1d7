// What a shape overlaps others with. That's all of its stitches, so that an order outlasts turning
// skipping off, and also those that its clips sew in place of the skipped ones.
import ./clip { Clip }
import ./overlap { Bounds, any_touch, bounds_of, overlap }
import ./shape { Shape }
import ./stitch { Stitch }

pub spec fn footprint_of(shape: Shape, clips: [Clip]) -> [Stitch] {
  shape.stitches + clips.filter(it => it.shape.id == shape.id).flat_map(it => it.shortcuts())
}

pub type Footprint { pub readonly stitches: List<Stitch>, bounds: Bounds }
  claim @stitches.size > 0
  claim every stitch in @stitches { @bounds.has(stitch.from) and @bounds.has(stitch.to) }

pub fn Footprint.of(shape: Shape, clips: [Clip]) -> Footprint {
  claim result.stitches == footprint_of(shape, clips)

  var stitches = shape.stitches
  for clip in clips {
    if clip.shape.id == shape.id { stitches.append(clip.shortcuts()) }
  }

  bounds = bounds_of(stitches)
  Footprint { stitches, bounds }
}

pub fn Footprint.overlaps(self, other: Footprint) -> Bool {
  claim result == any_touch(@stitches, other.stitches)

  @bounds.is_near(other.bounds) and overlap(@stitches, other.stitches)
}
