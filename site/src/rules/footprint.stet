// What a shape overlaps others with. That's all of its stitches, so that an order outlasts turning
// skipping off, and also those that its clips sew in place of the skipped ones.
import ./clip { Clip }
import ./overlap { Bounds, any_touch, bounds_of, overlap }
import ./shape { Shape }
import ./stitch { Stitch }

pub spec fn footprint_of(shape: Shape, clips: [Clip]) -> [Stitch] {
  shape.stitches + clips.filter(it => it.shape.id == shape.id).flat_map(it => it.shortcuts())
}

pub type Footprint { pub readonly stitches: List<Stitch>, bounds: Bounds }
  claim @stitches.size > 0
  claim every stitch in @stitches { @bounds.has(stitch.from) and @bounds.has(stitch.to) }

pub fn Footprint.of(shape: Shape, clips: [Clip]) -> Footprint {
  claim result.stitches == footprint_of(shape, clips)

  var stitches = shape.stitches
  for clip in clips {
    if clip.shape.id == shape.id { stitches.append(clip.shortcuts()) }
  }

  bounds = bounds_of(stitches)
  Footprint { stitches, bounds }
}

pub fn Footprint.overlaps(self, other: Footprint) -> Bool {
  claim result == any_touch(@stitches, other.stitches)

  @bounds.is_near(other.bounds) and overlap(@stitches, other.stitches)
}

// Nothing that's sewn is missing from it, though a reversed clip's stitches are the other way
// round.
pub proof fn footprint_has_what_is_sewn(clips: [Clip], clip: Clip, at: Int) {
  require every it in clips { it.shortcuts() returns _ }
  require clips.has(clip) and 0 <= at < clip.size()
  claim footprint_of(clip.shape, clips)
    .has(if clip.is_reversed { clip.stitch(at).flipped() } else { clip.stitch(at) })

  own = clips.filter(it => it.shape.id == clip.shape.id)
  prove own.has(clip)
  prove every stitch in clip.shortcuts() { own.flat_map(it => it.shortcuts()).has(stitch) }
}
