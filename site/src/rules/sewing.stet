// A design laid out in time, as the playhead sees it. Time is counted in stitches sewn.
import ./clip { Clip }
import ./design { Design }
import ./jump { Jump, cover_reach }
import ./stitch { Point, Stitch }
import ./vector { Vector }

// A clip's place on the timeline, which is from `start` stitches sewn to `end`.
pub data Slot { key id: Int, clip: Clip, start: Int, end: Int }

pub data Sewing { stitches: List<Stitch>, slots: List<Slot>, jumps: List<Jump> }

pub fn Sewing.of(design: Design) -> Sewing {
  stitches = design.stitches()
  var slots = List<Slot>(), jumps = List<Jump>(), start = 0
  for at, clip in design.clips {
    // The thread is cut at a change, so nothing is left lying there.
    if at > 0 and design.clips[at - 1].thread == clip.thread {
      line = Stitch { from: design.clips[at - 1].last_point(), to: clip.first_point() }
      if line.from != line.to { jumps.push(Jump(at, start, line, stitches)) }
    }

    slots.push(Slot { id: clip.id, clip, start, end: start + clip.size() })
    start += clip.size()
  }

  Sewing { stitches, slots, jumps }
}

// The clip that the latest stitch belongs to, or the first clip if none has been sewn.
pub fn Sewing.slot_at(self, sewn: Int) -> Slot? { @slots.first_where(slot => sewn <= slot.end) }

// Where the needle is once this many stitches have been sewn.
pub fn Sewing.needle(self, sewn: Int) -> Point? {
  if sewn == 0 { @stitches.first()?.from } else { @stitches.get(sewn - 1)?.to }
}

// The clip that lies on top at a spot, or if the cloth is bare there, one that's within reach.
pub fn Sewing.clip_under(self, spot: Vector, reach: F64, sewn: Int) -> Clip? {
  distances =
    @stitches[..sewn].map(it => spot.distance_to_line(Vector.of(it.from), Vector.of(it.to)))
  at = distances.find_last_where(it => it <= cover_reach)
    else try distances.find_last_where(it => it <= reach)
  @slot_at(at + 1)?.clip
}

// The other clips that come before one that's dropped at this point of the timeline.
pub fn Sewing.passed_by(self, id: Int, at: Int) -> List<Slot> {
  @slots.filter(slot => slot.id != id and slot.start + slot.end < 2 * at)
}

pub fn Sewing.jump_to(self, clip: Int) -> Jump? { @jumps.first_where(jump => jump.clip == clip) }

pub fn Sewing.loose_jumps(self) -> Int { @jumps.count(jump => not jump.is_hidden()) }
