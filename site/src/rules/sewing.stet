// A design laid out in time, as the playhead sees it. Time is counted in stitches sewn.
import ./clip { Clip }
import ./design { Design }
import ./jump { Jump, cover_reach, is_trimmed }
import ./stitch { Point, Stitch }
import ./vector { Vector }

// How the needle gets from one clip to the next, if they're in one thread and don't meet.
pub type Join = jump(Jump) | trim(Stitch)

// A clip's place on the timeline, which is from `start` stitches sewn to `end`.
pub data Slot { key id: Int, clip: Clip, start: Int, end: Int, join: Join? }

pub data Sewing { stitches: List<Stitch>, slots: List<Slot> }

pub fn Sewing.of(design: Design) -> Sewing {
  stitches = design.stitches()
  var slots = List<Slot>(), start = 0
  for at, clip in design.clips {
    var join: Join? = none

    // The thread is cut at a change, so nothing is left lying there.
    if at > 0 and design.clips[at - 1].thread == clip.thread {
      line = Stitch { from: design.clips[at - 1].last_point(), to: clip.first_point() }
      if line.from != line.to {
        jump = Jump(at, start, line, stitches)
        join = if is_trimmed(line, jump.is_hidden(), design.trim_over) {
          :trim(line)
        } else {
          :jump(jump)
        }
      }
    }

    slots.push(Slot { id: clip.id, clip, start, end: start + clip.size(), join })
    start += clip.size()
  }

  Sewing { stitches, slots }
}

// The clip that the latest stitch belongs to, or the first clip if none has been sewn.
pub fn Sewing.slot_at(self, sewn: Int) -> Slot? { @slots.first_where(slot => sewn <= slot.end) }

// Where the needle is once this many stitches have been sewn.
pub fn Sewing.needle(self, sewn: Int) -> Point? {
  if sewn == 0 { @stitches.first()?.from } else { @stitches.get(sewn - 1)?.to }
}

// The clip that lies on top at a spot, or if the cloth is bare there, one that's within reach.
pub fn Sewing.clip_under(self, spot: Vector, reach: F64, sewn: Int) -> Clip? {
  distances =
    @stitches[..sewn].map(it => spot.distance_to_line(Vector.of(it.from), Vector.of(it.to)))
  at = distances.find_last_where(it => it <= cover_reach)
    else try distances.find_last_where(it => it <= reach)
  @slot_at(at + 1)?.clip
}

// The other clips that come before one that's dropped at this point of the timeline.
pub fn Sewing.passed_by(self, id: Int, at: Int) -> List<Slot> {
  @slots.filter(slot => slot.id != id and slot.start + slot.end < 2 * at)
}

// The jumps that leave a thread, which a trim doesn't.
pub fn Sewing.jumps(self) -> List<Jump> {
  @slots.filter_map(slot => if slot.join is some(:jump(jump)) { jump } else { none })
}

pub fn Slot.is_loose(self) -> Bool { @join is some(:jump(jump)) and not jump.is_hidden() }
pub fn Slot.is_trimmed(self) -> Bool { @join is some(:trim(_)) }

pub fn Sewing.loose_jumps(self) -> Int { @slots.count(slot => slot.is_loose()) }
pub fn Sewing.trims(self) -> Int { @slots.count(slot => slot.is_trimmed()) }
