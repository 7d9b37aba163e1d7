// A design laid out in time, as the playhead sees it. Time is counted in stitches sewn.
import ./clip { Clip }
import ./design { Design }
import ./jump { Jump, cover_reach, is_trimmed }
import ./stitch { Point, Stitch }
import ./travel { travels_among }
import ./vector { Vector }

// How the needle gets from one clip to the next, if they're in one thread and don't meet.
pub type Join = travel(List<Stitch>) | jump(Jump) | trim(Stitch)

// A clip's place on the timeline, which is from `start` stitches sewn to `end`.
pub data Slot { key id: Int, clip: Clip, start: Int, end: Int, join: Join? }

// The stitches that lead to the clip, and end at `start`. There are none unless its join is a
// travel.
pub fn Slot.travel(self) -> List<Stitch> {
  if @join is some(:travel(way)) { way } else { [] }
}

// Its travel, and then its clip's stitches.
pub fn Slot.stitches(self) -> List<Stitch> { @travel() + @clip.stitches() }

// `stitches` has the travels too, and `is_travel` says which those are.
pub data Sewing { stitches: List<Stitch>, is_travel: List<Bool>, slots: List<Slot> }

pub fn Sewing.of(design: Design) -> Sewing {
  var slots = slots_with_travels(design)
  stitches = slots.flat_map(slot => slot.stitches())
  var is_travel = List.filled(stitches.size, true)
  for slot in slots { is_travel[slot.start..slot.end].fill(false) }

  for at in 1..slots.size {
    (before, clip) = (design.clips[at - 1], design.clips[at])
    line = Stitch { from: before.last_point(), to: clip.first_point() }

    // The thread is cut at a change, so nothing is left lying there.
    if before.thread != clip.thread or line.from == line.to or slots[at].join is not none {
      continue
    }

    jump = Jump(at, slots[at].start, line, stitches, is_travel)
    is_cut = is_trimmed(line, jump.is_hidden(), design.trim_over)
    slots[at].join = if is_cut { :trim(line) } else { :jump(jump) }
  }

  Sewing { stitches, is_travel, slots }
}

fn slots_with_travels(design: Design) -> List<Slot> {
  travels = travels_of(design)
  var slots = List<Slot>(), next = 0, start = 0
  for clip in design.clips {
    var join: Join? = none
    if travels.get(next) is some(way) {
      join = :travel(way)
      start += way.size
    }

    slots.push(Slot { id: clip.id, clip, start, end: start + clip.size(), join })
    start += clip.size()
    next += clip.size()
  }

  slots
}

fn travels_of(design: Design) -> Map<Int, List<Stitch>> {
  if design.has_travels { travels_among(design.strands(), design.max_length) } else { Map() }
}

// The clip that the latest stitch belongs to or travels to, or the first if none has been sewn.
pub fn Sewing.slot_at(self, sewn: Int) -> Slot? { @slots.first_where(slot => sewn <= slot.end) }

// Where the needle is once this many stitches have been sewn.
pub fn Sewing.needle(self, sewn: Int) -> Point? {
  if sewn == 0 { @stitches.first()?.from } else { @stitches.get(sewn - 1)?.to }
}

// The clip that lies on top at a spot, or if the cloth is bare there, one that's within reach.
pub fn Sewing.clip_under(self, spot: Vector, reach: F64, sewn: Int) -> Clip? {
  distances = List.filled_by(sewn, at => if @is_travel[at] {
    none
  } else {
    some(spot.distance_to_line(Vector.of(@stitches[at].from), Vector.of(@stitches[at].to)))
  })

  at = distances.find_last_where(it => it is some(distance) and distance <= cover_reach)
    else try distances.find_last_where(it => it is some(distance) and distance <= reach)
  @slot_at(at + 1)?.clip
}

// The other clips that come before one that's dropped at this point of the timeline.
pub fn Sewing.passed_by(self, id: Int, at: Int) -> List<Slot> {
  @slots.filter(slot => slot.id != id and slot.start + slot.end < 2 * at)
}

// The jumps that leave a thread, which a trim doesn't.
pub fn Sewing.jumps(self) -> List<Jump> {
  @slots.filter_map(slot => if slot.join is some(:jump(jump)) { jump } else { none })
}

pub fn Slot.is_loose(self) -> Bool { @join is some(:jump(jump)) and not jump.is_hidden() }
pub fn Slot.is_trimmed(self) -> Bool { @join is some(:trim(_)) }

// The length of its jump or its trim.
pub fn Slot.jump_length(self) -> F64 {
  match @join {
    some(:jump(jump)) => jump.line.length()
    some(:trim(line)) => line.length()
    some(:travel(_)) | none => 0.0
  }
}

pub fn Sewing.jump_length(self) -> F64 { @slots.sum(slot => slot.jump_length()) }
pub fn Sewing.loose_jumps(self) -> Int { @slots.count(slot => slot.is_loose()) }
pub fn Sewing.trims(self) -> Int { @slots.count(slot => slot.is_trimmed()) }
