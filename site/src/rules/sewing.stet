// A design laid out in time, as the playhead sees it. Time is counted in stitches sewn.
import ./clip { Clip }
import ./design { Design }
import ./jump { Jump, cover_reach, is_trimmed }
import ./stitch { Point, Stitch }
import ./thread { Thread }
import ./travel { is_travel_to, travels_among }
import ./vector { Vector }

// How the needle gets from one clip to the next, if they're in one thread and don't meet.
pub type Join = travel(List<Stitch>) | jump(Jump) | trim(Stitch)

// A clip's place on the timeline, which is from `start` stitches sewn to `end`.
pub data Slot { key id: Int, clip: Clip, start: Int, end: Int, join: Join? }

// The stitches that lead to the clip, and end at `start`. There are none unless its join is a
// travel.
pub fn Slot.travel(self) -> List<Stitch> {
  if @join is some(:travel(way)) { way } else { [] }
}

// Where its travel starts on the timeline, or where the clip does if it has none.
pub fn Slot.travel_start(self) -> Int { @start - @travel().size }

// Its travel, and then its clip's stitches.
pub fn Slot.stitches(self) -> List<Stitch> { @travel() + @clip.stitches() }

// `stitches` has the travels too, and `is_travel` says which those are.
pub data Sewing { stitches: List<Stitch>, is_travel: List<Bool>, slots: List<Slot> }

// What the preview sews: each stitch in order, with its thread.
pub spec fn Slot.sewn(self) -> [(Stitch, Thread)] { @stitches().map(it => (it, @clip.thread)) }
pub spec fn Sewing.sewn(self) -> [(Stitch, Thread)] { @slots.flat_map(slot => slot.sewn()) }

// There's a slot for each clip, and each travel is out of sight where it's sewn.
spec fn lay_out(slots: [Slot], design: Design) -> Bool {
  slots.size == design.clips.size and every at, slot in slots {
    identical(slot.clip, design.clips[at])
      and if slot.join is some(:travel(way)) {
        design.has_travels
          and is_travel_to(
            way,
            design.strands(),
            design.clips[..at].sum(it => it.size()),
            design.max_length,
          )
      }
  }
}

// No jump is left that the setting would cut, and nothing is cut that's too short for it.
spec fn is_trimmed_as_set(join: Join?, design: Design) -> Bool {
  match join {
    some(:jump(jump)) => not is_trimmed(jump.line, jump.is_hidden(), design.trim_over)
    some(:trim(line)) => is_trimmed(line, false, design.trim_over)
    some(:travel(_)) | none => true
  }
}

pub fn Sewing.of(design: Design) -> Sewing {
  claim lay_out(result.slots, design)
  claim result.stitches == result.sewn().map(it => it.0)
  claim every slot in result.slots {
    every stitch in slot.stitches() { stitch.fits(design.max_length) }
  }

  claim every slot in result.slots { is_trimmed_as_set(slot.join, design) }

  traveled = slots_with_travels(design)
  stitches = traveled.flat_map(slot => slot.stitches())
  var is_travel = List.filled(stitches.size, true)
  for slot in traveled { is_travel[slot.start..slot.end].fill(false) }

  slots = List.filled_by(traveled.size, at => {
    slot = traveled[at]
    Slot {
      ..slot,
      join: if slot.join is none {
        jump_to(at, design, slot.start, stitches, is_travel)
      } else {
        slot.join
      },
    }
  })

  proof same_stitches_are_sewn(traveled, slots)
  Sewing { stitches, is_travel, slots }
}

proof fn same_stitches_are_sewn(before: [Slot], slots: [Slot]) {
  require before.size == slots.size
    and every at, slot in slots { slot.stitches() == before[at].stitches() }

  claim before.flat_map(slot => slot.stitches())
    == slots.flat_map(slot => slot.sewn()).map(it => it.0)
}

// The jump or the trim that leads to the clip at `at`, which begins after `start` stitches.
fn jump_to(at: Int, design: Design, start: Int, stitches: [Stitch], is_travel: [Bool]) -> Join? {
  claim result is not some(:travel(_)) and is_trimmed_as_set(result, design)

  // The thread is cut at a change, so nothing is left lying there.
  if at == 0 or design.clips[at - 1].thread != design.clips[at].thread { return none }
  line = Stitch { from: design.clips[at - 1].last_point(), to: design.clips[at].first_point() }
  if line.from == line.to { return none }
  jump = Jump(at, start, line, stitches, is_travel)
  if is_trimmed(line, jump.is_hidden(), design.trim_over) { :trim(line) } else { :jump(jump) }
}

fn slots_with_travels(design: Design) -> List<Slot> {
  claim lay_out(result, design)
  claim every slot in result { slot.join is none | some(:travel(_)) }

  travels = travels_of(design)
  var slots = List<Slot>(), next = 0, start = 0
  for at, clip in design.clips {
    invariant slots.size == at and next == design.clips[..at].sum(it => it.size())

    var join: Join? = none
    if travels.get(next) is some(way) {
      join = :travel(way)
      start += way.size
    }

    slots.push(Slot { id: clip.id, clip, start, end: start + clip.size(), join })
    start += clip.size()
    next += clip.size()
  }

  slots
}

fn travels_of(design: Design) -> Map<Int, List<Stitch>> {
  if design.has_travels { travels_among(design.strands(), design.max_length) } else { Map() }
}

// The clip that the latest stitch belongs to or travels to, or the first if none has been sewn.
pub fn Sewing.slot_at(self, sewn: Int) -> Slot? { @slots.first_where(slot => sewn <= slot.end) }

// Where the needle is once this many stitches have been sewn.
pub fn Sewing.needle(self, sewn: Int) -> Point? {
  if sewn == 0 { @stitches.first()?.from } else { @stitches.get(sewn - 1)?.to }
}

// The clip that lies on top at a spot, or if the cloth is bare there, one that's within reach.
pub fn Sewing.clip_under(self, spot: Vector, reach: F64, sewn: Int) -> Clip? {
  distances = List.filled_by(sewn, at => if @is_travel[at] {
    none
  } else {
    some(spot.distance_to_line(Vector.of(@stitches[at].from), Vector.of(@stitches[at].to)))
  })

  at = distances.find_last_where(it => it is some(distance) and distance <= cover_reach)
    else try distances.find_last_where(it => it is some(distance) and distance <= reach)
  @slot_at(at + 1)?.clip
}

// The other clips that come before one that's dropped at this point of the timeline.
pub fn Sewing.passed_by(self, id: Int, at: Int) -> List<Slot> {
  @slots.filter(slot => slot.id != id and slot.start + slot.end < 2 * at)
}

// That includes the travels' stitches. Locks are only in the DST file, and aren't counted.
pub fn Sewing.count_shorter_than(self, tenths: Int) -> Int {
  @stitches.count(stitch => stitch.is_shorter_than(tenths))
}

// The jumps that leave a thread, which a trim doesn't.
pub fn Sewing.jumps(self) -> List<Jump> {
  @slots.filter_map(slot => if slot.join is some(:jump(jump)) { jump } else { none })
}

// The jump that leads to it, if that's left to be snipped.
pub fn Slot.loose_jump(self) -> read Jump? {
  if @join is some(:jump(jump)) and not jump.is_hidden() { jump } else { none }
}

pub fn Slot.is_loose(self) -> Bool { @loose_jump() is not none }
pub fn Slot.is_trimmed(self) -> Bool { @join is some(:trim(_)) }

// The length of its jump or its trim.
pub fn Slot.jump_length(self) -> F64 {
  match @join {
    some(:jump(jump)) => jump.line.length()
    some(:trim(line)) => line.length()
    some(:travel(_)) | none => 0.0
  }
}

pub fn Sewing.jump_length(self) -> F64 { @slots.sum(slot => slot.jump_length()) }
pub fn Sewing.loose_jumps(self) -> Int { @slots.count(slot => slot.is_loose()) }
pub fn Sewing.trims(self) -> Int { @slots.count(slot => slot.is_trimmed()) }
