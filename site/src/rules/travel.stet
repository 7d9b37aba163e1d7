// A travel is running stitches that take the place of a jump, by a way that's out of sight.
import ./sight { Layers, Strand, is_never_in_sight }
import ./stitch { MaxLength, Stitch, is_one_thread }
import ./travel_search { Crossing, bent_way, straight_way }

// The searches for a design's travels share their effort, since they run after every edit. Each may
// use a quarter of what's left, or an equal part of the reserve if that's more.
const shared_effort = 12_000_000
const reserved_effort = 6_000_000

// One thread from the start of the line to its end, all out of sight, of stitches that fit.
spec fn can_replace(
  way: [Stitch],
  line: Stitch,
  strands: [Strand],
  next: Int,
  max_length: MaxLength,
) -> Bool {
  (way.first()?.from == line.from and way.last()?.to == line.to and is_one_thread(way))
    and every stitch in way {
      stitch.fits(max_length) and is_never_in_sight(strands, next, stitch)
    }
}

// It takes the place of a jump between the strand at `next` and the one before.
pub spec fn is_travel_to(
  way: [Stitch],
  strands: [Strand],
  next: Int,
  max_length: MaxLength,
) -> Bool {
  0 < next < strands.size
    and strands[next - 1].thread == strands[next].thread
    and can_replace(
      way,
      Stitch { from: strands[next - 1].stitch.to, to: strands[next].stitch.from },
      strands,
      next,
      max_length,
    )
}

// Each travel, by the position of the strand that it leads to. These are worked out from the
// strands and not from the clips, so it doesn't matter where those are split.
pub fn travels_among(take strands: List<Strand>, max_length: MaxLength) -> Map<Int, List<Stitch>> {
  claim every next, way in result { is_travel_to(way, old strands, next, max_length) }

  layers = Layers(strands)
  jumps = List
    .filled_by(layers.strands.size, at => at)
    .filter(at => at > 0 and is_jump(layers.strands[at - 1], layers.strands[at]))
  var travels = Map<Int, List<Stitch>>(), effort_left = shared_effort
  for next in jumps {
    line = Stitch { from: layers.strands[next - 1].stitch.to, to: layers.strands[next].stitch.from }
    var effort = max(effort_left / 4, reserved_effort / jumps.size)
    effort_left -= effort
    if travel_for(line, layers, next, max_length, edit effort) is some(way) { travels[next] = way }
    effort_left += effort
  }

  travels
}

fn is_jump(before: Strand, after: Strand) -> Bool {
  before.thread == after.thread and before.stitch.to != after.stitch.from
}

// The travel in place of a jump along `line`, which is made just before the strand at `next`.
pub fn travel_for(
  line: Stitch,
  layers: Layers,
  next: Int,
  max_length: MaxLength,
  edit effort: Int,
) -> List<Stitch>? {
  require 0 <= next < layers.strands.size
  claim if result is some(way) { can_replace(way, line, layers.strands, next, max_length) }
  claim if result is some(way) {
    way.sum(stitch => stitch.length()) <= 3.0 * line.length() + 100.0
  }

  crossing = Crossing { line, next, longest: 3.0 * line.length() + 100.0, max_length }
  straight = straight_way(line, max_length)
  if is_sound(straight, layers, crossing) { return straight }
  bent = try bent_way(layers, crossing, edit effort)
  if is_sound(bent, layers, crossing) { bent } else { none }
}

fn is_sound(way: [Stitch], layers: Layers, crossing: Crossing) -> Bool {
  leads_along(way, crossing.line)
    and way.sum(stitch => stitch.length()) <= crossing.longest
    and way.all(stitch => stitch.fits(crossing.max_length) and layers.hide(stitch, crossing.next))
}

// Whether it's one thread from the start of the line to its end.
fn leads_along(way: [Stitch], line: Stitch) -> Bool {
  way.first()?.from == line.from
    and way.last()?.to == line.to
    and way.size.all_below(
      at => way[at].from != way[at].to and (at == 0 or way[at - 1].to == way[at].from)
    )
}
