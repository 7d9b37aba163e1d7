// A travel is running stitches that take the place of a jump, by a way that's out of sight.
import ./route { Crossing, bent_way, straight_way }
import ./sight { Layers, Strand }
import ./stitch { MaxLength, Stitch }

// The searches for a design's travels share this much effort, since they run after every edit. Each
// may use a quarter of what's left, and always has a little.
const shared_effort = 12_000_000
const least_effort = 20_000

// Each travel, by the position of the strand that it leads to. These are worked out from the
// strands and not from the clips, so it doesn't matter where those are split.
pub fn travels_among(take strands: List<Strand>, max_length: MaxLength) -> Map<Int, List<Stitch>> {
  layers = Layers(strands)
  var travels = Map<Int, List<Stitch>>(), effort_left = shared_effort
  for next in 1..layers.strands.size {
    (before, after) = (layers.strands[next - 1], layers.strands[next])
    if before.thread != after.thread or before.stitch.to == after.stitch.from { continue }
    line = Stitch { from: before.stitch.to, to: after.stitch.from }
    var effort = max(effort_left / 4, least_effort)
    effort_left -= effort
    if travel_for(line, layers, next, max_length, edit effort) is some(way) { travels[next] = way }
    effort_left += effort
  }

  travels
}

// The travel in place of a jump along `line`, which is made just before the strand at `next`.
pub fn travel_for(
  line: Stitch,
  layers: Layers,
  next: Int,
  max_length: MaxLength,
  edit effort: Int,
) -> List<Stitch>? {
  require 0 <= next < layers.strands.size

  crossing = Crossing { line, next, longest: 3.0 * line.length() + 100.0, max_length }
  straight = straight_way(line, max_length)
  if is_sound(straight, layers, crossing) { return straight }
  bent = try bent_way(layers, crossing, edit effort)
  if is_sound(bent, layers, crossing) { bent } else { none }
}

fn is_sound(way: [Stitch], layers: Layers, crossing: Crossing) -> Bool {
  leads_along(way, crossing.line)
    and way.sum(stitch => stitch.length()) <= crossing.longest
    and way.all(stitch => stitch.fits(crossing.max_length) and layers.hide(stitch, crossing.next))
}

// Whether it's one thread from the start of the line to its end.
fn leads_along(way: [Stitch], line: Stitch) -> Bool {
  way.first()?.from == line.from
    and way.last()?.to == line.to
    and way.size.all_below(
      at => way[at].from != way[at].to and (at == 0 or way[at - 1].to == way[at].from)
    )
}
