import ./clip { thread_changes }
import ./edits { Edit, design_after }
import ./fixtures { back_and_forth, design_of, rectangle, regrouped_meadow, straight }
import ./jump { TrimLength }
import ./stitch { Stitch }
import ./travel { Crowd, Scrap, crowd_of, heap_of }

fn jumps_of(design: Design) -> List<F64> { Sewing.of(design).jumps().map(it => it.line.length()) }

fn shortened(design: Design) -> Design { shorten(design)?.design else panic("it can be bettered") }

test "clips are reordered and reversed until nothing better is found" {
  expect jumps_of(back_and_forth()) == [300.0, 150.0]
  expect jumps_of(shortened(back_and_forth())) == [50.0, 50.0]
  expect shortened(back_and_forth()).clips.map(it => it.is_reversed) == [false, false, true]
  expect shorten(shortened(back_and_forth())) is none and shorten(Design()) is none
}

test "clips that keep their direction are only reordered" {
  var design = back_and_forth()
  for at in 0..3 { design.set_keeps_direction(at, true) }
  expect shorten(design)?.order == [0, 2, 1] and jumps_of(shortened(design)) == [50.0, 150.0]
}

test "a longer jump that's hidden is better, unless it would be trimmed" {
  var design = design_of([
    (:gold, straight((-200, 0), (0, 100))),
    (:gold, straight((50, 100), (200, 0))),
    (:navy, rectangle(-220, -20, 220, 20)),
  ])
  expect jumps_of(shortened(design)) == [400.0] and Sewing.of(shortened(design)).loose_jumps() == 0
  design.trim_over = 24
  expect shorten(design) is none
  design.has_travels = true
  expect Sewing.of(shortened(design)).slots[1].join is some(:travel(_))
}

test "the regrouped meadow keeps its 9 changes, with fewer and shorter jumps" {
  design = shortened(regrouped_meadow())
  expect thread_changes(design.clips) == 9
  expect Sewing.of(design).loose_jumps() < 34 and Sewing.of(design).jump_length() < 8000.0
  expect shorten(design) is none
}

// The jumps to snip plus the trims, and the length of all the jumps and trims.
fn cost_of(design: Design) -> (Int, F64) {
  var chores = 0, length = 0.0
  for at, slot in Sewing.of(design).slots {
    if slot.join is none | some(:travel(_)) { continue }
    length += Stitch {
      from: design.clips[at - 1].last_point(),
      to: slot.clip.first_point(),
    }.length()

    if slot.join is some(:jump(jump)) and jump.is_hidden() { continue }
    chores += 1
  }

  (chores, length)
}

fn check_proposal(design: Design) {
  proposal = shorten(design) else return
  expect cost_of(proposal.design) < cost_of(design)
  run_of = design.clips.chunks_by(it => it.thread).flat_map(run => run.map(_ => run[0].id))
  expect proposal.order.map(at => run_of[at]) == run_of
  for at, was in proposal.order {
    (clip, before) = (proposal.design.clips[at], design.clips[was])
    expect clip == before or (clip == before.reversed() and not before.keeps_direction)
    expect design.overlapping(was).all(other => (other < was) == proposal.order[..at].has(other))
  }
}

test "whatever edits reach is only changed for the better, and as is allowed" (
  changes: List<Edit>,
) {
  check_proposal(design_after(changes))
}

test "a heap of shapes is only changed for the better, under any settings" (
  scraps: [Scrap; 6],
  ticks: [Bool; 6],
  has_travels: Bool,
  trim_over: TrimLength?,
) {
  var design = heap_of(scraps)
  for at in 0..design.clips.size { design.set_keeps_direction(at, ticks[at]) }
  design.has_travels = has_travels
  design.trim_over = trim_over
  check_proposal(design)
}

test "300 clips are shortened in good time" {
  set_time_limit(120s)
  (crowd, has_travels) =
    each<(Crowd, Bool)>((:islands, true), (:covered, false), (:walled_off, true))
  var design = crowd_of(crowd)
  design.has_travels = has_travels
  expect cost_of(shortened(design)).1 < cost_of(design).1 / 5.0
}
