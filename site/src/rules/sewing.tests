import ./drawing { Drawing }
import ./fixtures {
  dashes, design_of, line, patched_jump, point, rectangle, regrouped_meadow, straight,
}
import ./jump { Cover }
import ./samples
import ./thread { Thread }

// Two gold lines, with a jump from (0, 0) to (100, 0) between them.
fn gold_lines() -> List<(Thread, Drawing)> {
  [(:gold, straight((-40, 0), (0, 0))), (:gold, straight((100, 0), (140, 0)))]
}

fn covers(jump: Jump, sewn: Int) -> List<Cover> { jump.parts(sewn).map(part => part.cover) }

test "clips of one thread have a jump between them" {
  sewing = Sewing.of(design_of(gold_lines()))
  expect sewing.jumps().map(jump => (jump.clip, jump.after, jump.line))
    == [(1, 2, line(0, 0, 100, 0))]
  expect sewing.loose_jumps() == 1
  expect sewing.jumps()[0].length_showing() == 97.5
}

test "a thread change leaves no jump, and nor does a split" {
  var design = design_of(gold_lines())
  design.set_thread(1, :navy)
  design.split(0, 1)
  expect Sewing.of(design).jumps().is_empty()
}

test "a later fill hides a jump, once it has been sewn" {
  sewing = Sewing.of(design_of(gold_lines() + [(:navy, rectangle(-10, -30, 110, 30, angle: 60))]))
  expect sewing.jumps()[0].is_hidden() and sewing.loose_jumps() == 0
  expect covers(sewing.jumps()[0], 3) == [:covered_later, :covered]
  expect covers(sewing.jumps()[0], sewing.stitches.size) == [:covered]
}

test "an earlier fill hides nothing" {
  sewing =
    Sewing.of(design_of([(Thread.navy, rectangle(-10, -30, 110, 30, angle: 60))] + gold_lines()))
  expect sewing.jumps()[0].length_showing() == 97.5
}

test "a fill over the middle leaves both ends showing" {
  sewing = Sewing.of(design_of(gold_lines() + [(:navy, rectangle(30, -30, 70, 30, angle: 60))]))
  jump = sewing.jumps()[0]
  expect not jump.is_hidden() and jump.length_showing().is_near(55.0, 2.5)
  expect covers(jump, sewing.stitches.size) == [:stays_loose, :covered, :stays_loose, :covered]
}

test "the needle is at the end of the latest stitch" {
  sewing = Sewing.of(design_of(gold_lines()))
  expect [0, 2, 3].map(sewn => sewing.needle(sewn)) == [point(-40, 0), point(0, 0), point(120, 0)]
  expect [0, 2, 3].map(sewn => sewing.slot_at(sewn)?.id) == [1, 1, 2]
  expect Sewing.of(Design()).needle(0) is none
}

test "a loose jump is trimmed only if it's longer than the setting" {
  var design = dashes()
  (trim_over, loose, trims) = each<(Int?, Int, Int)>((none, 2, 0), (4, 0, 2), (5, 1, 1), (6, 2, 0))
  design.trim_over = trim_over.map(it => it)
  sewing = Sewing.of(design)
  expect (sewing.loose_jumps(), sewing.jumps().size, sewing.trims()) == (loose, loose, trims)
}

test "a hidden jump is trimmed only if it's over 24 mm" {
  (right_from, trims) = each((100, 0), (140, 0), (141, 1), (150, 1))
  var design = patched_jump(right_from)
  expect Sewing.of(design).jumps().map(jump => jump.is_hidden()) == [true]
  design.trim_over = 5
  expect Sewing.of(design).trims() == trims and Sewing.of(design).loose_jumps() == 0
}

fn with_travels(take design: Design) -> Sewing {
  design.has_travels = true
  Sewing.of(design)
}

fn joins(sewing: Sewing) -> (Int, Int, Int) {
  (sewing.slots.count(it => it.join is some(:travel(_))), sewing.jumps().size, sewing.trims())
}

test "a travel takes a jump's place, and its stitches come between the two clips" {
  sewing = with_travels(patched_jump())
  expect joins(sewing) == (1, 0, 0)
  expect sewing.stitches.size == patched_jump().stitches().size + 6
  expect (sewing.slots[0].end, sewing.slots[1].start) == (10, 16)
  expect sewing.needle(13) == point(0, 0) and sewing.needle(16) == point(100, 0)
}

test "a jump that can travel isn't trimmed" {
  var design = patched_jump(150)
  design.trim_over = 5
  expect joins(Sewing.of(design)) == (0, 0, 1) and joins(with_travels(design)) == (1, 0, 0)
}

test "a travel belongs to no clip, so it can't be picked" {
  sewing = with_travels(patched_jump())
  expect sewing.clip_under(Vector { x: 0.0, y: 0.0 }, 20.0, 16) is none
}

test "a travel hides no jump" {
  // The travel is 0.2 mm from the navy jump, and the line that hides the travel is 0.4 mm from
  // that.
  sewing = with_travels(design_of([
    (:navy, straight((-30, 50), (-30, 4))),
    (:navy, straight((30, 4), (30, 50))),
    (:gold, straight((-60, -50), (-60, 2))),
    (:gold, straight((60, 2), (60, 0))),
    (:gold, straight((60, 0), (-60, 0))),
  ]))
  expect sewing.slots[3].travel().map(it => it.to.y) == [2, 2, 2, 2]
  expect sewing.loose_jumps() == 1
}

test "travels leave the meadow few jumps to snip" {
  regrouped = regrouped_meadow()
  expect (Sewing.of(samples.meadow()).loose_jumps(), Sewing.of(regrouped).loose_jumps()) == (17, 34)
  expect with_travels(samples.meadow()).loose_jumps() <= 7
  expect with_travels(regrouped).loose_jumps() <= 24
}
