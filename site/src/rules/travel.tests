import ./design { Design }
import ./drawing { Angle, Drawing, Style }
import ./edits { Edit, design_after }
import ./fixtures { design_of, patched_jump, rectangle, regrouped_meadow, straight, through }
import ./samples
import ./sight { is_seen }
import ./thread { Thread }

// The design's travels, each of which is held to the owner's rules.
fn checked_travels(design: Design) -> List<List<Stitch>> {
  strands = design.strands()
  travels = travels_among(strands, design.max_length)
  for next, way in travels {
    jump = Stitch { from: strands[next - 1].stitch.to, to: strands[next].stitch.from }
    expect strands[next - 1].thread == strands[next].thread and jump.length() > 0.0
    expect [jump.from] + way.map(it => it.to) == way.map(it => it.from) + [jump.to]
    expect way.sum(it => it.length()) <= 3.0 * jump.length() + 100.0
    expect way.all(it => 0.0 < it.length() <= F64(design.max_length))
    expect not way.any(stitch => is_seen(strands, stitch, next))
  }

  travels.values()
}

test "a travel goes straight under a later fill, but not over an earlier one" {
  var design = patched_jump()
  [way] = checked_travels(design) else panic("there's one travel")
  expect way.size == 6 and way.all(stitch => stitch.to.y == 0)
  design.reorder(2, 0)
  expect checked_travels(design).is_empty()
}

// Two gold lines with a 20 mm jump between them, and then something that joins their ends.
fn bridged(thread: Thread, bridge: Drawing) -> Design {
  design_of([
    (:gold, straight((-300, 0), (-100, 0))),
    (:gold, straight((100, 0), (300, 0))),
    (thread, bridge),
  ])
}

fn under_a_gable() -> Design {
  bridged(:navy, through([(-120, 20), (0, -100), (120, 20)], :satin(30)))
}

test "a travel bends to stay under a satin, and another thread's outline hides none" {
  var design = under_a_gable()
  design.set_max_length(each(10, 40, 120))
  [way] = checked_travels(design) else panic("there's one travel")
  expect way.any(stitch => stitch.to.y < -60)
  expect design.redraw(2, Drawing { ..design.clips[2].shape.drawing, style: :running })
  expect checked_travels(design).is_empty()
}

test "a travel crosses its own fill, unless another thread has been sewn over that" {
  var design = design_of([
    (:gold, rectangle(0, -100, 200, 0)),
    (:navy, through([(100, 100), (100, -200)], :satin(30))),
    (:gold, straight((20, -20), (50, -50))),
    (:gold, straight((150, -50), (180, -80))),
  ])
  expect checked_travels(design).is_empty()
  design.reorder(1, 3)
  expect checked_travels(design).size == 2
}

type Sideways = Int where -150 <= it <= 150
type Height = Int where 30 <= it <= 200

test "a travel follows one outline in its own thread, at any angle" (x: Sideways, height: Height) {
  design = bridged(:gold, through([(-100, 0), (x, -height), (100, 0)]))
  expect checked_travels(design).size == 2
}

test "a way may be three times the jump and 10 mm, and no longer" {
  (depth, travels) = each((245, 1), (265, 0))
  u = through([(-100, 0), (-100, depth), (100, depth), (100, 0)], :satin(10))
  expect checked_travels(bridged(:navy, u)).size == travels
}

test "a travel finds its way round a wall that nearly cuts the hoop in two" {
  design = design_of([
    (:gold, rectangle(-700, -500, 700, 500)),
    (:navy, through([(0, -500), (0, 440)], :satin(30))),
    (:gold, straight((-320, -300), (-300, -300))),
    (:gold, straight((300, -300), (320, -300))),
  ])
  expect checked_travels(design).size == 1
}

test "no travel of the meadow can be seen, in either order" {
  var design = each(samples.meadow(), regrouped_meadow())
  design.set_max_length(each(10, 40))
  expect checked_travels(design).size >= 18
}

test "no travel can be seen after any run of edits" (changes: List<Edit>) {
  _ = checked_travels(design_after(changes))
}

type Peg = Int where -4 <= it <= 4

// Shapes in two threads, on so small a patch that most of them cross.
pub data Scrap { is_gold: Bool, pegs: [(Peg, Peg); 3], style: Style }

pub fn heap_of(scraps: [Scrap]) -> Design {
  design_of(
    scraps.map(
      it => (
        if it.is_gold { Thread.gold } else { :navy },
        through(it.pegs.map(((x, y)) => (x * 19, y * 17)), it.style),
      )
    )
  )
}

test "no travel can be seen in a heap of shapes" (scraps: [Scrap; 7], max_length: MaxLength) {
  var design = heap_of(scraps)
  design.set_max_length(max_length)
  _ = checked_travels(design)
}

// What's sewn with 300 gold clips that are scattered over the hoop.
pub type Crowd = islands | covered | walled_off | short_wall | stacked

pub fn crowd_of(crowd: Crowd) -> Design {
  whole_hoop = rectangle(-700, -500, 700, 500)
  scattered = List.filled_by(300, i => {
    (x, y) = (i * 131 % 300 % 20 * 68 - 680, i * 131 % 300 / 20 * 64 - 480)
    drawing = match crowd {
      :islands => rectangle(x, y, x + 55, y + 50)
      :stacked => rectangle(x / 4, y / 4, x / 4 + 200, y / 4 + 200)
      else => straight((x, y), (x + 30, y + 20))
    }

    (Thread.gold, drawing)
  })

  var design = design_of(match crowd {
    :islands | :stacked => scattered
    :covered => scattered + [(:navy, whole_hoop)]
    :walled_off => [
      (Thread.gold, whole_hoop),
      (:navy, through([(-20, -500), (-20, 500)], :satin(20))),
    ] + scattered
    :short_wall => [
      (Thread.gold, whole_hoop),
      (:navy, through([(-20, -200), (-20, 200)], :satin(20))),
    ] + scattered
  })

  design.has_travels = true
  design
}

// Searching the whole hoop for each jump would run out of time.
test "300 jumps are searched in good time, and most of those that have a way get it" {
  (crowd, least) = each<(Crowd, Int)>(
    (:islands, 0),
    (:covered, 299),
    (:walled_off, 29),
    (:short_wall, 240),
    (:stacked, 299),
  )
  expect travels_among(crowd_of(crowd).strands(), 40).size >= least
}

test "jumps that have no way don't use up the search for a later one that has" {
  var shapes: List<(Thread, Drawing)> = [
    (:poppy, rectangle(-700, -500, 700, 500)),
    (:navy, through([(400, -500), (400, 500)], :satin(30))),
  ]
  for i in 0..40 {
    shapes.push((:poppy, straight((i % 2 * 400 + 200, i * 9), (i % 2 * 400 + 210, i * 9))))
  }

  shapes.append(under_a_gable().clips.map(clip => (clip.thread, clip.shape.drawing)))
  expect checked_travels(design_of(shapes)).size == 1
}

test "a travel crosses a fill, under it or in its thread, at any angle and maximum" (
  angle: Angle,
  max_length: MaxLength,
) {
  var design = design_of([
    (:gold, straight((-300, 0), (-100, 0))),
    (:gold, straight((100, 0), (300, 0))),
    (:navy, rectangle(-200, -50, 200, 50, angle)),
    (:navy, straight((-150, 20), (-140, 30))),
  ])
  design.set_max_length(max_length)
  expect checked_travels(design).size == 2
}
