import ./edits { Edit, design_after }
import ./fixtures { dashes, design_of, patched_jump, read_back, regrouped_meadow, straight }
import ./samples
import ./dst { dst_file }

test "the coordinates say where each stitch, jump and new thread lands" {
  design = design_of([
    (:gold, straight((-5, 0), (35, 0))),
    (:gold, straight((100, 10), (100, 30))),
    (:navy, straight((100, 30), (100, 15))),
  ])
  expect coordinates_csv(design).lines() == [
    "x_mm,y_mm,move,thread",
    "-0.5,0.0,new_thread,Gold",
    "1.5,0.0,stitch,Gold",
    "3.5,0.0,stitch,Gold",
    "10.0,-1.0,jump,Gold",
    "10.0,-3.0,stitch,Gold",
    "10.0,-3.0,new_thread,Navy",
    "10.0,-1.5,stitch,Navy",
  ]
}

test "the steps sew the design's stitches, and stop for each thread change" {
  design = samples.meadow()
  steps = steps_of(design)
  var sewn = List<Stitch>()
  for i, step in steps {
    if step.move is :stitch { sewn.push(Stitch { from: steps[i - 1].at, to: step.at }) }
  }

  expect sewn == design.stitches()
  expect steps.count(step => step.move is :new_thread) == 1 + thread_changes(design.clips)
}

test "a split doesn't change the coordinates" {
  var design = samples.meadow()
  design.split(3, 50)
  expect coordinates_csv(design) == coordinates_csv(samples.meadow())
}

fn tenths(millimeters: Str) -> Int {
  ((millimeters.to_float() else panic("it's a number")) * 10.0).round().to_int_clamped()
}

test "the coordinates of whatever edits reach are its stitches, in order and in their threads" (
  changes: List<Edit>,
) {
  design = design_after(changes)
  var sewn = List<(Stitch, Text)>(), needle = Point { x: 0, y: 0 }, threaded = List<Text>()
  for row in coordinates_csv(design).lines()[1..] {
    [x, y, move, thread] = row.split(',').list() else panic("a row has four cells")
    at = Point { x: tenths(x), y: -tenths(y) }
    match move {
      "new_thread" => threaded.push(thread)
      "stitch" => sewn.push((Stitch { from: needle, to: at }, thread))
      "trim" => expect design.trim_over is not none and at != needle
      else => expect move == "jump" and at != needle
    }

    expect threaded.last() == thread
    needle = at
  }

  sewing = Sewing.of(design)
  expect sewn.map(it => it.0) == sewing.stitches
  expect sewn == design.clips.flat_map(clip => {
    slot = sewing.slots.first_where(it => it.id == clip.id) else panic("each clip has a slot")
    (slot.travel() + clip.stitches()).map(it => (it, Text(clip.thread.label)))
  })

  expect threaded == design.clips.chunks_by(it => it.thread).map(run => Text(run[0].thread.label))
}

test "the coordinates call a trim's move trim" {
  var design = dashes()
  design.trim_over = 5
  expect coordinates_csv(design).lines().filter(row => not row.contains("stitch"))[2..]
    == ["15.0,0.0,jump,Gold", "31.0,0.0,trim,Gold"]
}

test "a travel is in the coordinates as stitches" {
  var design = patched_jump()
  design.has_travels = true
  rows = coordinates_csv(design).lines()
  expect rows.size == coordinates_csv(patched_jump()).lines().size - 1 + 6
  expect not rows.any(row => row.contains("jump")) and rows.count(row => row.contains("new_")) == 2
}

test "with every remedy on, both files outlast a split of any clip, and being saved" {
  set_time_limit(120s)
  var design = regrouped_meadow()
  design.has_travels = true
  design.trim_over = 5
  design.set_keeps_direction(3, true)
  files = (coordinates_csv(design), dst_file(design))
  for at, clip in design.clips {
    var split = copy design
    split.split(at, [1, clip.size() / 2, clip.size() - 1][at % 3])
    back = read_back(split)
    expect (coordinates_csv(split), dst_file(back)) == files
  }
}
