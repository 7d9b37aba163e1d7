import ./clip { thread_changes }
import ./design { lines, straight }
import ./samples

test "the coordinates say where each stitch, jump and new thread lands" {
  design = lines([
    (:gold, straight((-5, 0), (35, 0))),
    (:gold, straight((100, 10), (100, 30))),
    (:navy, straight((100, 30), (100, 15))),
  ])
  expect coordinates_csv(design).lines() == [
    "x_mm,y_mm,move,thread",
    "-0.5,0.0,new_thread,Gold",
    "1.5,0.0,stitch,Gold",
    "3.5,0.0,stitch,Gold",
    "10.0,-1.0,jump,Gold",
    "10.0,-3.0,stitch,Gold",
    "10.0,-3.0,new_thread,Navy",
    "10.0,-1.5,stitch,Navy",
  ]
}

test "the steps sew the design's stitches, and stop for each thread change" {
  design = samples.meadow()
  steps = steps_of(design)
  var sewn = List<Stitch>()
  for i, step in steps {
    if step.move is :stitch { sewn.push(Stitch { from: steps[i - 1].at, to: step.at }) }
  }

  expect sewn == design.stitches()
  expect steps.count(step => step.move is :new_thread) == 1 + thread_changes(design.clips)
}

test "a split doesn't change the coordinates" {
  var design = samples.meadow()
  design.split(3, 50)
  expect coordinates_csv(design) == coordinates_csv(samples.meadow())
}
