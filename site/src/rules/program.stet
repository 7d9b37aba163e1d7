// The needle points that leave the page, as a list that a machine or a person can follow.
import csv
import ./design { Design }
import ./stitch { MaxLength, Point, Stitch, in_mm }
import ./thread { Thread }

// How the needle gets to a point. Only a stitch sews thread from the point before.
pub type Move = stitch | jump | new_thread

pub data Step { move: Move, at: Point, thread: Thread }

// Each stitch comes after some other step, and is within the maximum length of it.
spec fn is_sewable(steps: [Step], max_length: MaxLength) -> Bool {
  every i, step in steps {
    if step.move is :stitch {
      i > 0 and Stitch { from: steps[i - 1].at, to: step.at }.fits(max_length)
    }
  }
}

pub fn steps_of(design: Design) -> List<Step> {
  claim is_sewable(result, design.max_length)

  var steps = List<Step>()
  for clip in design.clips {
    for stitch in clip.stitches() { add_stitch(edit steps, stitch, clip.thread) }
  }

  steps
}

fn add_stitch(edit steps: List<Step>, stitch: Stitch, thread: Thread) {
  if steps.last()?.thread != thread {
    steps.push(Step { move: :new_thread, at: stitch.from, thread })
  } else if steps.last()?.at != stitch.from {
    steps.push(Step { move: :jump, at: stitch.from, thread })
  }

  steps.push(Step { move: :stitch, at: stitch.to, thread })
}

// Each needle point, in millimeters to the right of the hoop's center and above it.
pub fn coordinates_csv(design: Design) -> Text {
  var out = csv.Writer.for_programs(',')
  out.write_row(["x_mm", "y_mm", "move", "thread"])
  for step in steps_of(design) {
    out.write_row([in_mm(step.at.x), in_mm(-step.at.y), step.move.name, step.thread.label])
  }

  out.take_text()
}
