// The needle points that leave the page, as a list that a machine or a person can follow.
import csv
import ./clip { Clip, thread_changes }
import ./design { Design }
import ./sewing { Sewing }
import ./stitch { MaxLength, Point, Stitch, in_mm }
import ./thread { Thread }

// How the needle gets to a point. Only a stitch sews thread from the point before.
pub type Move = stitch | jump | trim | new_thread

pub data Step { move: Move, at: Point, thread: Thread }

// Each stitch comes after some other step, and is within the maximum length of it.
pub spec fn is_sewable(steps: [Step], max_length: MaxLength) -> Bool {
  every i, step in steps {
    if step.move is :stitch {
      i > 0 and Stitch { from: steps[i - 1].at, to: step.at }.fits(max_length)
    }
  }
}

// What's on the cloth once the steps have been followed: each stitch in order, with its thread.
spec fn sewn_by(steps: [Step]) -> [(Stitch, Thread)] {
  last = steps.last() else return []
  earlier = steps[..steps.size - 1]
  if last.move is :stitch and earlier.last() is some(before) {
    sewn_by(earlier) + [(Stitch { from: before.at, to: last.at }, last.thread)]
  } else {
    sewn_by(earlier)
  }
}

// A thread is put on at the start and wherever the thread differs, and nowhere else.
spec fn stops_between_threads(steps: [Step]) -> Bool {
  every i, step in steps {
    (step.move is :new_thread) == (i == 0 or steps[i - 1].thread != step.thread)
  }
}

// The needle goes nowhere but to sew from there.
spec fn has_no_idle_moves(steps: [Step]) -> Bool {
  every i, step in steps {
    if step.move is not :stitch { i + 1 < steps.size and steps[i + 1].move is :stitch }
  }
}

spec fn threads_put_on(steps: [Step]) -> Int { steps.count(step => step.move is :new_thread) }

pub fn steps_of(design: Design) -> List<Step> {
  claim sewn_by(result) == Sewing.of(design).sewn()
  claim if not design.has_travels { sewn_by(result) == design.sewn() }
  claim is_sewable(result, design.max_length)
  claim stops_between_threads(result) and has_no_idle_moves(result)

  // A customer changes thread just as often as the page says.
  claim if not design.clips.is_empty() {
    threads_put_on(result) == 1 + thread_changes(design.clips)
  }

  slots = Sewing.of(design).slots
  var steps = List<Step>()
  for at, clip in design.clips {
    invariant sewn_by(steps) == slots[..at].flat_map(it => it.sewn())
    invariant is_sewable(steps, design.max_length)
    invariant stops_between_threads(steps) and has_no_idle_moves(steps)
    invariant if at == 0 { steps.is_empty() } else { has_reached(steps, design.clips, at - 1) }

    spec before = sewn_by(steps)
    for done, stitch in slots[at].stitches() {
      invariant sewn_by(steps) == before + slots[at].sewn()[..done]
      invariant is_sewable(steps, design.max_length)
      invariant stops_between_threads(steps) and has_no_idle_moves(steps)
      invariant if done > 0 {
        has_reached(steps, design.clips, at)
      } else if at > 0 {
        has_reached(steps, design.clips, at - 1)
      } else {
        steps.is_empty()
      }

      add_stitch(edit steps, stitch, clip.thread, slots[at].is_trimmed())
    }
  }

  steps
}

// The thread of the clip at `at` is on the machine, after as many changes as lead up to it.
spec fn has_reached(steps: [Step], clips: [Clip], at: Int) -> Bool {
  0 <= at < clips.size
    and steps.last()?.thread == clips[at].thread
    and threads_put_on(steps)
      == 1 + range_list(1, at + 1).count(i => clips[i - 1].thread != clips[i].thread)
}

fn add_stitch(edit steps: List<Step>, stitch: Stitch, thread: Thread, is_trimmed: Bool) {
  claim sewn_by(steps) == sewn_by(old steps) + [(stitch, thread)]

  if steps.last()?.thread != thread {
    steps.push(Step { move: :new_thread, at: stitch.from, thread })
  } else if steps.last()?.at != stitch.from {
    steps.push(Step { move: if is_trimmed { :trim } else { :jump }, at: stitch.from, thread })
  }

  steps.push(Step { move: :stitch, at: stitch.to, thread })
}

// Each needle point, in millimeters to the right of the hoop's center and above it.
pub fn coordinates_csv(design: Design) -> Text {
  var out = csv.Writer.for_programs(',')
  out.write_row(["x_mm", "y_mm", "move", "thread"])
  for step in steps_of(design) {
    out.write_row([in_mm(step.at.x), in_mm(-step.at.y), step.move.name, step.thread.label])
  }

  out.take_text()
}
