// Proposes an order with fewer thread changes, in which the same shapes lie on top.
import ./clip { Clip, thread_changes }
import ./design { Design }
import ./footprint { Footprint, footprint_of }
import ./overlap { any_touch, are_close, close_stitches_touch, touch }
import ./search { Job, fewest_changes }
import ./tour { with_short_jumps }

// `order` gives the position that each of the design's clips used to have.
pub data Proposal { design: Design, order: List<Int> }

// No two clips whose shapes overlap have changed places.
pub spec fn keeps_layers(clips: [Clip], order: [Int]) -> Bool {
  every later in 0..order.size {
    every earlier in 0..later {
      if 0 <= order[later] < order[earlier] < clips.size {
        not any_touch(
          footprint_of(clips[order[later]].shape, clips),
          footprint_of(clips[order[earlier]].shape, clips),
        )
      }
    }
  }
}

// It's none if no order with fewer changes was found.
pub fn regroup(design: Design) -> Proposal? {
  // The proposal has the very same clips, once each.
  claim if result is some(proposal) {
    is_permutation(proposal.order, range_list(0, design.clips.size))
      and identical(proposal.design.clips, proposal.order.map(at => design.clips[at]))
      and proposal.design.has_settings_of(design)
  }

  claim if result is some(proposal) { keeps_layers(design.clips, proposal.order) }
  claim if result is some(proposal) {
    thread_changes(proposal.design.clips) < thread_changes(design.clips)
  }

  jobs = jobs_for(design)
  order = with_short_jumps(fewest_changes(jobs), jobs)
  if not is_allowed(order, jobs) { panic("the search found an order that isn't allowed") }
  regrouped = design.in_order(order)
  if thread_changes(regrouped.clips) >= thread_changes(design.clips) { return none }
  Proposal { design: regrouped, order }
}

pub fn jobs_for(design: Design) -> List<Job> {
  spec clips = design.clips
  claim result.size == clips.size
  claim every upper in 0..clips.size {
    every lower in 0..upper {
      result[upper].beneath.has(lower) == any_touch(
        footprint_of(clips[lower].shape, clips),
        footprint_of(clips[upper].shape, clips),
      )
    }
  }

  (shapes, places) = design.shapes()
  overlaps = Overlaps.among(shapes.map(shape => Footprint.of(shape, design.clips)))
  List.filled_by(places.size, at => Job {
    thread: design.clips[at].thread,
    first: design.clips[at].first_point(),
    last: design.clips[at].last_point(),
    beneath: List.filled_by(at, it => it).filter(it => overlaps.has(places[it], places[at])),
  })
}

// For each shape, whether it overlaps each of those before it.
data Overlaps { rows: List<List<Bool>> }

fn Overlaps.among(shapes: [Footprint]) -> Overlaps {
  claim result.rows.size == shapes.size
  claim every a in 0..shapes.size {
    every b in 0..shapes.size {
      result.has(a, b) == any_touch(shapes[a].stitches, shapes[b].stitches)
    }
  }

  prove every shape in shapes { touch(shape.stitches[0], shape.stitches[0]) }
  Overlaps {
    rows: List.filled_by(shapes.size, at => shapes[..at].map(it => it.overlaps(shapes[at]))),
  }
}

fn Overlaps.has(self, a: Int, b: Int) -> Bool { a == b or @rows[max(a, b)][min(a, b)] }

// Whether the order has each job once, and none before a job that's beneath it.
pub fn is_allowed(order: [Int], jobs: [Job]) -> Bool {
  claim if result { is_permutation(order, range_list(0, jobs.size)) }
  claim if result {
    every at in order { 0 <= at < jobs.size }
  }

  claim if result {
    every later in 0..order.size {
      every earlier in 0..later { not jobs[order[earlier]].beneath.has(order[later]) }
    }
  }

  order.sorted() == List.filled_by(jobs.size, at => at)
    and order.size.all_below(
      later => later.all_below(earlier => not jobs[order[earlier]].beneath.has(order[later]))
    )
}

// The harm that must never happen is a changed picture. Wherever the threads of two shapes come
// within a thread's width of each other, the one that was sewn later is still sewn later.
pub proof fn the_same_thread_lies_on_top(
  design: Design,
  proposal: Proposal,
  earlier: Int,
  later: Int,
  i: Int,
  j: Int,
  whole: Int,
) {
  require regroup(design) == proposal and 0 <= earlier < later < proposal.order.size
  claim every over in footprint_of(proposal.design.clips[later].shape, design.clips) {
    every under in footprint_of(proposal.design.clips[earlier].shape, design.clips) {
      if are_close(over, under, i, j, whole) { proposal.order[earlier] < proposal.order[later] }
    }
  }

  prove every over in footprint_of(proposal.design.clips[later].shape, design.clips) {
    every under in footprint_of(proposal.design.clips[earlier].shape, design.clips) {
      if are_close(over, under, i, j, whole) { touch(over, under) }
    }
  } by {
    close_stitches_touch(over, under, i, j, whole)
  }
}
