// Proposes an order with fewer thread changes, in which the same shapes lie on top.
import ./clip { Clip, thread_changes }
import ./design { Design }
import ./overlap { any_touch, are_close, close_stitches_touch, touch }
import ./search { Job, fewest_changes }
import ./tour { with_short_jumps }

// `order` gives the position that each of the design's clips used to have.
pub data Proposal { design: Design, order: List<Int> }

// No two clips whose shapes overlap have changed places.
spec fn keeps_layers(clips: [Clip], order: [Int]) -> Bool {
  every later in 0..order.size {
    every earlier in 0..later {
      if 0 <= order[later] < order[earlier] < clips.size {
        not any_touch(clips[order[later]].shape.stitches, clips[order[earlier]].shape.stitches)
      }
    }
  }
}

// It's none if no order with fewer changes was found.
pub fn regroup(design: Design) -> Proposal? {
  // The proposal has the very same clips, once each.
  claim if result is some(proposal) {
    is_permutation(proposal.order, range_list(0, design.clips.size))
      and identical(proposal.design.clips, proposal.order.map(at => design.clips[at]))
      and proposal.design.has_settings_of(design)
  }

  claim if result is some(proposal) { keeps_layers(design.clips, proposal.order) }
  claim if result is some(proposal) {
    thread_changes(proposal.design.clips) < thread_changes(design.clips)
  }

  jobs = jobs_for(design.clips)
  order = with_short_jumps(fewest_changes(jobs), jobs)
  if not is_allowed(order, jobs) { panic("the search found an order that isn't allowed") }
  regrouped = design.in_order(order)
  if thread_changes(regrouped.clips) >= thread_changes(design.clips) { return none }
  Proposal { design: regrouped, order }
}

fn jobs_for(clips: [Clip]) -> List<Job> {
  claim result.size == clips.size
  claim every upper in 0..clips.size {
    every lower in 0..upper {
      result[upper].beneath.has(lower)
        == any_touch(clips[lower].shape.stitches, clips[upper].shape.stitches)
    }
  }

  List.filled_by(clips.size, at => Job {
    thread: clips[at].thread,
    first: clips[at].first_point(),
    last: clips[at].last_point(),
    beneath: beneath(clips, at),
  })
}

// The positions of the earlier clips that this one lies over.
fn beneath(clips: [Clip], upper: Int) -> List<Int> {
  require 0 <= upper < clips.size
  claim every lower in 0..upper {
    result.has(lower) == any_touch(clips[lower].shape.stitches, clips[upper].shape.stitches)
  }

  List.filled_by(upper, at => at).filter(lower => clips[lower].overlaps(clips[upper]))
}

// Whether the order has each job once, and none before a job that's beneath it.
fn is_allowed(order: [Int], jobs: [Job]) -> Bool {
  claim if result { is_permutation(order, range_list(0, jobs.size)) }
  claim if result {
    every at in order { 0 <= at < jobs.size }
  }

  claim if result {
    every later in 0..order.size {
      every earlier in 0..later { not jobs[order[earlier]].beneath.has(order[later]) }
    }
  }

  order.sorted() == List.filled_by(jobs.size, at => at)
    and order.size.all_below(
      later => later.all_below(earlier => not jobs[order[earlier]].beneath.has(order[later]))
    )
}

// The harm that must never happen is a changed picture. Wherever the threads of two shapes come
// within a thread's width of each other, the one that was sewn later is still sewn later.
pub proof fn the_same_thread_lies_on_top(
  design: Design,
  proposal: Proposal,
  earlier: Int,
  later: Int,
  i: Int,
  j: Int,
  whole: Int,
) {
  require regroup(design) == proposal and 0 <= earlier < later < proposal.order.size
  claim every over in proposal.design.clips[later].shape.stitches {
    every under in proposal.design.clips[earlier].shape.stitches {
      if are_close(over, under, i, j, whole) { proposal.order[earlier] < proposal.order[later] }
    }
  }

  prove every over in proposal.design.clips[later].shape.stitches {
    every under in proposal.design.clips[earlier].shape.stitches {
      if are_close(over, under, i, j, whole) { touch(over, under) }
    }
  } by {
    close_stitches_touch(over, under, i, j, whole)
  }
}
