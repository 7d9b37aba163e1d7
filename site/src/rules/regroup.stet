// Proposes an order with fewer thread changes, in which the same shapes lie on top.
import ./clip { thread_changes }
import ./design { Design }
import ./footprint { footprint_of }
import ./overlap { are_close, close_stitches_touch, touch }
import ./proposal { Proposal, is_allowed, jobs_for, keeps_layers }
import ./proposal_tour { with_short_jumps }
import ./regroup_search { fewest_changes }

// It's none if no order with fewer changes was found.
pub fn regroup(design: Design) -> Proposal? {
  // The proposal has the very same clips, once each.
  claim if result is some(proposal) {
    is_permutation(proposal.order, range_list(0, design.clips.size))
      and identical(proposal.design.clips, proposal.order.map(at => design.clips[at]))
      and proposal.design.has_settings_of(design)
  }

  claim if result is some(proposal) { keeps_layers(design.clips, proposal.order) }
  claim if result is some(proposal) {
    thread_changes(proposal.design.clips) < thread_changes(design.clips)
  }

  jobs = jobs_for(design)
  order = with_short_jumps(fewest_changes(jobs), jobs)
  if not is_allowed(order, jobs) { panic("the search found an order that isn't allowed") }
  regrouped = design.in_order(order)
  if thread_changes(regrouped.clips) >= thread_changes(design.clips) { return none }
  Proposal { design: regrouped, order }
}

// The harm that must never happen is a changed picture. Wherever the threads of two shapes come
// within a thread's width of each other, the one that was sewn later is still sewn later.
pub proof fn the_same_thread_lies_on_top(
  design: Design,
  proposal: Proposal,
  earlier: Int,
  later: Int,
  i: Int,
  j: Int,
  whole: Int,
) {
  require regroup(design) == proposal and 0 <= earlier < later < proposal.order.size
  claim every over in footprint_of(proposal.design.clips[later].shape, design.clips) {
    every under in footprint_of(proposal.design.clips[earlier].shape, design.clips) {
      if are_close(over, under, i, j, whole) { proposal.order[earlier] < proposal.order[later] }
    }
  }

  prove every over in footprint_of(proposal.design.clips[later].shape, design.clips) {
    every under in footprint_of(proposal.design.clips[earlier].shape, design.clips) {
      if are_close(over, under, i, j, whole) { touch(over, under) }
    }
  } by {
    close_stitches_touch(over, under, i, j, whole)
  }
}
