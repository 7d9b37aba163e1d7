// Proposes an order with fewer or shorter jumps, by reversing clips and by reordering them within
// each run of one thread.
import ./clip { Clip, thread_changes }
import ./design { Design }
import ./proposal { Job, Proposal, is_allowed, jobs_for, keeps_layers }
import ./proposal_tour { with_short_jumps }
import ./sewing { Sewing }
import ./shorten_picks { Pick, as_they_are }
import ./shorten_prices { Pricer, price_of }
import ./shorten_search { Run, least_gain }
import ./stitch { Point }

// It has the same clips, once each, and each place in the order has the thread that it had. A clip
// may be reversed, which keeps its needle points, unless it keeps its direction.
spec fn rearranges(proposal: Proposal, design: Design) -> Bool {
  is_permutation(proposal.order, range_list(0, design.clips.size))
    and proposal.design.has_settings_of(design)
    and proposal.design.clips.size == design.clips.size
    and every at, clip in proposal.design.clips {
      0 <= proposal.order[at] < design.clips.size
        and is_turned_from(clip, design.clips[proposal.order[at]])
        and clip.thread == design.clips[at].thread
    }
}

spec fn is_turned_from(clip: Clip, was: Clip) -> Bool {
  identical(clip, Clip { ..was, is_reversed: clip.is_reversed })
    and if was.keeps_direction { clip.is_reversed == was.is_reversed }
}

// It's none if nothing better was found.
pub fn shorten(design: Design) -> Proposal? {
  claim if result is some(proposal) { rearranges(proposal, design) }
  claim if result is some(proposal) { keeps_layers(design.clips, proposal.order) }
  claim if result is some(proposal) { is_better(Sewing.of(proposal.design), Sewing.of(design)) }

  // The harms: a customer changes thread more often, or the needle goes somewhere else.
  claim if result is some(proposal) {
    thread_changes(proposal.design.clips) == thread_changes(design.clips)
      and every at, clip in proposal.design.clips {
        every point: Point {
          clip.pierces(point) == design.clips[proposal.order[at]].pierces(point)
        }
      }
  }

  (jobs, sewing) = (jobs_for(design), Sewing.of(design))
  picks = best_picks(design, sewing, jobs)
  proposal = arranged(design, picks, jobs)
  if is_better(Sewing.of(proposal.design), sewing) { proposal } else { none }
}

fn is_better(new: Sewing, before: Sewing) -> Bool {
  (chores, chores_before) = (new.loose_jumps() + new.trims(), before.loose_jumps() + before.trims())
  chores < chores_before
    or (chores == chores_before and new.jump_length() < before.jump_length() - least_gain)
}

fn arranged(design: Design, picks: [Pick], jobs: [Job]) -> Proposal {
  proved require jobs.size == design.clips.size
  claim rearranges(result, design) and is_allowed(result.order, jobs)

  order = picks.map(pick => pick.at)
  if not is_allowed(order, jobs) { panic("the search found an order that isn't allowed") }
  var changed = design.in_order(order)
  for at, pick in picks {
    invariant every i, clip in changed.clips {
      is_turned_from(clip, design.clips[order[i]])
        and if i < at { clip.thread == design.clips[i].thread }
    }

    clip = design.clips[pick.at]
    if clip.thread != design.clips[at].thread or (pick.is_turned and clip.keeps_direction) {
      panic("the search moved or reversed a clip that it may not")
    }

    if pick.is_turned { changed.reverse(at) }
  }

  Proposal { design: changed, order }
}

// The positions `first..end` of a run of one thread.
fn runs_of(design: Design) -> List<(Int, Int)> {
  var runs = List<(Int, Int)>(), first = 0
  for run in design.clips.chunks_by(clip => clip.thread) {
    runs.push((first, first + run.size))
    first += run.size
  }

  runs
}

// Prices can mislead, since moving a clip may bare a jump that it hid. So each plan is sewn, and
// each run takes whichever does best there. What's done in one run can't bare a jump in another.
fn best_picks(design: Design, sewing: Sewing, jobs: [Job]) -> List<Pick> {
  proved require jobs.size == design.clips.size

  var best = as_they_are(design.clips.size)
  var prices = sewing.slots.map(price_of)
  for plan in plans_for(design, sewing, jobs) {
    if plan == best { continue }
    tried = Sewing.of(arranged(design, plan, jobs).design).slots.map(price_of)
    for (first, end) in runs_of(design) {
      if tried[first..end].sum() >= prices[first..end].sum() - least_gain { continue }
      for at in first..end { (best[at], prices[at]) = (plan[at], tried[at]) }
    }
  }

  best
}

// One plan only reverses clips. The other polishes the present order and a fresh one, and takes
// the cheaper.
fn plans_for(design: Design, sewing: Sewing, jobs: [Job]) -> [List<Pick>; 2] {
  pricer = Pricer(design)
  fresh = with_short_jumps(List.filled_by(jobs.size, at => at), jobs)
  var turned = List<Pick>(), reordered = List<Pick>()
  for (first, end) in runs_of(design) {
    other = fresh[first..end].map(at => Pick { at: at - first })
    run = Run {
      prices: pricer.prices(first, sewing.slots[first..end], other),
      overlaps: overlaps_among(jobs, first, end),
      keeps_direction: design.clips[first..end].map(clip => clip.keeps_direction),
    }

    present = as_they_are(end - first)
    (kept, afresh) = (run.polished(present), run.polished(other))
    turned.append(placed_from(first, run.turned(present)))
    reordered.append(placed_from(first, run.cheaper(kept, afresh)))
  }

  [turned, reordered]
}

// A run's tour, with its positions counted from the design's first clip.
fn placed_from(first: Int, tour: [Pick]) -> List<Pick> {
  tour.map(pick => Pick { ..pick, at: first + pick.at })
}

fn overlaps_among(jobs: [Job], first: Int, end: Int) -> List<List<Bool>> {
  var overlaps = List.filled(end - first, List.filled(end - first, false))
  for upper in first..end {
    for lower in jobs[upper].beneath.filter(it => it >= first) {
      overlaps[upper - first][lower - first] = true
      overlaps[lower - first][upper - first] = true
    }
  }

  overlaps
}
