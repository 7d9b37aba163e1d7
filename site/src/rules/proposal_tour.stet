// Orders each thread's clips, nearest first, to keep the jumps between them short. Regroup ends
// with this, since gathering clips makes new jumps, and Shorten jumps tries it as a fresh start.
import ./proposal { Job }
import ./stitch { Stitch }

// Only this many clips are tried as a thread's first, so that a large design stays quick.
const starts_tried = 8

// The same order, but for the clips within each stretch of one thread.
pub fn with_short_jumps(order: [Int], jobs: [Job]) -> List<Int> {
  order.chunks_by(at => jobs[at].thread).flat_map(block => shortest_tour(block, jobs))
}

fn shortest_tour(block: [Int], jobs: [Job]) -> List<Int> {
  starts = block.filter(at => not jobs[at].beneath.any(it => block.has(it)))
  var best = block.list()
  for start in starts.first_items(starts_tried) {
    tour = nearest_first(start, block, jobs)
    if jump_length(tour, jobs) < jump_length(best, jobs) { best = tour }
  }

  best
}

// Always goes on to the nearest clip that has nothing left to sew beneath it.
fn nearest_first(start: Int, block: [Int], jobs: [Job]) -> List<Int> {
  var is_waiting = List.filled(jobs.size, false), tour = List<Int>(), here = start
  for at in block { is_waiting[at] = true }
  loop {
    tour.push(here)
    is_waiting[here] = false
    ready = block.filter(at => is_waiting[at] and not jobs[at].beneath.any(it => is_waiting[it]))
    here = ready.min_by(at => gap(jobs[here], jobs[at])) else return tour
  }
}

fn jump_length(tour: [Int], jobs: [Job]) -> F64 {
  var length = 0.0
  for i in 1..tour.size { length += gap(jobs[tour[i - 1]], jobs[tour[i]]) }
  length
}

fn gap(before: Job, after: Job) -> F64 { Stitch { from: before.last, to: after.first }.length() }
