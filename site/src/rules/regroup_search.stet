// Regroup's search for an order with few thread changes. Nothing here is proved, and regroup.stet
// checks whatever it finds.
//
// Once a thread is on the machine, it never hurts to sew every clip that's ready for it. So the
// only choice is which thread goes on next, and this tries the choices a thread at a time.
import ./proposal { Job }
import ./thread { Thread }

// Only so many plans are carried on from each round, so a tangled design may miss its best order.
// A large design gets fewer, since the search runs after every edit.
fn plans_kept(clips: Int) -> Int { (4000 / clips).clamp(8, 64) }

data Plan { order: List<Int>, is_sewn: List<Bool> }

pub fn fewest_changes(jobs: [Job]) -> List<Int> {
  var plans: List<Plan> = [Plan { order: [], is_sewn: List.filled(jobs.size, false) }]
  while plans[0].order.size < jobs.size {
    plans = next_round(plans, jobs)
    plans.sort_by(plan => (plan.threads_left(jobs).size, -plan.order.size))
    plans.truncate(plans_kept(jobs.size))
  }

  plans[0].order
}

// Each plan with one more thread. Of those that have sewn the same clips, only the first is kept.
fn next_round(plans: [Plan], jobs: [Job]) -> List<Plan> {
  var next = List<Plan>(), seen = Set<List<Bool>>()
  for plan in plans {
    for thread in plan.threads_left(jobs) {
      longer = plan.continued_with(thread, jobs)
      if longer.order.size == plan.order.size or seen.has(longer.is_sewn) { continue }
      seen.add(longer.is_sewn)
      next.push(longer)
    }
  }

  next
}

fn Plan.threads_left(self, jobs: [Job]) -> List<Thread> {
  var threads = List<Thread>()
  for at, job in jobs {
    if not @is_sewn[at] { threads.push_unique(job.thread) }
  }

  threads
}

// One pass is enough, since a clip only waits for earlier ones.
fn Plan.continued_with(self, thread: Thread, jobs: [Job]) -> Plan {
  var plan = self
  for at, job in jobs {
    if job.thread == thread and not plan.is_sewn[at] and job.beneath.all(it => plan.is_sewn[it]) {
      plan.is_sewn[at] = true
      plan.order.push(at)
    }
  }

  plan
}
