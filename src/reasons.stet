// Why a job has to wait.
import ./plan { Plan }

// Each number is how many machines do meet that need, which is fewer than the job asked for.
pub type Reason =
  | reserved            // It has the reserved start.
  | too_large(Size)     // It wouldn't fit even on an empty cluster.
  | lacks_cores(Size)   // Too few machines have its cores free.
  | lacks_memory(Size)  // Enough have the cores, but too few of those have the memory.
  | would_delay(Size)   // It fits now, but would still be in the way at the reserved start.

// Returns none for a job that the plan starts, or has room to start.
pub fn why_waiting(plan: Plan, job: Size) -> Reason? {
  require job < plan.queue.waiting.size

  // **Rule 5.** Every job that has to wait gets a reason, and the reason is true.
  claim (result is none) == (plan.starts.any(start => start.job == job) or plan.can_start(job))
  claim if result is some(reason) { is_true(reason, plan, job) }

  if plan.reservation?.job == job { return :reserved }
  if not plan.is_undecided(job) { return none }

  waiting = plan.queue.waiting[job]
  need = waiting.need
  with_room = plan.rooms.count(room => room.fits(need, plan.outlasts_gap(waiting)))
  if with_room >= waiting.machine_count { return none }

  large_enough = plan.queue.machines.count(machine => machine.capacity.covers(need))
  if large_enough < waiting.machine_count { return :too_large(large_enough) }

  with_cores = plan.rooms.count(room => room.now.cores >= need.cores)
  if with_cores < waiting.machine_count { return :lacks_cores(with_cores) }

  with_both = plan.rooms.count(room => room.now.covers(need))
  if with_both < waiting.machine_count { return :lacks_memory(with_both) }

  :would_delay(with_room)
}

spec fn is_true(reason: Reason, plan: Plan, job: Size) -> Bool {
  waiting = plan.queue.waiting.get(job) else return false
  wanted = waiting.machine_count
  cores = waiting.need.cores
  memory = waiting.need.memory
  with_cores = plan.rooms.count(room => room.now.cores >= cores)
  with_both = plan.rooms.count(room => room.now.cores >= cores and room.now.memory >= memory)

  match reason {
    :reserved => plan.reservation is some(reserved) and reserved.job == job
    :too_large(count) => count < wanted
      and count == plan.queue.machines.count(machine => {
        machine.capacity.cores >= cores and machine.capacity.memory >= memory
      })
    :lacks_cores(count) => count == with_cores < wanted
    :lacks_memory(count) => count == with_both < wanted <= with_cores
    :would_delay(count) => count < wanted <= with_both
      and plan.reservation is some(reserved)
      and waiting.time_limit > reserved.at
      and count == plan.rooms.count(room => {
        min(room.now.cores, room.later.cores) >= cores
          and min(room.now.memory, room.later.memory) >= memory
      })
  }
}
