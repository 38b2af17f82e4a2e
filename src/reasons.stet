// Why a job has to wait.
import ./comparison { Comparison, oldest_is_served }
import ./fairness { could_ever_run }
import ./plan { Plan }

// Each number is how many machines do meet that need, which is fewer than the job asked for.
pub type Reason =
  | reserved            // It has the reserved start.
  | too_large(Size)     // It wouldn't fit even on an empty cluster.
  | lacks_cores(Size)   // Too few machines have its cores free.
  | lacks_memory(Size)  // Enough have the cores, but too few of those have the memory.
  | would_delay(Size)   // It fits now, but would still be in the way at the reserved start.

pub data Wait {
  reason: Reason,
  is_passed_over: Bool,  // It would have fitted the gap alone, but other fillers got the room.
}

// All that the report says of why a job waits after the new choice. It's none if the job starts.
pub fn wait_of(comparison: Comparison, job: Size) -> Wait? {
  require job < comparison.chosen.queue.waiting.size
  spec gap = comparison.gap
  spec chosen = comparison.chosen

  // **Rule 4.** Every job that has to wait gets a reason, and the reason is true.
  claim (result is none) == chosen.starts.any(start => start.job == job)
  claim if result is some(wait) { is_true(wait.reason, chosen, job) }

  // A job that's told it's first in line has nobody ahead of it who could ever run.
  claim if result is some(wait) and wait.reason is :reserved {
    every older in 0..job {
      if could_ever_run(chosen.queue, older) { chosen.starts.any(start => start.job == older) }
    }
  }

  // Other fillers are blamed exactly when the job fitted without them, and one of them really is on
  // a machine that had room for it.
  claim if result is some(wait) {
    wait.is_passed_over
      == (wait.reason is not :reserved
        and machines_with_room(gap, job) >= gap.queue.waiting[job].machine_count)
  }

  claim if result is some(wait) and wait.is_passed_over {
    any filler in chosen.starts[gap.starts.size..] {
      filler.job != job and any machine in filler.machines { had_room(gap, machine, job) }
    }
  }

  reason = try why_waiting(comparison.chosen, job)
  prove every older in 0..job {
    if reason is :reserved and could_ever_run(chosen.queue, older) {
      chosen.starts.any(start => start.job == older)
    }
  } by {
    oldest_is_served(comparison, chosen, older)
  }

  proof counts_agree(gap, job)
  proof counts_agree(chosen, job)
  proof only_fillers_take_room(gap, chosen, job)
  Wait { reason, is_passed_over: comparison.gap.can_start(job) }
}

// Returns none for a job that the plan starts, or has room to start.
fn why_waiting(plan: Plan, job: Size) -> Reason? {
  require job < plan.queue.waiting.size

  claim (result is none) == (plan.starts.any(start => start.job == job) or plan.can_start(job))
  claim if result is some(reason) { is_true(reason, plan, job) }

  if plan.reservation?.job == job { return :reserved }
  if not plan.is_undecided(job) { return none }

  waiting = plan.queue.waiting[job]
  need = waiting.need
  with_room = plan.rooms.count(room => room.fits(need, plan.outlasts_gap(waiting)))
  if with_room >= waiting.machine_count { return none }

  large_enough = plan.queue.machines.count(machine => machine.capacity.covers(need))
  if large_enough < waiting.machine_count { return :too_large(large_enough) }

  with_cores = plan.rooms.count(room => room.now.cores >= need.cores)
  if with_cores < waiting.machine_count { return :lacks_cores(with_cores) }

  with_both = plan.rooms.count(room => room.now.covers(need))
  if with_both < waiting.machine_count { return :lacks_memory(with_both) }

  :would_delay(with_room)
}

spec fn is_true(reason: Reason, plan: Plan, job: Size) -> Bool {
  waiting = plan.queue.waiting.get(job) else return false
  wanted = waiting.machine_count
  cores = waiting.need.cores
  memory = waiting.need.memory
  with_cores = plan.rooms.count(room => room.now.cores >= cores)
  with_both = plan.rooms.count(room => room.now.cores >= cores and room.now.memory >= memory)

  match reason {
    :reserved => plan.reservation is some(reserved) and reserved.job == job
    :too_large(count) => count < wanted
      and count == plan.queue.machines.count(machine => {
        machine.capacity.cores >= cores and machine.capacity.memory >= memory
      })
    :lacks_cores(count) => count == with_cores < wanted
    :lacks_memory(count) => count == with_both < wanted <= with_cores
    :would_delay(count) => count < wanted <= with_both
      and plan.reservation is some(reserved)
      and waiting.time_limit > reserved.at
      and count == plan.rooms.count(room => {
        min(room.now.cores, room.later.cores) >= cores
          and min(room.now.memory, room.later.memory) >= memory
      })
  }
}

// The job could run on this machine from now until its time limit, without delaying the reserved
// job.
spec fn had_room(gap: Plan, machine: Size, job: Size) -> Bool {
  room = gap.rooms.get(machine) else return false
  waiting = gap.queue.waiting.get(job) else return false
  is_long = gap.reservation is some(reserved) and waiting.time_limit > reserved.at
  room.now.cores >= waiting.need.cores
    and room.now.memory >= waiting.need.memory
    and (not is_long
      or (room.later.cores >= waiting.need.cores and room.later.memory >= waiting.need.memory))
}

spec fn machines_with_room(gap: Plan, job: Size) -> Int {
  range_list(0, gap.rooms.size).count(machine => had_room(gap, machine, job))
}

proof fn counts_agree(plan: Plan, job: Size) {
  require job < plan.queue.waiting.size

  spec waiting = plan.queue.waiting[job]
  claim machines_with_room(plan, job)
    == plan.rooms.count(room => room.fits(waiting.need, plan.outlasts_gap(waiting)))
}

proof fn only_fillers_take_room(gap: Plan, chosen: Plan, job: Size) {
  require chosen.builds_on(gap), job < gap.queue.waiting.size
  claim if machines_with_room(chosen, job) < machines_with_room(gap, job) {
    any filler in chosen.starts[gap.starts.size..] {
      any machine in filler.machines { had_room(gap, machine, job) }
    }
  }

  fillers = chosen.starts[gap.starts.size..]
  prove chosen.starts == gap.starts + fillers
  prove every machine in 0..gap.rooms.size {
    if not fillers.any(filler => filler.machines.has(machine)) {
      chosen.rooms[machine] == gap.rooms[machine]
    }
  }
}
