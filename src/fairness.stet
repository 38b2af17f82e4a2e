// Checks that the old scheduler was fair to the oldest job. A Plan only checks that things fit.
import ./placements { counted_once }
import ./plan { Plan, never_overbooked }
import ./promises { Resource, is_complete, share, started_load, unused }
import ./queue { Queue, Reservation, Start }

part proofs/dates

// `gap` has the reservation and the jobs that start in turn, and no fillers.
pub spec fn is_fair(gap: Plan) -> Bool { is_in_turn(gap) and is_earliest(gap) }

// Enough machines are large enough for the job.
pub spec fn could_ever_run(queue: Queue, job: Size) -> Bool {
  waiting = queue.waiting.get(job) else return false
  waiting.machine_count <= queue.machines.count(machine => {
    machine.capacity.cores >= waiting.need.cores and machine.capacity.memory >= waiting.need.memory
  })
}

// Every job ahead of the reserved one starts, unless it never could, and no job behind it does.
spec fn is_in_turn(gap: Plan) -> Bool {
  turn = gap.reservation?.job else gap.queue.waiting.size
  gap.starts.all(start => start.job < turn) and every job in 0..turn {
    if could_ever_run(gap.queue, job) { gap.starts.any(start => start.job == job) }
  }
}

// At no minute before the reserved one, even now, do enough machines have room for that job.
spec fn is_earliest(gap: Plan) -> Bool {
  reserved = gap.reservation else return true
  every minute in 0..reserved.at {
    machines_ready(gap, reserved.job, minute) < gap.queue.waiting[reserved.job].machine_count
  }
}

spec fn machines_ready(gap: Plan, job: Size, minute: Int) -> Int {
  ready_beside(gap.queue, gap.starts, job, minute)
}

// How many machines have room for the job at this minute, beside the running jobs and these starts.
pub spec fn ready_beside(queue: Queue, starts: [Start], job: Size, minute: Int) -> Int {
  waiting = queue.waiting.get(job) else return 0
  range_list(0, queue.machines.size).count(machine => {
    unused(queue, starts, none, machine, :cores, minute) >= waiting.need.cores
      and unused(queue, starts, none, machine, :memory, minute) >= waiting.need.memory
  })
}

pub fn fits_when_empty(queue: Queue, job: Size) -> Bool {
  require job < queue.waiting.size
  claim result == could_ever_run(queue, job)

  waiting = queue.waiting[job]
  queue.machines.count(machine => machine.capacity.covers(waiting.need)) >= waiting.machine_count
}

pub fn keeps_turns(gap: Plan) -> Bool {
  claim result == is_in_turn(gap)

  queue = gap.queue
  turn = gap.reservation?.job else queue.waiting.size
  for job in 0..turn {
    if gap.is_undecided(job) and fits_when_empty(queue, job) { return false }
  }

  gap.starts.all(start => start.job < turn)
}

pub fn reserves_earliest(gap: Plan) -> Bool {
  claim result == is_earliest(gap)

  reserved = gap.reservation else return true
  job = gap.queue.waiting[reserved.job]

  // Until then machines only empty, so a job that doesn't fit a minute sooner never did.
  ready = gap.free_at(reserved.at - 1).count(free => free.covers(job.need))
  prove ready == machines_ready(gap, reserved.job, reserved.at - 1)
  prove every minute in 0..reserved.at { machines_ready(gap, reserved.job, minute) <= ready } by {
    more_become_ready(gap, reserved.job, minute, reserved.at - 1)
  }

  ready < job.machine_count
}

proof fn more_become_ready(gap: Plan, job: Size, earlier: Int, later: Int) {
  require 0 <= earlier <= later
  claim machines_ready(gap, job, earlier) <= machines_ready(gap, job, later)

  prove every machine in 0..gap.queue.machines.size {
    every resource: Resource {
      unused(gap.queue, gap.starts, none, machine, resource, earlier)
        <= unused(gap.queue, gap.starts, none, machine, resource, later)
    }
  }
}
