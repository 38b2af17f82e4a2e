// What a schedule promises of each machine at each minute, in the terms that the claims use. None
// of this is built into the program.
import ./queue { Amount, Queue, Reservation, RunningJob, Start }

pub type Resource = cores | memory

pub spec fn share(amount: Amount, resource: Resource) -> Int {
  claim result >= 0

  match resource {
    :cores => amount.cores
    :memory => amount.memory
  }
}

pub spec fn are_distinct(machines: [Size]) -> Bool {
  every i in 0..machines.size {
    every j in 0..i { machines[i] != machines[j] }
  }
}

// The job exists, and has as many different machines as it asked for.
pub spec fn is_complete(queue: Queue, job: Size, machines: [Size]) -> Bool {
  job < queue.waiting.size
    and machines.size == queue.waiting[job].machine_count
    and are_distinct(machines)
    and every machine in machines { machine < queue.machines.size }
}

pub spec fn running_load(
  jobs: [RunningJob],
  machine: Size,
  resource: Resource,
  minute: Int,
) -> Int {
  jobs.sum(job => if job.machines.has(machine) and minute < job.minutes_left {
    share(job.need, resource)
  } else {
    0
  })
}

// What a waiting job may hold on each of its machines, this many minutes after it starts.
pub spec fn held_by(queue: Queue, job: Size, resource: Resource, minutes: Int) -> Int {
  waiting = queue.waiting.get(job) else return 0
  if 0 <= minutes < waiting.time_limit { share(waiting.need, resource) } else { 0 }
}

pub spec fn started_load(
  queue: Queue,
  starts: [Start],
  machine: Size,
  resource: Resource,
  minute: Int,
) -> Int {
  starts.sum(start => if start.machines.has(machine) {
    held_by(queue, start.job, resource, minute)
  } else {
    0
  })
}

pub spec fn reserved_load(
  queue: Queue,
  reservation: Reservation?,
  machine: Size,
  resource: Resource,
  minute: Int,
) -> Int {
  reserved = reservation else return 0
  if reserved.machines.has(machine) {
    held_by(queue, reserved.job, resource, minute - reserved.at)
  } else {
    0
  }
}

// What the machine has, less all that's promised at this minute. It's negative if it's overbooked.
pub spec fn unused(
  queue: Queue,
  starts: [Start],
  reservation: Reservation?,
  machine: Size,
  resource: Resource,
  minute: Int,
) -> Int {
  has = queue.machines.get(machine) else return 0
  share(has.capacity, resource)
    - running_load(queue.running, machine, resource, minute)
    - started_load(queue, starts, machine, resource, minute)
    - reserved_load(queue, reservation, machine, resource, minute)
}

// Jobs that run now, or start now, only end as time passes.
pub proof fn load_only_falls(
  queue: Queue,
  starts: [Start],
  machine: Size,
  resource: Resource,
  earlier: Int,
  later: Int,
) {
  require 0 <= earlier <= later
  claim running_load(queue.running, machine, resource, later)
    <= running_load(queue.running, machine, resource, earlier)
  claim started_load(queue, starts, machine, resource, later)
    <= started_load(queue, starts, machine, resource, earlier)
}
