// A slow, plain model of a cluster, which adds up what each machine holds minute by minute. It
// calls none of the program's code.
import ./queue { Queue, Reservation, Start, WaitingJob }

// Every job in a random queue has ended by this minute.
pub const horizon = 12

data Hold { machines: List<Size>, cores: Int, memory: Int, from: Int, until: Int }

pub type Model { queue: Queue, holds: List<Hold> }

pub fn Model.new(queue: Queue, starts: [Start] = [], reservation: Reservation? = none) -> Model {
  var model = Model {
    queue,
    holds: queue.running.map(job => Hold {
      machines: job.machines,
      cores: job.need.cores,
      memory: job.need.memory,
      from: 0,
      until: job.minutes_left,
    }),
  }

  for start in starts { model.add(queue.waiting[start.job], start.machines) }
  if reservation is some(held) { model.add(queue.waiting[held.job], held.machines, held.at) }
  model
}

pub fn Model.add(edit self, job: WaitingJob, machines: [Size], from: Int = 0) {
  until = from + job.time_limit
  @holds.push(Hold { machines, cores: job.need.cores, memory: job.need.memory, from, until })
}

// Returns the cores and the memory that nothing holds.
fn Model.unused(self, machine: Size, minute: Int) -> (Int, Int) {
  var cores: Int = @queue.machines[machine].capacity.cores
  var memory: Int = @queue.machines[machine].capacity.memory
  for hold in @holds {
    if hold.machines.has(machine) and hold.from <= minute < hold.until {
      cores -= hold.cores
      memory -= hold.memory
    }
  }

  (cores, memory)
}

fn Model.has_room(self, machine: Size, job: WaitingJob, from: Int) -> Bool {
  for minute in from..from + job.time_limit {
    (cores, memory) = @unused(machine, minute)
    if cores < job.need.cores or memory < job.need.memory { return false }
  }

  true
}

// Returns every machine that could run the job from this minute to its time limit.
pub fn Model.machines_for(self, job: WaitingJob, from: Int = 0) -> List<Size> {
  var machines = List<Size>()
  for machine in 0..@queue.machines.size {
    if @has_room(machine, job, from) { machines.push(machine) }
  }

  machines
}

// Returns the first machines with room for the job, if there are enough.
pub fn Model.first_fit(self, job: WaitingJob, from: Int = 0) -> List<Size>? {
  machines = @machines_for(job, from)
  if machines.size < job.machine_count { none } else { copy machines[..job.machine_count] }
}

pub fn Model.is_overbooked(self) -> Bool {
  for machine in 0..@queue.machines.size {
    for minute in 0..horizon {
      (cores, memory) = @unused(machine, minute)
      if cores < 0 or memory < 0 { return true }
    }
  }

  false
}

pub fn Model.idle_cores(self) -> Int {
  var idle = 0
  for machine in 0..@queue.machines.size { idle += @unused(machine, 0).0 }
  idle
}

// Tries every job on every subset of the machines that have room for it.
pub fn Model.fewest_idle(self, jobs: [WaitingJob]) -> Int {
  job = jobs.first() else return @idle_cores()
  without = @fewest_idle(jobs[1..])
  min(without, @fewest_idle_with(job, jobs[1..]) else without)
}

// The same, for the sets that have this job. It's none if the job doesn't fit.
pub fn Model.fewest_idle_with(self, job: WaitingJob, others: [WaitingJob]) -> Int? {
  var idle = List<Int>()
  open = @machines_for(job)
  for subset in 1..1 << open.size {
    var machines = List<Size>()
    for bit, machine in open {
      if ((subset >> bit) & 1) == 1 { machines.push(machine) }
    }

    if machines.size != job.machine_count { continue }
    var next = copy self
    next.add(job, machines)
    idle.push(next.fewest_idle(others))
  }

  idle.min()
}
