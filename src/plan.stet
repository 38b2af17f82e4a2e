// The jobs that start now, and the room that they leave. Every choice, from C or from the search,
// becomes a Plan one start at a time, and a start that would break a rule is refused.
import ./positions { positions }
import ./promises {
  Resource, are_distinct, is_complete, load_only_falls, running_load, share, unused,
}
import ./queue { Amount, Queue, Reservation, RunningJob, Start, WaitingJob }

// What one machine has unused: now, and just after the reserved job has started. At any other
// minute jobs only end, so these are the only two moments at which it could become overbooked.
pub data Room { now: Amount, later: Amount }

pub fn Room.fits(self, need: Amount, outlasts_gap: Bool) -> Bool {
  @now.covers(need) and (not outlasts_gap or @later.covers(need))
}

pub fn Room.minus(self, need: Amount, outlasts_gap: Bool) -> Room {
  require @fits(need, outlasts_gap)

  Room { now: @now.minus(need), later: if outlasts_gap { @later.minus(need) } else { @later } }
}

pub fn Room.plus(self, need: Amount, outlasts_gap: Bool) -> Room {
  Room { now: @now.plus(need), later: if outlasts_gap { @later.plus(need) } else { @later } }
}

pub type Plan {
  pub readonly queue: Frozen<Queue>,
  pub readonly reservation: Reservation?,
  pub readonly starts: List<Start>,
  pub readonly rooms: List<Room>,
  started: Set<Size>,
}
  // **Rule 2.** A job starts at most once, with all that it asked for, and isn't also reserved.
  claim every start in @starts { is_complete(@queue, start.job, start.machines) }
  claim every job: Size {
    @starts.count(start => start.job == job) == if @started.has(job) { 1 } else { 0 }
  }
  claim if @reservation is some(reserved) {
    is_complete(@queue, reserved.job, reserved.machines) and not @started.has(reserved.job)
  }

  // Each room is what all the promises leave. An Amount can't be negative, so rules 1 and 2 follow.
  claim @rooms.size == @queue.machines.size
  claim every machine, room in @rooms {
    every resource: Resource {
      share(room.now, resource) == unused(@queue, @starts, @reservation, machine, resource, 0)
        and share(room.later, resource)
          == unused(@queue, @starts, @reservation, machine, resource, gap_end(@reservation))
    }
  }

// **Rule 2.** No machine is promised more cores or memory than it has, now or at any later minute.
pub proof fn never_overbooked(plan: Plan, machine: Size, resource: Resource, minute: Size) {
  require machine < plan.queue.machines.size
  claim unused(plan.queue, plan.starts, plan.reservation, machine, resource, minute) >= 0

  checked = if minute < gap_end(plan.reservation) { 0 } else { gap_end(plan.reservation) }
  load_only_falls(plan.queue, plan.starts, machine, resource, checked, minute)
}

// **Rule 1.** However long each job really runs, if that's within its time limit, then each of the
// reserved machines has room for the reserved job at the reserved minute.
pub proof fn reserved_start_holds(
  plan: Plan,
  machine: Size,
  resource: Resource,
  running_ends: fn(RunningJob) -> Int,
  start_ends: fn(Start) -> Int,
) {
  require every job in plan.queue.running { running_ends(job) <= job.minutes_left }
  require every start in plan.starts {
    start_ends(start) <= plan.queue.waiting[start.job].time_limit
  }

  claim if plan.reservation is some(reserved) and reserved.machines.has(machine) {
    queue = plan.queue
    still_running = queue.running.sum(job => {
      is_there = job.machines.has(machine) and running_ends(job) > reserved.at
      if is_there { share(job.need, resource) } else { 0 }
    })

    still_filling = plan.starts.sum(start => {
      is_there = start.machines.has(machine) and start_ends(start) > reserved.at
      if is_there { share(queue.waiting[start.job].need, resource) } else { 0 }
    })

    still_running + still_filling + share(queue.waiting[reserved.job].need, resource)
      <= share(queue.machines[machine].capacity, resource)
  }
}

// Without a reservation there's no gap, and `later` is the same as `now`.
fn gap_end(reservation: Reservation?) -> Int { reservation?.at else 0 }

// Returns a plan that starts nothing yet, or none if the running jobs or the reservation don't fit.
pub fn Plan.new(take queue: Frozen<Queue>, take reservation: Reservation?) -> Plan? {
  claim if result is some(plan) {
    plan.queue == old queue and plan.reservation == old reservation and plan.starts.is_empty()
  }

  var rooms = try left_by_running(queue, gap_end(reservation))
  if reservation is some(reserved) {
    job = try queue.waiting.get(reserved.job)
    if reserved.machines.size != job.machine_count { return none }
    if not occupy(edit rooms, reserved.machines, nothing, job.need) { return none }
  }

  Plan { queue, reservation, starts: [], rooms, started: Set() }
}

// What the running jobs leave of each machine, now and at a later minute, or none if they don't
// fit.
fn left_by_running(queue: Queue, minute: Size) -> List<Room>? {
  claim if result is some(rooms) { are_left_by(rooms, queue, queue.running, minute) }

  var rooms = queue.machines.map(machine => Room { now: machine.capacity, later: machine.capacity })
  for at, job in queue.running {
    invariant are_left_by(rooms, queue, queue.running[..at], minute)

    later = if job.minutes_left > minute { job.need } else { nothing }
    if not occupy(edit rooms, job.machines, job.need, later) { return none }
  }

  rooms
}

spec fn are_left_by(rooms: [Room], queue: Queue, jobs: [RunningJob], minute: Int) -> Bool {
  rooms.size == queue.machines.size and every machine, room in rooms {
    every resource: Resource {
      capacity = share(queue.machines[machine].capacity, resource)
      share(room.now, resource) == capacity - running_load(jobs, machine, resource, 0)
        and share(room.later, resource) == capacity - running_load(jobs, machine, resource, minute)
    }
  }
}

// What each machine would have free at this minute if there were no reservation.
pub fn Plan.free_at(self, minute: Size) -> List<Amount> {
  claim result.size == @queue.machines.size
  claim every machine, free in result {
    every resource: Resource {
      share(free, resource) == unused(@queue, @starts, none, machine, resource, minute)
    }
  }

  var rooms = left_by_running(@queue, minute) else panic("a plan's running jobs fit")
  for at, start in @starts {
    invariant rooms.size == @queue.machines.size and every machine, room in rooms {
      every resource: Resource {
        share(room.later, resource)
          == unused(@queue, @starts[..at], none, machine, resource, minute)
      }
    }

    job = @queue.waiting[start.job]
    later = if job.time_limit > minute { job.need } else { nothing }
    if not occupy(edit rooms, start.machines, job.need, later) { panic("a plan's starts fit") }
  }

  rooms.map(room => room.later)
}

// Whether the job could still be running when the reserved one starts.
pub fn Plan.outlasts_gap(self, job: WaitingJob) -> Bool { job.time_limit > gap_end(@reservation) }

pub fn Plan.has_room(self, machine: Size, job: WaitingJob) -> Bool {
  require machine < @rooms.size

  @rooms[machine].fits(job.need, @outlasts_gap(job))
}

// Whether the job is neither started nor reserved.
pub fn Plan.is_undecided(self, job: Size) -> Bool {
  not @started.has(job) and not (@reservation is some(reserved) and reserved.job == job)
}

pub fn Plan.machines_with_room(self, job: WaitingJob) -> List<Size> {
  positions(@rooms.size).filter(machine => @has_room(machine, job))
}

// Whether the job could be added to this plan.
pub fn Plan.can_start(self, job: Size) -> Bool {
  require job < @queue.waiting.size

  waiting = @queue.waiting[job]
  @is_undecided(job)
    and @rooms.count(room => room.fits(waiting.need, @outlasts_gap(waiting)))
      >= waiting.machine_count
}

// This plan is the earlier one, with no change but more starts.
pub spec fn Plan.builds_on(self, earlier: Plan) -> Bool {
  @queue == earlier.queue
    and @reservation == earlier.reservation
    and earlier.starts.size <= @starts.size
    and @starts[..earlier.starts.size] == earlier.starts
}

// Whichever jobs are added to this plan, on whichever machines, this many cores stay idle.
pub spec fn Plan.leaves_at_least(self, cores: Int) -> Bool {
  every other: Plan {
    if other.builds_on(self) { cores <= idle_in(other.rooms) }
  }
}

// The same, if this job is one of those that are added.
pub spec fn Plan.leaves_at_least_with(self, job: Size, cores: Int) -> Bool {
  every other: Plan {
    if other.builds_on(self) and other.starts.any(start => start.job == job) {
      cores <= idle_in(other.rooms)
    }
  }
}

// Returns false, and changes nothing, if the start would break a rule.
pub fn Plan.admit(edit self, start: Start) -> Bool {
  claim @queue == old @queue and @reservation == old @reservation
  claim result
    == old (is_complete(@queue, start.job, start.machines)
      and @is_undecided(start.job)
      and every machine in start.machines { @has_room(machine, @queue.waiting[start.job]) })
  claim @starts == if result { old @starts + [start] } else { old @starts }
  claim has_shrunk(old @rooms, @rooms)

  job = @queue.waiting.get(start.job) else return false
  if not @is_undecided(start.job) or start.machines.size != job.machine_count { return false }
  later = if @outlasts_gap(job) { job.need } else { nothing }
  if not occupy(edit @rooms, start.machines, job.need, later) { return false }

  @starts.push(start)
  @started.add(start.job)
  true
}

// Returns this plan with more starts, or none if any of them would break a rule.
pub fn Plan.extended(self, starts: [Start]) -> Plan? {
  claim if result is some(plan) {
    plan.queue == @queue and plan.reservation == @reservation and plan.starts == @starts + starts
  }

  var plan = self
  for start in starts {
    if not plan.admit(start) { return none }
  }

  plan
}

pub fn Plan.idle_cores(self) -> Int {
  claim result == idle_in(@rooms)
  claim result == range_list(0, @queue.machines.size)
    .sum(machine => unused(@queue, @starts, @reservation, machine, :cores, 0))

  @rooms.sum(room => room.now.cores)
}

pub spec fn idle_in(rooms: [Room]) -> Int { rooms.sum(room => room.now.cores) }

const nothing = Amount { cores: 0, memory: 0 }

// Takes `now` and `later` from the room of each machine, or returns false and takes nothing.
fn occupy(edit rooms: List<Room>, machines: [Size], now: Amount, later: Amount) -> Bool {
  claim result
    == (are_distinct(machines) and every machine in machines {
      machine < rooms.size
        and (old rooms)[machine].now.covers(now)
        and (old rooms)[machine].later.covers(later)
    })

  claim if not result { rooms == old rooms }
  claim rooms.size == (old rooms).size
  claim if result {
    every machine, room in rooms {
      if machines.has(machine) {
        is_less_by((old rooms)[machine].now, room.now, now)
          and is_less_by((old rooms)[machine].later, room.later, later)
      } else {
        room == (old rooms)[machine]
      }
    }
  }

  var seen = Set<Size>()
  for at, machine in machines {
    invariant every other: Size { seen.has(other) == machines[..at].has(other) }

    room = rooms.get(machine) else return false
    if seen.has(machine) or not room.now.covers(now) or not room.later.covers(later) {
      return false
    }

    seen.add(machine)
  }

  for machine in machines {
    edit room = rooms[machine]
    room = Room { now: room.now.minus(now), later: room.later.minus(later) }
  }

  true
}

spec fn is_less_by(before: Amount, after: Amount, taken: Amount) -> Bool {
  after.cores == before.cores - taken.cores and after.memory == before.memory - taken.memory
}

pub spec fn has_shrunk(before: [Room], after: [Room]) -> Bool {
  after.size == before.size and every at in 0..before.size {
    before[at].now.covers(after[at].now) and before[at].later.covers(after[at].later)
  }
}

pub proof fn less_is_idle(before: [Room], after: [Room]) {
  require has_shrunk(before, after)
  claim idle_in(after) <= idle_in(before)

  if before.size > 0 {
    less_is_idle(before[..before.size - 1], after[..after.size - 1])
  }
}

pub proof fn fewer_fit(before: [Room], after: [Room], need: Amount, outlasts_gap: Bool) {
  require has_shrunk(before, after)
  claim after.count(room => room.fits(need, outlasts_gap))
    <= before.count(room => room.fits(need, outlasts_gap))

  if before.size > 0 {
    fewer_fit(before[..before.size - 1], after[..after.size - 1], need, outlasts_gap)
  }
}
