// Any set of fillers that a search could be compared with, in the terms that the claims for rule 5
// use. None of this is built into the program.
import ./plan { Room, idle_in }
import ./stock { Shape, Supply }

// One job of a set. `supply` and `machines` are positions in the lists of supplies and of rooms.
pub spec data Placement { supply: Int, shape: Shape, machines: List<Int> }

pub spec data Rival { jobs: List<Placement> }

// No set of these supplies that fits these rooms uses more cores than this.
pub spec fn is_ceiling(rooms: [Room], supplies: [Supply], cores: Int) -> Bool {
  is_ceiling_for(rooms, supplies, cores, none)
}

// The same, but if a supply is `needed`, only the sets that have a job of it count.
pub spec fn is_ceiling_for(rooms: [Room], supplies: [Supply], cores: Int, needed: Size?) -> Bool {
  opaque
  every rival: Rival {
    if is_packing(rooms, supplies, rival.jobs) and counts(rival.jobs, needed) {
      cores_used(rival.jobs) <= cores
    }
  }
}

pub spec fn counts(jobs: [Placement], needed: Size?) -> Bool {
  supply = needed else return true
  jobs.any(job => job.supply == supply)
}

pub spec fn is_packing(rooms: [Room], supplies: [Supply], jobs: [Placement]) -> Bool {
  fit_in(rooms, jobs) and come_from(supplies, jobs)
}

// Each job has all its machines, and no supply gives more jobs than it has.
pub spec fn come_from(supplies: [Supply], jobs: [Placement]) -> Bool {
  jobs.all(
    job => 0 <= job.supply < supplies.size
      and job.shape == supplies[job.supply].shape
      and job.machines.size == job.shape.machine_count
  ) and every at in 0..supplies.size { jobs.count(job => job.supply == at) <= supplies[at].count }
}

// Each job is on different machines, and together they overfill none.
pub spec fn fit_in(rooms: [Room], jobs: [Placement]) -> Bool {
  jobs.all(job => are_among(job.machines, rooms.size)) and every at in 0..rooms.size {
    every measure: Measure { load(jobs, at, measure) <= space(rooms[at], measure) }
  }
}

pub spec fn are_among(machines: [Int], count: Int) -> Bool {
  machines.all(machine => 0 <= machine < count) and every i in 0..machines.size {
    every j in 0..i { machines[i] != machines[j] }
  }
}

// The four numbers of a Room.
pub type Measure = cores | memory | cores_later | memory_later

pub spec fn space(room: Room, measure: Measure) -> Int {
  match measure {
    :cores => room.now.cores
    :memory => room.now.memory
    :cores_later => room.later.cores
    :memory_later => room.later.memory
  }
}

pub spec fn taken(shape: Shape, measure: Measure) -> Int {
  claim result >= 0

  match measure {
    :cores => shape.need.cores
    :memory => shape.need.memory
    :cores_later => if shape.outlasts_gap { shape.need.cores } else { 0 }
    :memory_later => if shape.outlasts_gap { shape.need.memory } else { 0 }
  }
}

pub spec fn load(jobs: [Placement], machine: Int, measure: Measure) -> Int {
  jobs.sum(job => if job.machines.has(machine) { taken(job.shape, measure) } else { 0 })
}

// What the job takes of all its machines.
pub spec fn taken_in_all(job: Placement, measure: Measure) -> Int {
  claim result >= 0

  job.machines.size * taken(job.shape, measure)
}

pub spec fn total(jobs: [Placement], measure: Measure) -> Int {
  jobs.sum(job => taken_in_all(job, measure))
}

pub spec fn cores_used(jobs: [Placement]) -> Int { total(jobs, :cores) }

pub proof fn stays_under(
  rooms: [Room],
  supplies: [Supply],
  cores: Int,
  rival: Rival,
  needed: Size?,
) {
  require is_ceiling_for(rooms, supplies, cores, needed), is_packing(rooms, supplies, rival.jobs)
  require counts(rival.jobs, needed)
  claim cores_used(rival.jobs) <= cores
}

pub proof fn counted_once(machines: [Int], count: Int) {
  require are_among(machines, count)
  claim range_list(0, count).count(at => machines.has(at)) == machines.size

  if machines.last() is some(last) {
    others = machines[..machines.size - 1]
    counted_once(others, count)
    count_differs_at(range_list(0, count), last, at => machines.has(at), at => others.has(at))
  }
}

pub proof fn total_by_machine(jobs: [Placement], count: Int, measure: Measure) {
  require jobs.all(job => are_among(job.machines, count))
  claim total(jobs, measure) == range_list(0, count).sum(at => load(jobs, at, measure))

  if jobs.last() is some(job) {
    total_by_machine(jobs[..jobs.size - 1], count, measure)
    counted_once(job.machines, count)
    sum_scaled(
      range_list(0, count),
      taken(job.shape, measure),
      at => Int(job.machines.has(at)),
      at => if job.machines.has(at) { taken(job.shape, measure) } else { 0 },
    )
  }
}

// A job of a set that fits would fit each of its machines alone.
pub proof fn fits_alone(rooms: [Room], jobs: [Placement], job: Placement, machine: Int) {
  require fit_in(rooms, jobs), jobs.has(job), job.machines.has(machine)
  claim 0 <= machine < rooms.size and rooms[machine].fits(job.shape.need, job.shape.outlasts_gap)
}

pub proof fn uses_only_idle(rooms: [Room], jobs: [Placement]) {
  require fit_in(rooms, jobs)
  claim cores_used(jobs) <= idle_in(rooms)

  total_by_machine(jobs, rooms.size, :cores)
}

// If each job from a supply is worth the same, no set is worth more than all that have some worth.
pub proof fn worth_at_most(supplies: [Supply], jobs: [Placement], worth: fn(Shape) -> Int) {
  require come_from(supplies, jobs)
  claim jobs.sum(job => worth(job.shape))
    <= supplies.sum(supply => supply.count * max(worth(supply.shape), 0))

  if jobs.last() is some(last) {
    supply = supplies[last.supply]
    fewer = supplies.with_item_at(last.supply, Supply { ..supply, count: supply.count - 1 })
    worth_at_most(fewer, jobs[..jobs.size - 1], worth)
  }
}

// A job that's only on machines from `from` on has as many rooms there that it fits.
pub proof fn needs_as_many_rooms(rooms: [Room], jobs: [Placement], job: Placement, from: Int) {
  require fit_in(rooms, jobs), jobs.has(job), 0 <= from <= rooms.size
  require job.machines.all(machine => machine >= from)
  claim job.machines.size
    <= rooms[from..].count(room => room.fits(job.shape.need, job.shape.outlasts_gap))

  counted_once(job.machines, rooms.size)
  range_list_join(0, from, rooms.size)
  prove range_list(0, from).count(at => job.machines.has(at)) == 0
  prove every at in from..rooms.size {
    if job.machines.has(at) { rooms[at].fits(job.shape.need, job.shape.outlasts_gap) }
  } by {
    fits_alone(rooms, jobs, job, at)
  }
}

pub spec fn without_machine(job: Placement, machine: Int) -> Placement {
  at = job.machines.find(machine) else return job
  Placement { ..job, machines: job.machines.without(at) }
}

// If one piece is taken from a set and from its room, the rest of the set still fits.
pub proof fn fits_without(rooms: [Room], jobs: [Placement], at: Int, machine: Int) {
  require fit_in(rooms, jobs),
    0 <= at < jobs.size,
    jobs[at].machines.has(machine),
    0 <= machine < rooms.size

  spec shape = jobs[at].shape
  spec rest = without_machine(jobs[at], machine)

  require rooms[machine].fits(shape.need, shape.outlasts_gap)

  claim rest.machines.size == jobs[at].machines.size - 1
  claim every other in rest.machines { other != machine and jobs[at].machines.has(other) }
  claim cores_used(jobs.with_item_at(at, rest)) == cores_used(jobs) - shape.need.cores
  claim fit_in(
    rooms.with_item_at(machine, rooms[machine].minus(shape.need, shape.outlasts_gap)),
    jobs.with_item_at(at, rest),
  )

  prove are_among(rest.machines, rooms.size)
}

// The same job, with each machine's position looked up in `to`.
pub spec fn moved(job: Placement, to: [Int]) -> Placement {
  Placement { ..job, machines: job.machines.map(machine => to.get(machine) else -1) }
}

// A set still fits if its rooms are listed in another order. `back` undoes `to`.
pub proof fn fits_when_moved(
  before: [Room],
  after: [Room],
  jobs: [Placement],
  to: [Int],
  back: [Int],
) {
  require fit_in(before, jobs), to.size == before.size, back.size == after.size
  require every at, room in after { 0 <= back[at] < before.size and room == before[back[at]] }
  require every at, room in before {
    room.now.cores == 0 or (0 <= to[at] < after.size and back[to[at]] == at)
  }

  claim fit_in(after, jobs.map(job => moved(job, to)))
  claim cores_used(jobs.map(job => moved(job, to))) == cores_used(jobs)

  prove every job in jobs {
    every machine in job.machines {
      0 <= machine < to.size and 0 <= to[machine] < after.size and back[to[machine]] == machine
    }
  }
}
