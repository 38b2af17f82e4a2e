// Why no set of fillers can beat the answer to an easier problem.
part of ceiling

spec fn cores_of(shape: Shape) -> Int { shape.machine_count * shape.need.cores }

spec fn memory_of(shape: Shape) -> Int { shape.machine_count * shape.need.memory }

spec fn all_cores(supplies: [Supply]) -> Int {
  supplies.sum(each => each.count * cores_of(each.shape))
}

spec fn all_memory(supplies: [Supply]) -> Int {
  supplies.sum(each => each.count * memory_of(each.shape))
}

spec fn usable_memory(rooms: [Room]) -> Int {
  rooms.sum(room => if room.now.cores > 0 { room.now.memory } else { 0 })
}

spec fn is_leanest_first(supplies: [Supply]) -> Bool {
  every i in 0..supplies.size {
    every j in 0..i {
      not supplies[i].shape.need.is_leaner_than(supplies[j].shape.need)
    }
  }
}

proof fn idle_is_a_ceiling(rooms: [Room], supplies: [Supply]) {
  claim is_ceiling(rooms, supplies, idle_in(rooms))

  prove every rival: Rival {
    if is_packing(rooms, supplies, rival.jobs) { cores_used(rival.jobs) <= idle_in(rooms) }
  } by {
    uses_only_idle(rooms, rival.jobs)
  }
}

// No set uses more cores than this on the first `count` machines.
spec fn limits_first(rooms: [Room], supplies: [Supply], count: Int, cores: Int) -> Bool {
  every rival: Rival {
    if is_packing(rooms, supplies, rival.jobs) {
      range_list(0, count).sum(at => load(rival.jobs, at, :cores)) <= cores
    }
  }
}

spec fn piece_of(job: Placement) -> Placement {
  Placement { ..job, shape: Shape { ..job.shape, machine_count: 1 }, machines: [0] }
}

spec fn are_pieces_of(pieces: [Supply], supplies: [Supply]) -> Bool {
  pieces == supplies.map(supply => Supply {
    ..supply,
    shape: Shape { ..supply.shape, machine_count: 1 },
  })
}

// What a set puts on one machine is itself a set of pieces for that machine.
proof fn share_of_machine(
  rooms: [Room],
  supplies: [Supply],
  pieces: [Supply],
  at: Size,
  most: Int,
  jobs: [Placement],
) {
  require at < rooms.size, are_pieces_of(pieces, supplies), is_ceiling([rooms[at]], pieces, most)
  require is_packing(rooms, supplies, jobs)
  claim load(jobs, at, :cores) <= most

  here = jobs.filter(job => job.machines.has(at)).map(job => piece_of(job))
  prove every measure: Measure { load(here, 0, measure) == load(jobs, at, measure) }
  prove cores_used(here) == load(here, 0, :cores)
  prove every supply in 0..supplies.size {
    here.count(job => job.supply == supply) <= jobs.count(job => job.supply == supply)
  }

  stays_under([rooms[at]], pieces, most, Rival { jobs: here }, none)
}

proof fn one_more_machine(
  rooms: [Room],
  supplies: [Supply],
  pieces: [Supply],
  at: Size,
  cores: Int,
  most: Int,
) {
  require at < rooms.size, are_pieces_of(pieces, supplies), is_ceiling([rooms[at]], pieces, most)
  require limits_first(rooms, supplies, at, cores)
  claim limits_first(rooms, supplies, at + 1, cores + most)

  prove every rival: Rival {
    if is_packing(rooms, supplies, rival.jobs) { load(rival.jobs, at, :cores) <= most }
  } by {
    share_of_machine(rooms, supplies, pieces, at, most, rival.jobs)
  }
}

proof fn all_machines(rooms: [Room], supplies: [Supply], cores: Int) {
  require limits_first(rooms, supplies, rooms.size, cores)
  claim is_ceiling(rooms, supplies, cores)

  prove every rival: Rival {
    if is_packing(rooms, supplies, rival.jobs) { cores_used(rival.jobs) <= cores }
  } by {
    total_by_machine(rival.jobs, rooms.size, :cores)
  }
}

proof fn supply_is_a_ceiling(rooms: [Room], supplies: [Supply], sorted: [Supply]) {
  require is_permutation(sorted, supplies)
  claim is_ceiling(rooms, supplies, all_cores(sorted))

  prove all_cores(sorted) == supplies.sum(supply => supply.count * max(cores_of(supply.shape), 0))
  prove every rival: Rival {
    if is_packing(rooms, supplies, rival.jobs) { cores_used(rival.jobs) <= all_cores(sorted) }
  } by {
    worth_at_most(supplies, rival.jobs, shape => cores_of(shape))
  }
}

proof fn uses_only_usable_memory(rooms: [Room], jobs: [Placement]) {
  require fit_in(rooms, jobs)
  claim placements.total(jobs, :memory) <= usable_memory(rooms)

  total_by_machine(jobs, rooms.size, :memory)
  prove every at in 0..rooms.size {
    load(jobs, at, :memory) <= if rooms[at].now.cores > 0 { rooms[at].now.memory } else { 0 }
  } by {
    if jobs.first_where(job => job.machines.has(at)) is some(job) {
      fits_alone(rooms, jobs, job, at)
    }
  }
}

// How much more use a job makes of its memory than one with the `marginal` need would, scaled to be
// whole. It's positive for a leaner job, and negative for one that's less lean.
spec fn surplus(shape: Shape, marginal: Need) -> Int {
  marginal.memory * cores_of(shape) - marginal.cores * memory_of(shape)
}

proof fn surplus_of_jobs(jobs: [Placement], marginal: Need) {
  require jobs.all(job => job.machines.size == job.shape.machine_count)
  claim jobs.sum(job => surplus(job.shape, marginal))
    == marginal.memory * cores_used(jobs) - marginal.cores * placements.total(jobs, :memory)

  if jobs.size > 0 { surplus_of_jobs(jobs[..jobs.size - 1], marginal) }
}

spec fn all_surplus(supplies: [Supply], marginal: Need) -> Int {
  supplies.sum(supply => supply.count * max(surplus(supply.shape, marginal), 0))
}

proof fn surplus_at_most(supplies: [Supply], jobs: [Placement], marginal: Need) {
  require placements.come_from(supplies, jobs)
  claim marginal.memory * cores_used(jobs) - marginal.cores * placements.total(jobs, :memory)
    <= all_surplus(supplies, marginal)

  worth_at_most(supplies, jobs, shape => surplus(shape, marginal))
  surplus_of_jobs(jobs, marginal)
}

proof fn surplus_of_leaner(supplies: [Supply], marginal: Need) {
  require supplies.all(supply => not marginal.is_leaner_than(supply.shape.need))
  claim all_surplus(supplies, marginal)
    == marginal.memory * all_cores(supplies) - marginal.cores * all_memory(supplies)

  if supplies.last() is some(last) {
    surplus_of_leaner(supplies[..supplies.size - 1], marginal)
    prove surplus(last.shape, marginal) >= 0
  }
}

// No set has more surplus than all the supplies before `at`, since those after it have none.
proof fn memory_is_a_ceiling(rooms: [Room], supplies: [Supply], sorted: [Supply], at: Size) {
  require is_permutation(sorted, supplies), is_leanest_first(sorted), at < sorted.size

  spec marginal = sorted[at].shape.need
  spec left = usable_memory(rooms) - all_memory(sorted[..at])

  require marginal.memory > 0, left >= 0

  spec most = all_cores(sorted[..at]) + left * marginal.cores / marginal.memory
  claim is_ceiling(rooms, supplies, most)

  surplus_of_leaner(sorted[..at], marginal)
  prove every supply in sorted[at..] { surplus(supply.shape, marginal) <= 0 }
  prove all_surplus(sorted, marginal) == all_surplus(sorted[..at], marginal)
  prove every rival: Rival {
    if is_packing(rooms, supplies, rival.jobs) { cores_used(rival.jobs) <= most }
  } by {
    surplus_at_most(supplies, rival.jobs, marginal)
    uses_only_usable_memory(rooms, rival.jobs)
  }
}
