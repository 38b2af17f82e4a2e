// Why the search may leave out some rooms and jobs before it begins: every set of the caller's
// supplies that fits the caller's rooms is still one of the root's endings.
part of packing

// `rooms` has every given room that has a core free, and `machines` says where each came from.
spec fn are_rooms_of(rooms: [Room], machines: [Size], given: [Room]) -> Bool {
  rooms.size == machines.size
    and (every at, machine in machines { machine < given.size and rooms[at] == given[machine] })
    and every at, room in given { room.now.cores == 0 or machines.has(at) }
}

// Each kind comes from one of the first `done` supplies, and none of those that could be of use is
// left out.
spec fn are_kinds_of(kinds: [Kind], supplies: [Supply], done: Int, rooms: [Room]) -> Bool {
  0 <= done <= supplies.size
    and kinds.all(
      kind => kind.supply < done and is_kind_of(kind, supplies[kind.supply], idle_in(rooms))
    )
    and every at in 0..done {
      supplies[at].count == 0
        or rooms_for(rooms, supplies[at].shape) < supplies[at].shape.machine_count
        or kinds.any(kind => kind.supply == at)
    }
}

spec fn is_kind_of(kind: Kind, supply: Supply, idle: Int) -> Bool {
  width = supply.shape.machine_count
  kind.shape == supply.shape
    and kind.placed == 0
    and kind.available >= 0
    and kind.available == min(supply.count, idle / (width * supply.shape.need.cores)) * width
}

proof fn jobs_of_one_supply(supplies: [Supply], jobs: [Placement], at: Int) {
  require come_from(supplies, jobs), 0 <= at < supplies.size

  spec shape = supplies[at].shape
  spec count = jobs.count(job => job.supply == at)
  claim pieces_of(jobs, at) == count * shape.machine_count
  claim count * (shape.machine_count * shape.need.cores) <= cores_used(jobs)

  if jobs.size > 0 { jobs_of_one_supply(supplies, jobs[..jobs.size - 1], at) }
}

proof fn enough_are_available(rooms: [Room], supplies: [Supply], jobs: [Placement], kind: Kind) {
  require is_packing(rooms, supplies, jobs), kind.supply < supplies.size
  require is_kind_of(kind, supplies[kind.supply], idle_in(rooms))
  claim pieces_of(jobs, kind.supply) <= kind.available

  jobs_of_one_supply(supplies, jobs, kind.supply)
  uses_only_idle(rooms, jobs)
}

spec fn by_kind(job: Placement, kinds: [Kind]) -> Placement {
  Placement { ..job, supply: kinds.find_where(kind => kind.supply == job.supply) else -1 }
}

proof fn ends_the_root(
  rooms: [Room],
  supplies: [Supply],
  kinds: [Kind],
  jobs: [Placement],
  bar: Int,
  needed: Size?,
) {
  require is_packing(rooms, supplies, jobs), are_kinds_of(kinds, supplies, supplies.size, rooms)
  require is_searched(root_of(rooms, kinds), bar, needed), counts(jobs, needed)
  claim cores_used(jobs) <= bar

  root = root_of(rooms, kinds)
  ending = Ending { jobs: jobs.map(job => by_kind(job, kinds)), current: 0 }
  prove every job in jobs { kinds.any(kind => kind.supply == job.supply) } by {
    needs_as_many_rooms(rooms, jobs, job, 0)
  }

  prove every job in jobs { may_follow(root, by_kind(job, kinds), false) }
  prove every at, kind in kinds { pieces_of(ending.jobs, at) <= kind.available } by {
    enough_are_available(rooms, supplies, jobs, kind)
  }

  prove fit_in(rooms, ending.jobs)
  prove cores_used(ending.jobs) == cores_used(jobs)
  prove if needed is some(supply) { draws_on(root, ending, supply) }
}

proof fn nothing_is_left_out(
  given: [Room],
  supplies: [Supply],
  machines: [Size],
  rooms: [Room],
  kinds: [Kind],
  bar: Int,
  needed: Size?,
) {
  require are_rooms_of(rooms, machines, given), are_kinds_of(kinds, supplies, supplies.size, rooms)
  require is_searched(root_of(rooms, kinds), bar, needed)
  claim is_ceiling_for(given, supplies, bar, needed)

  to = range_list(0, given.size).map(at => machines.find(at) else -1)
  prove every rival: Rival {
    if is_packing(given, supplies, rival.jobs) and counts(rival.jobs, needed) {
      cores_used(rival.jobs) <= bar
    }
  } by {
    fits_when_moved(given, rooms, rival.jobs, to, machines.map(at => Int(at)))
    ends_the_root(rooms, supplies, kinds, rival.jobs.map(job => moved(job, to)), bar, needed)
  }
}
