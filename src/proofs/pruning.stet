// Why the search may back out: no jobs of the remaining kinds add more cores than `most_to_gain`.
// Here a Placement's `supply` is a position in the list of kinds.
part of packing

spec fn summarizes(rests: [Rest], kinds: [Kind], idle: Int) -> Bool {
  rests.size == kinds.size and every at, rest in rests { is_summary(rest, kinds[at..], idle) }
}

spec fn is_summary(rest: Rest, kinds: [Kind], idle: Int) -> Bool {
  opaque
  rest.leanest.cores >= 1
    and kinds.all(kind => allows(rest, kind.shape.need))
    and rest.cores == min(offered(kinds, false), idle)
    and rest.short_cores == min(offered(kinds, true), idle)
}

spec fn allows(rest: Rest, need: Need) -> Bool {
  need.covers(rest.smallest) and not need.is_leaner_than(rest.leanest)
}

spec fn counted_cores(shape: Shape, only_short: Bool) -> Int {
  if only_short and shape.outlasts_gap { 0 } else { shape.need.cores }
}

spec fn offered(kinds: [Kind], only_short: Bool) -> Int {
  kinds.sum(kind => kind.available * counted_cores(kind.shape, only_short))
}

proof fn summary_grows(after: Rest, rest: Rest, kinds: [Kind], idle: Int) {
  require kinds.size > 0, kinds[0].available >= 0, idle >= 0

  spec need = kinds[0].shape.need
  spec cores = kinds[0].available * need.cores

  require is_summary(after, kinds[1..], idle)
  require rest.cores == min(after.cores + cores, idle)
  require rest.short_cores
    == min(after.short_cores + if kinds[0].shape.outlasts_gap { 0 } else { cores }, idle)
  require need.covers(rest.smallest), after.smallest.covers(rest.smallest)
  require rest.leanest == if need.is_leaner_than(after.leanest) { need } else { after.leanest }

  claim is_summary(rest, kinds, idle)
}

spec fn gain_limit(rest: Rest, rooms: [Room]) -> Int {
  usable = rooms.sum(room => rest.usable_cores(room.now))
  for_long = rooms.sum(room => min(rest.usable_cores(room.now), rest.usable_cores(room.later)))
  min(usable, min(rest.cores, rest.short_cores + for_long))
}

spec fn pieces_of(jobs: [Placement], kind: Int) -> Int {
  jobs.sum(job => if job.supply == kind { job.machines.size } else { 0 })
}

// The jobs' pieces are of kind `first` or later, and there are no more of a kind than it has.
spec fn are_offered(kinds: [Kind], first: Int, jobs: [Placement]) -> Bool {
  jobs.all(
    job => job.machines.size == 0
      or (0 <= first <= job.supply < kinds.size and job.shape == kinds[job.supply].shape)
  ) and every at in 0..kinds.size { pieces_of(jobs, at) <= kinds[at].available }
}

proof fn no_more_than_offered(kinds: [Kind], first: Int, jobs: [Placement]) {
  require 0 <= first <= kinds.size, are_offered(kinds, first, jobs)
  claim cores_used(jobs) <= offered(kinds[first..], false)
  claim cores_used(jobs) - total(jobs, :cores_later) <= offered(kinds[first..], true)

  if jobs.last() is some(last) {
    others = jobs[..jobs.size - 1]
    if last.machines.size == 0 {
      no_more_than_offered(kinds, first, others)
    } else {
      kind = kinds[last.supply]
      prove last.machines.size <= pieces_of(jobs, last.supply) <= kind.available
      less = Kind { ..kind, available: kind.available - last.machines.size }
      fewer = kinds.with_item_at(last.supply, less)
      no_more_than_offered(fewer, first, others)
      prove fewer[first..] == kinds[first..].with_item_at(last.supply - first, less)
    }
  }
}

// Whatever a machine holds is nothing, or else is no smaller and no leaner than the summary says.
proof fn load_is_allowed(
  rest: Rest,
  jobs: [Placement],
  machine: Int,
  cores: Measure,
  memory: Measure,
) {
  require (cores is :cores and memory is :memory)
    or (cores is :cores_later and memory is :memory_later)
  require jobs.all(job => job.machines.size == 0 or allows(rest, job.shape.need))
  claim load(jobs, machine, cores) >= 0 and load(jobs, machine, memory) >= 0
  claim load(jobs, machine, cores) == 0
    or (load(jobs, machine, cores) >= rest.smallest.cores
      and load(jobs, machine, memory) >= rest.smallest.memory)
  claim load(jobs, machine, cores) * rest.leanest.memory
    <= load(jobs, machine, memory) * rest.leanest.cores

  if jobs.size > 0 {
    load_is_allowed(rest, jobs[..jobs.size - 1], machine, cores, memory)
  }
}

proof fn room_is_usable(rest: Rest, rooms: [Room], jobs: [Placement], at: Int) {
  require fit_in(rooms, jobs), 0 <= at < rooms.size
  require jobs.all(job => job.machines.size == 0 or allows(rest, job.shape.need))
  claim load(jobs, at, :cores_later) <= load(jobs, at, :cores) <= rest.usable_cores(rooms[at].now)
  claim load(jobs, at, :cores_later) <= rest.usable_cores(rooms[at].later)

  load_is_allowed(rest, jobs, at, :cores, :memory)
  load_is_allowed(rest, jobs, at, :cores_later, :memory_later)
}

proof fn gains_no_more(
  rest: Rest,
  kinds: [Kind],
  first: Int,
  idle: Int,
  rooms: [Room],
  jobs: [Placement],
) {
  require 0 <= first < kinds.size, is_summary(rest, kinds[first..], idle), idle_in(rooms) <= idle
  require fit_in(rooms, jobs), are_offered(kinds, first, jobs)
  claim cores_used(jobs) <= gain_limit(rest, rooms)

  unfold is_summary(rest, kinds[first..], idle)
  no_more_than_offered(kinds, first, jobs)
  uses_only_idle(rooms, jobs)
  total_by_machine(jobs, rooms.size, :cores)
  total_by_machine(jobs, rooms.size, :cores_later)
  prove every job in jobs { job.machines.size == 0 or allows(rest, job.shape.need) } by {
    prove kinds[first..][job.supply - first].shape == job.shape
  }

  prove every at in 0..rooms.size {
    load(jobs, at, :cores_later) <= load(jobs, at, :cores) <= rest.usable_cores(rooms[at].now)
      and load(jobs, at, :cores_later) <= rest.usable_cores(rooms[at].later)
  } by {
    room_is_usable(rest, rooms, jobs, at)
  }

  prove cores_used(jobs) <= rooms.sum(room => rest.usable_cores(room.now))
  prove 0
    <= total(jobs, :cores_later)
    <= rooms.sum(room => min(rest.usable_cores(room.now), rest.usable_cores(room.later)))
}
