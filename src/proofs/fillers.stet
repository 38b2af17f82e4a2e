// Why a ceiling on the search's supplies is one on every plan: whatever a plan adds to the gap is a
// set of those supplies that fits the gap's rooms.
part of fillers

spec fn offers(group: Candidates, gap: Plan, job: Size) -> Bool {
  job < gap.queue.waiting.size and group.shape == shape_of(gap, job) and group.jobs.has(job)
}

// Every job that fits the gap is offered to the search.
spec fn offers_all(candidates: [Candidates], gap: Plan) -> Bool {
  every job in 0..gap.queue.waiting.size {
    if gap.can_start(job) { candidates.any(group => offers(group, gap, job)) }
  }
}

spec fn placement_of(start: Start, gap: Plan, candidates: [Candidates]) -> Placement {
  if start.job >= gap.queue.waiting.size { return nowhere() }
  Placement {
    supply: candidates.find_where(group => offers(group, gap, start.job)) else -1,
    shape: shape_of(gap, start.job),
    machines: start.machines.map(machine => Int(machine)),
  }
}

// Stands for a job that doesn't exist, which no plan has.
spec fn nowhere() -> Placement {
  shape = Shape { machine_count: 1, need: Amount { cores: 1, memory: 0 }, outlasts_gap: false }
  Placement { supply: -1, shape, machines: [] }
}

spec fn added_to(gap: Plan, plan: Plan) -> [Start] {
  plan.starts[min(gap.starts.size, plan.starts.size)..]
}

spec fn placements_of(plan: Plan, gap: Plan, candidates: [Candidates]) -> [Placement] {
  added_to(gap, plan).map(start => placement_of(start, gap, candidates))
}

proof fn loads_agree(gap: Plan, starts: [Start], candidates: [Candidates], machine: Size) {
  require starts.all(start => start.job < gap.queue.waiting.size)

  spec jobs = starts.map(start => placement_of(start, gap, candidates))
  spec end = gap.reservation?.at else 0
  claim load(jobs, machine, :cores) == started_load(gap.queue, starts, machine, :cores, 0)
  claim load(jobs, machine, :memory) == started_load(gap.queue, starts, machine, :memory, 0)
  claim load(jobs, machine, :cores_later) == started_load(gap.queue, starts, machine, :cores, end)
  claim load(jobs, machine, :memory_later) == started_load(gap.queue, starts, machine, :memory, end)

  prove every start in starts {
    placement_of(start, gap, candidates).machines.has(machine) == start.machines.has(machine)
  }
}

proof fn additions_fit(gap: Plan, plan: Plan, candidates: [Candidates]) {
  require plan.builds_on(gap)

  spec jobs = placements_of(plan, gap, candidates)
  claim fit_in(gap.rooms, jobs)
  claim cores_used(jobs) == idle_in(gap.rooms) - idle_in(plan.rooms)

  prove plan.starts == gap.starts + added_to(gap, plan)
  prove every at in 0..gap.rooms.size {
    every measure: Measure {
      load(jobs, at, measure) == space(gap.rooms[at], measure) - space(plan.rooms[at], measure)
    }
  } by {
    loads_agree(gap, added_to(gap, plan), candidates, at)
  }

  prove jobs.all(job => are_among(job.machines, gap.rooms.size))
  total_by_machine(jobs, gap.rooms.size, :cores)
  prove every at in 0..gap.rooms.size {
    load(jobs, at, :cores) == gap.rooms[at].now.cores - plan.rooms[at].now.cores
  }
}

proof fn additions_are_offered(gap: Plan, plan: Plan, candidates: [Candidates]) {
  require plan.builds_on(gap), offers_all(candidates, gap)
  claim every start in added_to(gap, plan) {
    candidates.any(group => offers(group, gap, start.job))
  }

  jobs = placements_of(plan, gap, candidates)
  additions_fit(gap, plan, candidates)
  prove every at, start in added_to(gap, plan) { gap.can_start(start.job) } by {
    prove added_to(gap, plan).count(other => other.job == start.job) >= 1
    needs_as_many_rooms(gap.rooms, jobs, jobs[at], 0)
  }
}

// No job starts twice, so a plan takes no more jobs from a group than the group has.
proof fn takes_no_more(starts: [Start], jobs: [Size]) {
  require every job: Size { starts.count(start => start.job == job) <= 1 }
  claim starts.count(start => jobs.has(start.job)) <= jobs.size

  if jobs.last() is some(last) {
    others = jobs[..jobs.size - 1]
    takes_no_more(starts, others)
    prove starts.count(start => jobs.has(start.job))
      <= starts.count(start => others.has(start.job)) + starts.count(start => start.job == last)
  }
}

spec fn has_favored(plan: Plan, favored: Size?) -> Bool {
  job = favored else return true
  plan.starts.any(start => start.job == job)
}

// With a favored job, `group` is the first group, and offers it. Without one, there's no group.
spec fn is_group_of(favored: Size?, group: Size?, candidates: [Candidates], gap: Plan) -> Bool {
  job = favored else return group is none
  group == 0 and candidates.size > 0 and offers(candidates[0], gap, job) and gap.is_undecided(job)
}

proof fn draws_on_favored(
  gap: Plan,
  plan: Plan,
  candidates: [Candidates],
  favored: Size?,
  group: Size?,
) {
  require plan.builds_on(gap), has_favored(plan, favored)
  require is_group_of(favored, group, candidates, gap)
  claim counts(placements_of(plan, gap, candidates), group)
}

proof fn stays_above(
  gap: Plan,
  plan: Plan,
  candidates: [Candidates],
  supplies: [Supply],
  most_cores: Int,
  needed: Size?,
) {
  require plan.builds_on(gap),
    offers_all(candidates, gap),
    is_ceiling_for(gap.rooms, supplies, most_cores, needed)
  require counts(placements_of(plan, gap, candidates), needed)
  require supplies == candidates.map(group => Supply { shape: group.shape, count: group.jobs.size })
  claim idle_in(gap.rooms) - most_cores <= idle_in(plan.rooms)

  added = added_to(gap, plan)
  jobs = placements_of(plan, gap, candidates)
  additions_fit(gap, plan, candidates)
  additions_are_offered(gap, plan, candidates)
  prove plan.starts == gap.starts + added
  prove every at, group in candidates {
    jobs.count(job => job.supply == at) <= group.jobs.size
  } by {
    takes_no_more(added, group.jobs)
    prove jobs.count(job => job.supply == at) <= added.count(start => group.jobs.has(start.job))
  }

  stays_under(gap.rooms, supplies, most_cores, Rival { jobs }, needed)
}
