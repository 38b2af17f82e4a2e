import random
import ./model { Model }
import ./old_scheduler { Front }
import ./positions { positions }
import ./queue { Amount, Reservation, WaitingJob }
import ./samples { gap_with, machine, random_queue, running, waiting }

const plenty = 1_000_000

fn started_names(plan: Plan) -> List<Text> {
  plan.starts.map(start => plan.queue.waiting[start.job].name)
}

fn chosen_from(jobs: [WaitingJob]) -> List<Text> {
  started_names(compare(gap_with(jobs), plenty).chosen)
}

test "a set is chosen by its cores, its memory and its time limits" {
  first = waiting("first", 5, 1, 60)
  expect chosen_from([first, waiting("a", 4, 16, 60), waiting("b", 4, 16, 60)]) == ["a", "b"]
  expect chosen_from([first, waiting("a", 4, 16, 60), waiting("b", 4, 17, 60)]) == ["first"]
  expect chosen_from([first, waiting("a", 4, 16, 60), waiting("b", 4, 16, 61)]) == ["first"]
}

test "first-fit's choice stands unless another leaves fewer cores idle" {
  expect chosen_from([waiting("a", 3, 20, 60), waiting("b", 3, 1, 9), waiting("c", 6, 20, 9)])
    == ["a", "b"]
}

test "of jobs that are alike, the oldest start" {
  alike = ["a", "b", "c"].map(name => waiting(name, 4, 1, 30))
  expect chosen_from([waiting("first", 5, 1, 60)] + alike) == ["a", "b"]
}

fn model_of(plan: Plan) -> Model { Model(plan.queue.value, plan.starts, plan.reservation) }

fn left_waiting(plan: Plan) -> List<WaitingJob> {
  var jobs = List<WaitingJob>()
  for index, job in plan.queue.waiting {
    is_started = plan.starts.any(start => start.job == index)
    if not is_started and plan.reservation?.job != index { jobs.push(job) }
  }

  jobs
}

test "the new choice is the best of all, and keeps every rule, however soon the search stops" {
  var improved = 0
  for seed in 0..2_000 {
    queue = random_queue(u64(seed))
    for max_steps in [0, 30, 100, 1_000, plenty] {
      comparison = compare(queue, max_steps)
      fewest_idle = model_of(comparison.gap).fewest_idle(left_waiting(comparison.gap))
      old_idle = model_of(comparison.first_fit).idle_cores()
      chosen = model_of(comparison.chosen)

      expect not chosen.is_overbooked()
      expect comparison.fewest_idle <= fewest_idle <= chosen.idle_cores() <= old_idle
      expect left_waiting(comparison.chosen).all(job => chosen.first_fit(job) is none)
      if max_steps == plenty {
        expect comparison.is_best_possible() and chosen.idle_cores() == fewest_idle
        if fewest_idle < old_idle { improved += 1 }
      }
    }
  }

  expect improved >= 100  // Otherwise these queues would be too easy to show anything.
}

fn are_alike(a: WaitingJob, b: WaitingJob, gap: Int) -> Bool {
  (a.machine_count, a.need, a.time_limit > gap) == (b.machine_count, b.need, b.time_limit > gap)
}

test "no filler starts while an older job that's alike waits, however soon the search stops" {
  var rivalries = 0
  for seed in 0..300 {
    queue = random_queue(u64(seed), max_jobs: 40)
    for max_steps in [0, 1_000, 30_000] {
      plan = compare(queue, max_steps).chosen
      gap = plan.reservation?.at else continue
      for start in plan.starts {
        for index, job in queue.waiting {
          if are_alike(job, queue.waiting[start.job], gap) and plan.is_undecided(index) {
            expect index > start.job
            rivalries += 1
          }
        }
      }
    }
  }

  expect rivalries >= 100
}

// Claims say nothing of a call that panics, so this looks for an overflow.
test "a queue in the largest units gets the same reservation and the same idle cores" (seed: u64) {
  unit = 2_147_483_647 / 12
  small = random_queue(seed)
  var large = copy small
  for edit each in large.machines { each.capacity = scaled(each.capacity, unit) }
  for edit job in large.running {
    job.need = scaled(job.need, unit)
    job.minutes_left *= unit
  }

  for edit job in large.waiting {
    job.need = scaled(job.need, unit)
    job.time_limit *= unit
  }

  (expected, found) = (compare(small, plenty), compare(large, plenty))
  expect (found.gap.reservation?.at else 0) == unit * (expected.gap.reservation?.at else 0)
  expect found.is_best_possible() and found.fewest_idle == unit * expected.fewest_idle
}

fn scaled(amount: Amount, unit: Int) -> Amount {
  Amount { cores: amount.cores * unit, memory: amount.memory * unit }
}

// Turns each machine into several, and each job into one that's as many times wider. The copies
// differ in memory, as real machines do, but never by enough to fit another job.
fn widened(queue: Queue, times: Int) -> Queue {
  var wide = copy queue
  wide.machines = List.filled_by(queue.machines.size * times, at => {
    capacity = queue.machines[at / times].capacity
    machine("n{at}", capacity.cores, capacity.memory * times + at % times)
  })

  for edit job in wide.running {
    job.machines = job.machines.flat_map(at => List.filled_by(times, nth => Size(at * times + nth)))
    job.need.memory *= times
  }

  for edit job in wide.waiting {
    job.machine_count *= times
    job.need.memory *= times
  }

  wide
}

// Whatever set is best for the small queue also fits the wide one, side by side with its copies.
test "a choice among a few jobs is no worse when the jobs and the cluster are wider" {
  set_time_limit(120s)
  var improved = 0
  for seed in 0..4_000 {
    small = random_queue(u64(seed))
    narrow = compare(small, 0)
    fewest_idle = model_of(narrow.gap).fewest_idle(left_waiting(narrow.gap))
    if fewest_idle == narrow.first_fit.idle_cores() { continue }

    times = [2, 3, 5, 12, 40][seed % 5]
    wide = compare(widened(small, times), 10 * plenty)
    expect wide.chosen.idle_cores() <= times * fewest_idle
    improved += 1
  }

  expect improved >= 200  // Otherwise these queues would be too easy to show anything.
}

// Trying every set is too slow here, so the queue is built around a good one: most of its jobs were
// placed at random before they were added.
fn queue_with_hidden_set(seed: u64, machine_count: Size) -> (Queue, List<Start>) {
  var rng = random.new(seed), hidden = List<Start>()
  large = waiting("large", 10, 0, 9, machine_count)
  var queue = Queue { machines: [], running: [], waiting: [large] }
  for at in 0..machine_count {
    queue.machines.push(machine("n{at}", 2 * rng.between(6, 8), 4 * rng.between(2, 4)))
    queue.running.push(running([at], 7, 0, 3))
  }

  reservation = Reservation { job: 0, machines: positions(machine_count), at: 3 }

  var model = Model(queue, [], reservation)
  for _ in 0..4 * machine_count {
    width = if rng.chance(0.3) { rng.between(2, 4) } else { 1 }
    job = waiting("job", rng.between(2, 6), rng.between(0, 7), rng.between(2, 4), width)
    var open = model.machines_for(job)
    rng.shuffle(edit open)
    if open.size >= width {
      model.add(job, open[..width])
      hidden.push(Start { job: queue.waiting.size, machines: open[..width] })
    }

    if open.size >= width or rng.chance(0.1) { queue.waiting.push(job) }
  }

  (queue, hidden)
}

test "with 5 to 40 machines, no hidden set beats what the report says is possible" {
  var reached = 0
  for seed in 0..180 {
    (queue, hidden) = queue_with_hidden_set(u64(seed), 5 + seed % 36)
    for max_steps in [0, 3_000, 100_000] {
      comparison = compare(queue, max_steps)
      rival = Model(queue, hidden, comparison.gap.reservation)
      expect not rival.is_overbooked()
      expect 0 <= comparison.fewest_idle <= min(rival.idle_cores(), comparison.chosen.idle_cores())
      if comparison.fewest_idle == rival.idle_cores() { reached += 1 }
    }
  }

  expect reached >= 20  // Otherwise a limit that was one core out would go unnoticed.
}

test "an answer from C that would break a rule is refused" {
  queue = gap_with([waiting("long", 3, 1, 61)])
  long = Start { job: 1, machines: [0] }
  front = Front { in_turn: [], reservation: Reservation { job: 0, machines: [0], at: 60 } }
  too_soon = Front { ..front, reservation: Reservation { job: 0, machines: [0], at: 59 } }

  OldScheduler.schedule.answer_next(OldChoice { front: too_soon, fillers: [] })
  expect compare(queue, plenty) fails OldSchedulerFault.reservation
  OldScheduler.schedule.answer_next(OldChoice {
    front: Front { ..front, in_turn: [long] },
    fillers: [],
  })

  expect compare(queue, plenty) fails OldSchedulerFault.in_turn
  OldScheduler.schedule.answer_next(OldChoice { front, fillers: [long] })
  expect compare(queue, plenty) fails OldSchedulerFault.filler
}

fn answer_with(in_turn: [Start], reservation: Reservation?) {
  OldScheduler.schedule.answer_next(OldChoice {
    front: Front { in_turn, reservation },
    fillers: [],
  })
}

test "an answer from C that fits, but is unfair to the oldest job, is refused" {
  queue = gap_with([waiting("wide", 9, 1, 60), waiting("small", 1, 1, 60)])
  oldest = Reservation { job: 0, machines: [0], at: 60 }
  small = Start { job: 2, machines: [0] }

  answer_with([], Reservation { ..oldest, job: 1 })
  expect compare(queue, plenty) fails OldSchedulerFault.out_of_turn
  answer_with([], none)
  expect compare(queue, plenty) fails OldSchedulerFault.out_of_turn
  answer_with([small], each(none, some(oldest)))
  expect compare(queue, plenty) fails OldSchedulerFault.out_of_turn
  answer_with([], Reservation { ..oldest, at: each(61, 2_147_483_647) })
  expect compare(queue, plenty) fails OldSchedulerFault.late
  answer_with([], oldest)
  expect compare(queue, plenty) succeeds
}

// Each machine has 8 cores free, which 5 + 3 or 6 + 2 would fill. First-fit uses up the small jobs
// first, and leaves 4 cores idle on one machine, 3 on each of 100, and 2 on each of 37.
test "a cluster too large for one search is still filled" {
  var queue = Queue { machines: [], running: [], waiting: [waiting("large", 9, 0, 60)] }
  for at in 0..200 {
    queue.machines.push(machine("n{at}", 9, 1_000))
    queue.running.push(running([at], 1, 0, 60))
  }

  for cores in [3, 2, 5, 6] {
    for at in 0..100 { queue.waiting.push(waiting("job", cores, at, 60)) }
  }

  comparison = compare(queue, 20_000_000)
  expect comparison.first_fit.idle_cores() == 378
  expect comparison.chosen.idle_cores() == 0 and comparison.is_best_possible()
}

// Each machine has 32 cores free. No two have the same memory free, so no two ways of placing a job
// are alike.
fn gap_on(machine_count: Int) -> Queue {
  large = waiting("large", 64, 0, 600, machine_count)
  var queue = Queue { machines: [], running: [], waiting: [large] }
  for at in 0..machine_count {
    queue.machines.push(machine("n{at}", 64, 262_144))
    queue.running.push(running([at], 32, 1_000 + at, 600))
  }

  queue
}

test "two jobs that fill 40 machines replace one that takes 21, and any small ones beside it" {
  var queue = gap_on(40)
  for width in [21, 20, 20] { queue.waiting.push(waiting("job", 32, 1_000, 60, width)) }
  small_jobs = each(0, 200)
  for at in 0..small_jobs { queue.waiting.push(waiting("small", 1, at, 60)) }

  comparison = compare(queue, plenty)
  expect comparison.first_fit.idle_cores() == 608 - small_jobs
  expect comparison.chosen.idle_cores() == 0 and comparison.is_best_possible()
}

test "jobs that each fill a machine replace one that part-fills most of them" {
  machine_count = each(200, 1_000)
  width = machine_count * 3 / 4
  var queue = gap_on(machine_count)
  queue.waiting.push(waiting("wide", 20, 1_000, 60, width))
  for at in 0..machine_count { queue.waiting.push(waiting("job", 32, at, 60)) }

  comparison = compare(queue, machine_count * 100_000)
  expect comparison.first_fit.idle_cores() == width * 12
  expect comparison.chosen.idle_cores() == 0
}

// A few wide jobs are put on machines at random, and each machine is left with just the room that
// they take, now and after the gap. So they fit together, leave no core idle, and can hardly move.
fn queue_with_exact_fit(seed: u64, machine_count: Size, job_count: Int) -> Queue {
  var rng = random.new(seed), machines = positions(machine_count)
  var taken = List.filled(machine_count, Amount { cores: 0, memory: 0 })
  var lasting = List.filled(machine_count, 0)
  large = waiting("large", 200, 0, 9, machine_count)
  var queue = Queue { machines: [], running: [], waiting: [large] }
  for _ in 0..job_count {
    width = rng.between(machine_count / 4, machine_count * 3 / 4)
    limit = if rng.chance(0.25) { 61 } else { 60 }
    job = waiting("job", 2 * rng.between(1, 6), 4 * rng.between(1, 8), limit, width)
    queue.waiting.push(job)
    rng.shuffle(edit machines)
    for at in machines[..width] {
      taken[at] = taken[at].plus(job.need)
      if limit > 60 { lasting[at] += job.need.cores }
    }
  }

  for at in 0..machine_count {
    queue.machines.push(machine("n{at}", 400, taken[at].memory))
    queue.running.push(running([at], 200 - lasting[at], 0, 600))
    queue.running.push(running([at], 200 + lasting[at] - taken[at].cores, 0, 60))
  }

  queue
}

test "a few wide jobs that fit uneven machines together are found, even among others" {
  set_time_limit(120s)
  var improved = 0
  for seed in 0..60 {
    machine_count = [24, 32, 64, 200][seed % 4]
    var queue = queue_with_exact_fit(u64(seed), machine_count, 3 + seed % 3)
    for other in 0..seed % 5 {
      queue.waiting.insert(1, waiting("other", 3 + 2 * other, 10, 60, machine_count / (other + 2)))
    }

    comparison = compare(queue, 20 * plenty)
    expect comparison.chosen.idle_cores() == 0 and comparison.is_best_possible()
    if comparison.first_fit.idle_cores() > 0 { improved += 1 }
  }

  expect improved >= 40  // Otherwise these queues would be too easy to show anything.
}

fn favoring_last(jobs: [WaitingJob]) -> List<Text> {
  started_names(compare(gap_with(jobs), plenty, favored: jobs.size).chosen).sorted()
}

test "a favored job may tie with the old choice, but not leave one more core idle" {
  pair = ["a", "b"].map(name => waiting(name, 4, 1, 60))
  expect favoring_last(pair + [waiting("thesis", 4, 1, 60)]) == ["a", "thesis"]
  expect favoring_last(pair + [waiting("thesis", 8, 1, 60)]) == ["thesis"]
  expect favoring_last(pair + [waiting("thesis", 7, 1, 60)]) == ["a", "b"]
  expect favoring_last(pair + [waiting("thesis", 8, 1, 61)]) == ["a", "b"]
}

test "a favored job gets the best set that has it, unless that's worse than the old choice" {
  set_time_limit(120s)
  var tied = 0, costly = 0, turned_down = 0
  for seed in 0..2_000 {
    queue = random_queue(u64(seed))
    max_steps = [0, 300, plenty, plenty][seed % 4]
    plain = compare(queue, max_steps)
    old_idle = model_of(plain.first_fit).idle_cores()
    for index, job in queue.waiting {
      favored = compare(queue, max_steps, favored: index)
      if not left_waiting(plain.chosen).has(job) or model_of(plain.gap).first_fit(job) is none {
        expect favored == plain
        continue
      }

      others = left_waiting(plain.gap).filter(other => other != job)
      fewest_idle = model_of(plain.gap).fewest_idle_with(job, others) else panic("it fits alone")
      :granted(_, cost) = favored.favor else {
        expect favored.favor is :refused(refused, _) and refused == index
        expect Comparison { ..favored, favor: :unneeded } == plain
        expect fewest_idle > old_idle or max_steps < plenty
        turned_down += 1
        continue
      }

      chosen = model_of(favored.chosen)
      expect favored.gap == plain.gap and favored.first_fit == plain.first_fit
      expect started_names(favored.chosen).has(job.name) and not chosen.is_overbooked()
      expect left_waiting(favored.chosen).all(other => chosen.first_fit(other) is none)
      expect fewest_idle <= chosen.idle_cores() <= old_idle
      if max_steps < plenty { continue }

      expect chosen.idle_cores() == fewest_idle
      expect cost == fewest_idle - plain.chosen.idle_cores() == favored.most_missed()
      if fewest_idle == old_idle { tied += 1 }
      if cost > 0 { costly += 1 }
    }
  }

  // Otherwise these queues would be too easy to show anything.
  expect tied >= 50 and costly >= 50 and turned_down >= 50
}

test "only the favored job goes ahead of older ones that are alike" {
  var jumps = 0
  for seed in 0..1_000 {
    queue = random_queue(u64(seed), max_jobs: 60)
    favored = queue.waiting.size - 1
    comparison = compare(queue, [0, 1_000, 30_000][seed % 3], favored)
    plan = comparison.chosen
    gap = plan.reservation?.at else continue
    for start in plan.starts {
      is_in_turn = comparison.gap.starts.has(start)
      for index, job in queue.waiting {
        if are_alike(job, queue.waiting[start.job], gap) and plan.is_undecided(index) {
          expect index != favored or is_in_turn
          expect index > start.job or start.job == favored
          if index < start.job { jumps += 1 }
        }
      }
    }
  }

  expect jumps >= 30
}

test "a favor is still granted, and is no worse, when the jobs and the cluster are wider" {
  set_time_limit(120s)
  var granted = 0
  for seed in 0..1_000 {
    small = random_queue(u64(seed))
    times = [2, 3, 5, 12, 40][seed % 5]
    for job in 0..small.waiting.size {
      narrow = compare(small, plenty, favored: job)
      if narrow.favor is not :granted(_, _) { continue }

      wide = compare(widened(small, times), 10 * plenty, favored: job).chosen
      expect not wide.is_undecided(job) and wide.idle_cores() <= times * narrow.chosen.idle_cores()
      granted += 1
    }
  }

  expect granted >= 100
}

// The old choice leaves nothing idle, and only the last machine has the memory for "partner".
test "on a large cluster, a favored job finds the one machine where it costs nothing" {
  var queue = gap_on(200)
  queue.machines[199].capacity.memory *= 2
  for at in 0..200 { queue.waiting.push(waiting("job", 32, at % 7, 60)) }
  queue.waiting.push(waiting("partner", 12, 300_000, 60))
  queue.waiting.push(waiting("thesis", 20, 1_000, 60))

  thesis = queue.waiting.size - 1
  chosen = compare(queue, 20 * plenty, favored: thesis).chosen
  expect chosen.idle_cores() == 0 and chosen.starts.has(Start { job: thesis, machines: [199] })
}
