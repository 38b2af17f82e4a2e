import ./large_samples { gap_on, widened }
import ./plan_helpers { are_alike, left_waiting, model_of, started_names }
import ./queue { Start, WaitingJob }
import ./samples { gap_with, plenty, random_queue, waiting }

fn favoring_last(jobs: [WaitingJob]) -> List<Text> {
  started_names(compare(gap_with(jobs), plenty, favored: jobs.size).chosen).sorted()
}

test "a favored job may tie with the old choice, but not leave one more core idle" {
  pair = ["a", "b"].map(name => waiting(name, 4, 1, 60))
  expect favoring_last(pair + [waiting("thesis", 4, 1, 60)]) == ["a", "thesis"]
  expect favoring_last(pair + [waiting("thesis", 8, 1, 60)]) == ["thesis"]
  expect favoring_last(pair + [waiting("thesis", 7, 1, 60)]) == ["a", "b"]
  expect favoring_last(pair + [waiting("thesis", 8, 1, 61)]) == ["a", "b"]
}

test "a favored job gets the best set that has it, unless that's worse than the old choice" {
  set_time_limit(120s)
  var tied = 0, costly = 0, turned_down = 0
  for seed in 0..2_000 {
    queue = random_queue(u64(seed))
    max_steps = [0, 300, plenty, plenty][seed % 4]
    plain = compare(queue, max_steps)
    old_idle = model_of(plain.first_fit).idle_cores()
    for index, job in queue.waiting {
      favored = compare(queue, max_steps, favored: index)
      if not left_waiting(plain.chosen).has(job) or model_of(plain.gap).first_fit(job) is none {
        expect favored == plain
        continue
      }

      others = left_waiting(plain.gap).filter(other => other != job)
      fewest_idle = model_of(plain.gap).fewest_idle_with(job, others) else panic("it fits alone")
      :granted(_, cost) = favored.favor else {
        expect favored.favor is :refused(refused, _) and refused == index
        expect Comparison { ..favored, favor: :unneeded } == plain
        expect fewest_idle > old_idle or max_steps < plenty
        turned_down += 1
        continue
      }

      chosen = model_of(favored.chosen)
      expect favored.gap == plain.gap and favored.first_fit == plain.first_fit
      expect started_names(favored.chosen).has(job.name) and not chosen.is_overbooked()
      expect left_waiting(favored.chosen).all(other => chosen.first_fit(other) is none)
      expect fewest_idle <= chosen.idle_cores() <= old_idle
      if max_steps < plenty { continue }

      expect chosen.idle_cores() == fewest_idle
      expect cost == fewest_idle - plain.chosen.idle_cores() == favored.most_missed()
      if fewest_idle == old_idle { tied += 1 }
      if cost > 0 { costly += 1 }
    }
  }

  // Otherwise these queues would be too easy to show anything.
  expect tied >= 50 and costly >= 50 and turned_down >= 50
}

test "only the favored job goes ahead of older ones that are alike" {
  var jumps = 0
  for seed in 0..1_000 {
    queue = random_queue(u64(seed), max_jobs: 60)
    favored = queue.waiting.size - 1
    comparison = compare(queue, [0, 1_000, 30_000][seed % 3], favored)
    plan = comparison.chosen
    gap = plan.reservation?.at else continue
    for start in plan.starts {
      is_in_turn = comparison.gap.starts.has(start)
      for index, job in queue.waiting {
        if are_alike(job, queue.waiting[start.job], gap) and plan.is_undecided(index) {
          expect index != favored or is_in_turn
          expect index > start.job or start.job == favored
          if index < start.job { jumps += 1 }
        }
      }
    }
  }

  expect jumps >= 30
}

test "a favor is still granted, and is no worse, when the jobs and the cluster are wider" {
  set_time_limit(120s)
  var granted = 0
  for seed in 0..1_000 {
    small = random_queue(u64(seed))
    times = [2, 3, 5, 12, 40][seed % 5]
    for job in 0..small.waiting.size {
      narrow = compare(small, plenty, favored: job)
      if narrow.favor is not :granted(_, _) { continue }

      wide = compare(widened(small, times), 10 * plenty, favored: job).chosen
      expect not wide.is_undecided(job) and wide.idle_cores() <= times * narrow.chosen.idle_cores()
      granted += 1
    }
  }

  expect granted >= 100
}

// The old choice leaves nothing idle, and only the last machine has the memory for "partner".
test "on a large cluster, a favored job finds the one machine where it costs nothing" {
  var queue = gap_on(200)
  queue.machines[199].capacity.memory *= 2
  for at in 0..200 { queue.waiting.push(waiting("job", 32, at % 7, 60)) }
  queue.waiting.push(waiting("partner", 12, 300_000, 60))
  queue.waiting.push(waiting("thesis", 20, 1_000, 60))

  thesis = queue.waiting.size - 1
  chosen = compare(queue, 20 * plenty, favored: thesis).chosen
  expect chosen.idle_cores() == 0 and chosen.starts.has(Start { job: thesis, machines: [199] })
}
