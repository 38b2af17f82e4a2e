// The search finds good sets on clusters that are too large for it to try every one.
import ./comparison { compare }
import ./large_samples { gap_on, queue_with_exact_fit, widened }
import ./plan_helpers { left_waiting, model_of }
import ./queue { Queue }
import ./samples { machine, plenty, random_queue, running, waiting }

// Each machine has 8 cores free, which 5 + 3 or 6 + 2 would fill. First-fit uses up the small jobs
// first, and leaves 4 cores idle on one machine, 3 on each of 100, and 2 on each of 37.
test "a cluster too large for one search is still filled" {
  var queue = Queue { machines: [], running: [], waiting: [waiting("large", 9, 0, 60)] }
  for at in 0..200 {
    queue.machines.push(machine("n{at}", 9, 1_000))
    queue.running.push(running([at], 1, 0, 60))
  }

  for cores in [3, 2, 5, 6] {
    for at in 0..100 { queue.waiting.push(waiting("job", cores, at, 60)) }
  }

  comparison = compare(queue, 20_000_000)
  expect comparison.first_fit.idle_cores() == 378
  expect comparison.chosen.idle_cores() == 0 and comparison.is_best_possible()
}

// Whatever set is best for the small queue also fits the wide one, side by side with its copies.
test "a choice among a few jobs is no worse when the jobs and the cluster are wider" {
  set_time_limit(120s)
  var improved = 0
  for seed in 0..4_000 {
    small = random_queue(u64(seed))
    narrow = compare(small, 0)
    fewest_idle = model_of(narrow.gap).fewest_idle(left_waiting(narrow.gap))
    if fewest_idle == narrow.first_fit.idle_cores() { continue }

    times = [2, 3, 5, 12, 40][seed % 5]
    wide = compare(widened(small, times), 10 * plenty)
    expect wide.chosen.idle_cores() <= times * fewest_idle
    improved += 1
  }

  expect improved >= 200  // Otherwise these queues would be too easy to show anything.
}

test "two jobs that fill 40 machines replace one that takes 21, and any small ones beside it" {
  var queue = gap_on(40)
  for width in [21, 20, 20] { queue.waiting.push(waiting("job", 32, 1_000, 60, width)) }
  small_jobs = each(0, 200)
  for at in 0..small_jobs { queue.waiting.push(waiting("small", 1, at, 60)) }

  comparison = compare(queue, plenty)
  expect comparison.first_fit.idle_cores() == 608 - small_jobs
  expect comparison.chosen.idle_cores() == 0 and comparison.is_best_possible()
}

test "jobs that each fill a machine replace one that part-fills most of them" {
  machine_count = each(200, 1_000)
  width = machine_count * 3 / 4
  var queue = gap_on(machine_count)
  queue.waiting.push(waiting("wide", 20, 1_000, 60, width))
  for at in 0..machine_count { queue.waiting.push(waiting("job", 32, at, 60)) }

  comparison = compare(queue, machine_count * 100_000)
  expect comparison.first_fit.idle_cores() == width * 12
  expect comparison.chosen.idle_cores() == 0
}

test "a few wide jobs that fit uneven machines together are found, even among others" {
  set_time_limit(120s)
  var improved = 0
  for seed in 0..60 {
    machine_count = [24, 32, 64, 200][seed % 4]
    var queue = queue_with_exact_fit(u64(seed), machine_count, 3 + seed % 3)
    for other in 0..seed % 5 {
      queue.waiting.insert(1, waiting("other", 3 + 2 * other, 10, 60, machine_count / (other + 2)))
    }

    comparison = compare(queue, 20 * plenty)
    expect comparison.chosen.idle_cores() == 0 and comparison.is_best_possible()
    if comparison.first_fit.idle_cores() > 0 { improved += 1 }
  }

  expect improved >= 40  // Otherwise these queues would be too easy to show anything.
}
