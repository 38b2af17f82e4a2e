// The rules of the new choice. There's more in favor.tests, scheduler_faults.tests and
// search_quality.tests.
import ./large_samples { queue_with_hidden_set }
import ./model { Model }
import ./plan_helpers { are_alike, left_waiting, model_of, started_names }
import ./queue { Amount, WaitingJob }
import ./samples { gap_with, plenty, random_queue, waiting }

fn chosen_from(jobs: [WaitingJob]) -> List<Text> {
  started_names(compare(gap_with(jobs), plenty).chosen)
}

test "a set is chosen by its cores, its memory and its time limits" {
  first = waiting("first", 5, 1, 60)
  expect chosen_from([first, waiting("a", 4, 16, 60), waiting("b", 4, 16, 60)]) == ["a", "b"]
  expect chosen_from([first, waiting("a", 4, 16, 60), waiting("b", 4, 17, 60)]) == ["first"]
  expect chosen_from([first, waiting("a", 4, 16, 60), waiting("b", 4, 16, 61)]) == ["first"]
}

test "first-fit's choice stands unless another leaves fewer cores idle" {
  expect chosen_from([waiting("a", 3, 20, 60), waiting("b", 3, 1, 9), waiting("c", 6, 20, 9)])
    == ["a", "b"]
}

test "the new choice is the best of all, and keeps every rule, however soon the search stops" {
  var improved = 0
  for seed in 0..2_000 {
    queue = random_queue(u64(seed))
    for max_steps in [0, 30, 100, 1_000, plenty] {
      comparison = compare(queue, max_steps)
      fewest_idle = model_of(comparison.gap).fewest_idle(left_waiting(comparison.gap))
      old_idle = model_of(comparison.first_fit).idle_cores()
      chosen = model_of(comparison.chosen)

      expect not chosen.is_overbooked()
      expect comparison.fewest_idle <= fewest_idle <= chosen.idle_cores() <= old_idle
      expect left_waiting(comparison.chosen).all(job => chosen.first_fit(job) is none)
      if max_steps == plenty {
        expect comparison.is_best_possible() and chosen.idle_cores() == fewest_idle
        if fewest_idle < old_idle { improved += 1 }
      }
    }
  }

  expect improved >= 100  // Otherwise these queues would be too easy to show anything.
}

test "with 5 to 40 machines, no hidden set beats what the report says is possible" {
  var reached = 0
  for seed in 0..180 {
    (queue, hidden) = queue_with_hidden_set(u64(seed), 5 + seed % 36)
    for max_steps in [0, 3_000, 100_000] {
      comparison = compare(queue, max_steps)
      rival = Model(queue, hidden, comparison.gap.reservation)
      expect not rival.is_overbooked()
      expect 0 <= comparison.fewest_idle <= min(rival.idle_cores(), comparison.chosen.idle_cores())
      if comparison.fewest_idle == rival.idle_cores() { reached += 1 }
    }
  }

  expect reached >= 20  // Otherwise a limit that was one core out would go unnoticed.
}

test "of jobs that are alike, the oldest start" {
  alike = ["a", "b", "c"].map(name => waiting(name, 4, 1, 30))
  expect chosen_from([waiting("first", 5, 1, 60)] + alike) == ["a", "b"]
}

test "no filler starts while an older job that's alike waits, however soon the search stops" {
  var rivalries = 0
  for seed in 0..300 {
    queue = random_queue(u64(seed), max_jobs: 40)
    for max_steps in [0, 1_000, 30_000] {
      plan = compare(queue, max_steps).chosen
      gap = plan.reservation?.at else continue
      for start in plan.starts {
        for index, job in queue.waiting {
          if are_alike(job, queue.waiting[start.job], gap) and plan.is_undecided(index) {
            expect index > start.job
            rivalries += 1
          }
        }
      }
    }
  }

  expect rivalries >= 100
}

fn scaled(amount: Amount, unit: Int) -> Amount {
  Amount { cores: amount.cores * unit, memory: amount.memory * unit }
}

// Claims say nothing of a call that panics, so this looks for an overflow.
test "a queue in the largest units gets the same reservation and the same idle cores" (seed: u64) {
  unit = 2_147_483_647 / 12
  small = random_queue(seed)
  var large = copy small
  for edit each in large.machines { each.capacity = scaled(each.capacity, unit) }
  for edit job in large.running {
    job.need = scaled(job.need, unit)
    job.minutes_left *= unit
  }

  for edit job in large.waiting {
    job.need = scaled(job.need, unit)
    job.time_limit *= unit
  }

  (expected, found) = (compare(small, plenty), compare(large, plenty))
  expect (found.gap.reservation?.at else 0) == unit * (expected.gap.reservation?.at else 0)
  expect found.is_best_possible() and found.fewest_idle == unit * expected.fewest_idle
}
