import ./comparison { compare }
import ./model { Model }
import ./queue { Amount, Queue, WaitingJob }
import ./samples { gap_with, random_queue, waiting }

// The reason for a job that's behind one filler, which leaves 3 cores and 12 MB free.
fn reason_for(job: WaitingJob) -> Reason? {
  why_waiting(compare(gap_with([waiting("filler", 5, 20, 60), job]), 1_000).first_fit, 2)
}

test "each reason begins exactly where the job stops fitting" {
  expect reason_for(waiting("job", 3, 12, 60)) is none
  expect reason_for(waiting("job", 4, 12, 60)) == :lacks_cores(0)
  expect reason_for(waiting("job", 3, 13, 60)) == :lacks_memory(0)
  expect reason_for(waiting("job", 3, 12, 61)) == :would_delay(0)
  expect reason_for(waiting("job", 16, 64, 60)) == :lacks_cores(0)
  expect reason_for(waiting("job", 17, 64, 60)) == :too_large(0)
  expect reason_for(waiting("job", 16, 65, 60)) == :too_large(0)
  expect reason_for(waiting("job", 1, 1, 60, machine_count: 2)) == :too_large(1)
}

test "the model agrees with each reason, and lets the job start once that's mended" {
  for seed in 0..1_000 {
    queue = random_queue(u64(seed))
    plan = compare(queue, 10_000).chosen
    model = Model(queue, plan.starts, plan.reservation)
    for index, job in queue.waiting {
      reason = why_waiting(plan, index)
      expect (reason is none) == plan.starts.any(start => start.job == index)

      brief = WaitingJob { ..job, time_limit: 1 }
      lean = WaitingJob { ..brief, need: Amount { ..job.need, memory: 0 } }
      match reason else continue {
        :reserved => expect model.first_fit(job) is none
        :too_large(count) =>
          expect count == Model(Queue { ..queue, running: [] }).machines_for(job).size
        :lacks_cores(count) => expect count == model.machines_for(lean).size
        :lacks_memory(count) => {
          expect count == model.machines_for(brief).size and model.first_fit(lean) is not none
        }
        :would_delay(count) => {
          gap = plan.reservation?.at else panic("only a reserved start can be delayed")
          expect count == model.machines_for(job).size
          expect model.first_fit(WaitingJob { ..job, time_limit: gap }) is not none
        }
      }
    }
  }
}

test "other fillers are blamed just when the model has room for the job without them" {
  var blamed = 0
  for seed in 0..1_000 {
    queue = random_queue(u64(seed))
    comparison = compare(queue, 10_000)
    without_fillers = Model(queue, comparison.gap.starts, comparison.gap.reservation)
    for index, job in queue.waiting {
      wait = wait_of(comparison, index) else continue
      expect wait.is_passed_over == (without_fillers.first_fit(job) is not none)
      if wait.is_passed_over { blamed += 1 }
    }
  }

  expect blamed >= 100
}
