// Reads plans, for the tests of what's chosen.
import ./model { Model }
import ./plan { Plan }
import ./queue { WaitingJob }

pub fn started_names(plan: Plan) -> List<Text> {
  plan.starts.map(start => plan.queue.waiting[start.job].name)
}

pub fn model_of(plan: Plan) -> Model { Model(plan.queue.value, plan.starts, plan.reservation) }

pub fn left_waiting(plan: Plan) -> List<WaitingJob> {
  var jobs = List<WaitingJob>()
  for index, job in plan.queue.waiting {
    is_started = plan.starts.any(start => start.job == index)
    if not is_started and plan.reservation?.job != index { jobs.push(job) }
  }

  jobs
}

pub fn are_alike(a: WaitingJob, b: WaitingJob, gap: Int) -> Bool {
  (a.machine_count, a.need, a.time_limit > gap) == (b.machine_count, b.need, b.time_limit > gap)
}
