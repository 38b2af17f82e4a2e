// Plays a queue forward under each choice, supposing that no jobs arrive and each uses its whole
// limit. Here a time is a number of minutes from when the queue was saved.
import ./comparison { Comparison, compare }
import ./plan { Plan }
import ./queue { Count, Positive, Queue, Reservation, RunningJob }

pub data Forecast { minutes: Positive, first_fit: Play, chosen: Play }

// `now` decides minute 0, and the search has `max_steps` at each later minute.
pub fn forecast(now: Comparison, minutes: Positive, max_steps: Int) -> Forecast {
  Forecast {
    minutes,
    first_fit: play_out(now, :first_fit, minutes, max_steps: 0),  // It has no use for a search.
    chosen: play_out(now, :chosen, minutes, max_steps),
  }
}

type Choice = first_fit | chosen

fn Choice.plan_in(self, comparison: Comparison) -> Plan {
  match self {
    :first_fit => comparison.first_fit
    :chosen => comparison.chosen
  }
}

// `job` is a position in the saved queue's list of waiting jobs.
pub data TimedStart { job: Size, machines: List<Size>, at: Count }

pub type Play {
  pub readonly queue: Frozen<Queue>,  // As it was saved.
  pub readonly starts: List<TimedStart> = [],
  pub readonly idle_core_minutes: i128 = 0,  // While a job that could run was waiting.
  waiting: List<Size>,                       // The jobs that haven't started, oldest first.
}

fn play_out(now: Comparison, choice: Choice, minutes: Positive, max_steps: Int) -> Play {
  var play = Play(now.gap.queue), plan = choice.plan_in(now), minute: Count = 0
  loop {
    play.follow(plan, minute)

    // Without a reservation, every job that could ever run has started.
    reserved = plan.reservation else return play
    next = minute + next_end(plan, reserved)
    play.idle_core_minutes += i128(plan.idle_cores()) * (min(next, minutes) - minute)
    if next > minutes { return play }

    minute = next
    plan = choice.plan_in(compare(play.queue_at(minute), max_steps))
  }
}

fn Play.new(queue: Frozen<Queue>) -> Play {
  Play { queue, waiting: List.filled_by(queue.waiting.size, job => Size(job)) }
}

// The queue as it would be saved at this minute, before any more jobs start.
fn Play.queue_at(self, minute: Count) -> Queue {
  var running = List<RunningJob>()
  for job in @queue.running {
    minutes_left = job.minutes_left - minute
    if minutes_left > 0 { running.push(RunningJob { ..job, minutes_left }) }
  }

  for start in @starts {
    job = @queue.waiting[start.job]
    minutes_left = start.at + job.time_limit - minute
    if minutes_left > 0 {
      running.push(RunningJob {
        name: job.name,
        machines: start.machines,
        need: job.need,
        minutes_left,
      })
    }
  }

  Queue { machines: @queue.machines, running, waiting: @waiting.map(job => @queue.waiting[job]) }
}

// Starts the jobs of a plan for the queue as it stands at this minute.
fn Play.follow(edit self, plan: Plan, minute: Count) {
  starts = plan.starts.map(start => TimedStart {
    job: @waiting[start.job],
    machines: start.machines,
    at: minute,
  })

  started = Set.of(starts.map(start => start.job))
  self = Play {
    ..self,
    starts: @starts + starts,
    waiting: @waiting.filter(job => not started.has(job)),
  }
}

// How long it is until a job ends. One does at the reserved start, or that could have been sooner.
fn next_end(plan: Plan, reserved: Reservation) -> Positive {
  var soonest = reserved.at
  for job in plan.queue.running { soonest = min(soonest, job.minutes_left) }
  for start in plan.starts {
    soonest = min(soonest, plan.queue.waiting[start.job].time_limit)
  }

  soonest
}
