// Plays a queue forward under each choice, supposing that no jobs arrive and each uses its whole
// limit. Here a time is a number of minutes from when the queue was saved.
import ./comparison { Comparison, compare }
import ./fairness {
  could_ever_run, due_job_is_served, fits_when_empty, is_due, is_fair, ready_beside,
  reserved_job_is_due,
}
import ./plan { Plan, never_overbooked }
import ./positions { positions }
import ./promises {
  Resource, held_by, is_complete, load_only_falls, running_load, share, started_load, unused,
}
import ./queue { Count, Positive, Queue, Reservation, RunningJob, Start }

part outcomes, proofs/playing, proofs/reserving

// How to play a queue forward. Here a job is a position in the saved queue's waiting jobs.
pub data Outlook {
  minutes: Positive,
  max_steps: Int,         // For the search at each minute after 0.
  favored: Size? = none,  // The new play favors this job at those minutes.
}

// What's asked about. For one job, each play stops as soon as that job's outcome is known.
pub type Scope = whole_queue | one_job(Size)

pub type Forecast { pub readonly minutes: Positive, scope: Scope, first_fit: Play, chosen: Play }

// `now` decides minute 0.
pub fn forecast(now: Comparison, outlook: Outlook, scope: Scope = :whole_queue) -> Forecast {
  claim if succeeds {
    result.first_fit.queue == now.gap.queue and result.chosen.queue == now.gap.queue
  }

  claim if succeeds {
    result.first_fit.keeps_promises(now, outlook.minutes, scope)
      and result.chosen.keeps_promises(now, outlook.minutes, scope)
  }

  without_search = Outlook { minutes: outlook.minutes, max_steps: 0 }
  Forecast {
    minutes: outlook.minutes,
    scope,
    first_fit: play_out(now, without_search, scope, :first_fit),
    chosen: play_out(now, outlook, scope, :chosen),
  }
}

type Choice = first_fit | chosen

fn Choice.plan_in(self, comparison: Comparison) -> Plan {
  match self {
    :first_fit => comparison.first_fit
    :chosen => comparison.chosen
  }
}

// `job` is a position in the saved queue's list of waiting jobs.
pub data TimedStart { job: Size, machines: List<Size>, at: Count }

// A reserved start, in the same terms.
data Promise { job: Size, at: Size }

type Play {
  queue: Frozen<Queue>,  // As it was saved.
  starts: List<TimedStart> = [],
  idle_core_minutes: i128 = 0,  // While a job that could run was waiting.
  minute: Count = 0,  // The last at which jobs had a chance to start.
  promises: ProofOnly<List<Promise>> = proof_only([]),  // One for each plan's reservation.
  waiting: List<Size>,  // The jobs that haven't started, oldest first.
}
  // **Rule 2.** No machine is promised more than it has, at any minute, and no job starts twice.
  claim is_never_overbooked(@queue, @starts)
  claim @starts.all_distinct(start => start.job)
  claim every start in @starts {
    is_complete(@queue, start.job, start.machines) and start.at <= @minute
  }

  claim are_left(@waiting, @queue, @starts)
  claim every promise in @promises { is_on_course(promise, @queue, @starts, @minute) }

// **Rule 1.** A job that's given a reserved start, now or later, starts at that very minute. If
// that's beyond the play's end, it doesn't start.
spec fn Play.keeps_promises(self, now: Comparison, minutes: Int, scope: Scope) -> Bool {
  end = if scope is :one_job(job) and @knows_outcome_of(job) { @minute } else { minutes }
  @has_promised(now.gap.reservation) and every promise in @promises {
    if promise.at <= end {
      @starts.any(start => start.job == promise.job and start.at == promise.at)
    } else {
      not @starts.any(start => start.job == promise.job)
    }
  }
}

spec fn Play.has_promised(self, reservation: Reservation?) -> Bool {
  reserved = reservation else return true
  @promises.any(promise => promise.job == reserved.job and promise.at == reserved.at)
}

spec fn is_never_overbooked(queue: Queue, starts: [TimedStart]) -> Bool {
  every machine in 0..queue.machines.size {
    every resource: Resource {
      every minute: Int {
        if minute >= 0 {
          unused_in_play(queue, starts, machine, resource, minute) >= 0
        }
      }
    }
  }
}

spec fn unused_in_play(
  queue: Queue,
  starts: [TimedStart],
  machine: Size,
  resource: Resource,
  minute: Int,
) -> Int {
  has = queue.machines.get(machine) else return 0
  share(has.capacity, resource)
    - running_load(queue.running, machine, resource, minute)
    - timed_load(queue, starts, machine, resource, minute)
}

spec fn timed_load(
  queue: Queue,
  starts: [TimedStart],
  machine: Size,
  resource: Resource,
  minute: Int,
) -> Int {
  starts.sum(start => if start.machines.has(machine) {
    held_by(queue, start.job, resource, minute - start.at)
  } else {
    0
  })
}

fn play_out(now: Comparison, outlook: Outlook, scope: Scope, choice: Choice) -> Play {
  claim if succeeds {
    result.queue == now.gap.queue and result.keeps_promises(now, outlook.minutes, scope)
  }

  Outlook { minutes, max_steps, favored } = outlook
  var plan = choice.plan_in(now), play = Play(plan), minute: Count = 0
  spec var gap = now.gap
  loop {
    invariant play.queue == now.gap.queue and play.minute <= minute <= minutes
    invariant play.has_promised(now.gap.reservation)
      or (minute == 0 and play.is_new() and plan.reservation == now.gap.reservation)

    // The plan is a fair one for the queue as it stands, and no reserved start has gone by.
    invariant is_fair(gap)
      and plan.builds_on(gap)
      and play.stands_as(plan.queue, minute)
      and play.skips_no_promise(minute)

    play.follow(plan, minute, proof_only(gap))
    prove play.has_promised(now.gap.reservation)
    if scope is :one_job(job) and play.knows_outcome_of(job) { return play }

    // Without a reservation, every job that could ever run has started.
    reserved = plan.reservation else return play
    next = minute + next_end(plan, reserved)
    play.idle_core_minutes += i128(plan.idle_cores()) * (min(next, minutes) - minute)
    if next > minutes { return play }

    minute = next
    comparison = compare(play.queue_at(minute), max_steps, play.place_in_line(favored))
    plan = choice.plan_in(comparison)
    spec gap = comparison.gap
  }
}

// Returns a play of the plan's queue, in which nothing has started yet.
fn Play.new(plan: Plan) -> Play {
  claim result.queue == plan.queue and result.minute == 0 and result.stands_as(plan.queue, 0)
  claim result.is_new()

  proof running_jobs_fit(plan)
  Play { queue: plan.queue, waiting: positions(plan.queue.waiting.size) }
}

// The queue as it would be saved at this minute, before any more jobs start.
fn Play.queue_at(self, minute: Count) -> Queue {
  proved require @minute <= minute
  claim @stands_as(result, minute)

  var running = List<RunningJob>()
  for at, job in @queue.running {
    invariant holds_as_much(running, @queue, @queue.running[..at], [], minute)

    minutes_left = job.minutes_left - minute
    if minutes_left > 0 { running.push(RunningJob { ..job, minutes_left }) }
  }

  for at, start in @starts {
    invariant holds_as_much(running, @queue, @queue.running, @starts[..at], minute)

    job = @queue.waiting[start.job]
    minutes_left = start.at + job.time_limit - minute
    if minutes_left > 0 {
      running.push(RunningJob {
        name: job.name,
        machines: start.machines,
        need: job.need,
        minutes_left,
      })
    }
  }

  Queue { machines: @queue.machines, running, waiting: @waiting.map(job => @queue.waiting[job]) }
}

// Where a job of the saved queue is in the queue as it stands. It's none once the job has started.
fn Play.place_in_line(self, job: Size?) -> Size? { @waiting.find(try job) }

// Whether the job has started, or never can. No later minute could change what becomes of it.
fn Play.knows_outcome_of(self, job: Size) -> Bool {
  not @waiting.has(job) or not fits_when_empty(@queue, job)
}

// Starts the jobs of a plan for the queue as it stands at this minute.
fn Play.follow(edit self, plan: Plan, minute: Count, gap: ProofOnly<Plan>) {
  proved require @minute <= minute and @stands_as(plan.queue, minute) and @skips_no_promise(minute)
  proved require is_fair(gap) and plan.builds_on(gap)
  claim @queue == old @queue and @minute == minute
  claim @promises == old @promises + promises_of(plan, old @waiting, minute)
  claim every promise in @promises {
    promise.at <= minute or promise.at == minute + (plan.reservation?.at else 0)
  }

  starts = plan.starts.map(start => TimedStart {
    job: @waiting[start.job],
    machines: start.machines,
    at: minute,
  })

  started = Set.of(starts.map(start => start.job))
  waiting = @waiting.filter(job => not started.has(job))
  proof stays_within_machines(self, plan, starts, minute)
  proof starts_once(self, plan, starts, minute)
  proof rest_are_left(self, starts, started)
  proof stays_on_course(self, gap, plan, starts, minute)
  spec promises = @promises + promises_of(plan, @waiting, minute)
  self = Play { ..self, starts: @starts + starts, minute, promises: proof_only(promises), waiting }
}

// How long it is until a job ends. One does at the reserved start, or that could have been sooner.
fn next_end(plan: Plan, reserved: Reservation) -> Positive {
  claim result <= reserved.at

  var soonest = reserved.at
  for job in plan.queue.running { soonest = min(soonest, job.minutes_left) }
  for start in plan.starts {
    soonest = min(soonest, plan.queue.waiting[start.job].time_limit)
  }

  soonest
}
