// Why a play keeps rule 2: the queue as it stands leaves each machine just what the play does, so
// whatever fits a plan for that queue fits the play.
part of forecast

spec fn is_rising(jobs: [Size]) -> Bool {
  every i in 0..jobs.size {
    every j in 0..i { jobs[j] < jobs[i] }
  }
}

// These are the jobs that haven't started, oldest first.
spec fn are_left(waiting: [Size], queue: Queue, starts: [TimedStart]) -> Bool {
  is_rising(waiting)
    and waiting.all(job => job < queue.waiting.size)
    and every job in 0..queue.waiting.size {
      waiting.has(job) == not starts.any(start => start.job == job)
    }
}

// From `minute` on, the `running` jobs hold just what the `earlier` ones and the starts do.
spec fn holds_as_much(
  running: [RunningJob],
  queue: Queue,
  earlier: [RunningJob],
  starts: [TimedStart],
  minute: Int,
) -> Bool {
  every machine: Size {
    every resource: Resource {
      every later: Int {
        if later >= 0 {
          running_load(running, machine, resource, later)
            == running_load(earlier, machine, resource, minute + later)
              + timed_load(queue, starts, machine, resource, minute + later)
        }
      }
    }
  }
}

spec fn Play.stands_as(self, queue: Queue, minute: Int) -> Bool {
  queue.machines == @queue.machines
    and queue.waiting.size == @waiting.size
    and (every at, job in @waiting { @queue.waiting.get(job) == queue.waiting[at] })
    and holds_as_much(queue.running, @queue, @queue.running, @starts, minute)
}

// The starts are the plan's, in the play's terms.
spec fn Play.takes(self, starts: [TimedStart], from: [Start], minute: Int) -> Bool {
  starts.size == from.size and every at, start in from {
    start.job < @waiting.size
      and starts[at].job == @waiting[start.job]
      and starts[at].machines == start.machines
      and starts[at].at == minute
  }
}

proof fn running_jobs_fit(plan: Plan) {
  claim is_never_overbooked(plan.queue, [])

  prove every machine in 0..plan.queue.machines.size {
    every resource: Resource {
      every minute: Int {
        if minute >= 0 {
          unused_in_play(plan.queue, [], machine, resource, minute) >= 0
        }
      }
    }
  } by {
    never_overbooked(plan, machine, resource, 0)
  }
}

proof fn loads_agree(
  play: Play,
  queue: Queue,
  starts: [TimedStart],
  from: [Start],
  now: Count,
  machine: Size,
  resource: Resource,
  minute: Int,
) {
  require play.stands_as(queue, now), play.takes(starts, from, now)
  claim timed_load(play.queue, starts, machine, resource, minute)
    == started_load(queue, from, machine, resource, minute - now)

  if from.size > 0 {
    loads_agree(
      play,
      queue,
      starts[..from.size - 1],
      from[..from.size - 1],
      now,
      machine,
      resource,
      minute,
    )
  }
}

proof fn unused_agrees(
  play: Play,
  queue: Queue,
  starts: [TimedStart],
  from: [Start],
  now: Count,
  machine: Size,
  resource: Resource,
  minute: Int,
) {
  require play.stands_as(queue, now), play.takes(starts, from, now)
  claim unused_in_play(play.queue, play.starts + starts, machine, resource, minute)
    == if minute < now {
      unused_in_play(play.queue, play.starts, machine, resource, minute)
    } else {
      unused(queue, from, none, machine, resource, minute - now)
    }

  loads_agree(play, queue, starts, from, now, machine, resource, minute)
}

proof fn plan_fits(plan: Plan, machine: Size, resource: Resource, minute: Int) {
  require machine < plan.queue.machines.size
  claim if minute >= 0 {
    unused(plan.queue, plan.starts, none, machine, resource, minute) >= 0
  }

  never_overbooked(plan, machine, resource, 0)
}

proof fn stays_within_machines(play: Play, plan: Plan, starts: [TimedStart], now: Count) {
  require play.stands_as(plan.queue, now), play.takes(starts, plan.starts, now)
  claim is_never_overbooked(play.queue, play.starts + starts)

  prove every machine in 0..play.queue.machines.size {
    every resource: Resource {
      every minute: Int {
        if minute >= 0 {
          unused_in_play(play.queue, play.starts + starts, machine, resource, minute) >= 0
        }
      }
    }
  } by {
    unused_agrees(play, plan.queue, starts, plan.starts, now, machine, resource, minute)
    plan_fits(plan, machine, resource, minute - now)
  }
}

proof fn counted_twice(starts: [Start], i: Int, j: Int) {
  require 0 <= j < i < starts.size
  claim if starts[i].job == starts[j].job { starts.count(start => start.job == starts[i].job) >= 2 }
}

proof fn starts_once(play: Play, plan: Plan, starts: [TimedStart], now: Count) {
  require play.stands_as(plan.queue, now), play.takes(starts, plan.starts, now)
  claim (play.starts + starts).all_distinct(start => start.job)
  claim every start in starts { is_complete(play.queue, start.job, start.machines) }

  prove every i in 0..starts.size {
    every j in 0..i { plan.starts[i].job != plan.starts[j].job }
  } by {
    counted_twice(plan.starts, i, j)
  }

  prove starts.all_distinct(start => start.job)
  prove every start in starts { play.waiting.has(start.job) }
}

proof fn rest_are_left(play: Play, starts: [TimedStart], started: Set<Size>) {
  require every job: Size { started.has(job) == starts.any(start => start.job == job) }
  claim are_left(play.waiting.filter(job => not started.has(job)), play.queue, play.starts + starts)
}
