// Why a play keeps rule 1. Until its minute comes, a reserved job stays first in line and due at
// that minute, so each plan on the way has to reserve the same start.
part of forecast

spec fn ready_in_play(queue: Queue, starts: [TimedStart], job: Size, minute: Int) -> Int {
  waiting = queue.waiting.get(job) else return 0
  range_list(0, queue.machines.size).count(machine => {
    unused_in_play(queue, starts, machine, :cores, minute) >= waiting.need.cores
      and unused_in_play(queue, starts, machine, :memory, minute) >= waiting.need.memory
  })
}

// No job that could run has waited longer.
spec fn is_first_in_line(queue: Queue, starts: [TimedStart], job: Size) -> Bool {
  not starts.any(start => start.job == job) and every older in 0..job {
    if could_ever_run(queue, older) { starts.any(start => start.job == older) }
  }
}

// From `now` on, the promised minute is the first at which enough machines have room.
spec fn falls_due(promise: Promise, queue: Queue, starts: [TimedStart], now: Int) -> Bool {
  waiting = queue.waiting.get(promise.job) else return false
  ready_in_play(queue, starts, promise.job, promise.at) >= waiting.machine_count
    and every minute in now..promise.at {
      ready_in_play(queue, starts, promise.job, minute) < waiting.machine_count
    }
}

spec fn is_on_course(promise: Promise, queue: Queue, starts: [TimedStart], now: Int) -> Bool {
  if promise.at <= now {
    starts.any(start => start.job == promise.job and start.at == promise.at)
  } else {
    is_first_in_line(queue, starts, promise.job) and falls_due(promise, queue, starts, now)
  }
}

spec fn promises_of(plan: Plan, waiting: [Size], now: Count) -> [Promise] {
  reserved = plan.reservation else return []
  job = waiting.get(reserved.job) else return []
  [Promise { job, at: now + reserved.at }]
}

spec fn Play.is_new(self) -> Bool {
  @promises.size == 0 and every at, job in @waiting { job == at }
}

// The play can go straight on to this minute.
spec fn Play.skips_no_promise(self, minute: Int) -> Bool {
  every promise in @promises { promise.at <= @minute or minute <= promise.at }
}

proof fn ready_agrees(
  play: Play,
  queue: Queue,
  starts: [TimedStart],
  from: [Start],
  now: Count,
  job: Size,
  minute: Int,
) {
  require play.stands_as(queue, now),
    play.takes(starts, from, now),
    job < play.waiting.size,
    now <= minute
  claim ready_in_play(play.queue, play.starts + starts, play.waiting[job], minute)
    == ready_beside(queue, from, job, minute - now)

  prove every machine in 0..queue.machines.size {
    every resource: Resource {
      unused_in_play(play.queue, play.starts + starts, machine, resource, minute)
        == unused(queue, from, none, machine, resource, minute - now)
    }
  } by {
    unused_agrees(play, queue, starts, from, now, machine, resource, minute)
  }
}

proof fn due_agrees(
  play: Play,
  queue: Queue,
  starts: [TimedStart],
  from: [Start],
  now: Count,
  job: Size,
  promise: Promise,
) {
  require play.stands_as(queue, now), play.takes(starts, from, now), job < play.waiting.size
  require promise.job == play.waiting[job], now <= promise.at
  claim falls_due(promise, play.queue, play.starts + starts, now)
    == is_due(queue, from, job, promise.at - now)

  prove every minute in now..=promise.at {
    ready_in_play(play.queue, play.starts + starts, promise.job, minute)
      == ready_beside(queue, from, job, minute - now)
  } by {
    ready_agrees(play, queue, starts, from, now, job, minute)
  }
}

proof fn could_run_agrees(play: Play, queue: Queue, now: Count, job: Size) {
  require play.stands_as(queue, now), job < play.waiting.size
  claim could_ever_run(queue, job) == could_ever_run(play.queue, play.waiting[job])
}

proof fn new_promise_is_on_course(
  play: Play,
  gap: Plan,
  plan: Plan,
  starts: [TimedStart],
  now: Count,
  reserved: Reservation,
) {
  require play.stands_as(plan.queue, now), play.takes(starts, plan.starts, now)
  require is_fair(gap), plan.builds_on(gap), plan.reservation == reserved

  spec promise = Promise { job: play.waiting[reserved.job], at: now + reserved.at }
  claim is_on_course(promise, play.queue, play.starts + starts, now)

  reserved_job_is_due(gap, plan, reserved)
  due_agrees(play, plan.queue, starts, plan.starts, now, reserved.job, promise)
  prove play.waiting.has(promise.job)
  prove not (play.starts + starts).any(start => start.job == promise.job)
  prove every at in 0..reserved.job {
    if could_ever_run(play.queue, play.waiting[at]) {
      starts.any(start => start.job == play.waiting[at])
    }
  }

  prove is_first_in_line(play.queue, play.starts + starts, promise.job)
}

// A promise that was still open is kept now, or else it's the plan's own.
proof fn promise_is_served(
  play: Play,
  gap: Plan,
  plan: Plan,
  starts: [TimedStart],
  now: Count,
  promise: Promise,
) {
  require play.stands_as(plan.queue, now), play.takes(starts, plan.starts, now)
  require is_fair(gap), plan.builds_on(gap), play.minute <= now <= promise.at
  require is_first_in_line(play.queue, play.starts, promise.job),
    falls_due(promise, play.queue, play.starts, play.minute)
  claim if promise.at == now {
    starts.any(start => start.job == promise.job and start.at == now)
  } else {
    promises_of(plan, play.waiting, now) == [promise]
  }

  prove play.waiting.has(promise.job)

  job = play.waiting.find(promise.job) else return
  due_agrees(play, plan.queue, [], [], now, job, promise)
  prove every older in 0..job { not could_ever_run(plan.queue, older) } by {
    could_run_agrees(play, plan.queue, now, older)
  }

  due_job_is_served(gap, plan, job, promise.at - now)
}

proof fn stays_on_course(play: Play, gap: Plan, plan: Plan, starts: [TimedStart], now: Count) {
  require play.stands_as(plan.queue, now), play.takes(starts, plan.starts, now)
  require is_fair(gap), plan.builds_on(gap), play.minute <= now, play.skips_no_promise(now)
  claim every promise in play.promises + promises_of(plan, play.waiting, now) {
    is_on_course(promise, play.queue, play.starts + starts, now)
      and (promise.at <= now or promise.at == now + (plan.reservation?.at else 0))
  }

  if plan.reservation is some(reserved) {
    new_promise_is_on_course(play, gap, plan, starts, now, reserved)
  }

  prove every promise in play.promises {
    if promise.at <= now {
      (play.starts + starts).any(start => start.job == promise.job and start.at == promise.at)
    } else {
      promises_of(plan, play.waiting, now) == [promise]
    }
  } by {
    if promise.at > play.minute { promise_is_served(play, gap, plan, starts, now, promise) }
  }
}
