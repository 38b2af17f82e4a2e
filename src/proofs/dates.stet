// Why a reserved start doesn't move. A plan leaves its reserved job due at that minute, and any
// fair plan for a queue in which the first job in line is due has to give it just that minute.
part of fairness

// This is the first minute at which enough machines have room for the job.
pub spec fn is_due(queue: Queue, starts: [Start], job: Size, at: Int) -> Bool {
  waiting = queue.waiting.get(job) else return false
  ready_beside(queue, starts, job, at) >= waiting.machine_count and every minute in 0..at {
    ready_beside(queue, starts, job, minute) < waiting.machine_count
  }
}

proof fn are_enough(queue: Queue, starts: [Start], job: Size, machines: [Size], minute: Size) {
  require is_complete(queue, job, machines)
  require every machine in machines {
    unused(queue, starts, none, machine, :cores, minute) >= queue.waiting[job].need.cores
      and unused(queue, starts, none, machine, :memory, minute) >= queue.waiting[job].need.memory
  }

  claim ready_beside(queue, starts, job, minute) >= queue.waiting[job].machine_count

  numbers = machines.map(machine => Int(machine))
  counted_once(numbers, queue.machines.size)
}

proof fn fewer_are_ready(queue: Queue, first: [Start], starts: [Start], job: Size, minute: Int) {
  require first.size <= starts.size, starts[..first.size] == first
  claim ready_beside(queue, starts, job, minute) <= ready_beside(queue, first, job, minute)

  prove every machine in 0..queue.machines.size {
    every resource: Resource {
      started_load(queue, first, machine, resource, minute)
        <= started_load(queue, starts, machine, resource, minute)
    }
  }
}

pub proof fn ready_job_could_run(queue: Queue, job: Size, minute: Int) {
  require job < queue.waiting.size
  claim if ready_beside(queue, [], job, minute) >= queue.waiting[job].machine_count {
    could_ever_run(queue, job)
  }

  prove every machine in 0..queue.machines.size {
    unused(queue, [], none, machine, :cores, minute) <= queue.machines[machine].capacity.cores
      and unused(queue, [], none, machine, :memory, minute)
        <= queue.machines[machine].capacity.memory
  }
}

proof fn started_job_was_ready(plan: Plan, start: Start) {
  require plan.starts.has(start)
  claim ready_beside(plan.queue, [], start.job, 0) >= plan.queue.waiting[start.job].machine_count
  claim could_ever_run(plan.queue, start.job)

  are_enough(plan.queue, [], start.job, start.machines, 0)
  ready_job_could_run(plan.queue, start.job, 0)
}

proof fn reserved_job_is_ready(plan: Plan, reserved: Reservation) {
  require plan.reservation == reserved
  claim ready_beside(plan.queue, plan.starts, reserved.job, reserved.at)
    >= plan.queue.waiting[reserved.job].machine_count
  claim ready_beside(plan.queue, [], reserved.job, reserved.at)
    >= plan.queue.waiting[reserved.job].machine_count
  claim could_ever_run(plan.queue, reserved.job)

  are_enough(plan.queue, plan.starts, reserved.job, reserved.machines, reserved.at)
  fewer_are_ready(plan.queue, [], plan.starts, reserved.job, reserved.at)
  ready_job_could_run(plan.queue, reserved.job, reserved.at)
}

pub proof fn reserved_job_is_due(gap: Plan, plan: Plan, reserved: Reservation) {
  require is_fair(gap), plan.builds_on(gap), plan.reservation == reserved
  claim is_due(plan.queue, plan.starts, reserved.job, reserved.at)
  claim every older in 0..reserved.job {
    if could_ever_run(plan.queue, older) { plan.starts.any(start => start.job == older) }
  }

  reserved_job_is_ready(plan, reserved)
  prove every minute in 0..reserved.at {
    ready_beside(plan.queue, plan.starts, reserved.job, minute)
      <= machines_ready(gap, reserved.job, minute)
  } by {
    fewer_are_ready(plan.queue, gap.starts, plan.starts, reserved.job, minute)
  }
}

pub proof fn due_job_is_served(gap: Plan, plan: Plan, job: Size, at: Size) {
  require is_fair(gap), plan.builds_on(gap), is_due(plan.queue, [], job, at)
  require every older in 0..job { not could_ever_run(plan.queue, older) }
  claim if at == 0 {
    plan.starts.any(start => start.job == job)
  } else {
    plan.reservation is some(reserved) and reserved.job == job and reserved.at == at
  }

  ready_job_could_run(plan.queue, job, at)
  prove every start in gap.starts { start.job > job or (start.job == job and at == 0) } by {
    started_job_was_ready(gap, start)
  }

  if gap.reservation is some(reserved) {
    reserved_job_is_ready(gap, reserved)

    // No older job could run, so none is reserved, and none starts in turn to take the room.
    prove reserved.job > job or (reserved.job == job and gap.starts.size == 0)
    prove if reserved.job == job {
      machines_ready(gap, job, at) == ready_beside(plan.queue, [], job, at)
    }
  }
}
