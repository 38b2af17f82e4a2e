import ./samples { gap_with, machine, running, waiting }

fn plan_for(queue: Queue, machines: [Size] = [0], at: Int = 60) -> Plan? {
  Plan.new(Frozen.of(queue), Reservation { job: 0, machines, at })
}

fn admits(jobs: [WaitingJob]) -> Bool {
  plan = plan_for(gap_with(jobs)) else panic("the large job fits at minute 60")
  plan.extended(List.filled_by(jobs.size, at => Start { job: at + 1, machines: [0] })) is not none
}

test "fillers can share exactly the cores and memory that are free" {
  expect admits([waiting("a", 5, 20, 60), waiting("b", 3, 12, 60)])
  expect not admits([waiting("a", 5, 20, 60), waiting("b", 4, 12, 60)])
  expect not admits([waiting("a", 5, 20, 60), waiting("b", 3, 13, 60)])
}

test "fillers that outlast the gap share only what the reserved job leaves" {
  expect admits([waiting("a", 1, 8, 61), waiting("b", 1, 8, 2_000_000_000)])
  expect not admits([waiting("a", 1, 8, 61), waiting("b", 2, 8, 61)])
  expect not admits([waiting("a", 1, 8, 61), waiting("b", 1, 9, 61)])
}

test "a reservation that can't be kept is refused" {
  expect plan_for(gap_with([]), at: 59) is none
  expect plan_for(gap_with([]), machines: []) is none
  expect plan_for(gap_with([]), machines: [1]) is none
}

test "a malformed start is refused, and changes nothing" {
  queue = Queue {
    machines: [machine("n1", 8, 8), machine("n2", 8, 8)],
    running: [running([0], 1, 0, 60)],
    waiting: [waiting("large", 2, 0, 5), waiting("pair", 2, 0, 5, machine_count: 2)],
  }

  var plan = plan_for(queue) else panic("the large job fits at minute 60")
  expect not plan.admit(
    each(
      Start { job: 0, machines: [1] },
      Start { job: 1, machines: [1] },
      Start { job: 1, machines: [1, 1] },
      Start { job: 1, machines: [1, 2] },
      Start { job: 2, machines: [1] },
    )
  )

  expect plan.idle_cores() == 15
  expect plan.admit(Start { job: 1, machines: [0, 1] })
  expect not plan.admit(Start { job: 1, machines: [0, 1] })
  expect plan.idle_cores() == 11
}
