// These tests call the real C code.
import ./model { Model, horizon }
import ./samples { gap_with, machine, random_queue, running, waiting }

test "the oldest job gets a reservation, and the first that fits fills the gap" {
  queue = gap_with([waiting("a", 5, 1, 60), waiting("b", 4, 1, 60), waiting("c", 3, 1, 61)])
  expect OldScheduler.schedule(queue) == OldChoice {
    front: Front { in_turn: [], reservation: Reservation { job: 0, machines: [0], at: 60 } },
    fillers: [Start { job: 1, machines: [0] }],
  }
}

test "an empty cluster has nothing to schedule" {
  queue = Queue { machines: [], running: [], waiting: [waiting("a", 1, 1, 1)] }
  expect OldScheduler.schedule(queue)
    == OldChoice { front: Front { in_turn: [], reservation: none }, fillers: [] }
}

test "the largest numbers don't overflow" {
  most = 2_147_483_647
  queue = Queue {
    machines: [machine("n1", most, most)],
    running: [running([0], 1, 1, most)],
    waiting: [
      waiting("wide", 1, 1, 1, machine_count: most),
      waiting("large", most, most, most),
      waiting("filler", most - 1, most - 1, most),
    ],
  }

  expect OldScheduler.schedule(queue) == OldChoice {
    front: Front { in_turn: [], reservation: Reservation { job: 1, machines: [0], at: most } },
    fillers: [Start { job: 2, machines: [0] }],
  }
}

// Gives each job, oldest first, the first machines that have room for its whole time limit.
fn modeled_choice(queue: Queue) -> OldChoice {
  var model = Model(queue)
  var choice = OldChoice { front: Front { in_turn: [], reservation: none }, fillers: [] }
  for index, job in queue.waiting {
    is_reserved = choice.front.reservation is not none
    if model.first_fit(job) is some(machines) {
      model.add(job, machines)
      edit starts = if is_reserved { choice.fillers } else { choice.front.in_turn }
      starts.push(Start { job: index, machines })
    } else if not is_reserved {
      for at in 1..=horizon {
        machines = model.first_fit(job, at) else continue
        model.add(job, machines, at)
        choice.front.reservation = Reservation { job: index, machines, at }
        break
      }
    }
  }

  choice
}

test "it reserves the earliest start and fills first-fit, as the model does" {
  for seed in 0..2_000 {
    queue = random_queue(u64(seed))
    expect OldScheduler.schedule(queue) == modeled_choice(queue)
  }
}
