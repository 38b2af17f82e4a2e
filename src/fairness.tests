import ./model { Model, horizon }
import ./queue { Reservation, Start }
import ./samples { machine, random_queue, running, waiting }

fn gap_of(queue: Queue, in_turn: [Start], reservation: Reservation?) -> Plan {
  plan = Plan.new(Frozen.of(queue), reservation) else panic("the reservation fits")
  plan.extended(in_turn) else panic("the starts fit")
}

test "a job that could start now can't be reserved for later" {
  queue = Queue { machines: [machine("n1", 4, 4)], running: [], waiting: [waiting("a", 4, 4, 9)] }
  expect not reserves_earliest(gap_of(queue, [], Reservation { job: 0, machines: [0], at: 1 }))
}

test "a reservation is late if other machines are free sooner than the ones it names" {
  queue = Queue {
    machines: [machine("n1", 4, 4), machine("n2", 4, 4)],
    running: [running([0], 1, 0, 30), running([1], 1, 0, 29)],
    waiting: [waiting("a", 4, 4, 9)],
  }

  expect not reserves_earliest(gap_of(queue, [], Reservation { job: 0, machines: [0], at: 30 }))
  expect reserves_earliest(gap_of(queue, [], Reservation { job: 0, machines: [1], at: 29 }))
}

test "only a job that could never run may be passed over" {
  (cores, memory, machine_count) = each((4, 4, 1), (5, 4, 1), (4, 5, 1), (4, 4, 2))
  queue = Queue {
    machines: [machine("n1", 4, 4)],
    running: [],
    waiting: [waiting("oldest", cores, memory, 9, machine_count), waiting("next", 1, 1, 9)],
  }

  expect keeps_turns(gap_of(queue, [Start { job: 1, machines: [0] }], none))
    == ((cores, memory, machine_count) != (4, 4, 1))
}

test "of all the minutes at which a job fits, only the first is accepted" {
  var accepted = 0
  for seed in 0..500 {
    queue = random_queue(u64(seed))
    var model = Model(queue), in_turn = List<Start>()
    for index, job in queue.waiting {
      if model.first_fit(job) is some(machines) {
        model.add(job, machines)
        in_turn.push(Start { job: index, machines })
        continue
      }

      for at in 1..=horizon {
        machines = model.first_fit(job, at) else continue
        gap = gap_of(queue, in_turn, Reservation { job: index, machines, at })
        expect reserves_earliest(gap) == (model.first_fit(job, at - 1) is none)
        if reserves_earliest(gap) { accepted += 1 }
      }
    }
  }

  expect accepted >= 500
}
