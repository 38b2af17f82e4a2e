// A wrong answer from the old scheduler gets an error, and nothing is built on it.
import ./comparison { OldSchedulerFault, compare }
import ./old_scheduler { Front, OldChoice, OldScheduler }
import ./queue { Reservation, Start }
import ./samples { gap_with, plenty, waiting }

test "an answer from C that would break a rule is refused" {
  queue = gap_with([waiting("long", 3, 1, 61)])
  long = Start { job: 1, machines: [0] }
  front = Front { in_turn: [], reservation: Reservation { job: 0, machines: [0], at: 60 } }
  too_soon = Front { ..front, reservation: Reservation { job: 0, machines: [0], at: 59 } }

  OldScheduler.schedule.answer_next(OldChoice { front: too_soon, fillers: [] })
  expect compare(queue, plenty) fails OldSchedulerFault.reservation
  OldScheduler.schedule.answer_next(OldChoice {
    front: Front { ..front, in_turn: [long] },
    fillers: [],
  })

  expect compare(queue, plenty) fails OldSchedulerFault.in_turn
  OldScheduler.schedule.answer_next(OldChoice { front, fillers: [long] })
  expect compare(queue, plenty) fails OldSchedulerFault.filler
}

fn answer_with(in_turn: [Start], reservation: Reservation?) {
  OldScheduler.schedule.answer_next(OldChoice {
    front: Front { in_turn, reservation },
    fillers: [],
  })
}

test "an answer from C that fits, but is unfair to the oldest job, is refused" {
  queue = gap_with([waiting("wide", 9, 1, 60), waiting("small", 1, 1, 60)])
  oldest = Reservation { job: 0, machines: [0], at: 60 }
  small = Start { job: 2, machines: [0] }

  answer_with([], Reservation { ..oldest, job: 1 })
  expect compare(queue, plenty) fails OldSchedulerFault.out_of_turn
  answer_with([], none)
  expect compare(queue, plenty) fails OldSchedulerFault.out_of_turn
  answer_with([small], each(none, some(oldest)))
  expect compare(queue, plenty) fails OldSchedulerFault.out_of_turn
  answer_with([], Reservation { ..oldest, at: each(61, 2_147_483_647) })
  expect compare(queue, plenty) fails OldSchedulerFault.late
  answer_with([], oldest)
  expect compare(queue, plenty) succeeds
}
