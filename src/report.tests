import ./comparison { compare }
import ./forecast { Outlook, forecast }
import ./model { Model }
import ./old_scheduler { Front, OldChoice, OldScheduler }
import ./positions { positions }
import ./queue { Queue, Reservation }
import ./samples { gap_with, machine, random_queue, running, waiting }

test "a queue with no gap still says why a job waits" {
  queue = Queue {
    machines: [machine("n1", 4, 1024)],
    running: [],
    waiting: [waiting("huge", 5, 0, 10), waiting("small", 3, 24, 10)],
  }

  expect report(compare(queue, 1_000)) == """
    1 machine with 4 cores, 4 idle. 2 jobs waiting.

    Starting in turn:
      small  3 cores, 24 MB  10m  on n1

    No job needs a reserved start, so there is no gap to fill.

    Old choice, first that fits: 0 fillers, 1 core left idle

    New choice, as a set: 0 fillers, 1 core left idle

    The old choice stands. No choice could do better.

    Still waiting after the new choice:
      huge  5 cores, 0 GB  10m  It can never run here. No machine has 5 cores and 0 GB.

    Still idle after the new choice:
      n1  1 core, 1,000 MB free

    """
}

test "a job that needs several machines is told how many there are" {
  queue = Queue {
    machines: [machine("n1", 4, 8), machine("n2", 4, 8), machine("n3", 4, 4)],
    running: [running([0], 3, 0, 30)],
    waiting: [
      waiting("all", 4, 0, 5, 3),
      waiting("cores", 2, 0, 5, 3),
      waiting("memory", 2, 5, 5, 2),
    ],
  }

  text = report(compare(queue, 1_000))
  expect text.contains("  It needs 3 machines, and only 2 have 2 cores free.\n")
  expect text.contains(
    "  Memory is short. It needs 2 machines, and only 1 has 5 MB free as well as 2 cores.\n"
  )
}

test "a search that was cut short doesn't call its choice the best" {
  queue = gap_with([waiting("first", 5, 1, 60), waiting("a", 4, 1, 60), waiting("b", 4, 1, 60)])
  expect report(compare(queue, 0)).contains(
    "The old choice stands. The search reached its limit, and another choice might use up to 3 more cores.\n"
  )
}

// First-fit starts the job of 6 cores, and the best set is the two of 4.
fn queue_with_thesis(cores: Int) -> Queue {
  others = [waiting("first", 6, 1, 60), waiting("a", 4, 1, 60), waiting("b", 4, 1, 60)]
  gap_with(others + [waiting("thesis", cores, 1, 60)])
}

test "a favor that costs cores isn't called the best, or blamed on the search" {
  expect report(compare(queue_with_thesis(7), 100_000, favored: 4)).contains(
    "The new choice puts 1 more core to work. Without the favor, another choice might use up to 1 more core.\n"
  )
}

test "a search that was cut short says so, with a favor too" {
  expect report(compare(queue_with_thesis(7), 0, favored: 4)).contains(
    "The new choice puts 1 more core to work. The search reached its limit, and another choice might use up to 1 more core.\n"
  )
}

test "a favor may bring the old choice back" {
  expect report(compare(queue_with_thesis(7), 100_000, favored: 1)).contains("""
    New choice, favoring first: 1 filler, 2 cores left idle
      first  6 cores, 1 MB  1h  on n1

    The old choice stands. Without the favor, another choice might use up to 2 more cores.
    """)
}

test "a favor that would leave more cores idle than the old choice only adds a line" {
  queue = queue_with_thesis(5)
  line = "The favor for thesis is turned down. Every choice with it leaves more cores idle than the old one.\n"
  expect report(compare(queue, 100_000, favored: 4))
    == report(compare(queue, 100_000)).replace("do better.\n", "do better.\n{line}")
}

fn favor_lines(text: Str) -> List<Text> {
  text.lines().filter(line => line.starts_with("The favor for")).map(line => "{line}")
}

test "a favored job that's passed over is always told why, truly, however soon the search stops" {
  set_time_limit(120s)
  var ruled_out = 0, gave_up = 0
  for seed in 0..4_000 {
    queue = random_queue(u64(seed))
    max_steps = [0, 100, 1_000, 1_000_000][seed % 4]
    for index, job in queue.waiting {
      comparison = compare(queue, max_steps, favored: index)
      lines = favor_lines(report(comparison))
      expect favor_lines(waiting_answer(comparison, seed % queue.waiting.size)) == lines
      if not waiting_answer(comparison, index).contains("Other fillers got the room") {
        expect lines.is_empty()
        continue
      }

      opening = "The favor for {job.name} is turned down."
      if lines == ["{opening} The search reached its limit, and more --effort may help."] {
        expect max_steps < 1_000_000
        gave_up += 1
        continue
      }

      expect lines == ["{opening} Every choice with it leaves more cores idle than the old one."]
      gap = comparison.gap
      others = positions(queue.waiting.size)
        .filter(at => at != index and gap.is_undecided(at))
        .map(at => queue.waiting[at])
      fewest_idle = Model(queue, gap.starts, gap.reservation).fewest_idle_with(job, others)
      expect fewest_idle is some(idle) and idle > comparison.first_fit.idle_cores()
      ruled_out += 1
    }
  }

  expect ruled_out >= 50 and gave_up >= 50  // Otherwise these queues would show too little.
}

test "a job that starts in turn is told so, as a filler is" {
  queue = Queue { machines: [machine("n1", 4, 8)], running: [], waiting: [waiting("a", 3, 0, 10)] }
  expect waiting_answer(compare(queue, 1_000), 0) == "a starts now on n1.\n"
}

fn forecast_text(queue: Queue, minutes: Int) -> Text {
  forecast_report(forecast(compare(queue, 1_000), Outlook { minutes, max_steps: 1_000 }))
}

test "`after` names running jobs first, and then the others by age and not by when they started" {
  queue = Queue {
    machines: [machine("n1", 8, 8), machine("n2", 1, 8)],
    running: [
      RunningJob { ..running([0], 2, 0, 10), name: "brief" },
      RunningJob { ..running([1], 1, 0, 30), name: "elsewhere" },
      RunningJob { ..running([0], 5, 0, 30), name: "here" },
    ],
    waiting: [waiting("large", 8, 0, 5), waiting("older", 2, 0, 20), waiting("newer", 1, 0, 30)],
  }

  expect forecast_text(queue, 30).contains("new in 30m  on n1 after here, older, newer\n")
}

test "a job that starts because the reservation moved has no `after`" {
  queue = Queue {
    machines: [machine("n1", 8, 8), machine("n2", 8, 4), machine("n3", 1, 1)],
    running: [running([0, 1], 4, 0, 30), running([2], 1, 0, 10)],
    waiting: [waiting("large", 8, 0, 5), waiting("long", 4, 8, 60)],
  }

  // Minute 0, and then minute 10 of each play.
  for (machine, at) in [(0, 30), (0, 20), (1, 20)] {
    front = Front { in_turn: [], reservation: Reservation { job: 0, machines: [machine], at } }
    OldScheduler.schedule.answer_next(OldChoice { front, fillers: [] })
  }

  expect forecast_text(queue, 10).contains("  long   old later  new in 10m  on n1\n")
}

test "one core-minute is singular" {
  queue = Queue {
    machines: [machine("n1", 2, 0)],
    running: [running([0], 1, 0, 2)],
    waiting: [waiting("large", 2, 0, 5)],
  }

  expect forecast_text(queue, 1) == """
    Forecast for 1m, if no jobs arrive and each uses its whole limit:
      large  old later  new later

    Old choice: 0 jobs started, 1 core-minute idle while jobs wait
    New choice: 0 jobs started, 1 core-minute idle while jobs wait
    The new choice starts 0 jobs sooner and 0 jobs later.

    """
}
