import ./comparison { compare }
import ./queue { Queue }
import ./samples { gap_with, machine, running, waiting }

test "a queue with no gap still says why a job waits" {
  queue = Queue {
    machines: [machine("n1", 4, 1024)],
    running: [],
    waiting: [waiting("huge", 5, 0, 10), waiting("small", 3, 24, 10)],
  }

  expect report(compare(queue, 1_000)) == """
    1 machine with 4 cores, 4 idle. 2 jobs waiting.

    Starting in turn:
      small  3 cores, 24 MB  10m  on n1

    No job needs a reserved start, so there is no gap to fill.

    Old choice, first that fits: 0 fillers, 1 core left idle

    New choice, as a set: 0 fillers, 1 core left idle

    The old choice stands. No choice could do better.

    Still waiting after the new choice:
      huge  5 cores, 0 GB  10m  It can never run here. No machine has 5 cores and 0 GB.

    Still idle after the new choice:
      n1  1 core, 1,000 MB free

    """
}

test "a job that needs several machines is told how many there are" {
  queue = Queue {
    machines: [machine("n1", 4, 8), machine("n2", 4, 8), machine("n3", 4, 4)],
    running: [running([0], 3, 0, 30)],
    waiting: [
      waiting("all", 4, 0, 5, 3),
      waiting("cores", 2, 0, 5, 3),
      waiting("memory", 2, 5, 5, 2),
    ],
  }

  text = report(compare(queue, 1_000))
  expect text.contains("  It needs 3 machines, and only 2 have 2 cores free.\n")
  expect text.contains(
    "  Memory is short. It needs 2 machines, and only 1 has 5 MB free as well as 2 cores.\n"
  )
}

test "a search that was cut short doesn't call its choice the best" {
  queue = gap_with([waiting("first", 5, 1, 60), waiting("a", 4, 1, 60), waiting("b", 4, 1, 60)])
  expect report(compare(queue, 0)).contains(
    "The old choice stands. The search reached its limit, and another choice might use up to 3 more cores.\n"
  )
}

test "a job that starts in turn is told so, as a filler is" {
  queue = Queue { machines: [machine("n1", 4, 8)], running: [], waiting: [waiting("a", 3, 0, 10)] }
  expect waiting_answer(compare(queue, 1_000), 0) == "a starts now on n1.\n"
}
