import ./comparison { OldSchedulerFault }
import ./old_scheduler { Front, OldChoice, OldScheduler }
import ./queue { Start }
import ./samples { gap_with, plenty, random_queue }

// Every job in a random queue has ended by this minute.
const long_enough = 100

fn play_of(
  queue: Queue,
  choice: Choice,
  minutes: Positive,
  max_steps: Int = plenty,
  favored: Size? = none,
) -> Play {
  both = forecast(compare(queue, plenty, favored), Outlook { minutes, max_steps, favored })
  match choice {
    :first_fit => both.first_fit
    :chosen => both.chosen
  }
}

data Modeled {
  starts: List<TimedStart> = [],
  idle_core_minutes: Int = 0,
  reserved: List<(Size, Int)> = [],  // Each job that was given a reserved start, and its minute.
}

// Ticks through every minute, and knows the jobs by name.
fn modeled(
  saved: Queue,
  choice: Choice,
  minutes: Positive,
  max_steps: Int = plenty,
  favored: Size? = none,
) -> Modeled {
  var queue = copy saved, model = Modeled {}, has_ended = false
  position =
    Map.of_pairs(List.filled_by(saved.waiting.size, at => (saved.waiting[at].name, Size(at))))
  for minute in 0..=minutes {
    if minute == 0 or has_ended {
      favored_now = queue.waiting.find_where(job => position[job.name] == favored)
      comparison = compare(queue, if minute == 0 { plenty } else { max_steps }, favored_now)
      plan = if choice is :chosen { comparison.chosen } else { comparison.first_fit }
      if plan.reservation is some(held) {
        model.reserved.push((position[plan.queue.waiting[held.job].name], minute + held.at))
      }

      for start in plan.starts {
        job = plan.queue.waiting[start.job]
        model.starts.push(TimedStart {
          job: position[job.name],
          machines: start.machines,
          at: minute,
        })

        queue.waiting.retain(other => other.name != job.name)
        queue.running.push(RunningJob {
          name: job.name,
          machines: start.machines,
          need: job.need,
          minutes_left: job.time_limit,
        })
      }
    }

    is_wanted = queue.waiting.any(job => {
      queue.machines.count(machine => machine.capacity.covers(job.need)) >= job.machine_count
    })

    if is_wanted and minute < minutes {
      model.idle_core_minutes += queue.machines.sum(machine => machine.capacity.cores)
        - queue.running.sum(job => job.need.cores * job.machines.size)
    }

    has_ended = queue.running.any(job => job.minutes_left == 1)
    queue.running.retain(job => job.minutes_left > 1)
    for edit job in queue.running { job.minutes_left -= 1 }
  }

  model
}

test "each play agrees with a model that ticks through every minute" {
  var parted = 0
  for seed in 0..400 {
    queue = random_queue(u64(seed), max_jobs: 12)
    minutes = [1, 3, 7, long_enough][seed % 4]
    max_steps = [0, 100, 10_000][seed % 3]
    both = forecast(compare(queue, plenty), Outlook { minutes, max_steps })
    for (choice, play) in [(Choice.first_fit, both.first_fit), (Choice.chosen, both.chosen)] {
      model = modeled(queue, choice, minutes, max_steps)
      expect play.starts == model.starts and play.idle_core_minutes == model.idle_core_minutes
    }

    if both.first_fit.starts != both.chosen.starts { parted += 1 }
  }

  expect parted >= 40  // Otherwise these queues would be too easy to show anything.
}

test "a job that's given a reserved start, now or later, starts at that very minute" {
  choice = each(Choice.all)
  var promises = 0
  for seed in 0..200 {
    queue = random_queue(u64(seed), max_jobs: 12)
    starts = play_of(queue, choice, long_enough).starts
    for (job, minute) in modeled(queue, choice, long_enough).reserved {
      expect starts.filter(start => start.job == job).map(start => Int(start.at)) == [minute]
      promises += 1
    }
  }

  expect promises >= 500
}

test "with a favor, the new play agrees with the model and keeps its dates, and the old is the same" {
  set_time_limit(120s)
  var changed_now = 0, changed_later = 0
  for seed in 0..400 {
    queue = random_queue(u64(seed), max_jobs: 30)
    favored = Size(queue.waiting.size * (2 + seed % 3) / 5)
    max_steps = [0, 10_000][seed % 2]
    now = compare(queue, plenty, favored)
    outlook = Outlook { minutes: long_enough, max_steps }
    both = forecast(now, Outlook { ..outlook, favored })
    plain = forecast(compare(queue, plenty), outlook)
    expect both.first_fit.starts == plain.first_fit.starts
    expect both.first_fit.idle_core_minutes == plain.first_fit.idle_core_minutes

    play = both.chosen
    model = modeled(queue, :chosen, long_enough, max_steps, favored)
    expect play.starts == model.starts and play.idle_core_minutes == model.idle_core_minutes
    for (job, minute) in model.reserved {
      expect play.starts.any(start => start.job == job and start.at == minute)
    }

    if now.favor is :granted(_, _) {
      changed_now += 1
    } else if play.starts != plain.chosen.starts {
      changed_later += 1
    }
  }

  expect changed_now >= 20 and changed_later >= 20
}

test "looking further ahead never changes a start" (seed: u64, choice: Choice, has_favor: Bool) {
  queue = random_queue(seed, max_jobs: 12)
  favored: Size? = if has_favor { queue.waiting.size - 1 } else { none }
  furthest = play_of(queue, choice, 2_147_483_647, max_steps: 300, favored: favored).starts
  for minutes in 1..=15 {
    expect play_of(queue, choice, minutes, max_steps: 300, favored: favored).starts
      == furthest.filter(start => start.at <= minutes)
  }
}

test "a forecast for one job has that job's row, and no totals" (seed: u64) {
  now = compare(random_queue(seed, max_jobs: 12), plenty)
  outlook = Outlook { minutes: long_enough, max_steps: 300 }
  for row in forecast(now, outlook).rows() {
    alone = forecast(now, outlook, :one_job(row.job))
    expect alone.rows() == [row] and alone.totals() is none
  }
}

test "a wrong answer from C at a later minute of either play is refused" {
  now = compare(gap_with([]), plenty)
  front = Front { in_turn: [], reservation: none }
  right = OldChoice {
    front: Front { ..front, in_turn: [Start { job: 0, machines: [0] }] },
    fillers: [],
  }

  // Each play asks once, at minute 60.
  for _ in 0..each(0, 1) { OldScheduler.schedule.answer_next(right) }
  OldScheduler.schedule.answer_next(OldChoice { front, fillers: [] })
  expect forecast(now, Outlook {
    minutes: 60,
    max_steps: plenty,
  }) fails OldSchedulerFault.out_of_turn
}
