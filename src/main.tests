// These tests run the real main, and the real C code, with a simulated disk.
import system { FakeDisk, FakeEnv, FakeLog, FakeStdout }
import ./old_scheduler { Front, OldChoice, OldScheduler }
import ./queue { Reservation, Start }
import ./queue_writer { as_json }
import ./samples { random_queue }

const friday: [u8] = embed "../examples/friday.json"
const friday_report: [u8] = embed "../examples/friday.txt"

// NAME.json is a queue, and each NAME.OPTIONS.txt is what's printed for it with those options.
const cases = embed "cases/"

fn saved_queues() -> FakeDisk {
  var disk = FakeDisk.new()
  disk.files["friday.json"] = friday
  disk.files["cut.json"] = friday[..1]
  for (name, contents) in cases { disk.files[name] = contents }
  disk
}

with Env = FakeEnv.new(),
  Fs, Disk = saved_queues(),
  Log = FakeLog.new(),
  Stdout, Console = FakeStdout.new()

fn words_of(line: Str) -> List<Text> { line.words().map(word => "{word}") }

// Runs main on all the queues at once, and expects each one's answer from cases/.
fn expect_saved_answers(options: Str, queues: Str) {
  suffix = options.split_text("--").map(option => option.trim().replace(" ", "-")).join(".")
  answers = words_of(queues).map(queue => Fs.files[queue.replace(".json", "{suffix}.txt")])
  Env.arguments = words_of("{options} {queues}")
  expect main() == 0 and Log.lines.is_empty()
  expect Stdout.out == answers.map(answer => answer.utf8_lossy()).join("\n")
}

// ---- Reports

test "the example's report" {
  Env.arguments = ["friday.json"]
  expect main() == 0 and Stdout.out == friday_report.utf8_lossy() and Log.lines.is_empty()
}

test "older jobs start in turn, and one that can never run holds nobody up" {
  expect_saved_answers("", "starts_in_turn.json")
}

test "a job that needs several machines is given each kind of reason" {
  expect_saved_answers("", "too_few_machines.json")
}

test "three wide jobs that fill 64 uneven machines all start" {
  expect_saved_answers("", "uneven_machines.json")
}

test "a queue may be named twice" {
  Env.arguments = ["friday.json", "friday.json"]
  expect main() == 0 and Stdout.out == "{friday_report.utf8_lossy()}\n{friday_report.utf8_lossy()}"
}

test "a bad queue doesn't stop the others" {
  Env.arguments = ["missing.json", "empty.json", "cut.json", "friday.json"]
  expect main() == 1
  expect Stdout.out.starts_with(
    "== empty.json ==\n0 machines with 0 cores, 0 idle. 0 jobs waiting.\n"
  )
  expect Stdout.out.ends_with("\n\n{friday_report.utf8_lossy()}")
  expect Log.lines == [
    "idle-nodes: missing.json: no such file or folder",
    "idle-nodes: cut.json: must be JSON, but ends too soon",
  ]
}

test "an overbooked queue leaves no trace between the reports around it" {
  empty = Fs.files["empty.txt"].utf8_lossy()
  Env.arguments = ["empty.json", "overbooked.json", "empty.json"]
  expect main() == 1 and Stdout.out == "{empty}\n{empty}"
  expect Log.lines
    == ["idle-nodes: overbooked.json: the jobs running on n1 hold more memory than it has"]
}

test "nothing is shown of a schedule that breaks a rule" {
  Env.arguments = ["friday.json"]
  front = Front { in_turn: [Start { job: 0, machines: [0, 1] }], reservation: none }
  OldScheduler.schedule.answer_next(OldChoice { front, fillers: [] })
  expect main() == 1 and Stdout.out == ""
  expect Log.lines == [
    "idle-nodes: friday.json: the old scheduler's answer is wrong: a job that it starts in turn doesn't fit",
  ]
}

// ---- The command line

test "a bad number of minutes is a wrong command line" {
  Env.arguments = [
    "--forecast",
    each("0", "-1", "2147483648", "1.5", "1h", ""),
    "nothing_waiting.json",
  ]
  expect main() == 2 and Stdout.out == "" and Log.lines[0].contains("--forecast")
}

test "an option that's given twice is a wrong command line" {
  (arguments, option) = each(
    ("--favor mesh --favor render --job mesh", "--favor"),
    ("--job=mesh --forecast 60 --job mesh", "--job"),
    ("--forecast=60 --forecast=60", "--forecast"),
    ("--effort 1 nothing_waiting.json --effort 2", "--effort"),
  )

  Env.arguments = words_of("{arguments} friday.json")
  expect main() == 2 and Stdout.out == "" and Log.lines[0].contains("{option} was given twice")
}

// ---- Forecasts

test "a forecast follows each report" {
  (minutes, queues) = each(
    (1440, "friday.json"),
    (60, "start_in_last_minute.json nothing_waiting.json"),
    (2880, "new_play_worse.json"),
    (300, "chain_of_starts.json"),
    (2147483647, "largest_numbers.json"),
  )

  expect_saved_answers("--forecast {minutes}", queues)
}

test "a wrong answer at a later minute leaves nothing of that queue's report" {
  Env.arguments = ["--forecast", "125", "fluid_reserved.json", "nothing_waiting.json"]
  reservation = Reservation { job: 0, machines: [0, 1], at: 125 }
  for reserved in [some(reservation), none] {
    front = Front { in_turn: [], reservation: reserved }
    OldScheduler.schedule.answer_next(OldChoice { front, fillers: [] })
  }

  expect main() == 1 and Stdout.out.starts_with("== nothing_waiting.json ==\n")
  expect Log.lines == [
    "idle-nodes: fluid_reserved.json: the old scheduler's answer is wrong: it passes over an older job",
  ]
}

// ---- One job, and its row of a forecast

test "one job is looked up in each queue, and a queue without it doesn't stop the others" {
  Env.arguments = [
    "--job", "fluid", "friday.json", "nothing_waiting.json", "fluid_reserved.json",
    "fluid_running.json",
  ]
  expect main() == 1 and Log.lines == ["idle-nodes: nothing_waiting.json: no job is named fluid"]
  expect Stdout.out == """
    == friday.json ==
    fluid starts now on n2, n3.

    == fluid_reserved.json ==
    fluid waits. It's first in line, and has the reserved start.

    == fluid_running.json ==
    fluid is running, with 44m left.

    """
}

test "a job that waits is given the report's own reason" {
  name = each("genome", "mesh", "render", "stats", "graph", "cosmos")
  row = friday_report.utf8_lossy().lines().last_where(line => line.starts_with("  {name} "))
  reason = row?.split_text("  ").last() else panic("the report has a row for it")

  Env.arguments = ["--job", name, "friday.json"]
  expect main() == 0 and Stdout.out == "== friday.json ==\n{name} waits. {reason.trim()}\n"
}

test "only a job's whole name finds it" {
  name = each("flu", "Fluid", "n1", "")
  Env.arguments = ["--job", name, "friday.json"]
  expect main() == 1 and Stdout.out == ""
  expect Log.lines == ["idle-nodes: friday.json: no job is named {name}"]
}

test "one job's forecast is its row alone, unless it's running" {
  Env.arguments = ["--forecast", "720", "--job", "mesh", "friday.json", "mesh_running.json"]
  expect main() == 0 and Stdout.out == """
    == friday.json ==
    mesh waits. Other fillers got the room. No machine has 10 cores free.

    Forecast for 12h, if no jobs arrive and each uses its whole limit:
      mesh  old now  new in 10h  on n3 after survey

    == mesh_running.json ==
    mesh is running, with 44m left.

    """
}

test "a job that starts now, or never, has a row too" {
  (name, row) = each(("fluid", "old later  new now  on n2, n3"), ("cosmos", "old never  new never"))
  Env.arguments = ["--job", name, "--forecast", "720", "friday.json"]
  expect main() == 0 and Stdout.out.ends_with("its whole limit:\n  {name}  {row}\n")
}

test "a job's name may begin with a dash" {
  Env.arguments = words_of("--job=-x --forecast 45 dash_reserved.json dash_too_large.json")
  expect main() == 0 and Stdout.out == """
    == dash_reserved.json ==
    -x waits. It's first in line, and has the reserved start.

    Forecast for 45m, if no jobs arrive and each uses its whole limit:
      -x  old in 45m  new in 45m  on n1 after z

    == dash_too_large.json ==
    -x waits. It can never run here. No machine has 4 cores and 4,097 MB.

    Forecast for 45m, if no jobs arrive and each uses its whole limit:
      -x  old never  new never

    """
}

test "one job's forecast may look as far ahead as there are minutes" {
  Env.arguments = words_of("--job fluid --forecast 2147483647 friday.json")
  expect main() == 0 and Stdout.out == """
    == friday.json ==
    fluid starts now on n2, n3.

    Forecast for 35791394h 7m, if no jobs arrive and each uses its whole limit:
      fluid  old in 13h 30m  new now  on n2, n3

    """
}

// Returns what's printed for queue.json, and how many times the old scheduler was asked.
fn run_with(options: Str) -> (Text, Int) {
  (printed, asked) = (Stdout.out.size, OldScheduler.schedule.calls.size)
  Env.arguments = words_of("--effort 1 {options} queue.json")
  expect main() == 0
  (Stdout.out[printed..].utf8_lossy(), OldScheduler.schedule.calls.size - asked)
}

fn row_for(name: Str, text: Str) -> List<Text> {
  words_of(
    text.lines().last_where(line => line.starts_with("  {name} ")) else panic("it has a row")
  )
}

test "one job gets the whole forecast's row, for no more work than it takes to reach its start" {
  set_time_limit(120s)
  var never_runs = 0, saved_work = 0
  for seed in 0..100 {
    queue = random_queue(u64(seed), max_jobs: 12)
    Fs.files["queue.json"] = as_json(queue)
    favor = if seed % 2 == 0 { "" } else { "--favor {queue.waiting[queue.waiting.size / 2].name}" }
    ahead = if seed % 5 == 0 { 4 } else { 59 }
    (whole, asked_for_all) = run_with("{favor} --forecast {ahead}")
    for job in queue.waiting {
      (alone, asked) = run_with("{favor} --forecast {ahead} --job {job.name}")
      row = row_for(job.name, alone)
      expect row == row_for(job.name, whole)
      if row.has("later") { continue }

      minutes = row.filter_map(word => word.strip_suffix("m")?.to_int()).max() else 1
      shortest = if row.has("never") { "--job {job.name}" } else { "--forecast {minutes}" }
      expect asked <= run_with("{favor} {shortest}").1
      if row.has("never") { never_runs += 1 } else if asked < asked_for_all { saved_work += 1 }
    }
  }

  expect never_runs >= 30 and saved_work >= 200  // Otherwise these queues would show too little.
}

// ---- A favor, alone and with the other options

const too_costly = "is turned down. Every choice with it leaves more cores idle than the old one."

test "a job is favored if other fillers got its room" {
  queue = each(
    "thesis_ties.json",
    "thesis_has_twins.json",
    "thesis_fits_second_machine.json",
    "thesis_wide.json",
  )
  expect_saved_answers("--favor thesis", queue)
}

test "a favor may cost cores, or bring the old choice back" {
  expect_saved_answers("--favor {each("thesis", "first")}", "thesis_costs_a_core.json")
}

test "a favor changes nothing for a job that other fillers didn't keep out" {
  expect_saved_answers(
    "--favor thesis",
    "thesis_outlasts_gap.json thesis_reserved.json thesis_running.json thesis_starts_anyway.json",
  )
}

test "a favor that's turned down is named under the line that compares the choices" {
  Env.arguments = words_of("--favor stats friday.json")
  expect main() == 0
  expect Stdout.out == friday_report.utf8_lossy()
    .replace("could do better.\n", "could do better.\nThe favor for stats {too_costly}\n")
}

test "a forecast favors the job at a later minute" {
  expect_saved_answers("--favor thesis --forecast 300", "thesis_fits_later.json")
}

test "one job is answered for with the favor, and a queue without the favored job is refused" {
  Env.arguments =
    words_of("--favor thesis --job a thesis_missing.json thesis_ties.json thesis_has_twins.json")
  expect main() == 1 and Log.lines == ["idle-nodes: thesis_missing.json: no job is named thesis"]
  expect Stdout.out == """
    == thesis_ties.json ==
    a waits. Other fillers got the room. No machine has 4 cores free.

    == thesis_has_twins.json ==
    a starts now on n1.

    """
}

test "a favored job that's missing is named, whatever job is asked about" {
  (job, missing) = each(("climate", "thesis"), ("thesis", "thesis"), ("x", "x or thesis"))
  Env.arguments = words_of("--favor thesis --job {job} thesis_missing.json")
  expect main() == 1 and Stdout.out == ""
  expect Log.lines == ["idle-nodes: thesis_missing.json: no job is named {missing}"]
}

test "a queue without the favored job is refused, even if the job asked about is running" {
  Env.arguments = words_of("--favor nobody --job sim thesis_costs_a_core.json")
  expect main() == 1 and Stdout.out == ""
  expect Log.lines == ["idle-nodes: thesis_costs_a_core.json: no job is named nobody"]
}

test "a favor that's turned down is named under any job's answer, unless that job is running" {
  Env.arguments = words_of(
    "--favor thesis --job a thesis_too_costly.json thesis_replaces_a.json thesis_too_costly_a_running.json"
  )
  expect main() == 0 and Stdout.out == """
    == thesis_too_costly.json ==
    a starts now on n1.
    The favor for thesis {too_costly}

    == thesis_replaces_a.json ==
    a waits. Other fillers got the room. No machine has 8 cores free.

    == thesis_too_costly_a_running.json ==
    a is running, with 30m left.

    """
}

test "a favored job's row of the forecast has the favor, now or later" {
  Env.arguments =
    words_of("--favor thesis --forecast 300 --job thesis thesis_fits_later.json thesis_ties.json")
  expect main() == 0 and Stdout.out == """
    == thesis_fits_later.json ==
    thesis waits. No machine has 8 cores free.

    Forecast for 5h, if no jobs arrive and each uses its whole limit:
      thesis  old in 4h  new in 30m  on n1 after survey

    == thesis_ties.json ==
    thesis starts now on n1.

    Forecast for 5h, if no jobs arrive and each uses its whole limit:
      thesis  old in 3h  new now  on n1

    """
}

test "a favor that's only turned down at a later minute isn't named" {
  Env.arguments = words_of(
    "--favor thesis --job thesis --forecast 300 thesis_too_costly.json thesis_too_costly_later.json"
  )
  expect main() == 0 and Stdout.out == """
    == thesis_too_costly.json ==
    thesis waits. Other fillers got the room. No machine has 5 cores free.
    The favor for thesis {too_costly}

    Forecast for 5h, if no jobs arrive and each uses its whole limit:
      thesis  old in 1h  new in 1h  on n1 after a

    == thesis_too_costly_later.json ==
    thesis waits. No machine has 5 cores free.

    Forecast for 5h, if no jobs arrive and each uses its whole limit:
      thesis  old in 1h 30m  new in 1h 30m  on n1 after a

    """
}
