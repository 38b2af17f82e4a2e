// Writes a comparison out for someone at the help desk.
import unicode
import ./comparison { Comparison }
import ./forecast { Forecast, Outcome, Row, Tally, Totals }
import ./plan { Plan }
import ./queue { Amount, Queue, RunningJob, Start, WaitingJob }
import ./reasons { Reason, Wait, wait_of }

part forecast_report

pub fn report(comparison: Comparison) -> Text {
  gap = comparison.gap
  [
    overview(gap),
    section("Starting in turn", start_rows(gap, gap.starts)),
    reservation_line(gap),
    choice("Old choice, first that fits", comparison.first_fit, gap),
    choice(new_title(comparison), comparison.chosen, gap),
    verdict(comparison) + refusal_line(comparison),
    section("Still waiting after the new choice", waiting_rows(comparison)),
    section("Still idle after the new choice", idle_rows(comparison.chosen)),
  ]
    .filter(paragraph => not paragraph.is_empty())
    .join("\n")
}

pub fn waiting_answer(comparison: Comparison, job: Size) -> Text {
  job_line(comparison, job) + refusal_line(comparison)
}

// What the new choice does with one waiting job.
fn job_line(comparison: Comparison, job: Size) -> Text {
  plan = comparison.chosen
  waiting = plan.queue.waiting[job]
  if wait_of(comparison, job) is some(wait) {
    return "{waiting.name} waits. {wait_text(wait, waiting, plan)}\n"
  }

  start = plan.starts.first_where(start => start.job == job) else panic("a job waits or starts")
  "{waiting.name} starts now on {names(plan.queue, start.machines)}.\n"
}

pub fn running_answer(job: RunningJob) -> Text {
  "{job.name} is running, with {duration(job.minutes_left)} left.\n"
}

// An empty section is left out.
fn section(title: Str, rows: [List<Text>]) -> Text {
  if rows.is_empty() { "" } else { "{title}:\n{indented(rows)}" }
}

fn indented(rows: [List<Text>]) -> Text {
  unicode.format_table(rows, []).lines().map(line => "  {line}\n").join("")
}

fn overview(gap: Plan) -> Text {
  queue = gap.queue
  cores = queue.machines.sum(machine => machine.capacity.cores)
  busy = queue.running.sum(job => job.need.cores * job.machines.size)
  cluster = "{queue.machines.size.with_noun("machine")} with {cores.with_noun("core")}"
  "{cluster}, {(cores - busy).with_commas()} idle. {queue.waiting.size.with_noun("job")} waiting.\n"
}

fn reservation_line(gap: Plan) -> Text {
  reserved =
    gap.reservation else return "No job needs a reserved start, so there is no gap to fill.\n"
  name = gap.queue.waiting[reserved.job].name
  "Reserved: {name} starts in {duration(reserved.at)} on {names(gap.queue, reserved.machines)}.\n"
}

fn new_title(comparison: Comparison) -> Text {
  :granted(job, _) = comparison.favor else return "New choice, as a set"
  "New choice, favoring {comparison.chosen.queue.waiting[job].name}"
}

fn choice(title: Str, plan: Plan, gap: Plan) -> Text {
  fillers = plan.starts[gap.starts.size..]
  counts = "{fillers.size.with_noun("filler")}, {plan.idle_cores().with_noun("core")} left idle"
  "{title}: {counts}\n{indented(start_rows(plan, fillers))}"
}

fn start_rows(plan: Plan, starts: [Start]) -> List<List<Text>> {
  starts.sorted_by(start => start.job).map(start => {
    job_cells(plan.queue.waiting[start.job]) + ["on {names(plan.queue, start.machines)}"]
  })
}

fn verdict(comparison: Comparison) -> Text {
  gained = comparison.first_fit.idle_cores() - comparison.chosen.idle_cores()
  outcome = if comparison.chosen.starts == comparison.first_fit.starts {
    "The old choice stands."
  } else if gained == 0 {
    "The new choice leaves as many cores idle."
  } else {
    "The new choice puts {gained.with_noun("more core")} to work."
  }

  if comparison.is_best_possible() { return "{outcome} No choice could do better.\n" }
  at_most = comparison.most_missed().with_noun("more core")

  // If the favor accounts for them all, the choice without it was the best possible.
  if comparison.favor is :granted(_, cost) and cost == comparison.most_missed() {
    return "{outcome} Without the favor, another choice might use up to {at_most}.\n"
  }

  "{outcome} The search reached its limit, and another choice might use up to {at_most}.\n"
}

// It's empty unless a favor was turned down.
fn refusal_line(comparison: Comparison) -> Text {
  :refused(job, is_certain) = comparison.favor else return ""
  why = if is_certain {
    "Every choice with it leaves more cores idle than the old one."
  } else {
    "The search reached its limit, and more --effort may help."
  }

  "The favor for {comparison.chosen.queue.waiting[job].name} is turned down. {why}\n"
}

fn waiting_rows(comparison: Comparison) -> List<List<Text>> {
  plan = comparison.chosen
  var rows = List<List<Text>>()
  for index, job in plan.queue.waiting {
    wait = wait_of(comparison, index) else continue
    rows.push(job_cells(job) + [wait_text(wait, job, plan)])
  }

  rows
}

fn wait_text(wait: Wait, job: WaitingJob, plan: Plan) -> Text {
  opening = if wait.is_passed_over { "Other fillers got the room. " } else { "" }
  "{opening}{explain(wait.reason, job, plan)}"
}

fn explain(reason: Reason, job: WaitingJob, plan: Plan) -> Text {
  cores = job.need.cores.with_noun("core")
  memory = memory_size(job.need.memory)
  match reason {
    :reserved => "It's first in line, and has the reserved start."
    :too_large(count) => "It can never run here. {too_few(count, job)} {cores} and {memory}."
    :lacks_cores(count) => "{too_few(count, job)} {cores} free."
    :lacks_memory(count) =>
      "Memory is short. {too_few(count, job)} {memory} free as well as {cores}."
    :would_delay(_) => {
      reserved = plan.reservation else panic("only a reserved start can be delayed")
      name = plan.queue.waiting[reserved.job].name
      "Where it fits now it could delay {name}, unless its limit is cut to {duration(reserved.at)}."
    }
  }
}

// Begins a sentence about how many machines have what the job needs.
fn too_few(count: Size, job: WaitingJob) -> Text {
  if count == 0 { return "No machine has" }
  verb = if count == 1 { "has" } else { "have" }
  "It needs {job.machine_count.with_noun("machine")}, and only {count.with_commas()} {verb}"
}

fn idle_rows(plan: Plan) -> List<List<Text>> {
  var rows = List<List<Text>>()
  for machine, room in plan.rooms {
    if room.now.cores == 0 { continue }
    var row: List<Text> = [plan.queue.machines[machine].name, "{amount(room.now)} free"]
    if plan.reservation is some(reserved) and not room.later.covers(room.now) {
      lasting = Amount {
        cores: min(room.now.cores, room.later.cores),
        memory: min(room.now.memory, room.later.memory),
      }

      name = plan.queue.waiting[reserved.job].name
      row.push("only {amount(lasting)} of that once {name} starts")
    }

    rows.push(row)
  }

  rows
}

fn job_cells(job: WaitingJob) -> List<Text> {
  each_of = if job.machine_count == 1 { "" } else { "{job.machine_count.with_commas()} x " }
  [job.name, "{each_of}{amount(job.need)}", duration(job.time_limit)]
}

fn names(queue: Queue, machines: [Size]) -> Text {
  machines.map(machine => queue.machines[machine].name).join(", ")
}

fn amount(of: Amount) -> Text { "{of.cores.with_noun("core")}, {memory_size(of.memory)}" }

// Nothing is rounded, since a job may miss by one megabyte.
fn memory_size(megabytes: Int) -> Text {
  if megabytes % 1024 == 0 {
    "{(megabytes / 1024).with_commas()} GB"
  } else {
    "{megabytes.with_commas()} MB"
  }
}

fn duration(minutes: Int) -> Text {
  if minutes < 60 { return "{minutes}m" }
  if minutes % 60 == 0 { "{minutes / 60}h" } else { "{minutes / 60}h {minutes % 60}m" }
}

expect [1, 59, 60, 61, 2880].map(minutes => duration(minutes))
  == ["1m", "59m", "1h", "1h 1m", "48h"]

expect [0, 1023, 1024, 1025].map(size => memory_size(size))
  == ["0 GB", "1,023 MB", "1 GB", "1,025 MB"]
