// Writes a forecast out.
part of report

pub fn forecast_report(ahead: Forecast) -> Text {
  jobs = positions(ahead.chosen.queue.waiting.size)
  (first_fit, chosen) = (outcomes(ahead.first_fit, jobs), outcomes(ahead.chosen, jobs))
  sooner = jobs.count(job => chosen[job].is_before(first_fit[job])).with_noun("job")
  later = jobs.count(job => first_fit[job].is_before(chosen[job])).with_noun("job")
  "{forecast_title(ahead)}{indented(forecast_rows(ahead, jobs))}\n"
    + totals("Old choice", ahead.first_fit)
    + totals("New choice", ahead.chosen)
    + "The new choice starts {sooner} sooner and {later} later.\n"
}

pub fn job_forecast(ahead: Forecast, job: Size) -> Text {
  "{forecast_title(ahead)}{indented(forecast_rows(ahead, [job]))}"
}

fn forecast_title(ahead: Forecast) -> Text {
  "Forecast for {duration(ahead.minutes)}, if no jobs arrive and each uses its whole limit:\n"
}

fn totals(title: Str, play: Play) -> Text {
  unit = if play.idle_core_minutes == 1 { "core-minute" } else { "core-minutes" }
  idle = "{play.idle_core_minutes.text().with_commas()} {unit}"
  "{title}: {play.starts.size.with_noun("job")} started, {idle} idle while jobs wait\n"
}

// What becomes of a waiting job in one play.
type Outcome = starts(TimedStart) | later | too_large

fn outcomes(play: Play, jobs: [Size]) -> List<Outcome> {
  by_job = Map.of(play.starts, start => (start.job, start))
  jobs.map(job => {
    if by_job.get(job) is some(start) { return Outcome.starts(start) }
    if fits_when_empty(play.queue, job) { Outcome.later } else { Outcome.too_large }
  })
}

fn Outcome.is_before(self, other: Outcome) -> Bool {
  :starts(start) = self else return false
  :starts(rival) = other else return true
  start.at < rival.at
}

fn Outcome.when(self) -> Text {
  match self {
    :starts(start) => if start.at == 0 { "now" } else { "in {duration(start.at)}" }
    :later => "later"
    :too_large => "never"
  }
}

fn forecast_rows(ahead: Forecast, jobs: [Size]) -> List<List<Text>> {
  queue = ahead.chosen.queue
  (first_fit, chosen) = (outcomes(ahead.first_fit, jobs), outcomes(ahead.chosen, jobs))
  endings = Endings(ahead.chosen)
  List.filled_by(jobs.size, at => {
    cells: List<Text> = [
      queue.waiting[jobs[at]].name,
      "old {first_fit[at].when()}",
      "new {chosen[at].when()}",
    ]
    :starts(start) = chosen[at] else return cells
    ended = endings.just_before(start)
    after = if ended.is_empty() { "" } else { " after {ended.join(", ")}" }
    cells + ["on {names(queue, start.machines)}{after}"]
  })
}

// Which jobs end on each machine at each minute of a play.
type Endings {
  names: List<Text> = [],  // The running jobs as listed, and then the others, oldest first.
  by_place: Map<(Size, Int), List<Size>> = Map(),  // Positions in `names`, by machine and minute.
}

fn Endings.new(play: Play) -> Endings {
  var endings = Endings {}
  for job in play.queue.running { endings.add(job.name, job.machines, job.minutes_left) }
  for start in play.starts.sorted_by(start => start.job) {
    job = play.queue.waiting[start.job]
    endings.add(job.name, start.machines, start.at + job.time_limit)
  }

  endings
}

fn Endings.add(edit self, name: Str, machines: [Size], minute: Int) {
  for machine in machines {
    @by_place.get_or_insert((machine, minute), []).push(@names.size)
  }

  @names.push(name)
}

// The jobs that end in the start's own minute, on any of its machines.
fn Endings.just_before(self, start: TimedStart) -> List<Text> {
  var ended = List<Size>()
  for machine in start.machines {
    if @by_place.get((machine, start.at)) is some(here) { ended.extend(here) }
  }

  ended.sort()
  ended.dedup()
  ended.map(at => @names[at])
}
