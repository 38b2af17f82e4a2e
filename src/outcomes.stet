// What the plays of a forecast show. Nothing else can read them, since the plays for one job stop
// early, and say nothing true of any other job or of the totals.
part of forecast

// What becomes of a waiting job in one play.
pub type Outcome = starts(TimedStart) | later | too_large

pub data Row {
  job: Size,
  first_fit: Outcome,
  chosen: Outcome,
  // The jobs that end on its machines in the minute that the new play starts it.
  after: List<Text>,
}

pub data Tally { started: Size, idle_core_minutes: i128 }

// `sooner` and `later` count the jobs that the new play starts before and after the old one does.
pub data Totals { first_fit: Tally, chosen: Tally, sooner: Int, later: Int }

pub fn Forecast.queue(self) -> Frozen<Queue> { @chosen.queue }

// One for each job in the forecast's scope, oldest first.
pub fn Forecast.rows(self) -> List<Row> {
  jobs: List<Size> = match @scope {
    :whole_queue => positions(@chosen.queue.waiting.size)
    :one_job(job) => [job]
  }

  (first_fit, chosen) = (@first_fit.outcomes(jobs), @chosen.outcomes(jobs))
  endings = Endings(@chosen)
  List.filled_by(jobs.size, at => Row {
    job: jobs[at],
    first_fit: first_fit[at],
    chosen: chosen[at],
    after: if chosen[at] is :starts(start) { endings.just_before(start) } else { [] },
  })
}

// Only a forecast of the whole queue has any.
pub fn Forecast.totals(self) -> Totals? {
  if @scope is not :whole_queue { return none }

  jobs = positions(@chosen.queue.waiting.size)
  (first_fit, chosen) = (@first_fit.outcomes(jobs), @chosen.outcomes(jobs))
  Totals {
    first_fit: @first_fit.tally(),
    chosen: @chosen.tally(),
    sooner: jobs.count(job => chosen[job].is_before(first_fit[job])),
    later: jobs.count(job => first_fit[job].is_before(chosen[job])),
  }
}

fn Play.tally(self) -> Tally {
  Tally { started: @starts.size, idle_core_minutes: @idle_core_minutes }
}

fn Play.outcomes(self, jobs: [Size]) -> List<Outcome> {
  by_job = Map.of(@starts, start => (start.job, start))
  jobs.map(job => {
    if by_job.get(job) is some(start) { return Outcome.starts(start) }
    if fits_when_empty(@queue, job) { Outcome.later } else { Outcome.too_large }
  })
}

fn Outcome.is_before(self, other: Outcome) -> Bool {
  :starts(start) = self else return false
  :starts(rival) = other else return true
  start.at < rival.at
}

// Which jobs end on each machine at each minute of a play.
type Endings {
  names: List<Text> = [],  // The running jobs as listed, and then the others, oldest first.
  by_place: Map<(Size, Int), List<Size>> = Map(),  // Positions in `names`, by machine and minute.
}

fn Endings.new(play: Play) -> Endings {
  var endings = Endings {}
  for job in play.queue.running { endings.add(job.name, job.machines, job.minutes_left) }
  for start in play.starts.sorted_by(start => start.job) {
    job = play.queue.waiting[start.job]
    endings.add(job.name, start.machines, start.at + job.time_limit)
  }

  endings
}

fn Endings.add(edit self, name: Str, machines: [Size], minute: Int) {
  for machine in machines {
    @by_place.get_or_insert((machine, minute), []).push(@names.size)
  }

  @names.push(name)
}

// The jobs that end in the start's own minute, on any of its machines.
fn Endings.just_before(self, start: TimedStart) -> List<Text> {
  var ended = List<Size>()
  for machine in start.machines {
    if @by_place.get((machine, start.at)) is some(here) { ended.extend(here) }
  }

  ended.sort()
  ended.dedup()
  ended.map(at => @names[at])
}
