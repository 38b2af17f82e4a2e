// idle-nodes [--effort N] [--favor NAME] [--forecast MINUTES] [--job NAME] QUEUE...
import cli
import io
import system
import ./comparison { Comparison, OldSchedulerFault, compare }
import ./forecast { Forecast, Outlook, Scope, forecast }
import ./queue { Positive, Queue }
import ./queue_file { InvalidQueue }
import ./report { forecast_report, report, running_answer, waiting_answer }

// Compares the old and the new choice of fillers for each saved queue, and says why the other jobs
// have to wait. Jobs that end early or arrive later will change a forecast's times.
data Options {
  queues: QueueFiles,
  effort: Positive = 200,  // search each queue for up to N million steps
  favor: Text?,  // make this job a filler, if no more cores are then idle than in the old choice
  forecast: Positive?,  // say when each job will start, up to MINUTES from now
  job: Text?,  // answer for this job alone, in place of each report
}

type QueueFiles = List<cli.File> where it.size > 0

Options is cli.Cli {
  queues as "QUEUE",
  effort as "--effort N",
  favor as "--favor NAME",
  forecast as "--forecast MINUTES",
  job as "--job NAME"
}

data UnknownJobs { names: List<Text> }

const steps_per_effort = 1_000_000

fn Options.max_steps(self) -> Int { @effort * steps_per_effort }

// Fails unless the queue has each job that an option names.
fn Options.check_names(self, queue: Queue) {
  var names = [@job, @favor].filter_map(name => name).filter(name => not has_job(queue, name))
  names.dedup()
  if not names.is_empty() { fail UnknownJobs { names } }
}

fn has_job(queue: Queue, name: Str) -> Bool {
  queue.running.any(job => job.name == name) or queue.waiting.any(job => job.name == name)
}

// Returns none unless a job that's waiting is to be favored.
fn Options.favored_in(self, queue: Queue) -> Size? {
  name = try @favor
  queue.waiting.find_where(job => job.name == name)
}

// Returns none unless a forecast was asked for.
fn Options.forecast_from(self, now: Comparison, scope: Scope = :whole_queue) -> Forecast? {
  max_steps = max(@effort / 100, 1) * steps_per_effort
  outlook = Outlook { minutes: try @forecast, max_steps, favored: @favored_in(now.gap.queue) }
  forecast(now, outlook, scope)
}

fn report_on(file: cli.File, options: Options) -> Text {
  queue = queue_file.parse(io.read(file.path()))
  options.check_names(queue)
  if options.job is some(name) { return answer_for(name, queue, options) }
  now = compare(queue, options.max_steps(), options.favored_in(queue))
  ahead = options.forecast_from(now) else return report(now)
  "{report(now)}\n{forecast_report(ahead)}"
}

fn answer_for(name: Str, queue: Queue, options: Options) -> Text {
  if queue.running.first_where(job => job.name == name) is some(running) {
    return running_answer(running)
  }

  job = queue.waiting.find_where(job => job.name == name) else panic("the names were checked")
  now = compare(queue, options.max_steps(), options.favored_in(queue))
  ahead = options.forecast_from(now, :one_job(job)) else return waiting_answer(now, job)
  "{waiting_answer(now, job)}\n{forecast_report(ahead)}"
}

fn complain(exit_code: u8, message: Str) -> u8 {
  io.report(exit_code, "idle-nodes: {system.unquoted_line(message)}")
}

fn main() -> u8 {
  options = cli.read<Options>("idle-nodes", reject_repeats: true) catch e { return cli.report(e) }
  var exit_code: u8 = 0, separator = ""
  for file in options.queues {
    text = report_on(file, options) catch e {
      exit_code = complain(1, match e {
        io.Error(error) => "{error.unquoted()}"
        InvalidQueue(invalid) => "{file}: {invalid.reason}"
        UnknownJobs(unknown) => "{file}: no job is named {unknown.names.join(" or ")}"
        OldSchedulerFault(fault) => "{file}: the old scheduler's answer is wrong: {fault.message}"
      })

      continue
    }

    io.write_stdout("{separator}== {file} ==\n{text}") catch e {
      return complain(3, "the output is incomplete: {e}")
    }

    separator = "\n"
  }

  exit_code
}
