// idle-nodes [--effort N] [--favor NAME] [--forecast MINUTES] [--job NAME] QUEUE...
import cli
import io
import system
import ./comparison { OldSchedulerFault, compare }
import ./forecast { Outlook, Scope, forecast }
import ./queue { Positive, Queue, RunningJob }
import ./queue_file { InvalidQueue }
import ./report { forecast_report, report, running_answer, waiting_answer }

// Compares the old and the new choice of fillers for each saved queue, and says why the other jobs
// have to wait. Jobs that end early or arrive later will change a forecast's times.
data Options {
  queues: QueueFiles,
  effort: Positive = 200,  // search each queue for up to N million steps
  favor: Text?,  // make this job a filler, if no more cores are then idle than in the old choice
  forecast: Positive?,  // say when each job will start, up to MINUTES from now
  job: Text?,  // answer for this job alone, in place of each report
}

type QueueFiles = List<cli.File> where it.size > 0

Options is cli.Cli {
  queues as "QUEUE",
  effort as "--effort N",
  favor as "--favor NAME",
  forecast as "--forecast MINUTES",
  job as "--job NAME"
}

const steps_per_effort = 1_000_000

fn Options.steps_now(self) -> Int { @effort * steps_per_effort }

// A forecast searches again at each minute in which a job ends, so those searches get far fewer.
fn Options.steps_later(self) -> Int { max(@effort / 100, 1) * steps_per_effort }

// A job that an option names. A waiting one is a position in the queue's list.
type NamedJob = running(RunningJob) | waiting(Size)

data UnknownJobs { names: List<Text> }

// Returns none if the option wasn't given, or if its name had to be added to the `unknown`.
fn look_up(option: Text?, queue: Queue, edit unknown: List<Text>) -> NamedJob? {
  name = try option
  if queue.running.first_where(job => job.name == name) is some(job) { return :running(job) }
  if queue.waiting.find_where(job => job.name == name) is some(job) { return :waiting(job) }
  unknown.push_unique(name)
  none
}

fn report_on(file: cli.File, options: Options) -> Text {
  queue = queue_file.parse(io.read(file.path()))

  var unknown = List<Text>()
  asked = look_up(options.job, queue, edit unknown)
  favored: Size? = if look_up(options.favor, queue, edit unknown) is some(:waiting(job)) {
    job
  } else {
    none
  }

  if not unknown.is_empty() { fail UnknownJobs { names: unknown } }

  scope = match asked {
    none => Scope.whole_queue
    some(:waiting(job)) => Scope.one_job(job)
    some(:running(job)) => return running_answer(job)
  }

  now = compare(queue, options.steps_now(), favored)
  text = match scope {
    :whole_queue => report(now)
    :one_job(job) => waiting_answer(now, job)
  }

  minutes = options.forecast else return text
  ahead = forecast(now, Outlook { minutes, max_steps: options.steps_later(), favored }, scope)
  "{text}\n{forecast_report(ahead)}"
}

fn complain(exit_code: u8, message: Str) -> u8 {
  io.report(exit_code, "idle-nodes: {system.unquoted_line(message)}")
}

fn main() -> u8 {
  options = cli.read<Options>("idle-nodes", reject_repeats: true) catch e { return cli.report(e) }
  var exit_code: u8 = 0, separator = ""
  for file in options.queues {
    text = report_on(file, options) catch e {
      exit_code = complain(1, match e {
        io.Error(error) => "{error.unquoted()}"
        InvalidQueue(invalid) => "{file}: {invalid.reason}"
        UnknownJobs(unknown) => "{file}: no job is named {unknown.names.join(" or ")}"
        OldSchedulerFault(fault) => "{file}: the old scheduler's answer is wrong: {fault.message}"
      })

      continue
    }

    io.write_stdout("{separator}== {file} ==\n{text}") catch e {
      return complain(3, "the output is incomplete: {e}")
    }

    separator = "\n"
  }

  exit_code
}
