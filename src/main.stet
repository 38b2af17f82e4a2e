// idle-nodes [--effort N] [--job NAME] QUEUE...
import cli
import io
import system
import ./comparison { OldSchedulerFault, compare }
import ./queue { Positive, Queue }
import ./queue_file { InvalidQueue }
import ./report { report, running_answer, waiting_answer }

// Compares the old and the new choice of fillers for each saved queue, and says why the other jobs
// have to wait.
data Options {
  queues: QueueFiles,
  effort: Positive = 200,  // search each queue for up to N million steps
  job: Text?,              // answer for this job alone, in place of each report
}

type QueueFiles = List<cli.File> where it.size > 0

Options is cli.Cli {
  queues as "QUEUE", effort as "--effort N", job as "--job NAME"
}

data UnknownJob { name: Text }

fn Options.max_steps(self) -> Int { @effort * 1_000_000 }

fn report_on(file: cli.File, options: Options) -> Text {
  queue = queue_file.parse(io.read(file.path()))
  if options.job is some(name) { return answer_for(name, queue, options) }
  report(compare(queue, options.max_steps()))
}

fn answer_for(name: Str, queue: Queue, options: Options) -> Text {
  if queue.running.first_where(job => job.name == name) is some(running) {
    return running_answer(running)
  }

  job = queue.waiting.find_where(job => job.name == name) else fail UnknownJob { name }
  waiting_answer(compare(queue, options.max_steps()), job)
}

fn complain(exit_code: u8, message: Str) -> u8 {
  io.report(exit_code, "idle-nodes: {system.unquoted_line(message)}")
}

fn main() -> u8 {
  options = cli.read<Options>("idle-nodes") catch e { return cli.report(e) }
  var exit_code: u8 = 0, separator = ""
  for file in options.queues {
    text = report_on(file, options) catch e {
      exit_code = complain(1, match e {
        io.Error(error) => "{error.unquoted()}"
        InvalidQueue(invalid) => "{file}: {invalid.reason}"
        UnknownJob(unknown) => "{file}: no job is named {unknown.name}"
        OldSchedulerFault(fault) => "{file}: the old scheduler's answer is wrong: {fault.message}"
      })

      continue
    }

    io.write_stdout("{separator}== {file} ==\n{text}") catch e {
      return complain(3, "the output is incomplete: {e}")
    }

    separator = "\n"
  }

  exit_code
}
