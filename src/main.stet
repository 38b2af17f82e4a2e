// idle-nodes [--effort N] QUEUE...
import cli
import io
import system
import ./comparison { OldSchedulerFault, compare }
import ./queue { Positive }
import ./queue_file { InvalidQueue }
import ./report { report }

// Compares the old and the new choice of fillers for each saved queue, and says why the other jobs
// have to wait.
data Options {
  queues: QueueFiles,
  effort: Positive = 200,  // search each queue for up to N million steps
}

type QueueFiles = List<cli.File> where it.size > 0

Options is cli.Cli { queues as "QUEUE", effort as "--effort N" }

fn report_on(file: cli.File, effort: Positive) -> Text {
  queue = queue_file.parse(io.read(file.path()))
  report(compare(queue, max_steps: effort * 1_000_000))
}

fn complain(exit_code: u8, message: Str) -> u8 {
  io.report(exit_code, "idle-nodes: {system.unquoted_line(message)}")
}

fn main() -> u8 {
  options = cli.read<Options>("idle-nodes") catch e { return cli.report(e) }
  var exit_code: u8 = 0, separator = ""
  for file in options.queues {
    text = report_on(file, options.effort) catch e {
      exit_code = complain(1, match e {
        io.Error(error) => "{error.unquoted()}"
        InvalidQueue(invalid) => "{file}: {invalid.reason}"
        OldSchedulerFault(fault) => "{file}: the old scheduler's answer is wrong: {fault.message}"
      })

      continue
    }

    io.write_stdout("{separator}== {file} ==\n{text}") catch e {
      return complain(3, "the output is incomplete: {e}")
    }

    separator = "\n"
  }

  exit_code
}
