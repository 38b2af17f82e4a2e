// These tests run the real main, and the real C code, with a simulated disk.
import system { FakeDisk, FakeEnv, FakeLog, FakeStdout }
import ./old_scheduler { Front, OldChoice, OldScheduler }
import ./queue { Start }

const friday: [u8] = embed "../examples/friday.json"
const friday_report: [u8] = embed "../examples/friday.txt"

fn saved_queues() -> FakeDisk {
  var disk = FakeDisk.new()
  disk.files["friday.json"] = friday
  disk.files["empty.json"] = copy `{"machines": []}`.bytes
  disk.files["cut.json"] = friday[..1]
  disk
}

with Env = FakeEnv.new(),
  Fs, Disk = saved_queues(),
  Log = FakeLog.new(),
  Stdout, Console = FakeStdout.new()

test "the example's report" {
  Env.arguments = ["friday.json"]
  expect main() == 0 and Stdout.out == friday_report.utf8_lossy() and Log.lines.is_empty()
}

test "a bad queue doesn't stop the others" {
  Env.arguments = ["missing.json", "empty.json", "cut.json", "friday.json"]
  expect main() == 1
  expect Stdout.out.starts_with(
    "== empty.json ==\n0 machines with 0 cores, 0 idle. 0 jobs waiting.\n"
  )
  expect Stdout.out.ends_with("\n\n{friday_report.utf8_lossy()}")
  expect Log.lines == [
    "idle-nodes: missing.json: no such file or folder",
    "idle-nodes: cut.json: must be JSON, but ends too soon",
  ]
}

test "nothing is shown of a schedule that breaks a rule" {
  Env.arguments = ["friday.json"]
  front = Front { in_turn: [Start { job: 0, machines: [0, 1] }], reservation: none }
  OldScheduler.schedule.answer_next(OldChoice { front, fillers: [] })
  expect main() == 1 and Stdout.out == ""
  expect Log.lines == [
    "idle-nodes: friday.json: the old scheduler's answer is wrong: a job that it starts in turn doesn't fit",
  ]
}
