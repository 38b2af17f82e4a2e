// Reads a saved queue, and refuses one that couldn't have come from a real cluster.
import json { Json }
import ./queue { Amount, Count, Machine, Positive, Queue, RunningJob, WaitingJob }

// Names are printed in the report, where a control character could forge a line.
type Name = Text where is_name(it), "must be one word, with no control characters"

fn is_name(text: Str) -> Bool {
  not text.is_empty() and not text.chars.any(char => char.is_space() or char.is_unsafe_to_print())
}

data SavedMachine { name: Name, cores: Positive, memory_mb: Count }

data SavedRunningJob {
  name: Name,
  on: List<Name>,
  cores: Positive,
  memory_mb: Count,
  minutes_left: Positive,
}

data SavedWaitingJob {
  name: Name,
  machines: Positive = 1,
  cores: Positive,
  memory_mb: Count,
  limit_minutes: Positive,
  waited_minutes: Count,
}

data SavedQueue {
  machines: List<SavedMachine>,
  running: List<SavedRunningJob> = [],
  waiting: List<SavedWaitingJob> = [],
}

SavedQueue is Json

pub data InvalidQueue { reason: Text }

pub fn parse(bytes: [u8]) -> Queue {
  saved = json.decode_strict<SavedQueue>(bytes) catch e { fail InvalidQueue { reason: "{e}" } }
  check_distinct("machines", saved.machines.map(machine => machine.name))
  check_distinct("jobs", saved.running.map(job => job.name) + saved.waiting.map(job => job.name))

  machines = saved.machines.map(machine => Machine {
    name: machine.name,
    capacity: Amount { cores: machine.cores, memory: machine.memory_mb },
  })

  waiting = saved.waiting.sorted_by(job => -job.waited_minutes).map(job => WaitingJob {
    name: job.name,
    machine_count: job.machines,
    need: Amount { cores: job.cores, memory: job.memory_mb },
    time_limit: job.limit_minutes,
  })

  running = locate(saved.running, machines)
  check_not_overbooked(running, machines)
  Queue { machines, running, waiting }
}

fn first_repeated(names: [Name]) -> Name? {
  var seen = Set<Text>()
  for name in names {
    if seen.has(name) { return name }
    seen.add(name)
  }

  none
}

fn check_distinct(things: Str, names: [Name]) {
  if first_repeated(names) is some(name) {
    fail InvalidQueue { reason: "two {things} are named {name}" }
  }
}

// Replaces the names of each job's machines with their positions.
fn locate(jobs: [SavedRunningJob], machines: [Machine]) -> List<RunningJob> {
  var positions = Map<Text, Size>()
  for position, machine in machines { positions[machine.name] = position }

  jobs.map(job => {
    if job.on.is_empty() {
      fail InvalidQueue { reason: "{job.name} runs on no machine" }
    }

    if first_repeated(job.on) is some(name) {
      fail InvalidQueue { reason: "{job.name} lists {name} twice" }
    }

    RunningJob {
      name: job.name,
      machines: job.on.map(name => positions.get(name)
        else fail InvalidQueue { reason: "{job.name} runs on {name}, which isn't a machine" }),
      need: Amount { cores: job.cores, memory: job.memory_mb },
      minutes_left: job.minutes_left,
    }
  })
}

fn check_not_overbooked(jobs: [RunningJob], machines: [Machine]) {
  var free = machines.map(machine => machine.capacity)
  for job in jobs {
    for machine in job.machines {
      if not free[machine].covers(job.need) {
        lacking = if free[machine].cores < job.need.cores { "cores" } else { "memory" }
        name = machines[machine].name
        fail InvalidQueue { reason: "the jobs running on {name} hold more {lacking} than it has" }
      }

      free[machine] = free[machine].minus(job.need)
    }
  }
}
