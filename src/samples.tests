// Queues for the tests, and their parts.
import random
import ./positions { positions }
import ./queue { Amount, Count, Machine, Positive, Queue, RunningJob, WaitingJob }
import ./stock { Shape, Supply }

// Enough steps for the search to finish on any random queue of the default size.
pub const plenty = 1_000_000

pub fn machine(name: Str, cores: Count, memory: Count) -> Machine {
  Machine { name, capacity: Amount { cores, memory } }
}

pub fn running(on: [Size], cores: Positive, memory: Count, minutes_left: Positive) -> RunningJob {
  RunningJob { name: "running", machines: on, need: Amount { cores, memory }, minutes_left }
}

pub fn waiting(
  name: Str,
  cores: Positive,
  memory: Count,
  time_limit: Positive,
  machine_count: Positive = 1,
) -> WaitingJob {
  WaitingJob { name, machine_count, need: Amount { cores, memory }, time_limit }
}

pub fn supply(
  cores: Int,
  memory: Int,
  count: Size = 1,
  machine_count: Int = 1,
  outlasts_gap: Bool = false,
) -> Supply {
  Supply { shape: Shape { machine_count, need: Amount { cores, memory }, outlasts_gap }, count }
}

// One machine has 8 cores free for 60 minutes. At that minute "large" takes all but 2 of its cores.
pub fn gap_with(jobs: [WaitingJob]) -> Queue {
  Queue {
    machines: [machine("n1", 16, 64)],
    running: [running([0], 8, 32, 60)],
    waiting: [waiting("large", 14, 48, 600)] + jobs,
  }
}

// The numbers are small, so that exact fits, equal jobs and equal times are all common.
pub fn random_queue(seed: u64, max_machines: Int = 4, max_jobs: Int = 7) -> Queue {
  var rng = random.new(seed), queue = Queue { machines: [], running: [], waiting: [] }
  machine_count = rng.between(1, max_machines)
  for number in 0..machine_count {
    queue.machines.push(machine("n{number}", 2 * rng.between(3, 5), 4 * rng.between(1, 3)))
  }

  var free = queue.machines.map(each => each.capacity)
  for _ in 0..rng.between(0, machine_count + 1) {
    need = Amount { cores: rng.between(1, 3), memory: rng.between(0, 3) }
    on = positions(machine_count).filter(at => free[at].covers(need) and rng.chance(0.5))
    if on.is_empty() { continue }
    for at in on { free[at] = free[at].minus(need) }
    queue.running.push(running(on, need.cores, need.memory, rng.between(1, 4)))
  }

  width = rng.between(1, machine_count)
  queue.waiting.push(waiting("large", rng.between(5, 8), rng.between(0, 5), 3, width))
  for number in 0..rng.between(0, max_jobs) {
    machines = if rng.chance(0.25) { rng.between(2, 3) } else { 1 }
    queue.waiting.push(
      waiting("j{number}", rng.between(1, 5), rng.between(0, 5), rng.between(1, 5), machines)
    )
  }

  queue
}
