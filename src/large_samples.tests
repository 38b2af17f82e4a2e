// Queues that are too large to try every set on. Each is built so that a good set is known.
import random
import ./model { Model }
import ./positions { positions }
import ./queue { Amount, Queue, Reservation, Start }
import ./samples { machine, running, waiting }

// Each machine has 32 cores free. No two have the same memory free, so no two ways of placing a job
// are alike.
pub fn gap_on(machine_count: Int) -> Queue {
  large = waiting("large", 64, 0, 600, machine_count)
  var queue = Queue { machines: [], running: [], waiting: [large] }
  for at in 0..machine_count {
    queue.machines.push(machine("n{at}", 64, 262_144))
    queue.running.push(running([at], 32, 1_000 + at, 600))
  }

  queue
}

// Turns each machine into several, and each job into one that's as many times wider. The copies
// differ in memory, as real machines do, but never by enough to fit another job.
pub fn widened(queue: Queue, times: Int) -> Queue {
  var wide = copy queue
  wide.machines = List.filled_by(queue.machines.size * times, at => {
    capacity = queue.machines[at / times].capacity
    machine("n{at}", capacity.cores, capacity.memory * times + at % times)
  })

  for edit job in wide.running {
    job.machines = job.machines.flat_map(at => List.filled_by(times, nth => Size(at * times + nth)))
    job.need.memory *= times
  }

  for edit job in wide.waiting {
    job.machine_count *= times
    job.need.memory *= times
  }

  wide
}

// Trying every set is too slow here, so the queue is built around a good one: most of its jobs were
// placed at random before they were added.
pub fn queue_with_hidden_set(seed: u64, machine_count: Size) -> (Queue, List<Start>) {
  var rng = random.new(seed), hidden = List<Start>()
  large = waiting("large", 10, 0, 9, machine_count)
  var queue = Queue { machines: [], running: [], waiting: [large] }
  for at in 0..machine_count {
    queue.machines.push(machine("n{at}", 2 * rng.between(6, 8), 4 * rng.between(2, 4)))
    queue.running.push(running([at], 7, 0, 3))
  }

  reservation = Reservation { job: 0, machines: positions(machine_count), at: 3 }

  var model = Model(queue, [], reservation)
  for _ in 0..4 * machine_count {
    width = if rng.chance(0.3) { rng.between(2, 4) } else { 1 }
    job = waiting("job", rng.between(2, 6), rng.between(0, 7), rng.between(2, 4), width)
    var open = model.machines_for(job)
    rng.shuffle(edit open)
    if open.size >= width {
      model.add(job, open[..width])
      hidden.push(Start { job: queue.waiting.size, machines: open[..width] })
    }

    if open.size >= width or rng.chance(0.1) { queue.waiting.push(job) }
  }

  (queue, hidden)
}

// A few wide jobs are put on machines at random, and each machine is left with just the room that
// they take, now and after the gap. So they fit together, leave no core idle, and can hardly move.
pub fn queue_with_exact_fit(seed: u64, machine_count: Size, job_count: Int) -> Queue {
  var rng = random.new(seed), machines = positions(machine_count)
  var taken = List.filled(machine_count, Amount { cores: 0, memory: 0 })
  var lasting = List.filled(machine_count, 0)
  large = waiting("large", 200, 0, 9, machine_count)
  var queue = Queue { machines: [], running: [], waiting: [large] }
  for _ in 0..job_count {
    width = rng.between(machine_count / 4, machine_count * 3 / 4)
    limit = if rng.chance(0.25) { 61 } else { 60 }
    job = waiting("job", 2 * rng.between(1, 6), 4 * rng.between(1, 8), limit, width)
    queue.waiting.push(job)
    rng.shuffle(edit machines)
    for at in machines[..width] {
      taken[at] = taken[at].plus(job.need)
      if limit > 60 { lasting[at] += job.need.cores }
    }
  }

  for at in 0..machine_count {
    queue.machines.push(machine("n{at}", 400, taken[at].memory))
    queue.running.push(running([at], 200 - lasting[at], 0, 600))
    queue.running.push(running([at], 200 + lasting[at] - taken[at].cores, 0, 60))
  }

  queue
}
