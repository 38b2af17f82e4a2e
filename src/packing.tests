import random
import ./samples { supply }

fn room(cores: Int, memory: Int, spare_cores: Int = 99, spare_memory: Int = 99) -> Room {
  Room { now: Amount { cores, memory }, later: Amount { cores: spare_cores, memory: spare_memory } }
}

fn packed(
  rooms: [Room],
  supplies: [Supply],
  to_beat: Int = 0,
  max_steps: Int = 10_000_000,
  needed: Size? = none,
) -> Outcome {
  var steps = max_steps
  pack(rooms, supplies, to_beat, edit steps, needed)
}

test "two smaller jobs beat the first that fits" {
  pair = Filler { supply: 1, machines: [0] }
  expect packed([room(8, 8)], [supply(5, 1), supply(4, 1, count: 3)])
    == Outcome { fillers: [pair, pair], cores: 8, is_finished: true }
}

test "a job that's needed stays in the set, even if that costs a core" {
  supplies = [supply(5, 1), supply(6, 1), supply(4, 1, count: 2), supply(2, 1)]
  rooms = [room(6, 8), room(8, 8)]
  expect packed(rooms, supplies).cores == 14
  expect packed(rooms, supplies, needed: 0).cores == 13
}

test "a set that only ties isn't returned" {
  expect packed([room(8, 8)], [supply(7, 1), supply(4, 5, count: 2)], to_beat: 7)
    == Outcome { fillers: none, cores: 7, is_finished: true }
}

test "it says when the steps ran out" {
  expect not packed([room(8, 8)], [supply(5, 1), supply(4, 1, count: 3)], max_steps: 3).is_finished
}

test "the largest numbers don't overflow" {
  most = 2_147_483_647
  rooms = List.filled(3, room(most, most, most, most))
  supplies = [supply(most, most, 1 << 40, machine_count: 2), supply(most - 1, most, 1 << 40)]
  expect packed(rooms, supplies).cores == 3 * most - 1
}

// Takes a job from each of these rooms, and says whether it fitted.
fn deduct(edit rooms: List<[Int; 4]>, shape: Shape, machines: [Size]) -> Bool {
  for machine in machines {
    edit left = rooms[machine]
    left[0] -= shape.need.cores
    left[1] -= shape.need.memory
    if shape.outlasts_gap {
      left[2] -= shape.need.cores
      left[3] -= shape.need.memory
    }
  }

  machines.size == shape.machine_count and rooms.all(left => left.all(number => number >= 0))
}

// Tries every job on every subset of the machines. It's 0 if the first is needed, and doesn't fit.
fn most_cores(rooms: List<[Int; 4]>, jobs: [Shape], needs_first: Bool = false) -> Int {
  job = jobs.first() else return 0
  var most = if needs_first { 0 } else { most_cores(rooms, jobs[1..]) }
  for subset in 1..1 << rooms.size {
    machines = List.filled_by(rooms.size, at => Size(at)).filter(at => ((subset >> at) & 1) == 1)
    var left = copy rooms
    if deduct(edit left, job, machines) {
      most = max(most, machines.size * job.need.cores + most_cores(left, jobs[1..]))
    }
  }

  most
}

test "it finds a set that fits, and is as good as the best of all" {
  needed: Size? = each(none, some(0), some(2))
  var rng = random.new(1)
  for _ in 0..1_500 {
    // Rooms are often equal, since the search skips those.
    choices = List.filled_by(3, _ => room(rng.below(8), rng.below(8), rng.below(8), rng.below(8)))
    rooms = List.filled_by(rng.between(0, 4), _ => choices[rng.below(3)])
    supplies = List.filled_by(
      rng.between(0, 4),
      _ => supply(
        rng.between(1, 4),
        rng.below(4),
        rng.below(3),
        max(rng.below(4), 1),
        rng.chance(0.5),
      ),
    )

    var left: List<[Int; 4]> =
      rooms.map(each => [Int(each.now.cores), each.now.memory, each.later.cores, each.later.memory])

    // The model takes the job that's needed first.
    order = positions(supplies.size).sorted_by(at => at != needed)
    jobs = order.flat_map(at => List.filled(supplies[at].count, supplies[at].shape))
    lacks_needed = needed is some(at) and (supplies.get(at)?.count else 0) == 0
    most = if lacks_needed { 0 } else { most_cores(left, jobs, needs_first: needed is not none) }
    outcome = packed(rooms, supplies, needed: needed)
    expect outcome.is_finished and outcome.cores == most

    fillers = outcome.fillers else []
    if needed is some(at) and most > 0 { expect fillers.any(filler => filler.supply == at) }
    expect fillers.sum(filler => supplies[filler.supply].shape.cores()) == outcome.cores
    for filler in fillers {
      expect Set.of(filler.machines).size == filler.machines.size
      expect deduct(edit left, supplies[filler.supply].shape, filler.machines)
      expect fillers.count(other => other.supply == filler.supply) <= supplies[filler.supply].count
    }
  }
}
