// Limits how many cores any set of fillers could use, for when the search can't try every set. Each
// limit is the best answer to an easier problem.
import ./packing
import ./placements {
  Measure, Placement, Rival, cores_used, fit_in, fits_alone, is_ceiling, is_packing, load,
  stays_under, total_by_machine, uses_only_idle, worth_at_most,
}
import ./plan { Room, idle_in }
import ./queue { Need }
import ./stock { Shape, Supply }

part proofs/ceiling

pub fn most_cores(rooms: [Room], supplies: [Supply], max_steps: Int) -> Int {
  claim is_ceiling(rooms, supplies, result) and result <= idle_in(rooms)

  min(filled_separately(rooms, supplies, max_steps), filled_as_one(rooms, supplies))
}

// Supposes that each machine has its own pick of all the jobs.
fn filled_separately(rooms: [Room], supplies: [Supply], max_steps: Int) -> Int {
  claim is_ceiling(rooms, supplies, result)

  pieces =
    supplies.map(supply => Supply { ..supply, shape: Shape { ..supply.shape, machine_count: 1 } })
  var total = 0, steps_left = max_steps
  for at, room in rooms {
    // No set uses more than `total` on the machines so far.
    invariant limits_first(rooms, supplies, at, total)

    allowed = steps_left / (rooms.size - at)
    if allowed <= pieces.size {
      proof idle_is_a_ceiling([room], pieces)
      total += room.now.cores
      continue
    }

    var steps = allowed
    outcome = packing.pack([room], pieces, 0, edit steps)
    steps_left -= allowed - steps
    most = if outcome.is_finished { outcome.cores } else { room.now.cores }
    proof one_more_machine(rooms, supplies, pieces, at, total, most)
    total += most
  }

  proof all_machines(rooms, supplies, total)

  total
}

// Supposes that all the free memory is in one machine, and that part of a job can run. The jobs
// that need the least memory for each core then go first.
fn filled_as_one(rooms: [Room], supplies: [Supply]) -> Int {
  claim is_ceiling(rooms, supplies, result)
  claim result <= idle_in(rooms)

  var leanest_first = copy supplies
  leanest_first.sort_with((a, b) => a.shape.need.is_leaner_than(b.shape.need))
  proof idle_is_a_ceiling(rooms, supplies)

  idle = rooms.sum(room => room.now.cores)
  var total = 0, memory = rooms.sum(room => if room.now.cores > 0 { room.now.memory } else { 0 })
  for at, supply in leanest_first {
    invariant total == all_cores(leanest_first[..at]) and 0 <= total <= idle
    invariant memory == usable_memory(rooms) - all_memory(leanest_first[..at]) and memory >= 0

    need = supply.shape.need
    pieces = supply.count * supply.shape.machine_count
    if need.memory > 0 and memory / need.memory < pieces {
      proof memory_is_a_ceiling(rooms, supplies, leanest_first, at)
      return Int(min(i128(total) + i128(memory) * need.cores / need.memory, idle))
    }

    if (idle - total) / need.cores < pieces { return idle }
    total += pieces * need.cores
    memory -= pieces * need.memory
  }

  proof supply_is_a_ceiling(rooms, supplies, leanest_first)
  total
}
