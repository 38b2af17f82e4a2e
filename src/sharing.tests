// comparison.tests checks that these sets fit, and that they're found on larger clusters.
import ./queue { Amount }

fn jobs_of(cores: Int, count: Size = 1) -> Supply {
  need = Amount { cores, memory: cores }
  Supply { shape: Shape { machine_count: 5, need, outlasts_gap: false }, count }
}

// Returns the supply of each job that's chosen for 5 machines, starting from one of the first.
fn chosen(
  cores: Int,
  supplies: [Supply],
  needs_first: Bool,
  max_steps: Int = 100_000,
) -> List<Size> {
  free = Amount { cores, memory: cores }
  rooms = List.filled(5, Room { now: free, later: free })
  first = Filler { supply: 0, machines: [0, 1, 2, 3, 4] }
  var steps = max_steps
  improve(rooms, supplies, [first], 5 * cores, edit steps, needs_first).map(filler => filler.supply)
}

test "a job that's needed stays in the set, even if that costs cores" {
  supplies = [jobs_of(5), jobs_of(4, count: 3), jobs_of(2)]
  expect chosen(8, supplies, needs_first: false) == [1, 1]
  expect chosen(8, supplies, needs_first: true) == [0, 2]
}

test "many small jobs like the needed one don't crowd out a large one" {
  expect chosen(100, [jobs_of(1, count: 99), jobs_of(99)], needs_first: true) == [0, 1]
}

test "the fillers stay if another set only ties, or there are no steps" {
  expect chosen(8, [jobs_of(8), jobs_of(4, count: 2)], needs_first: false) == [0]
  expect chosen(8, [jobs_of(5), jobs_of(4, count: 2)], needs_first: false, max_steps: 0) == [0]
}

test "the largest numbers don't overflow" {
  most = 2_147_483_647
  supplies = [jobs_of(most - 2, count: 1 << 40), jobs_of(most / 2, count: 1 << 40)]
  expect chosen(most, supplies, needs_first: false) == [1, 1]
}
