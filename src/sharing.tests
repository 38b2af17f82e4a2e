// search_quality.tests checks that these sets fit, and that they're found on larger clusters.
import ./queue { Amount }
import ./samples { supply }
import ./stock { Supply }

// Every job here takes all the machines.
const width = 5

// Returns the supply of each job that's chosen for the machines, starting from one of the first.
fn chosen(
  cores: Int,
  supplies: [Supply],
  favored: Size? = none,
  max_steps: Int = 100_000,
) -> List<Size> {
  free = Amount { cores, memory: cores }
  rooms = List.filled(width, Room { now: free, later: free })
  first = Filler { supply: 0, machines: positions(width) }
  var steps = max_steps
  improve(Stock(rooms, supplies, favored), [first], width * cores, edit steps)
    .map(filler => filler.supply)
}

test "a job that's needed stays in the set, even if that costs cores" {
  supplies = [
    supply(5, 5, machine_count: width),
    supply(4, 4, count: 3, machine_count: width),
    supply(2, 2, machine_count: width),
  ]
  expect chosen(8, supplies) == [1, 1]
  expect chosen(8, supplies, favored: 0) == [0, 2]
}

test "many small jobs like the needed one don't crowd out a large one" {
  supplies = [supply(1, 1, count: 99, machine_count: width), supply(99, 99, machine_count: width)]
  expect chosen(100, supplies, favored: 0) == [0, 1]
}

test "the fillers stay if another set only ties, or there are no steps" {
  pair = supply(4, 4, count: 2, machine_count: width)
  expect chosen(8, [supply(8, 8, machine_count: width), pair]) == [0]
  expect chosen(8, [supply(5, 5, machine_count: width), pair], max_steps: 0) == [0]
}

test "the largest numbers don't overflow" {
  most = 2_147_483_647
  supplies = [
    supply(most - 2, most - 2, count: 1 << 40, machine_count: width),
    supply(most / 2, most / 2, count: 1 << 40, machine_count: width),
  ]
  expect chosen(most, supplies) == [1, 1]
}
