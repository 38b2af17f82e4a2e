// comparison.tests checks that the ceiling is never too low. These check that it's of some use.
import ./queue { Amount }
import ./samples { supply }

fn rooms_of(count: Size, cores: Int, memory: Int) -> List<Room> {
  List.filled(count, Room { now: Amount { cores, memory }, later: Amount { cores, memory } })
}

test "cores that no job could use don't count" {
  expect most_cores(rooms_of(10, 7, 99), [supply(2, 1, count: 99)], 10_000) == 60
}

test "with no steps, each machine may be full" {
  expect most_cores(rooms_of(10, 7, 99), [supply(2, 1, count: 99)], 0) == 70
}

test "it's limited by the jobs that there are, and by the memory that they share" {
  expect most_cores(rooms_of(10, 8, 8), [supply(8, 0, count: 3)], 10_000) == 24
  expect most_cores(rooms_of(10, 8, 8), [supply(2, 6, count: 99), supply(8, 0)], 10_000) == 8 + 26
}

test "the largest numbers don't overflow" {
  most = 2_147_483_647
  expect most_cores(
    rooms_of(10, most, most),
    [supply(most, each(0, 1, most), count: 1 << 40)],
    10_000,
  ) == 10 * most
}
