// comparison.tests checks that the ceiling is never too low. These check that it's of some use.
import ./queue { Amount }

fn rooms_of(count: Size, cores: Int, memory: Int) -> List<Room> {
  List.filled(count, Room { now: Amount { cores, memory }, later: Amount { cores, memory } })
}

fn jobs_of(count: Size, cores: Int, memory: Int) -> Supply {
  Supply {
    shape: Shape { machine_count: 1, need: Amount { cores, memory }, outlasts_gap: false },
    count,
  }
}

test "cores that no job could use don't count" {
  expect most_cores(rooms_of(10, 7, 99), [jobs_of(99, 2, 1)], 10_000) == 60
}

test "with no steps, each machine may be full" {
  expect most_cores(rooms_of(10, 7, 99), [jobs_of(99, 2, 1)], 0) == 70
}

test "it's limited by the jobs that there are, and by the memory that they share" {
  expect most_cores(rooms_of(10, 8, 8), [jobs_of(3, 8, 0)], 10_000) == 24
  expect most_cores(rooms_of(10, 8, 8), [jobs_of(99, 2, 6), jobs_of(1, 8, 0)], 10_000) == 8 + 26
}

test "the largest numbers don't overflow" {
  most = 2_147_483_647
  expect most_cores(rooms_of(10, most, most), [jobs_of(1 << 40, most, each(0, 1, most))], 10_000)
    == 10 * most
}
