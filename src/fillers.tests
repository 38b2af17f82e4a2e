import ./plan { Room }
import ./positions { positions }
import ./samples { supply }

// Every part of the search would gain by dropping the job of 5 cores.
test "a job that's needed is never dropped, however soon the search stops" {
  max_steps = each(0, 1_000, 30_000, 1_000_000)
  (machine_count, width) = each((2, 1), (30, 1), (30, 20))
  rooms = List.filled_by(machine_count, at => {
    free = Amount { cores: 8, memory: 10 + at }
    Room { now: free, later: free }
  })

  supplies = [supply(5, 1, count: 2, machine_count: width), supply(4, 1, count: 99)]
  stock = Stock(rooms, supplies, favored: 0)
  guess = Filler { supply: 0, machines: positions(width) }
  (best, _) = search(stock, [guess], max_steps)
  expect best.any(filler => filler.supply == 0)
  if max_steps == 1_000_000 { expect stock.cores_of(best) == 8 * machine_count - 3 * width }
}

test "the stages share out all of the steps" {
  expect Stage.all.sum(stage => stage.share_of(1_000_000)) == 1_000_000
}
