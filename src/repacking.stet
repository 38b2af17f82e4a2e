// Improves a set of fillers a few machines at a time. One search of a large cluster never gets far
// from its first guess, but a search of three machines is quick and often exact.
import random
import ./packing
import ./positions { positions }
import ./stock { Filler, Stock }

// These tune the search. They were chosen on generated queues of 4 to 2,000 machines.
const max_partners = 3
const supplies_per_round = 40
const steps_per_round = 10_000
const fruitless_rounds_per_machine = 100

// Returns fillers that use at least as many cores as the ones given. Those have to fit the stock,
// and have the job that it needs.
pub fn improve(stock: Stock, fillers: [Filler], edit steps: Int) -> List<Filler> {
  var layout = Layout { left: stock, fillers: List.filled(stock.rooms.size, []) }
  for filler in fillers { layout.add(filler) }

  // The seed is fixed, so that the same queue always gets the same report.
  var rng = random.new(1), fruitless = 0
  open = positions(stock.rooms.size).filter(at => stock.rooms[at].now.cores > 0)
  while steps > 0
      and not stock.supplies.is_empty()
      and fruitless < fruitless_rounds_per_machine * open.size {
    group = layout.pick_group(open, edit rng)
    gain = layout.repack(group, edit rng, edit steps)
    fruitless = if gain > 0 { 0 } else { fruitless + 1 }
  }

  layout.fillers.flat_map(here => here)
}

type Layout {
  left: Stock,                  // What the fillers leave.
  fillers: List<List<Filler>>,  // Each is listed under the first of its machines.
}

fn Layout.add(edit self, take filler: Filler) {
  @left.place(filler)
  @fillers[filler.machines[0]].push(filler)
}

// Removes the fillers that have no machine outside the group.
fn Layout.release(edit self, group: Set<Size>) -> List<Filler> {
  var released = List<Filler>()
  for machine in group {
    for filler in take replace(edit @fillers[machine], []) {
      edit destination = if filler.machines.all(at => group.has(at)) {
        released
      } else {
        @fillers[machine]
      }

      destination.push(filler)
    }
  }

  for filler in released { @left.take_back(filler) }
  released
}

// Picks a few of the open machines. So that a wide filler can move too, it sometimes adds all the
// machines of one.
fn Layout.pick_group(self, open: [Size], edit rng: random.Rng) -> Set<Size> {
  var group = Set<Size>()
  for _ in 0..=rng.between(0, max_partners) {
    machine = open[rng.below(open.size)]
    group.add(machine)
    if rng.choice(@fillers[machine]) is some(filler) { group.extend(filler.machines) }
  }

  group
}

// Chooses the group's fillers again, and returns how many cores that gained.
fn Layout.repack(edit self, group: Set<Size>, edit rng: random.Rng, edit steps: Int) -> Int {
  machines = group.keys()
  steps -= machines.size
  if machines.all(at => @left.rooms[at].now.cores == 0) { return 0 }

  released = @release(group)
  before = @left.cores_of(released)
  var offered = released.map(filler => filler.supply)
  offered.reserve(supplies_per_round)
  for _ in 0..supplies_per_round { offered.push(rng.below(@left.supplies.size)) }
  offered.sort()
  offered.dedup()
  needed = @left.needed().map(at => offered.find(at) else panic("a needed job was just released"))

  // A tie is taken too. It tends to trade small jobs for a large one, which frees them for
  // elsewhere.
  var round_steps = steps_per_round
  outcome = packing.pack(
    machines.map(at => @left.rooms[at]),
    offered.map(at => @left.supplies[at]),
    before - 1,
    edit round_steps,
    needed,
  )
  steps -= steps_per_round - round_steps

  found = outcome.fillers else {
    for filler in released { @add(filler) }
    return 0
  }

  for filler in found {
    @add(Filler {
      supply: offered[filler.supply],
      machines: filler.machines.map(at => machines[at]),
    })
  }

  outcome.cores - before
}
