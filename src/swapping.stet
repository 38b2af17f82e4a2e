// Improves a set of fillers by swapping whole jobs. A wide job can be placed in too many ways for a
// search to try them all, and it spans more machines than repacking can handle. So here each job is
// only tried on the machines that suit it best, and the steps go to trying different sets.
import random
import ./plan { Room }
import ./positions { positions }
import ./stock { Filler, Shape, Stock }

// These tune the search. They were chosen on generated queues of 8 to 5,000 machines.
const max_newcomers = 3
const max_misses = 40
const choices_per_machine = 16
const max_fruitless_rounds = 2_000

// What these cost for each machine or supply, where a step is one look at a room.
const steps_to_keep = 4
const steps_to_rank = 4
const steps_to_place = 16
const steps_to_order = 16

// Returns fillers that use at least as many cores as the ones given. Those have to fit the stock,
// and have the job that it needs. It stops if they reach `most_cores`.
pub fn improve(stock: Stock, fillers: [Filler], most_cores: Int, edit steps: Int) -> List<Filler> {
  if stock.supplies.is_empty() { return fillers }

  var best = Draft { left: stock }
  for filler in fillers { best.add(filler) }

  // The seed is fixed, so that the same queue always gets the same report.
  var rng = random.new(1), fruitless = 0
  while steps > 0 and best.cores < most_cores and fruitless < max_fruitless_rounds {
    var draft = Draft { left: stock }
    draft.vary(best.fillers, edit rng, edit steps)
    is_allowed = draft.left.needed() is none
    fruitless = if is_allowed and draft.cores > best.cores { 0 } else { fruitless + 1 }

    // A tie is taken too, since it may be one swap away from a gain.
    if is_allowed and draft.cores >= best.cores { best = draft }
  }

  best.fillers
}

// Returns the fillers, unless they lack a job that the stock needs. Then it puts that on the
// machines where it loses the fewest cores, and keeps the fillers that still fit. It has to fit
// alone.
pub fn force_needed(stock: Stock, fillers: [Filler]) -> List<Filler> {
  supply = stock.needed() else return fillers
  if fillers.any(filler => filler.supply == supply) { return fillers }

  rooms = stock.rooms
  var held = List.filled(rooms.size, List<Shape>())
  for filler in fillers {
    for at in filler.machines { held[at].push(stock.shape_of(filler)) }
  }

  shape = stock.supplies[supply].shape
  machines = positions(rooms.size)
    .filter(at => shape.fits(rooms[at]))
    .sorted_by(at => cores_lost(shape.placed_in(rooms[at]), held[at]))

  var draft = Draft { left: stock }
  draft.add(Filler { supply, machines: machines[..shape.machine_count] })
  for filler in fillers {
    if draft.left.can_place(filler) { draft.add(filler) }
  }

  draft.fillers
}

// All the cores of the jobs that are left out, if they go into the room in order.
fn cores_lost(room: Room, jobs: [Shape]) -> Int {
  var left = room, lost = 0
  for job in jobs {
    if job.fits(left) { left = job.placed_in(left) } else { lost += job.cores() }
  }

  lost
}

// A set of fillers, the cores that they use, and what they leave.
type Draft { fillers: List<Filler> = [], cores: Int = 0, left: Stock }

fn Draft.add(edit self, take filler: Filler) {
  @left.place(filler)
  @cores += @left.shape_of(filler).cores()
  @fillers.push(filler)
}

// Gives a few jobs the first pick of the machines, keeps some of the fillers that still fit beside
// them, and fills the rest again.
fn Draft.vary(edit self, fillers: [Filler], edit rng: random.Rng, edit steps: Int) {
  // The larger a job is, the less chance it had in repacking.
  sizes = @left.supplies.map(supply => F64(supply.shape.cores()))
  for _ in 0..rng.between(1, max_newcomers) {
    steps -= sizes.size
    newcomer = rng.weighted(sizes) else panic("every job uses a core")
    @start(newcomer, min(@left.supplies[newcomer].count, 1), edit rng, edit steps)
  }

  drop_rate = rng.float().powi(3)  // Most rounds drop only a few.
  for filler in fillers {
    steps -= steps_to_keep * filler.machines.size
    if not rng.chance(drop_rate) and @left.can_place(filler) { @add(filler) }
  }

  // Large jobs tend to go first, since small ones can fill what those leave. But if they always
  // did, a wide filler that was dropped would just take its place back.
  is_by_size = rng.chance(0.5)
  priorities = sizes.map(size => rng.float() * if is_by_size { size } else { 1.0 })
  order = positions(sizes.size).sorted_by(supply => -priorities[supply])
  steps -= steps_to_order * order.size

  var misses = 0
  for supply in order {
    if steps <= 0 or misses == max_misses { return }
    count = @left.supplies[supply].count
    @start(supply, count, edit rng, edit steps)
    if 0 < count == @left.supplies[supply].count { misses += 1 }
  }
}

// Which machines a job takes first. Each is the right choice for some queues.
type Preference = fewest_cores | most_cores | least_memory | least_later

fn Preference.rank(self, room: Room) -> (Int, Int) {
  match self {
    :fewest_cores => (room.now.cores, room.now.memory)
    :most_cores => (-room.now.cores, -room.now.memory)
    :least_memory => (room.now.memory, room.now.cores)
    :least_later => (room.later.cores, room.later.memory)
  }
}

// Starts up to `count` jobs of one supply.
fn Draft.start(edit self, supply: Size, count: Size, edit rng: random.Rng, edit steps: Int) {
  if count == 0 { return }
  shape = @left.supplies[supply].shape
  preference = Preference.all[rng.below(Preference.all.size)]

  // A narrow job picks from a few machines, so that it costs little on a large cluster.
  var ranked = List<((Int, Int), Size)>()
  first = rng.below(@left.rooms.size)
  for offset in 0..@left.rooms.size {
    steps -= 1
    at = Size((first + offset) % @left.rooms.size)
    if not shape.fits(@left.rooms[at]) { continue }
    ranked.push((preference.rank(@left.rooms[at]), at))
    if ranked.size == choices_per_machine * shape.machine_count * count { break }
  }

  if ranked.size < shape.machine_count { return }
  steps -= steps_to_rank * ranked.size
  var open = Heap.of(ranked, (a, b) => a < b)
  for _ in 0..count {
    if open.size < shape.machine_count { return }
    steps -= steps_to_place * shape.machine_count
    machines = List.filled_by(
      shape.machine_count,
      _ => (open.pop((a, b) => a < b) else panic("enough machines are open")).1,
    )

    @add(Filler { supply, machines })
    for at in machines {
      if shape.fits(@left.rooms[at]) {
        open.push((preference.rank(@left.rooms[at]), at), (a, b) => a < b)
      }
    }
  }
}
