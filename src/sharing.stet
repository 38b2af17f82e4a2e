// Improves a set of fillers by sharing the machines out among a few wide jobs. The other searches
// place one job at a time, and on uneven machines it takes some that a later job can't do without.
// Here each machine picks a mix of the jobs, and a job that's short of machines bids more for them.
import ./plan { Room }
import ./positions { positions }
import ./stock { Filler, Shape, Stock }

// These tune the search. They were chosen on generated queues of 12 to 2,000 machines.
const max_jobs = 10  // One more would double the sets to try, and the mixes for each machine.
const min_width = 5  // The other searches do well enough with narrower jobs.
const max_rounds = 100

// What it costs to weigh one job of a mix, where a step is one look at a room.
const steps_to_weigh = 3

// Returns a set of the largest few jobs if it finds one that beats the fillers, and otherwise the
// fillers. Those have to have the job that the stock needs. Its other supplies come largest first.
pub fn improve(stock: Stock, fillers: [Filler], most_cores: Int, edit steps: Int) -> List<Filler> {
  var needed = List<Job>(), others = List<Job>()
  if stock.needed() is some(supply) {
    needed.push(Job { supply, shape: stock.supplies[supply].shape })
  }

  for supply, each in stock.supplies.first_items(max_jobs + 1) {
    job = Job { supply, shape: each.shape }
    copies = min(min(each.count, most_cores / each.shape.cores()), max_jobs)
    others.grow_by(copies - Int(needed.has(job)), job)
  }

  others.sort_by(job => -job.shape.cores())
  others.truncate(max_jobs - needed.size)
  if (needed + others).all(job => job.shape.machine_count < min_width) { return fillers }

  best_cores = stock.cores_of(fillers)
  var search = Search { rooms: stock.rooms, most_cores, best: fillers, best_cores, steps }
  search.extend(needed, others)
  steps = search.steps
  search.best
}

data Job { supply: Size, shape: Shape }

fn cores_of(jobs: [Job]) -> Int { jobs.sum(job => job.shape.cores()) }

type Search { rooms: [Room], most_cores: Int, best: List<Filler>, best_cores: Int, steps: Int }

// Tries the sets that add some of the `others` to the `taken` jobs.
fn Search.extend(edit self, taken: [Job], others: [Job]) {
  for at, job in others {
    within_reach = min(cores_of(taken) + cores_of(others[at..]), @most_cores)
    if @steps <= 0 or within_reach <= @best_cores { return }

    jobs = taken + [job]
    was_tried = at > 0 and job == others[at - 1]
    if was_tried or cores_of(jobs) > @most_cores { continue }

    fillers = place(@rooms, jobs, edit @steps) else continue
    if cores_of(jobs) > @best_cores {
      @best = fillers
      @best_cores = cores_of(jobs)
    }

    @extend(jobs, others[at + 1..])
  }
}

// Finds machines for all of these jobs. It may return none even though there are some.
fn place(rooms: [Room], jobs: [Job], edit steps: Int) -> List<Filler>? {
  var choices = List<List<Mix>>()
  for room in rooms {
    if steps <= 0 { return none }
    choices.push(full_mixes(room, jobs, edit steps))
  }

  var auction = Auction(jobs, choices)
  for _ in 0..max_rounds {
    steps -= steps_to_weigh * jobs.size * choices.sum(mixes => mixes.size + 1)
    if auction.hold_round() { return auction.fillers() }
    auction.adjust_prices()
    if steps <= 0 or auction.is_hopeless() { return none }
  }

  none
}

// Some jobs that share a machine. It has a bit for each position in a list of jobs.
data Mix { bits: Int = 0 }

fn Mix.has(self, job: Size) -> Bool { ((@bits >> job) & 1) == 1 }

fn Mix.worth(self, prices: [Int]) -> Int {
  var total = 0
  for job, price in prices { total += price * Int(@has(job)) }
  total
}

// The mixes that fit the room, and leave too little of it for any other job. There's at least one.
fn full_mixes(room: Room, jobs: [Job], edit steps: Int) -> List<Mix> {
  var fitting: List<(Mix, Room)> = [(Mix {}, room)]
  for at, job in jobs {
    for earlier in 0..fitting.size {
      (mix, left) = fitting[earlier]
      if not job.shape.fits(left) { continue }
      larger = Mix { bits: mix.bits | (1 << at) }
      fitting.push((larger, job.shape.placed_in(left)))
    }
  }

  steps -= steps_to_weigh * fitting.size * jobs.size
  fitting.filter(((mix, left)) => is_full(mix, left, jobs)).map(((mix, _)) => mix)
}

fn is_full(mix: Mix, left: Room, jobs: [Job]) -> Bool {
  for at, job in jobs {
    if not mix.has(at) and job.shape.fits(left) { return false }
  }

  true
}

type Auction {
  jobs: [Job],
  choices: [List<Mix>],  // What each machine could hold.
  picks: List<Mix>,      // What each does hold.
  short: List<Int>,      // How many machines each job lacks. It's negative if it has some to spare.
  prices: List<Int>,     // What each job pays for a machine.
}

fn Auction.new(jobs: [Job], choices: [List<Mix>]) -> Auction {
  Auction {
    jobs,
    choices,
    picks: List.filled(choices.size, Mix {}),
    short: jobs.map(job => Int(job.shape.machine_count)),
    prices: List.filled(jobs.size, 0),
  }
}

// What the job's price would become if the round ended now. Bidding this, and not the price, stops
// all the machines that are alike from changing their minds together.
fn Auction.bid(self, job: Size) -> Int { max(@prices[job] + @short[job], 0) }

// Has each machine in turn pick the mix that bids the most. Returns true once no job is short.
fn Auction.hold_round(edit self) -> Bool {
  var bids = List.filled(@jobs.size, 0)
  for machine in 0..@choices.size {
    for job in 0..@jobs.size {
      @short[job] += Int(@picks[machine].has(job))
      bids[job] = @bid(job)
    }

    @picks[machine] = best_of(@choices[machine], bids)
    for job in 0..@jobs.size { @short[job] -= Int(@picks[machine].has(job)) }
    if @short.all(count => count <= 0) { return true }
  }

  false
}

fn best_of(mixes: [Mix], prices: [Int]) -> Mix {
  mixes.max_by(mix => mix.worth(prices)) else panic("every room has a full mix")
}

fn Auction.adjust_prices(edit self) {
  for job in 0..@jobs.size { @prices[job] = @bid(job) }
}

// If the jobs would pay more in all than the machines could earn at best, they can't all fit.
fn Auction.is_hopeless(self) -> Bool {
  var unpaid = 0
  for at, job in @jobs { unpaid += @prices[at] * job.shape.machine_count }
  unpaid > @choices.sum(mixes => best_of(mixes, @prices).worth(@prices))
}

fn Auction.fillers(self) -> List<Filler> {
  machines = positions(@picks.size)
  List.filled_by(@jobs.size, job => Filler {
    supply: @jobs[job].supply,
    machines: machines.filter(at => @picks[at].has(job))[..@jobs[job].shape.machine_count],
  })
}
