// Proposes fillers for a gap. Those aren't trusted, since a Plan checks every start. But nothing
// could check a limit on all other sets, so that is proved.
import ./ceiling
import ./packing
import ./placements {
  Measure, Placement, Rival, are_among, cores_used, counts, fit_in, is_ceiling_for, load,
  needs_as_many_rooms, space, stays_under, total_by_machine,
}
import ./plan { Plan, idle_in }
import ./promises { started_load }
import ./queue { Amount, Start }
import ./repacking
import ./sharing
import ./stock { Filler, Shape, Stock, Supply }
import ./swapping

part proofs/fillers

pub data Proposal {
  fillers: List<Start>,
  fewest_idle: Int,  // No set leaves fewer cores idle, unless it lacks the favored job.
}

// Proposes fillers that include the `favored` job, if there is one. The search begins from the
// `earlier` set of fillers that does best with that job forced into it.
pub fn propose(gap: Plan, earlier: [[Start]], favored: Size?, max_steps: Int) -> Proposal {
  require not earlier.is_empty()
  require if favored is some(job) { job < gap.queue.waiting.size and gap.can_start(job) }
  claim result.fewest_idle >= 0
  claim match favored {
    none => gap.leaves_at_least(result.fewest_idle)
    some(job) => gap.leaves_at_least_with(job, result.fewest_idle)
  }

  (candidates, favored_group) = candidates_favoring(favored, gap)
  supplies = candidates.map(group => Supply { shape: group.shape, count: group.jobs.size })
  stock = Stock(gap.rooms, supplies, favored_group)

  guesses = earlier
    .map(starts => swapping.force_needed(stock, as_fillers(starts, candidates)))
    .sorted_by(fillers => -stock.cores_of(fillers))
  (best, most_cores) = search(stock, guesses[0], max_steps)

  prove every plan: Plan {
    if plan.builds_on(gap) and has_favored(plan, favored) {
      idle_in(gap.rooms) - most_cores <= idle_in(plan.rooms)
    }
  } by {
    draws_on_favored(gap, plan, candidates, favored, favored_group)
    stays_above(gap, plan, candidates, supplies, most_cores, favored_group)
  }

  Proposal { fillers: as_starts(best, candidates), fewest_idle: gap.idle_cores() - most_cores }
}

// Each stage of the search gets one step in so many, and together they get them all. The shares
// are rough, but changing one changes the answer for any queue that runs out of steps.
table Stage | one_in: Int {
  repacking | 2   // On a large cluster it makes most of the gain.
  ceiling   | 4   // It searches every machine, and one that it can't finish counts as full.
  sharing   | 16  // It only chooses among ten jobs, and most queues have no use for it.
  packing   | 16  // It seldom finishes a large cluster, and on a small one it gets spare steps too.
  swapping  | 8   // It needs many rounds, but each places a job in just one way.
}

fn Stage.share_of(self, max_steps: Int) -> Int { max_steps / @one_in }

// Returns the best set that it finds, beginning with `guess`, and the most cores that any could
// use. Only the sets that have the job that the stock needs count, and `guess` has to be one.
fn search(stock: Stock, guess: [Filler], max_steps: Int) -> (List<Filler>, Int) {
  claim is_ceiling_for(stock.rooms, stock.supplies, result.1, stock.needed())
    and result.1 <= idle_in(stock.rooms)

  var repacking_steps = Stage.repacking.share_of(max_steps)
  var best = repacking.improve(stock, guess, edit repacking_steps)

  ceiling_steps = Stage.ceiling.share_of(max_steps)
  var most_cores = ceiling.most_cores(stock.rooms, stock.supplies, ceiling_steps)

  var sharing_steps = Stage.sharing.share_of(max_steps)
  best = sharing.improve(stock, best, most_cores, edit sharing_steps)

  // A search of the whole cluster settles it, if that can finish. So it also gets the steps that
  // repacking and sharing have left.
  cores = stock.cores_of(best)
  if cores < most_cores {
    var packing_steps = Stage.packing.share_of(max_steps) + repacking_steps + sharing_steps
    outcome = packing.pack(stock.rooms, stock.supplies, cores, edit packing_steps, stock.needed())
    if outcome.fillers is some(better) { best = better }
    if outcome.is_finished { most_cores = outcome.cores }
  }

  // If it couldn't finish, it may have spent all its steps on where to put one wide job.
  var swapping_steps = Stage.swapping.share_of(max_steps)
  (swapping.improve(stock, best, most_cores, edit swapping_steps), most_cores)
}

// The waiting jobs of one shape, oldest first, unless one is favored.
data Candidates { shape: Shape, jobs: List<Size> }

fn shape_of(gap: Plan, job: Size) -> Shape {
  waiting = gap.queue.waiting[job]
  Shape {
    machine_count: waiting.machine_count,
    need: waiting.need,
    outlasts_gap: gap.outlasts_gap(waiting),
  }
}

fn candidates_for(gap: Plan) -> List<Candidates> {
  claim offers_all(result, gap) and result.all_distinct(group => group.shape)

  var by_shape = Map<Shape, List<Size>>()
  for job in 0..gap.queue.waiting.size {
    invariant every earlier in 0..job {
      if gap.can_start(earlier) {
        by_shape.get(shape_of(gap, earlier)) is some(jobs) and jobs.has(earlier)
      }
    }

    if gap.can_start(job) { by_shape.get_or_insert(shape_of(gap, job), []).push(job) }
  }

  // Large jobs go first, since small ones can fill what those leave.
  by_shape
    .map((shape, jobs) => Candidates { shape, jobs })
    .sorted_by(group => (-group.shape.cores(), group.shape.need.memory))
}

// Also returns which group has the favored job. The job is first in it, so any set that draws on
// that group starts it. The group is first too, since a stage may only get to the first few.
fn candidates_favoring(favored: Size?, gap: Plan) -> (List<Candidates>, Size?) {
  require if favored is some(job) { job < gap.queue.waiting.size and gap.can_start(job) }
  claim offers_all(result.0, gap) and is_group_of(favored, result.1, result.0, gap)

  var candidates = candidates_for(gap)
  job = favored else return (candidates, none)
  candidates.sort_by(group => group.shape != shape_of(gap, job))
  candidates[0].jobs.sort_by(other => other != job)
  (candidates, 0)
}

fn as_fillers(starts: [Start], candidates: [Candidates]) -> List<Filler> {
  var supply_of = Map<Size, Size>()
  for supply, group in candidates {
    for job in group.jobs { supply_of[job] = supply }
  }

  starts.map(start => Filler {
    supply: supply_of.get(start.job) else panic("a filler that was admitted fits the gap"),
    machines: start.machines,
  })
}

// Gives each filler's place to the first remaining job of its shape.
fn as_starts(fillers: [Filler], candidates: [Candidates]) -> List<Start> {
  var taken = List.filled(candidates.size, 0), starts = List<Start>()
  for filler in fillers {
    job = candidates[filler.supply].jobs[taken[filler.supply]]
    taken[filler.supply] += 1
    starts.push(Start { job, machines: filler.machines.sorted() })
  }

  starts
}
