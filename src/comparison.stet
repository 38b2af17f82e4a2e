// The old and the new choice of fillers for one queue.
import ./fairness { could_ever_run, is_fair, keeps_turns, reserves_earliest }
import ./fillers
import ./old_scheduler { OldChoice, OldScheduler }
import ./plan { Plan, fewer_fit, idle_in, less_is_idle }
import ./queue { Queue, Start }

part favor

pub type Comparison {
  pub readonly gap: Plan,  // The reservation and the jobs that start in turn, with no fillers.
  pub readonly first_fit: Plan,
  pub readonly chosen: Plan,
  pub readonly fewest_idle: Int,  // No choice can leave fewer cores idle than this.
  pub readonly favor: Favor = :unneeded,
}
  // **Rule 6.** The oldest job that has to wait gets the earliest start that there is.
  claim is_fair(@gap)

  // Both choices keep the old scheduler's reservation.
  claim @first_fit.builds_on(@gap) and @chosen.builds_on(@gap)

  // **Rule 3.** The new choice never leaves more cores idle.
  claim idle_in(@chosen.rooms) <= idle_in(@first_fit.rooms)

  // If no cores are gained, every job keeps its place, unless that would keep a favored job out.
  claim if idle_in(@chosen.rooms) == idle_in(@first_fit.rooms) {
    @chosen.starts == @first_fit.starts
      or (@favor is :granted(job, _) and not has_start(@first_fit, job))
  }

  // A job that's said to be favored does start.
  claim if @favor is :granted(job, _) { has_start(@chosen, job) }

  // **Rule 9.** A job that's turned down does wait. If that's called certain, then every choice
  // with the job leaves more cores idle than the old one.
  claim if @favor is :refused(job, is_certain) {
    not has_start(@chosen, job)
      and (not is_certain or @gap.leaves_at_least_with(job, idle_in(@first_fit.rooms) + 1))
  }

  // **Rule 4.** No job waits when there is still room to start it.
  claim every job in 0..@chosen.queue.waiting.size { not @chosen.can_start(job) }

  // **Rule 5.** No other choice of fillers leaves fewer cores idle than `fewest_idle`.
  claim @gap.leaves_at_least(@fewest_idle)
  claim 0 <= @fewest_idle <= idle_in(@chosen.rooms)

spec fn has_start(plan: Plan, job: Size) -> Bool { plan.starts.any(start => start.job == job) }

// No job that could run is left waiting, in either choice, unless the reserved start is its own or
// an older job's. So there's always a start for rule 1 to protect, and it's the right one.
pub proof fn oldest_is_served(comparison: Comparison, plan: Plan, job: Size) {
  require plan.builds_on(comparison.gap), job < plan.queue.waiting.size
  claim if could_ever_run(plan.queue, job) and not plan.starts.any(start => start.job == job) {
    plan.reservation is some(reserved) and reserved.job <= job
  }
}

// The C code's answer would break a rule, so nothing can be built on it.
pub table OldSchedulerFault | message: Str {
  reservation               | "its reserved start can't be kept"
  in_turn                   | "a job that it starts in turn doesn't fit"
  out_of_turn               | "it passes over an older job"
  late                      | "its reserved start is later than it need be"
  filler                    | "one of its fillers doesn't fit, or would delay the reserved start"
}

// `favored` is a position in the queue's list of waiting jobs.
pub fn compare(queue: Queue, max_steps: Int, favored: Size? = none) -> Comparison {
  claim if succeeds { result.gap.queue.value == queue }

  // **Rule 9.** A favored job that would have fitted the gap alone starts, or is turned down.
  claim if succeeds and favored is some(job) and result.gap.can_start(job) {
    has_start(result.chosen, job) or (result.favor is :refused(refused, _) and refused == job)
  }

  plain = compare_with(OldScheduler.schedule(queue), queue, max_steps)
  job = favored else return plain
  plain.favoring(job, max_steps)
}

fn compare_with(old_choice: OldChoice, queue: Queue, max_steps: Int) -> Comparison {
  // What the new choice is measured against is the old scheduler's own answer.
  claim if succeeds {
    result.gap.queue.value == queue
      and result.gap.reservation == old_choice.front.reservation
      and result.gap.starts == old_choice.front.in_turn
      and result.first_fit.starts == old_choice.front.in_turn + old_choice.fillers
  }

  claim if succeeds { result.favor is :unneeded }

  reserved =
    Plan.new(Frozen.of(queue), old_choice.front.reservation) else fail OldSchedulerFault.reservation
  gap = reserved.extended(old_choice.front.in_turn) else fail OldSchedulerFault.in_turn
  if not keeps_turns(gap) { fail OldSchedulerFault.out_of_turn }
  if not reserves_earliest(gap) { fail OldSchedulerFault.late }
  first_fit = gap.extended(old_choice.fillers) else fail OldSchedulerFault.filler

  (chosen, fewest_idle) = choose(gap, first_fit, [old_choice.fillers[..]], none, max_steps)
  Comparison { gap, first_fit, chosen, fewest_idle }
}

// Makes the new choice, with the `favored` job if there is one. The search begins from the best of
// the `earlier` sets of fillers. Also returns a number of cores that any such choice leaves idle.
fn choose(
  gap: Plan,
  first_fit: Plan,
  earlier: [[Start]],
  favored: Size?,
  max_steps: Int,
) -> (Plan, Int) {
  proved require first_fit.builds_on(gap)
  require if favored is some(job) { job < gap.queue.waiting.size and gap.can_start(job) }

  claim result.0.builds_on(gap)
  claim every job in 0..gap.queue.waiting.size { not result.0.can_start(job) }
  claim match favored {
    none => result.1 >= 0 and gap.leaves_at_least(result.1)
    some(job) => has_start(result.0, job) and gap.leaves_at_least_with(job, result.1)
  }

  // Unless the old choice leaves the favored job out, it stands or is beaten.
  claim (favored is some(job) and not has_start(first_fit, job))
    or idle_in(result.0.rooms) < idle_in(first_fit.rooms)
    or (idle_in(result.0.rooms) == idle_in(first_fit.rooms) and result.0.starts == first_fit.starts)

  proposal = fillers.propose(gap, earlier, favored, max_steps)
  found = gap.extended(proposal.fillers) else panic("the search only proposes fillers that fit")
  if leaves_out(found, favored) { panic("the search keeps the favored job") }

  // A job only loses the place that first-fit gave it to the favor, or to put more cores to work.
  is_better = leaves_out(first_fit, favored) or found.idle_cores() < first_fit.idle_cores()
  var chosen = if is_better { found } else { first_fit }
  top_up(edit chosen)
  (chosen, proposal.fewest_idle)
}

fn leaves_out(plan: Plan, favored: Size?) -> Bool {
  claim result
    == (favored is some(job) and not has_start(plan, job) and plan.reservation?.job != job)

  job = favored else return false
  plan.is_undecided(job)
}

// Starts whatever still fits, which a search that was cut short may have missed.
fn top_up(edit plan: Plan) {
  claim plan.builds_on(old plan) and idle_in(plan.rooms) <= idle_in(old plan.rooms)
  claim if idle_in(plan.rooms) == idle_in(old plan.rooms) { plan.starts == old plan.starts }
  claim every job in 0..plan.queue.waiting.size { not plan.can_start(job) }

  for job in 0..plan.queue.waiting.size {
    invariant every earlier in 0..job { not plan.can_start(earlier) }
    invariant idle_in(plan.rooms) < idle_in(old plan.rooms)
      or (plan.rooms == old plan.rooms and plan.starts == old plan.starts)

    if not plan.can_start(job) { continue }
    waiting = plan.queue.waiting[job]
    machines = plan.machines_with_room(waiting)
    spec before = plan
    if not plan.admit(Start { job, machines: machines[..waiting.machine_count] }) {
      panic("a job is admitted to machines that have room for it")
    }

    proof less_is_idle(before.rooms, plan.rooms)
    prove plan.rooms[machines[0]].now.cores < before.rooms[machines[0]].now.cores
    prove every earlier in 0..job { not plan.can_start(earlier) } by {
      other = plan.queue.waiting[earlier]
      fewer_fit(before.rooms, plan.rooms, other.need, plan.outlasts_gap(other))
    }
  }
}

// How many more cores than the new choice another one might use.
pub fn Comparison.most_missed(self) -> Int {
  claim 0 <= result <= idle_in(@chosen.rooms)
  claim @gap.leaves_at_least(idle_in(@chosen.rooms) - result)

  @chosen.idle_cores() - @fewest_idle
}

pub fn Comparison.is_best_possible(self) -> Bool {
  // **Rule 5.** A choice is only called the best possible if no other leaves fewer cores idle.
  claim if result { @gap.leaves_at_least(idle_in(@chosen.rooms)) }

  @most_missed() == 0
}
