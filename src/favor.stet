// Puts in a word for a job that other fillers kept out.
part of comparison

pub type Favor =
  // No job was favored, or other fillers didn't get its room.
  | unneeded
  // The job starts, and `cost` more cores are idle than without the favor.
  | granted(job: Size, cost: Int)
  // The best set that was found with the job would break rule 3. If that `is_certain`, every set
  // with the job would, and otherwise the search reached its limit.
  | refused(job: Size, is_certain: Bool)

// Makes the new choice again with the job among the fillers, if other fillers got its room. If the
// best set that's found would break rule 3, the choice stays as it was.
fn Comparison.favoring(take self, job: Size, max_steps: Int) -> Comparison {
  require job < @gap.queue.waiting.size, @favor is :unneeded

  // **Rule 8.** The old choice, the reservation and the jobs that start in turn are untouched.
  claim result.gap == old @gap and result.first_fit == old @first_fit

  // Only a job that was passed over is favored. Then it starts, or is turned down at no one's cost.
  spec is_passed_over = (old @gap).can_start(job) and not has_start(old @chosen, job)
  claim match result.favor {
    :unneeded => not is_passed_over and result == old self
    :granted(granted, _) => is_passed_over and granted == job and has_start(result.chosen, job)
    :refused(refused, _) => is_passed_over and refused == job and result.chosen == old @chosen
  }

  // A job that the old choice would have started is never turned down.
  claim if has_start(old @first_fit, job) { result.favor is not :refused(_, _) }

  if not @gap.can_start(job) or not leaves_out(@chosen, job) { return self }

  in_turn = @gap.starts.size
  earlier = [@chosen.starts[in_turn..], @first_fit.starts[in_turn..]]
  (chosen, fewest_idle) = choose(@gap, @first_fit, earlier, job, max_steps)
  if chosen.idle_cores() > @first_fit.idle_cores() {
    is_certain = fewest_idle > @first_fit.idle_cores()
    return Comparison { ..self, favor: :refused(job, is_certain) }
  }

  cost = chosen.idle_cores() - @chosen.idle_cores()
  Comparison { ..self, chosen, favor: :granted(job, cost) }
}
