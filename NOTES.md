# Notes

## Open questions
- **Where is the old C scheduler?** SPEC.md says to keep its reservation code, but none was given. So legacy/ has a stand-in, written from the spec's description. The real one can take its place behind src/old_scheduler.c. If it orders jobs by anything but age, or pads its reserved starts, rule 7 will refuse its answers. If it crashes, or reserves minute 0 for a job that can start at once, the whole run stops, and not just that queue.
- **May the reservation move to other machines, if its minute stays the same?** Here it can't, since the spec keeps the reservation code. Say that n1 is idle, n2 and n3 are busy for an hour, and the oldest job needs two whole machines. It gets n1 and n2, so a two-hour job is told that it could delay it, and n1 stays idle. Reserving n2 and n3 would run that job and delay nobody.
- **May jobs that start in turn be placed with the next job in mind?** Here each takes the first machines that fit. So on an empty cluster, a one-core job can take the only large machine, and the large job behind it waits out its whole limit, though both could have started at once.
- **What if the oldest job can start at once?** The spec only has it waiting. Here jobs start in turn while they fit, and the first that doesn't gets the reservation. Otherwise fillers could push back a large job that is second in line.
- **What is the best set?** Here it's the one that leaves the fewest cores idle right now. Memory and time limits decide which sets are allowed. How long a filler keeps its cores busy doesn't count, and nor does how long it has waited. So 16 cores for one minute beat 15 cores for ten hours, and a job may be passed over many times, until it's the oldest and gets the reservation. The alternative is to count core-minutes within the gap, but the spec's promise about idle cores would still have to hold.
- **Is a set that's nearly the best good enough?** On a large or awkward queue, no search can promise the best in useful time. The report then says so, and by how much it could be off.
- **What does a saved queue look like?** No format was given, so it's the JSON in README.md.

## Rules that always hold
1. No filler pushes back the reserved start, provided that jobs keep to their time limits.
2. No machine is promised more cores or memory than it has.
3. On the same queue, the new choice never leaves more cores idle than the old one.
4. A job starts at most once, and gets all the machines, cores and memory that it asked for.
5. No job waits when there is still room to start it, and the reason given for each wait is true.
6. A choice is only called the best possible if no other leaves fewer cores idle. Otherwise, no other uses more cores than the report allows for.
7. The oldest job that has to wait gets the reservation, for the earliest minute at which enough machines have room. Only older jobs start in turn.

## Other rules
- The oldest job is the one with the most `waited_minutes`. A tie goes to the one that's listed first.
- A job that wouldn't fit even on an empty cluster gets no reservation, and holds nobody up.
- A filler may end in the very minute of the reserved start. A longer one may only use what the reserved job leaves over.
- If the old scheduler's answer breaks rule 1, 2, 4 or 7, the queue gets an error in place of a report. Which machines it picks is up to it.
- Only one job has a reservation. Fillers may delay the jobs behind it.
- The old choice stands unless another leaves fewer cores idle.
- Of jobs that ask for the same machines, cores and memory, and end on the same side of the reserved start, the oldest start first.
- The same queue and effort always give the same report.
- A wait's reason is about the room that the new choice leaves. It begins "Other fillers got the room" if the job would have fitted the gap alone.
- Numbers are whole, and at most 2,147,483,647, since the C code uses ints. Cores, limits and minutes left are at least 1, so a job that's at or past its limit has to be saved with 1 minute left.
- A queue is refused if it has an unknown field, a repeated name, or running jobs that hold more than a machine has. The other queues are still reported on.
