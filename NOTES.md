# Notes

## Open questions
- **Where is the old C scheduler?** SPEC.md says to keep its reservation code, but none was given. So legacy/ has a stand-in, written from the spec's description. The real one can take its place behind src/old_scheduler.c.
- **What if the oldest job can start at once?** The spec only has it waiting. Here jobs start in turn while they fit, and the first that doesn't gets the reservation. Otherwise fillers could push back a large job that is second in line.
- **What is the best set?** Here it's the one that leaves the fewest cores idle right now. Memory and time limits decide which sets are allowed. How long a filler keeps its cores busy doesn't count.

## Rules that always hold
1. No filler pushes back the reserved start, provided that jobs keep to their time limits.
2. No machine is promised more cores or memory than it has.
3. On the same queue, the new choice never leaves more cores idle than the old one.
4. A job starts at most once, and gets all the machines, cores and memory that it asked for.
5. No job waits when there is still room to start it, and the reason given for each wait is true.
6. A choice is only called the best possible if no other leaves fewer cores idle.
