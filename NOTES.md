# Notes

## Rules that always hold
Comments in the code and the tests cite these by number.

1. No filler, favored or not, pushes back the reserved start, provided that jobs keep to their time limits. So in either play of a forecast, a job that's given a reserved start, now or later, starts at that very minute.
2. No machine is promised more cores or memory than it has, at any minute of a choice or a play. A job starts at most once, and gets all the machines, cores and memory that it asked for.
3. On the same queue, the new choice never leaves more cores idle than the old one.
4. No job waits when there is still room to start it, and the reason given for each wait is true.
5. A choice is only called the best possible if no other leaves fewer cores idle. Otherwise, no other uses more cores than the report allows for.
6. The oldest job that has to wait gets the reservation, for the earliest minute at which enough machines have room. Only older jobs start in turn.
7. A start in a forecast doesn't depend on how much was asked for. Looking further ahead never changes it, and a job's row under `--job` is the whole forecast's, but for spacing.
8. A favor only affects the new choice's fillers and the new play. It can't affect the old choice or the old play, nor the reservation and the jobs that start in turn now.
9. A report says so whenever a favor is turned down now, and "Every choice with it leaves more cores idle than the old one" is only said when it's true.

## Choosing
- The reservation, and each job that starts in turn, gets the first machines that fit. They don't move, even if other machines would let another job start.
- The oldest job is the one with the most `waited_minutes`. A tie goes to the one that's listed first.
- A job that wouldn't fit even on an empty cluster gets no reservation, and holds nobody up.
- Only one job has a reservation. Fillers may delay the jobs behind it.
- A filler may end in the very minute of the reserved start. A longer one may only use what the reserved job leaves over.
- How long a filler keeps its cores busy doesn't count, and nor does how long it has waited. So 16 cores for one minute beat 15 cores for ten hours.
- The old choice stands unless another leaves fewer cores idle, or leaves as many and starts a favored job that the old one doesn't.
- Of jobs that ask for the same machines, cores and memory, and end on the same side of the reserved start, a favored one starts first, and then the oldest.
- The same queue and effort always give the same report.
- A wait's reason is about the room that the new choice leaves.

## Errors
- Numbers are whole, and at most 2,147,483,647, since the C code uses ints. Cores, limits, minutes left and a forecast's minutes are at least 1, so a job that's at or past its limit has to be saved with 1 minute left.
- A queue is refused if it has an unknown field, a repeated name, or running jobs that hold more than a machine has.
- A queue is refused if it lacks a job that `--job` or `--favor` names, even if the other names a running one. If it lacks both, the error names both.
- If the old scheduler's answer breaks rule 1, 2 or 6, now or at any minute that's played, the queue gets an error, and nothing else. Which machines it picks is up to it.
- If the old scheduler crashes, reserves minute 0 or answers with another number that's out of range, the program panics, and the queues after that one get no report.

## Forecasts and single jobs
- In each play, jobs start at minute 0 and at each minute in which a job ends, up to and including the last. What starts, and where, is what the report on the queue as it then stands would start under that choice. Waiting jobs keep their order of age.
- Minute 0 has the effort given. Later minutes have a hundredth of it, rounded down, and at least 1.
- A play stops asking the old scheduler once no job that could run is waiting. With `--job`, it also stops once that job has started, or after minute 0 if the job can never run.
- `after` names the jobs that end in that minute on any of the job's machines: running jobs as listed, then the others oldest first. If there are none, which takes an old scheduler that moves its reservation, `after` is left out.
- Idle core-minutes count from 0 to the forecast's end, only while some job that could run is waiting. They're exact, however large.
- For sooner and later, `later` comes after every time. A job that's `later` in both plays counts as neither.
- `--job` answers for a running job from the saved queue alone, without asking the old scheduler. That job gets no forecast, and no line about a favor.

## Favoring a job
- The second search has the same effort as the first, and may put the job on any machines.
- If a favor is turned down, the report is as it is without the option, but for the line that says so. That goes under the line that compares the choices, or under the answer to `--job`.
- "No choice could do better" and "up to N more cores" are about every choice, with the favored job or without it. If the choice without the favor was the best possible, and the favor costs cores, the report says "Without the favor, another choice might use up to N more cores."
- The new play tries the favor at each of its minutes until the job starts. Rule 3 is then judged against the old choice for the new play's own queue at that minute. A favor that's turned down at a later minute gets no line.
