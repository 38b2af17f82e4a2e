# idle-nodes
Researchers often ask a help desk why machines sit idle while their jobs wait. This command answers that from a saved queue, and shows how fewer cores could be idle.

A cluster starts its jobs *in turn*, oldest first, until one doesn't fit. That job gets a reserved start, and smaller jobs called *fillers* may use the *gap* until then. The old C scheduler takes whichever fillers fit first. idle-nodes keeps its reservation, and looks for the set of fillers that leaves the fewest cores idle right now. It only reads queues, and starts nothing.

## Running it
The build needs a C compiler. If you move the program, keep idle-nodes.foreign beside it.

    stet build -o tmp/idle-nodes
    tmp/idle-nodes examples/friday.json

The report shows both choices, and says why every other job has to wait:

    == examples/friday.json ==
    3 machines with 80 cores, 40 idle. 9 jobs waiting.

    Reserved: genome starts in 1h 30m on n1, n2.

    Old choice, first that fits: 3 fillers, 10 cores left idle
      mesh    10 cores, 56 GB  1h      on n1
      fold    12 cores, 16 GB  1h 30m  on n2
      render  8 cores, 16 GB   4h      on n3

    New choice, as a set: 3 fillers, 4 cores left idle
      fold   12 cores, 16 GB     1h 30m  on n1
      fluid  2 x 8 cores, 16 GB  45m     on n2, n3
      align  8 cores, 32 GB      30m     on n2

    The new choice puts 6 more cores to work. No choice could do better.

    Still waiting after the new choice:
      genome  2 x 30 cores, 96 GB  12h  It's first in line, and has the reserved start.
      mesh    10 cores, 56 GB      1h   Other fillers got the room. No machine has 10 cores free.
      render  8 cores, 16 GB       4h   Other fillers got the room. No machine has 8 cores free.
      stats   3 cores, 4 GB        8h   Other fillers got the room. Where it fits now it could delay genome, unless its limit is cut to 1h 30m.
      graph   2 cores, 80 GB       20m  Memory is short. No machine has 80 GB free as well as 2 cores.
      cosmos  64 cores, 64 GB      1h   It can never run here. No machine has 64 cores and 64 GB.

    Still idle after the new choice:
      n1  4 cores, 48 GB free  only 2 cores, 32 GB of that once genome starts

You can name several queues, and one that gets an error doesn't stop the others. The exit code is 1 if any got an error, 2 for a wrong command line, 3 if output was lost, and 101 if the program panicked.

## A saved queue
    {
      "machines": [{"name": "n1", "cores": 32, "memory_mb": 131072}],
      "running": [{"name": "climate", "on": ["n1"], "cores": 16, "memory_mb": 65536, "minutes_left": 90}],
      "waiting": [{"name": "genome", "machines": 1, "cores": 30, "memory_mb": 98304,
                   "limit_minutes": 720, "waited_minutes": 300}]
    }

A job's cores and memory are for each of its machines, and a waiting job's `machines` is 1 if it's left out. `minutes_left` is what remains of the time limit, rounded up. Names are single words.

## Options
The options can be combined, but each may only be given once.

**`--forecast MINUTES`** adds when each job will start under each choice, if no jobs arrive and each uses its whole limit. A job is marked `later` if it doesn't start within the forecast, and `never` if it can't run on this cluster. The new choice only looks at one minute at a time, so it may come out worse over a day.

**`--job NAME`** says what the new choice does with one job, in place of the report. For a name that begins with a dash, write `--job=NAME`. This is what `--job mesh --forecast 1440` prints for the example:

    == examples/friday.json ==
    mesh waits. Other fillers got the room. No machine has 10 cores free.

    Forecast for 24h, if no jobs arrive and each uses its whole limit:
      mesh  old now  new in 10h  on n3 after survey

The last column says where the new choice starts the job, and which jobs end there in that minute.

**`--favor NAME`** helps a job that would be told "Other fillers got the room", and no other. A second search makes the new choice again with that job among the fillers. The favor is turned down if the best set found with the job leaves more cores idle than the old choice. The report then says whether every such set would, or whether more effort may help.

**`--effort N`** limits the search to N million steps, and is 200 by default.

## Limits
- The search can't always try every set. The report says either that no choice could do better, or how many more cores one might use at most. On a large queue, that number may be well above what could really be gained.
- The search can miss a set of wide jobs, which take five machines or more, on unevenly filled machines. It only places the ten largest jobs together, and may not find a placement that exists. With more than ten wide jobs waiting it often misses an exact fit, and more effort doesn't always help.
- A search that reaches its limit may turn down a favor that would have cost nothing, even on 12 machines.
- A report takes 2 or 3 seconds for 2,000 machines and 20,000 jobs, and 13 to 23 seconds for five times as many. A favor can double that. A day's forecast for the smaller queue takes about 75 seconds, but with `--job` it stops when that job starts.
- The old scheduler in legacy/ is a stand-in, which was written from the description in SPEC.md.

## What is proved, and what is only tested
**These are proved of every report,** at any effort, with a favor or without:
- No filler pushes back the reserved start, provided that jobs keep to their time limits.
- No machine is ever promised more cores or memory than it has. A job starts at most once, on as many machines as it asked for.
- The oldest job that has to wait, and could ever run, gets the reservation, for the earliest minute at which enough machines have room if jobs use their whole limits.
- The new choice never leaves more cores idle now than the old one. If it leaves as many, it is the old one, unless that would keep a favored job out.
- No waiting job fits beside the new choice, and the reason that each is given is true. A job is told "Other fillers got the room" exactly when it would have fitted the gap alone.
- "No choice could do better", "up to N more cores" and "Every choice with it leaves more cores idle than the old one" are only said when they're true.
- A favored job that other fillers kept out either starts or is said to be turned down, and it's never turned down if the old choice starts it. The favor doesn't change the old choice or the reservation.

**These are proved of a forecast,** under both choices, for the minutes that it plays:
- A job that's given a reserved start, now or later, starts at that very minute.
- No machine is overbooked at any minute, and no job starts twice.

The proofs begin with the queue as it was read, and end with the values that the report puts into words. They take as given the machines that the old scheduler picks for the reservation and for the jobs that start in turn, though others might allow a sooner start or fewer idle cores. They don't say that a report is always produced.

**The C code's answers and the search's fillers are checked on every run,** and it's those checks that are proved. If the C code's answer fails one, the queue gets an error. If the search's does, the program panics.

**The rest is only tested:**
- The C code starts the first jobs that fit, as a slow model does.
- With enough steps, the search finds the best set, and grants every favor that it may. It's compared with trying every set on up to 4 machines, and with sets that are known to be good on larger clusters.
- A forecast starts what a report would at each minute, and its rows and totals are right. Looking further ahead, or asking about one job, changes no start, and a favor changes none under the old choice.
- Queues are read correctly, jobs are found by name and taken in order of age, and the report's words match the values behind them.

NOTES.md has the finer rules, and AGENTS.md says where things are in the code.
