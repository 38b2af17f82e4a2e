# idle-nodes
Chooses the set of small jobs (*fillers*) to run while a large one waits for its reserved start. For each saved queue it shows the old C scheduler's first-that-fits choice beside the new one, and says why every other job has to wait. It can also forecast when each will start, and favor one of them. It only reads the queues, and starts nothing.

    stet build -o tmp/idle-nodes      # needs a C compiler; keep idle-nodes.foreign beside the program
    tmp/idle-nodes examples/friday.json

That prints the file's name, and then:

    3 machines with 80 cores, 40 idle. 9 jobs waiting.

    Reserved: genome starts in 1h 30m on n1, n2.

    Old choice, first that fits: 3 fillers, 10 cores left idle
      mesh    10 cores, 56 GB  1h      on n1
      fold    12 cores, 16 GB  1h 30m  on n2
      render  8 cores, 16 GB   4h      on n3

    New choice, as a set: 3 fillers, 4 cores left idle
      fold   12 cores, 16 GB     1h 30m  on n1
      fluid  2 x 8 cores, 16 GB  45m     on n2, n3
      align  8 cores, 32 GB      30m     on n2

    The new choice puts 6 more cores to work. No choice could do better.

    Still waiting after the new choice:
      genome  2 x 30 cores, 96 GB  12h  It's first in line, and has the reserved start.
      mesh    10 cores, 56 GB      1h   Other fillers got the room. No machine has 10 cores free.
      render  8 cores, 16 GB       4h   Other fillers got the room. No machine has 8 cores free.
      stats   3 cores, 4 GB        8h   Other fillers got the room. Where it fits now it could delay genome, unless its limit is cut to 1h 30m.
      graph   2 cores, 80 GB       20m  Memory is short. No machine has 80 GB free as well as 2 cores.
      cosmos  64 cores, 64 GB      1h   It can never run here. No machine has 64 cores and 64 GB.

    Still idle after the new choice:
      n1  4 cores, 48 GB free  only 2 cores, 32 GB of that once genome starts

Name as many queues as you like, but give each option at most once. It exits with 1 if any couldn't be reported on, 2 for a wrong command line, and 3 if output was lost.

## When each job will start
`--forecast MINUTES` (1 to 2,147,483,647) plays each queue forward twice, once under each choice. With `--forecast 1440`, the report above is followed by:

    Forecast for 24h, if no jobs arrive and each uses its whole limit:
      genome  old in 1h 30m   new in 1h 30m   on n1, n2 after climate, fold
      mesh    old now         new in 10h      on n3 after survey
      fold    old now         new now         on n1
      fluid   old in 13h 30m  new now         on n2, n3
      render  old now         new in 45m      on n3 after fluid
      align   old in 1h       new now         on n2
      stats   old in 4h       new in 4h 45m   on n3 after render
      graph   old in 13h 30m  new in 13h 30m  on n1 after genome
      cosmos  old never       new never

    Old choice: 8 jobs started, 8,640 core-minutes idle while jobs wait
    New choice: 8 jobs started, 7,920 core-minutes idle while jobs wait
    The new choice starts 2 jobs sooner and 3 jobs later.

**Jobs that end early or arrive later will change the times.** `never` means that a job can never run here, and `later` that it doesn't start within the forecast. The last column is for the new choice, and `after` names the jobs that end on those machines in that minute.

The two plays part ways, and each choice only looks at its own minute, so the new one may come out worse. After minute 0 the search has a hundredth of the effort. A day's forecast takes 2 to 7 seconds for generated queues of 200 machines and 1,000 jobs, and about 75 seconds for 2,000 machines and 20,000 jobs.

## One job
`--job NAME` prints one of these in place of each report, by the new choice:

    fluid starts now on n2, n3.
    mesh waits. Other fillers got the room. No machine has 10 cores free.
    climate is running, with 1h 30m left.

With `--forecast`, a job that isn't running also gets its row of the forecast. Each play stops when that job starts, or at once if it can never run, so it costs nothing to look further ahead than you need. A queue that has no such job gets an error, and the exit code is 1. For a name that begins with a dash, write `--job=NAME`.

## Favoring a job
`--favor NAME` puts in a word for a job that would be told "Other fillers got the room." The new choice is made again with that job among the fillers, on any machines, and the rest are picked around it. With `--favor mesh`, the report above has:

    New choice, favoring mesh: 3 fillers, 6 cores left idle
      mesh   10 cores, 56 GB     1h   on n1
      fluid  2 x 8 cores, 16 GB  45m  on n2, n3
      align  8 cores, 32 GB      30m  on n2

    The new choice puts 4 more cores to work. Without the favor, another choice might use up to 2 more cores.

The job may go ahead of older ones that are alike, and may replace an old choice that leaves as many cores idle. **It isn't favored if the best set found with it leaves more cores idle than the old choice.** The report is then as it is without the option, but for one of these under the line that compares the choices:

    The favor for stats is turned down. Every choice with it leaves more cores idle than the old one.
    The favor for stats is turned down. The search reached its limit, and more --effort may help.

The option changes nothing now for a job that starts anyway, is running, has the reserved start or wouldn't fit the gap alone. A queue that has no such job gets an error, and the exit code is 1.

`--job` answers by the choice with the favor, and puts that line under the answer for any job that isn't running. In a forecast, the new play favors the job at each minute until it starts, and the old play doesn't. A favor that's turned down at a later minute gets no line. A favor takes a second search with the same effort, so a report takes up to about twice as long.

## A saved queue
    {
      "machines": [{"name": "n1", "cores": 32, "memory_mb": 131072}],
      "running": [{"name": "climate", "on": ["n1"], "cores": 16, "memory_mb": 65536, "minutes_left": 90}],
      "waiting": [{"name": "genome", "machines": 1, "cores": 30, "memory_mb": 98304,
                   "limit_minutes": 720, "waited_minutes": 300}]
    }

A job's cores and memory are for each of its machines, and a waiting job's `machines` is 1 if it's left out. `minutes_left` is what remains of the time limit, rounded up. Names are single words.

## How good the choice is
The best set is the one that leaves the fewest cores idle. Finding it is a knapsack problem, so the search has a limit, which `--effort N` sets (200 by default). The report says either that no choice could do better, or how many more cores one might use at most. With 8 machines it's usually the former. A generated queue of 2,000 machines and 20,000 jobs takes 2 or 3 seconds, and goes from 8,641 idle cores to 692. One of 10,000 machines and 100,000 jobs takes 13 to 23 seconds and about 85 MB.

**The search can still miss a set of wide jobs on unevenly filled machines.** If one of the ten largest jobs that fit the gap takes five machines or more, it tries sets of those ten, and places each set's jobs together. That found every exact fit of 3 to 8 jobs in over 700 generated queues. But it may not find a placement that exists, and it doesn't help if the best set needs a job beyond those ten, or only wins with smaller jobs added. With more than ten wide jobs waiting, it often misses an exact fit. The report then says that the search reached its limit, and more effort doesn't always help.

## How sure it is
Jobs start *in turn*, oldest first, until one doesn't fit. That one gets the reserved start, and the *gap* is the room that's left for fillers.

**Proved** of every report that's printed. What the C code and the search propose is checked on every run, and it's those checks that are proved.
- No filler, favored or not, pushes back the reserved start, provided that jobs keep to their time limits.
- No machine is promised more cores or memory than it has, at any minute.
- The new choice keeps the old reservation, and never leaves more cores idle than the old choice.
- If the two leave as many cores idle, they start the same jobs on the same machines, unless a job is favored that the old choice doesn't start.
- A job starts at most once, on as many different machines as it asked for.
- Every job ahead of the reserved one starts, unless it could never run, and none behind it starts in turn. If nothing is reserved, every job that could ever run starts.
- At no minute before the reserved start do enough machines have room for that job, if the running jobs and those that start in turn use their whole time limits.
- No more jobs fit beside the new choice. Each job that's left gets a reason, and that reason is true.
- A waiting job is told "Other fillers got the room" exactly when it would have fitted the gap alone. One of them is then on a machine that had room for it.
- A choice is only called the best possible if no other leaves fewer cores idle. When the report says "up to N more cores", no other choice gains more than N, and N is at most what's idle. This holds at any effort, with a favor or without.

**Proved** of making a choice again with a favor:
- The old choice, the reservation and the jobs that start in turn stay as they were.
- Only a job that would have fitted the gap alone, and was left waiting, is favored.
- Such a job either starts, or is said to be turned down and still waits. It's never turned down if the old choice starts it.
- "Every choice with it leaves more cores idle than the old one" is only said when it's true, at any effort.
- Whether any other favor is granted is only tested. So is that a search which finishes gives that reason and not the other, and that `--favor` reaches the job that it names.

**Proved** of both plays of a forecast, with a favor or without:
- A job that's given a reserved start, at minute 0 or later, starts at that very minute. If that's beyond the forecast, it doesn't start within it. With `--job`, this goes for the minutes that are played.
- At no minute is a machine promised more cores or memory than it has.
- No job starts twice, and each gets as many different machines as it asked for.

**Where the proofs stop.**
- They begin with the queue as it was read, with its oldest job first, and end with the values that the report puts into words.
- The reservation, and the jobs that start in turn, stay on the machines that the old scheduler gave them. The earliest start, "could delay", "No choice could do better" and "Every choice with it" all take those machines as given. Other machines might allow a sooner start, or fewer idle cores.
- Idle cores are counted now. The new choice may leave more idle a minute later.
- They don't say that a report is always produced. A panic or an error would break none of them.

**Checked on every run.** Nothing is proved of the C code, or of the starts that the search proposes. Each start is checked for fitting, a favored set for having its job, and the C code's answer for fairness to the oldest job. A forecast repeats those checks at each minute that it plays. If the C code's answer fails one, the queue gets an error in place of a report. If the search's does, the program panics. It also panics if the C code, which runs in a sandbox, crashes or answers with a number out of range. A panic exits with 101, and the queues after that one get no report.

**Only tested:**
- That the C code's answers pass those checks, and that its fillers are the first that fit. It's compared with a minute-by-minute model.
- That the search does find the best set, and says so, when it has enough steps. That's compared with trying every set, on thousands of queues of up to 4 machines. Copies of those queues that are up to 40 times as wide have to do as well. Random exact fits of 3 to 5 wide jobs on up to 200 uneven machines have to be found. On larger queues, N may be well above what could really be gained.
- Which reason is given when several are true, such as that a job which can never run is told so.
- That of jobs that are alike, a favored one and then the oldest start first, and that the largest numbers don't overflow.
- Reading a queue, putting its jobs in order of age, and wording the report. test/large.py checks each line of the printed text against the saved queue, for one large queue and 60 small ones.
- That a forecast starts just what the report would, at each minute in which a job ends, and its idle core-minutes, `after`, `never`, and counts of sooner and later. The plays are compared with a minute-by-minute model, and test/forecast.py rebuilds the printed forecast from the program's own reports.
- That looking further ahead never changes a start that a shorter forecast gave, and that a job's row under `--job` is the one that the whole forecast gives it.
- That a favored job gets the best set that has it, and is only turned down if that's worse than the old choice. That's compared with trying every set on queues of up to 4 machines, and wider copies have to do as well. A search that reaches its limit may turn down a favor that would have cost nothing, even on 12 machines. The report then says that more `--effort` may help. "No choice could do better" may stand above that, since it only counts idle cores.
- That the new play favors the job at each minute, and that the old play is the same with a favor as without.
- Finding a job by its name, and wording its answer.

## Where things are
| | |
|-|-|
| legacy/, src/old_scheduler | The old scheduler in C, and the calls to it. It's a stand-in: see NOTES.md. |
| src/promises, plan | What a schedule promises, and the type that can't break the rules |
| src/fairness | The check that the old scheduler was fair to the oldest job |
| src/fillers, packing, repacking, sharing, swapping, ceiling | The search |
| src/placements, src/proofs/ | Why no set beats the search's limit. Repacking, sharing and swapping have no proofs, so they can be tuned freely. |
| src/comparison, reasons | Both choices, the favor, and why a job waits |
| src/forecast | Playing a queue forward. src/proofs/playing, reserving and dates say why it keeps its rules. |
| src/queue_file, report, forecast_report, main | Input and output |
| src/cases/ | Queues for src/main.tests, and what their reports and forecasts have to print |
