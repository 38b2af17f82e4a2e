# idle-nodes
Chooses the set of small jobs (*fillers*) to run while a large one waits for its reserved start. For each saved queue it shows the old C scheduler's first-that-fits choice beside the new one, and says why every other job has to wait. It only reads the queues, and starts nothing.

    stet build -o tmp/idle-nodes      # needs a C compiler; keep idle-nodes.foreign beside the program
    tmp/idle-nodes examples/friday.json

That prints the file's name, and then:

    3 machines with 80 cores, 40 idle. 9 jobs waiting.

    Reserved: genome starts in 1h 30m on n1, n2.

    Old choice, first that fits: 3 fillers, 10 cores left idle
      mesh    10 cores, 56 GB  1h      on n1
      fold    12 cores, 16 GB  1h 30m  on n2
      render  8 cores, 16 GB   4h      on n3

    New choice, as a set: 3 fillers, 4 cores left idle
      fold   12 cores, 16 GB     1h 30m  on n1
      fluid  2 x 8 cores, 16 GB  45m     on n2, n3
      align  8 cores, 32 GB      30m     on n2

    The new choice puts 6 more cores to work. No choice could do better.

    Still waiting after the new choice:
      genome  2 x 30 cores, 96 GB  12h  It's first in line, and has the reserved start.
      mesh    10 cores, 56 GB      1h   Other fillers got the room. No machine has 10 cores free.
      render  8 cores, 16 GB       4h   Other fillers got the room. No machine has 8 cores free.
      stats   3 cores, 4 GB        8h   Other fillers got the room. Where it fits now it could delay genome, unless its limit is cut to 1h 30m.
      graph   2 cores, 80 GB       20m  Memory is short. No machine has 80 GB free as well as 2 cores.
      cosmos  64 cores, 64 GB      1h   It can never run here. No machine has 64 cores and 64 GB.

    Still idle after the new choice:
      n1  4 cores, 48 GB free  only 2 cores, 32 GB of that once genome starts

Name as many queues as you like. It exits with 1 if any couldn't be reported on, 2 for a wrong command line, and 3 if output was lost.

## A saved queue
    {
      "machines": [{"name": "n1", "cores": 32, "memory_mb": 131072}],
      "running": [{"name": "climate", "on": ["n1"], "cores": 16, "memory_mb": 65536, "minutes_left": 90}],
      "waiting": [{"name": "genome", "machines": 1, "cores": 30, "memory_mb": 98304,
                   "limit_minutes": 720, "waited_minutes": 300}]
    }

A job's cores and memory are for each of its machines, and a waiting job's `machines` is 1 if it's left out. `minutes_left` is what remains of the time limit, rounded up. Names are single words.

## How good the choice is
The best set is the one that leaves the fewest cores idle. Finding it is a knapsack problem, so the search has a limit, which `--effort N` sets (200 by default). The report says either that no choice could do better, or how many more cores one might use at most. With 8 machines it's usually the former. A generated queue of 2,000 machines and 20,000 jobs takes about 3 seconds, and goes from 8,840 idle cores to 595. One of 10,000 machines and 100,000 jobs takes about 23 seconds and 80 MB.

## How sure it is
**Proved,** of any two choices that reach the report, whatever the C code or the search proposed:
- No filler pushes back the reserved start, provided that jobs keep to their time limits.
- No machine is promised more cores or memory than it has, at any minute.
- The new choice keeps the old reservation, and never leaves more cores idle than the old choice.
- A job starts at most once, on as many different machines as it asked for.
- No more jobs fit beside the new choice. Each job that's left gets a reason, and that reason is true.

**Checked on every run.** Nothing is proved of the C code or of the search themselves. Each start that they propose is checked, and that check is what's proved. If one is refused, the queue gets an error in place of a report (a panic, if it was the search's). The C code runs in a sandbox.

**Only tested:**
- That the C code reserves the earliest start for the right job, and fills first-fit. It's compared with a minute-by-minute model.
- "No choice could do better" and "up to N more cores". They're compared with trying every set, on thousands of small queues.
- Reading a queue and wording the report. One test checks the rules against the printed text for a large queue.

## Where things are
| | |
|-|-|
| legacy/, src/old_scheduler | The old scheduler in C, and the calls to it. It's a stand-in: see NOTES.md. |
| src/promises, plan | What a schedule promises, and the type that can't break the rules |
| src/fillers, packing, repacking, ceiling | The search |
| src/comparison, reasons | Both choices, and why a job waits |
| src/queue_file, report, main | Input and output |
