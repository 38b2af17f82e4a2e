# Reviews

## 2027-01-08, after `--favor`
**No bug found.**

### What was tried
- 4,000 random queues of up to 5 machines, against a separate model that tries every set. They had ties, twins, machines with no memory, and numbers near 2,147,483,647. The reservation, both choices, who is blamed, 1,646 favors and 2,000 forecasts all agreed.
- About 1,400 queues of 4 to 2,000 machines, built so that the favor costs nothing. All but 11 were granted (question 1). On 200 ordinary queues of 8 to 50 machines, 4 of 600 favors were turned down, and 20 times the effort granted none of those.
- Files that are empty, cut short, doubled, linked or piped in, or have a repeated key, a byte order mark, or a number that isn't whole or is out of range. Names that aren't ASCII, or look like numbers or options. Each was read correctly, or refused with a reason.
- 100,000 jobs on 1 machine and on 10,000, jobs up to 9,000 machines wide, and a month's forecast of 10,000 jobs. None took over 6 seconds.

### For the owner to decide
README.md or NOTES.md allows the first two, so they aren't counted as bugs.

1. **Should the report say when it gave up on a favor?** A favor that costs nothing can be turned down because the search ran out of steps, and nothing suggests trying more effort.

       def job(name, machines, cores, gb, waited=0):
           return dict(name=name, machines=machines, cores=cores, memory_mb=gb * 1024,
                       limit_minutes=60, waited_minutes=waited)

       others = [(1, 28, 32), (1, 11, 11), (4, 31, 21), (1, 10, 21), (1, 22, 3), (1, 30, 15)]
       queue = dict(
           machines=[dict(name=f"n{i}", cores=64, memory_mb=131072) for i in range(12)],
           running=[dict(name=f"r{i}", on=[f"n{i}"], cores=32, memory_mb=65536, minutes_left=120)
                    for i in range(12)],
           waiting=[job("big", 12, 64, 1, waited=999)] + [job(f"a{i}", 6, 4, 1) for i in range(16)]
           + [job("mate", 6, 1, 1)] + [job(f"z{i}", *z) for i, z in enumerate(others)]
           + [job("fav", 6, 3, 1)])

   The old choice starts a0 to a15, and leaves no core idle. Nor does putting fav and mate in the place of a15, so the ticket would have fav start now. With `--favor fav`, it waits an hour, and the report says "The old choice stands. No choice could do better." It starts with `--effort 2000`, or if the six z jobs are left out. Three other queues of 12 machines were still turned down with `--effort 20000`.
2. **Should it say when a favor is turned down for leaving more cores idle than the old choice?** NOTES.md asks this too. It's common: 351 of the 1,646 favors above, and `--favor stats` on examples/friday.json. The output is just what it is without the option, so the help desk can't tell this from question 1, where more effort might help.
3. **Should a second `--favor` be refused?** `--favor mesh --favor render` on examples/friday.json favors render alone, without a warning, and mesh still waits. A second `--job` replaces the first in the same way.

## 2027-01-09, a second look
**One bug, of speed.** No wrong answer was found.

### Bug: one job's forecast takes minutes, even if the job starts at once
A cluster of 2,000 machines is full, and an array of 20,000 jobs is waiting:

    queue = dict(
        machines=[dict(name=f"n{i}", cores=64, memory_mb=262144) for i in range(2000)],
        running=[dict(name=f"r{i}", on=[f"n{i}"], cores=64, memory_mb=1024,
                      minutes_left=1 + i * 1440 // 2000) for i in range(2000)],
        waiting=[dict(name=f"j{i}", cores=64, memory_mb=1024, limit_minutes=1440,
                      waited_minutes=0) for i in range(20000)])

- **Right:** `--job j0 --forecast 1440` should answer in seconds. It prints just one row, `j0  old in 1m  new in 1m  on n0 after r0`, which `--forecast 1` gives in 0.3 seconds, and looking further ahead can't change it (rule 10). The help desk can't pick the short forecast, since it doesn't know when the job starts.
- **Seen:** the right row, after 123 seconds on an otherwise idle machine.
- The same happens with `generate(2000, 20000, seed=1)` from test/large.py. `--job early1 --forecast 1440` takes 87 seconds to say `old now  new now`, and `--forecast 1` takes 1.1.

README.md gives about 75 seconds for a day's forecast of a whole queue of this size, and says nothing of one job's. NOTES.md has a wrong answer from the old scheduler "at any minute of either play" give an error, so a fix has to say whether that goes for the minutes after the job has started.

### What else was tried
- 1,492 random queues of 6 to 80 machines, at efforts of 1 to 20, with 4,476 favors. Each report's lines were checked against its queue. Of jobs that are alike, the favored one and then the oldest started first. A favor never made its job start later, or changed the old play. Both plays kept the reserved minute, and the new one its machines. Shorter forecasts and `--job` agreed with the full output, and shuffling the waiting jobs changed nothing.
- Following the advice "unless its limit is cut to": the job then started, all 144 times.
- About 2,000 queues of 8 to 512 machines, built so that some set leaves no core idle. That set was always found for job arrays, whole-machine jobs and jobs that fill whole racks, but see question 4.
- A day's forecast for 200 machines and 1,000 jobs, with eight awkward mixes of jobs, seven of them with a favor too. None took over 15 seconds.
- 20,000 queues in one run, slow pipes in and out, a closed output, the program's own output as input, and running it through a link or with no environment. Also a folder, UTF-16, a million nested brackets, file names with a newline or invalid UTF-8, and odd numbers for `--forecast`. Each was handled, or refused with a reason.

### For the owner to decide
4. **Is the search good enough for a few wide jobs on unevenly filled machines?** README.md allows a miss, and the report admits that it may have made one, so this isn't counted as a bug. But it takes just three fillers:

       jobs = [(8, 16), (6, 12), (6, 24)]  # Cores and GB. Machine i has room for job k if i has bit k.
       free = [[sum(job[x] for k, job in enumerate(jobs) if i >> k & 1) for x in (0, 1)]
               for i in range(64)]
       queue = dict(
           machines=[dict(name=f"n{i}", cores=64, memory_mb=262144) for i in range(64)],
           running=[dict(name=f"r{i}", on=[f"n{i}"], cores=64 - cores, memory_mb=(256 - gb) * 1024,
                         minutes_left=120) for i, (cores, gb) in enumerate(free)],
           waiting=[dict(name="big", machines=64, cores=64, memory_mb=1024, limit_minutes=600,
                         waited_minutes=999)]
           + [dict(name=f"j{k}", machines=32, cores=cores, memory_mb=gb * 1024, limit_minutes=60,
                   waited_minutes=0) for k, (cores, gb) in enumerate(jobs)])

   All three fit together, and use all 640 idle cores. The report leaves one waiting and 192 cores idle, and says "The old choice stands. The search reached its limit". `--effort 20000` starts all three. Of 300 such queues, with 3 to 5 fillers on 32 or 64 machines, 132 were missed. With `jobs = [(4, 8), (8, 16), (4, 16), (4, 16)]`, on 32 machines and 16 for each filler, even that effort misses. These are exact fits, so real queues may suffer less.
