# Reviews

## 2027-01-08, after `--favor`
**No bug found.**

### What was tried
- 4,000 random queues of up to 5 machines, against a separate model that tries every set. They had ties, twins, machines with no memory, and numbers near 2,147,483,647. The reservation, both choices, who is blamed, 1,646 favors and 2,000 forecasts all agreed.
- About 1,400 queues of 4 to 2,000 machines, built so that the favor costs nothing. All but 11 were granted (question 1). On 200 ordinary queues of 8 to 50 machines, 4 of 600 favors were turned down, and 20 times the effort granted none of those.
- Files that are empty, cut short, doubled, linked or piped in, or have a repeated key, a byte order mark, or a number that isn't whole or is out of range. Names that aren't ASCII, or look like numbers or options. Each was read correctly, or refused with a reason.
- 100,000 jobs on 1 machine and on 10,000, jobs up to 9,000 machines wide, and a month's forecast of 10,000 jobs. None took over 6 seconds.

### For the owner to decide
README.md or NOTES.md allows the first two, so they aren't counted as bugs.

1. **Should the report say when it gave up on a favor?** A favor that costs nothing can be turned down because the search ran out of steps, and nothing suggests trying more effort.

       def job(name, machines, cores, gb, waited=0):
           return dict(name=name, machines=machines, cores=cores, memory_mb=gb * 1024,
                       limit_minutes=60, waited_minutes=waited)

       others = [(1, 28, 32), (1, 11, 11), (4, 31, 21), (1, 10, 21), (1, 22, 3), (1, 30, 15)]
       queue = dict(
           machines=[dict(name=f"n{i}", cores=64, memory_mb=131072) for i in range(12)],
           running=[dict(name=f"r{i}", on=[f"n{i}"], cores=32, memory_mb=65536, minutes_left=120)
                    for i in range(12)],
           waiting=[job("big", 12, 64, 1, waited=999)] + [job(f"a{i}", 6, 4, 1) for i in range(16)]
           + [job("mate", 6, 1, 1)] + [job(f"z{i}", *z) for i, z in enumerate(others)]
           + [job("fav", 6, 3, 1)])

   The old choice starts a0 to a15, and leaves no core idle. Nor does putting fav and mate in the place of a15, so the ticket would have fav start now. With `--favor fav`, it waits an hour, and the report says "The old choice stands. No choice could do better." It starts with `--effort 2000`, or if the six z jobs are left out. Three other queues of 12 machines were still turned down with `--effort 20000`.
2. **Should it say when a favor is turned down for leaving more cores idle than the old choice?** NOTES.md asks this too. It's common: 351 of the 1,646 favors above, and `--favor stats` on examples/friday.json. The output is just what it is without the option, so the help desk can't tell this from question 1, where more effort might help.
3. **Should a second `--favor` be refused?** `--favor mesh --favor render` on examples/friday.json favors render alone, without a warning, and mesh still waits. A second `--job` replaces the first in the same way.
