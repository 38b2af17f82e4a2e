== chain_of_starts.json ==
2 machines with 16 cores, 4 idle. 6 jobs waiting.

Reserved: first starts in 30m on n1, n2.

Old choice, first that fits: 1 filler, 2 cores left idle
  quick  2 cores, 4 GB  10m  on n2

New choice, as a set: 1 filler, 2 cores left idle
  quick  2 cores, 4 GB  10m  on n2

The old choice stands. No choice could do better.

Still waiting after the new choice:
  vast    3 x 8 cores, 8 GB  5m      It can never run here. It needs 3 machines, and only 2 have 8 cores and 8 GB.
  first   2 x 8 cores, 8 GB  1h      It's first in line, and has the reserved start.
  second  2 x 6 cores, 8 GB  1h 40m  No machine has 6 cores free.
  slow    4 cores, 8 GB      3h 20m  No machine has 4 cores free.
  tiny    2 cores, 24 GB     8h 20m  Memory is short. No machine has 24 GB free as well as 2 cores.

Still idle after the new choice:
  n2  2 cores, 20 GB free  only 0 cores, 20 GB of that once first starts

Forecast for 5h, if no jobs arrive and each uses its whole limit:
  vast    old never      new never
  first   old in 30m     new in 30m     on n1, n2 after z, y
  second  old in 1h 30m  new in 1h 30m  on n1, n2 after first
  slow    old in 3h 10m  new in 3h 10m  on n1 after second
  tiny    old in 1h 30m  new in 1h 30m  on n1 after first
  quick   old now        new now        on n2

Old choice: 5 jobs started, 300 core-minutes idle while jobs wait
New choice: 5 jobs started, 300 core-minutes idle while jobs wait
The new choice starts 0 jobs sooner and 0 jobs later.
