== friday.json ==
3 machines with 80 cores, 40 idle. 9 jobs waiting.

Reserved: genome starts in 1h 30m on n1, n2.

Old choice, first that fits: 3 fillers, 10 cores left idle
  mesh    10 cores, 56 GB  1h      on n1
  fold    12 cores, 16 GB  1h 30m  on n2
  render  8 cores, 16 GB   4h      on n3

New choice, as a set: 3 fillers, 4 cores left idle
  fold   12 cores, 16 GB     1h 30m  on n1
  fluid  2 x 8 cores, 16 GB  45m     on n2, n3
  align  8 cores, 32 GB      30m     on n2

The new choice puts 6 more cores to work. No choice could do better.

Still waiting after the new choice:
  genome  2 x 30 cores, 96 GB  12h  It's first in line, and has the reserved start.
  mesh    10 cores, 56 GB      1h   Other fillers got the room. No machine has 10 cores free.
  render  8 cores, 16 GB       4h   Other fillers got the room. No machine has 8 cores free.
  stats   3 cores, 4 GB        8h   Other fillers got the room. Where it fits now it could delay genome, unless its limit is cut to 1h 30m.
  graph   2 cores, 80 GB       20m  Memory is short. No machine has 80 GB free as well as 2 cores.
  cosmos  64 cores, 64 GB      1h   It can never run here. No machine has 64 cores and 64 GB.

Still idle after the new choice:
  n1  4 cores, 48 GB free  only 2 cores, 32 GB of that once genome starts

Forecast for 24h, if no jobs arrive and each uses its whole limit:
  genome  old in 1h 30m   new in 1h 30m   on n1, n2 after climate, fold
  mesh    old now         new in 10h      on n3 after survey
  fold    old now         new now         on n1
  fluid   old in 13h 30m  new now         on n2, n3
  render  old now         new in 45m      on n3 after fluid
  align   old in 1h       new now         on n2
  stats   old in 4h       new in 4h 45m   on n3 after render
  graph   old in 13h 30m  new in 13h 30m  on n1 after genome
  cosmos  old never       new never

Old choice: 8 jobs started, 8,640 core-minutes idle while jobs wait
New choice: 8 jobs started, 7,920 core-minutes idle while jobs wait
The new choice starts 2 jobs sooner and 3 jobs later.
