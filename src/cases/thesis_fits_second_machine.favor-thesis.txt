== thesis_fits_second_machine.json ==
2 machines with 32 cores, 14 idle. 6 jobs waiting.

Reserved: large starts in 1h on n1, n2.

Old choice, first that fits: 2 fillers, 1 core left idle
  odd   7 cores, 4 GB  1h   on n1
  fold  6 cores, 8 GB  30m  on n2

New choice, favoring thesis: 3 fillers, 0 cores left idle
  mesh    8 cores, 40 GB  1h   on n1
  thesis  4 cores, 8 GB   45m  on n2
  tiny    2 cores, 16 GB  20m  on n2

The new choice puts 1 more core to work. No choice could do better.

Still waiting after the new choice:
  large  2 x 16 cores, 32 GB  2h   It's first in line, and has the reserved start.
  odd    7 cores, 4 GB        1h   Other fillers got the room. No machine has 7 cores free.
  fold   6 cores, 8 GB        30m  Other fillers got the room. No machine has 6 cores free.
