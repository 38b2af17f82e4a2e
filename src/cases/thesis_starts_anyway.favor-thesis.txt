== thesis_starts_anyway.json ==
1 machine with 16 cores, 8 idle. 3 jobs waiting.

Reserved: large starts in 1h on n1.

Old choice, first that fits: 1 filler, 3 cores left idle
  odd  5 cores, 4 GB  1h  on n1

New choice, as a set: 1 filler, 0 cores left idle
  thesis  8 cores, 8 GB  45m  on n1

The new choice puts 3 more cores to work. No choice could do better.

Still waiting after the new choice:
  large  16 cores, 32 GB  2h  It's first in line, and has the reserved start.
  odd    5 cores, 4 GB    1h  Other fillers got the room. No machine has 5 cores free.
