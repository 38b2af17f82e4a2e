== thesis_outlasts_gap.json ==
1 machine with 16 cores, 8 idle. 3 jobs waiting.

Reserved: large starts in 1h on n1.

Old choice, first that fits: 1 filler, 4 cores left idle
  a  4 cores, 4 GB  1h  on n1

New choice, as a set: 1 filler, 4 cores left idle
  a  4 cores, 4 GB  1h  on n1

The old choice stands. No choice could do better.

Still waiting after the new choice:
  large   16 cores, 32 GB  2h     It's first in line, and has the reserved start.
  thesis  8 cores, 8 GB    1h 1m  No machine has 8 cores free.

Still idle after the new choice:
  n1  4 cores, 44 GB free  only 0 cores, 32 GB of that once large starts
