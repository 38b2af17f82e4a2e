== thesis_wide.json ==
3 machines with 40 cores, 20 idle. 6 jobs waiting.

Reserved: large starts in 1h 30m on n1, n2.

Old choice, first that fits: 4 fillers, 0 cores left idle
  a  8 cores, 8 GB   1h 30m  on n1
  b  4 cores, 26 GB  30m     on n2
  c  4 cores, 18 GB  30m     on n2
  d  4 cores, 22 GB  30m     on n3

New choice, favoring thesis: 3 fillers, 0 cores left idle
  a       8 cores, 8 GB       1h 30m  on n1
  c       4 cores, 18 GB      30m     on n2
  thesis  2 x 4 cores, 24 GB  8h      on n2, n3

The new choice leaves as many cores idle. No choice could do better.

Still waiting after the new choice:
  large  2 x 12 cores, 32 GB  2h   It's first in line, and has the reserved start.
  b      4 cores, 26 GB       30m  Other fillers got the room. No machine has 4 cores free.
  d      4 cores, 22 GB       30m  Other fillers got the room. No machine has 4 cores free.
