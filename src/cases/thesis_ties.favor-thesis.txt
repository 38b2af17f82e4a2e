== thesis_ties.json ==
1 machine with 16 cores, 8 idle. 4 jobs waiting.

Reserved: large starts in 1h on n1.

Old choice, first that fits: 2 fillers, 0 cores left idle
  a  4 cores, 4 GB  1h   on n1
  b  4 cores, 4 GB  30m  on n1

New choice, favoring thesis: 1 filler, 0 cores left idle
  thesis  8 cores, 8 GB  45m  on n1

The new choice leaves as many cores idle. No choice could do better.

Still waiting after the new choice:
  large  16 cores, 32 GB  2h   It's first in line, and has the reserved start.
  a      4 cores, 4 GB    1h   Other fillers got the room. No machine has 4 cores free.
  b      4 cores, 4 GB    30m  Other fillers got the room. No machine has 4 cores free.
