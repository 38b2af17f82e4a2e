== thesis_costs_a_core.json ==
1 machine with 16 cores, 8 idle. 5 jobs waiting.

Reserved: large starts in 1h on n1.

Old choice, first that fits: 1 filler, 2 cores left idle
  first  6 cores, 1 GB  1h  on n1

New choice, favoring thesis: 1 filler, 1 core left idle
  thesis  7 cores, 1 GB  1h  on n1

The new choice puts 1 more core to work. Without the favor, another choice might use up to 1 more core.

Still waiting after the new choice:
  large  14 cores, 48 GB  10h  It's first in line, and has the reserved start.
  first  6 cores, 1 GB    1h   Other fillers got the room. No machine has 6 cores free.
  a      4 cores, 1 GB    1h   Other fillers got the room. No machine has 4 cores free.
  b      4 cores, 1 GB    1h   Other fillers got the room. No machine has 4 cores free.

Still idle after the new choice:
  n1  1 core, 31 GB free  only 1 core, 16 GB of that once large starts
