== starts_in_turn.json ==
1 machine with 16 cores, 12 idle. 7 jobs waiting.

Starting in turn:
  early  4 cores, 8 GB  1h  on n1

Reserved: large starts in 1h on n1.

Old choice, first that fits: 1 filler, 3 cores left idle
  first  5 cores, 1 GB  1h  on n1

New choice, as a set: 2 fillers, 0 cores left idle
  a  4 cores, 1 GB  1h   on n1
  c  4 cores, 1 GB  45m  on n1

The new choice puts 3 more cores to work. No choice could do better.

Still waiting after the new choice:
  huge   17 cores, 1 GB   10m    It can never run here. No machine has 17 cores and 1 GB.
  large  16 cores, 48 GB  10h    It's first in line, and has the reserved start.
  first  5 cores, 1 GB    1h     Other fillers got the room. No machine has 5 cores free.
  b      4 cores, 1 GB    1h 1m  No machine has 4 cores free.
