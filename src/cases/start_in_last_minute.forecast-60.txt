== start_in_last_minute.json ==
1 machine with 16 cores, 8 idle. 5 jobs waiting.

Reserved: large starts in 1h on n1.

Old choice, first that fits: 1 filler, 3 cores left idle
  a  5 cores, 8 GB  1h  on n1

New choice, as a set: 2 fillers, 0 cores left idle
  b  4 cores, 8 GB  1h  on n1
  c  4 cores, 8 GB  1h  on n1

The new choice puts 3 more cores to work. No choice could do better.

Still waiting after the new choice:
  large  16 cores, 32 GB  2h   It's first in line, and has the reserved start.
  a      5 cores, 8 GB    1h   Other fillers got the room. No machine has 5 cores free.
  huge   32 cores, 8 GB   10m  It can never run here. No machine has 32 cores and 8 GB.

Forecast for 1h, if no jobs arrive and each uses its whole limit:
  large  old in 1h  new in 1h  on n1 after climate, b, c
  a      old now    new later
  b      old later  new now    on n1
  c      old later  new now    on n1
  huge   old never  new never

Old choice: 2 jobs started, 180 core-minutes idle while jobs wait
New choice: 3 jobs started, 0 core-minutes idle while jobs wait
The new choice starts 2 jobs sooner and 1 job later.
