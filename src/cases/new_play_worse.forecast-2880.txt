== new_play_worse.json ==
1 machine with 32 cores, 16 idle. 3 jobs waiting.

Reserved: large starts in 10h on n1.

Old choice, first that fits: 1 filler, 1 core left idle
  long  15 cores, 16 GB  10h  on n1

New choice, as a set: 1 filler, 0 cores left idle
  blink  16 cores, 16 GB  1m  on n1

The new choice puts 1 more core to work. No choice could do better.

Still waiting after the new choice:
  large  32 cores, 64 GB  1h   It's first in line, and has the reserved start.
  long   15 cores, 16 GB  10h  Other fillers got the room. No machine has 15 cores free.

Forecast for 48h, if no jobs arrive and each uses its whole limit:
  large  old in 10h  new in 10h  on n1 after survey
  long   old now     new in 11h  on n1 after large
  blink  old in 11h  new now     on n1

Old choice: 3 jobs started, 600 core-minutes idle while jobs wait
New choice: 3 jobs started, 9,584 core-minutes idle while jobs wait
The new choice starts 1 job sooner and 1 job later.
