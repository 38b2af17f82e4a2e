== thesis_fits_later.json ==
1 machine with 16 cores, 0 idle. 4 jobs waiting.

Reserved: large starts in 2h on n1.

Old choice, first that fits: 0 fillers, 0 cores left idle

New choice, as a set: 0 fillers, 0 cores left idle

The old choice stands. No choice could do better.

Still waiting after the new choice:
  large   16 cores, 32 GB  2h   It's first in line, and has the reserved start.
  a       4 cores, 4 GB    1h   No machine has 4 cores free.
  b       4 cores, 4 GB    1h   No machine has 4 cores free.
  thesis  8 cores, 8 GB    45m  No machine has 8 cores free.

Forecast for 5h, if no jobs arrive and each uses its whole limit:
  large   old in 2h   new in 2h   on n1 after climate
  a       old in 30m  new in 4h   on n1 after large
  b       old in 30m  new in 4h   on n1 after large
  thesis  old in 4h   new in 30m  on n1 after survey

Old choice: 4 jobs started, 240 core-minutes idle while jobs wait
New choice: 4 jobs started, 360 core-minutes idle while jobs wait
The new choice starts 1 job sooner and 2 jobs later.
