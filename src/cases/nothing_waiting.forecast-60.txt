== nothing_waiting.json ==
1 machine with 16 cores, 8 idle. 0 jobs waiting.

No job needs a reserved start, so there is no gap to fill.

Old choice, first that fits: 0 fillers, 8 cores left idle

New choice, as a set: 0 fillers, 8 cores left idle

The old choice stands. No choice could do better.

Still idle after the new choice:
  n1  8 cores, 48 GB free

Forecast for 1h, if no jobs arrive and each uses its whole limit:

Old choice: 0 jobs started, 0 core-minutes idle while jobs wait
New choice: 0 jobs started, 0 core-minutes idle while jobs wait
The new choice starts 0 jobs sooner and 0 jobs later.
