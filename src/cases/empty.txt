== empty.json ==
0 machines with 0 cores, 0 idle. 0 jobs waiting.

No job needs a reserved start, so there is no gap to fill.

Old choice, first that fits: 0 fillers, 0 cores left idle

New choice, as a set: 0 fillers, 0 cores left idle

The old choice stands. No choice could do better.
