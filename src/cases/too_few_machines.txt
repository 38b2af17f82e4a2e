== too_few_machines.json ==
3 machines with 24 cores, 17 idle. 5 jobs waiting.

Reserved: all starts in 1h 1m on n1, n2, n3.

Old choice, first that fits: 0 fillers, 17 cores left idle

New choice, as a set: 0 fillers, 17 cores left idle

The old choice stands. No choice could do better.

Still waiting after the new choice:
  all     3 x 8 cores, 1 GB      2h     It's first in line, and has the reserved start.
  cores   3 x 2 cores, 1 GB      30m    It needs 3 machines, and only 2 have 2 cores free.
  memory  2 x 2 cores, 5,000 MB  30m    Memory is short. It needs 2 machines, and only 1 has 5,000 MB free as well as 2 cores.
  long    2 x 2 cores, 1 GB      1h 2m  Where it fits now it could delay all, unless its limit is cut to 1h 1m.
  vast    4 x 1 core, 1 GB       30m    It can never run here. It needs 4 machines, and only 3 have 1 core and 1 GB.

Still idle after the new choice:
  n1  1 core, 7,192 MB free  only 0 cores, 7 GB of that once all starts
  n2  8 cores, 8 GB free     only 0 cores, 7 GB of that once all starts
  n3  8 cores, 4 GB free     only 0 cores, 3 GB of that once all starts
