== largest_numbers.json ==
4 machines with 8,589,934,588 cores, 8,589,934,587 idle. 2 jobs waiting.

Reserved: all starts in 35791394h 7m on n1, n2, n3, n4.

Old choice, first that fits: 0 fillers, 8,589,934,587 cores left idle

New choice, as a set: 0 fillers, 8,589,934,587 cores left idle

The old choice stands. No choice could do better.

Still waiting after the new choice:
  all   4 x 2,147,483,647 cores, 2,147,483,647 MB  35791394h 7m  It's first in line, and has the reserved start.
  next  4 x 2,147,483,647 cores, 0 GB              35791394h 7m  It needs 4 machines, and only 3 have 2,147,483,647 cores free.

Still idle after the new choice:
  n1  2,147,483,646 cores, 2,147,483,647 MB free  only 0 cores, 0 GB of that once all starts
  n2  2,147,483,647 cores, 2,147,483,647 MB free  only 0 cores, 0 GB of that once all starts
  n3  2,147,483,647 cores, 2,147,483,647 MB free  only 0 cores, 0 GB of that once all starts
  n4  2,147,483,647 cores, 2,147,483,647 MB free  only 0 cores, 0 GB of that once all starts

Forecast for 35791394h 7m, if no jobs arrive and each uses its whole limit:
  all   old in 35791394h 7m  new in 35791394h 7m  on n1, n2, n3, n4 after r
  next  old later            new later

Old choice: 1 job started, 18,446,744,054,382,198,789 core-minutes idle while jobs wait
New choice: 1 job started, 18,446,744,054,382,198,789 core-minutes idle while jobs wait
The new choice starts 0 jobs sooner and 0 jobs later.
