#!/usr/bin/env python3
"""Checks that one job's forecast is quick on a large cluster, however far ahead it may look."""
from helpers.program import report_on

queue = dict(
    machines=[dict(name=f"n{i}", cores=64, memory_mb=262144) for i in range(2000)],
    running=[dict(name=f"r{i}", on=[f"n{i}"], cores=64, memory_mb=1024,
                  minutes_left=1 + i * 1440 // 2000) for i in range(2000)],
    waiting=[dict(name=f"j{i}", cores=64, memory_mb=1024, limit_minutes=1440, waited_minutes=0)
             for i in range(20000)]
    + [dict(name="huge", cores=65, memory_mb=1024, limit_minutes=1440, waited_minutes=0)])

# Each takes under a second. Playing the whole day takes two minutes.
for options, row in [("--job j0", "j0  old in 1m  new in 1m  on n0 after r0"),
                     ("--job j2 --favor j19999", "j2  old in 2m  new in 2m  on n2 after r2"),
                     ("--job huge", "huge  old never  new never")]:
    text = report_on(queue, *options.split(), "--forecast", "1440", timeout=15)
    assert text.endswith(f"its whole limit:\n  {row}\n"), text
