{
  "machines": [
    {"name": "n0", "cores": 64, "memory_mb": 131072},
    {"name": "n1", "cores": 64, "memory_mb": 131072},
    {"name": "n2", "cores": 64, "memory_mb": 131072},
    {"name": "n3", "cores": 64, "memory_mb": 131072},
    {"name": "n4", "cores": 64, "memory_mb": 131072},
    {"name": "n5", "cores": 64, "memory_mb": 131072},
    {"name": "n6", "cores": 64, "memory_mb": 131072},
    {"name": "n7", "cores": 64, "memory_mb": 131072},
    {"name": "n8", "cores": 64, "memory_mb": 131072},
    {"name": "n9", "cores": 64, "memory_mb": 131072},
    {"name": "n10", "cores": 64, "memory_mb": 131072},
    {"name": "n11", "cores": 64, "memory_mb": 131072}
  ],
  "running": [
    {"name": "r0", "on": ["n0"], "cores": 32, "memory_mb": 65536, "minutes_left": 120},
    {"name": "r1", "on": ["n1"], "cores": 32, "memory_mb": 65536, "minutes_left": 120},
    {"name": "r2", "on": ["n2"], "cores": 32, "memory_mb": 65536, "minutes_left": 120},
    {"name": "r3", "on": ["n3"], "cores": 32, "memory_mb": 65536, "minutes_left": 120},
    {"name": "r4", "on": ["n4"], "cores": 32, "memory_mb": 65536, "minutes_left": 120},
    {"name": "r5", "on": ["n5"], "cores": 32, "memory_mb": 65536, "minutes_left": 120},
    {"name": "r6", "on": ["n6"], "cores": 32, "memory_mb": 65536, "minutes_left": 120},
    {"name": "r7", "on": ["n7"], "cores": 32, "memory_mb": 65536, "minutes_left": 120},
    {"name": "r8", "on": ["n8"], "cores": 32, "memory_mb": 65536, "minutes_left": 120},
    {"name": "r9", "on": ["n9"], "cores": 32, "memory_mb": 65536, "minutes_left": 120},
    {"name": "r10", "on": ["n10"], "cores": 32, "memory_mb": 65536, "minutes_left": 120},
    {"name": "r11", "on": ["n11"], "cores": 32, "memory_mb": 65536, "minutes_left": 120}
  ],
  "waiting": [
    {"name": "big", "machines": 12, "cores": 64, "memory_mb": 1024, "limit_minutes": 60, "waited_minutes": 999},
    {"name": "a0", "machines": 6, "cores": 4, "memory_mb": 1024, "limit_minutes": 60, "waited_minutes": 0},
    {"name": "a1", "machines": 6, "cores": 4, "memory_mb": 1024, "limit_minutes": 60, "waited_minutes": 0},
    {"name": "a2", "machines": 6, "cores": 4, "memory_mb": 1024, "limit_minutes": 60, "waited_minutes": 0},
    {"name": "a3", "machines": 6, "cores": 4, "memory_mb": 1024, "limit_minutes": 60, "waited_minutes": 0},
    {"name": "a4", "machines": 6, "cores": 4, "memory_mb": 1024, "limit_minutes": 60, "waited_minutes": 0},
    {"name": "a5", "machines": 6, "cores": 4, "memory_mb": 1024, "limit_minutes": 60, "waited_minutes": 0},
    {"name": "a6", "machines": 6, "cores": 4, "memory_mb": 1024, "limit_minutes": 60, "waited_minutes": 0},
    {"name": "a7", "machines": 6, "cores": 4, "memory_mb": 1024, "limit_minutes": 60, "waited_minutes": 0},
    {"name": "a8", "machines": 6, "cores": 4, "memory_mb": 1024, "limit_minutes": 60, "waited_minutes": 0},
    {"name": "a9", "machines": 6, "cores": 4, "memory_mb": 1024, "limit_minutes": 60, "waited_minutes": 0},
    {"name": "a10", "machines": 6, "cores": 4, "memory_mb": 1024, "limit_minutes": 60, "waited_minutes": 0},
    {"name": "a11", "machines": 6, "cores": 4, "memory_mb": 1024, "limit_minutes": 60, "waited_minutes": 0},
    {"name": "a12", "machines": 6, "cores": 4, "memory_mb": 1024, "limit_minutes": 60, "waited_minutes": 0},
    {"name": "a13", "machines": 6, "cores": 4, "memory_mb": 1024, "limit_minutes": 60, "waited_minutes": 0},
    {"name": "a14", "machines": 6, "cores": 4, "memory_mb": 1024, "limit_minutes": 60, "waited_minutes": 0},
    {"name": "a15", "machines": 6, "cores": 4, "memory_mb": 1024, "limit_minutes": 60, "waited_minutes": 0},
    {"name": "mate", "machines": 6, "cores": 1, "memory_mb": 1024, "limit_minutes": 60, "waited_minutes": 0},
    {"name": "z0", "machines": 1, "cores": 28, "memory_mb": 32768, "limit_minutes": 60, "waited_minutes": 0},
    {"name": "z1", "machines": 1, "cores": 11, "memory_mb": 11264, "limit_minutes": 60, "waited_minutes": 0},
    {"name": "z2", "machines": 4, "cores": 31, "memory_mb": 21504, "limit_minutes": 60, "waited_minutes": 0},
    {"name": "z3", "machines": 1, "cores": 10, "memory_mb": 21504, "limit_minutes": 60, "waited_minutes": 0},
    {"name": "z4", "machines": 1, "cores": 22, "memory_mb": 3072, "limit_minutes": 60, "waited_minutes": 0},
    {"name": "z5", "machines": 1, "cores": 30, "memory_mb": 15360, "limit_minutes": 60, "waited_minutes": 0},
    {"name": "fav", "machines": 6, "cores": 3, "memory_mb": 1024, "limit_minutes": 60, "waited_minutes": 0}
  ]
}
