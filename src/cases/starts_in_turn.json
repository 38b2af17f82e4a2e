{
  "machines": [
    {"name": "n1", "cores": 16, "memory_mb": 65536}
  ],
  "running": [
    {"name": "sim", "on": ["n1"], "cores": 4, "memory_mb": 8192, "minutes_left": 30}
  ],
  "waiting": [
    {"name": "large", "cores": 16, "memory_mb": 49152, "limit_minutes": 600, "waited_minutes": 90},
    {"name": "first", "cores": 5, "memory_mb": 1024, "limit_minutes": 60, "waited_minutes": 40},
    {"name": "a", "cores": 4, "memory_mb": 1024, "limit_minutes": 60, "waited_minutes": 30},
    {"name": "b", "cores": 4, "memory_mb": 1024, "limit_minutes": 61, "waited_minutes": 20},
    {"name": "c", "cores": 4, "memory_mb": 1024, "limit_minutes": 45, "waited_minutes": 10},
    {"name": "early", "cores": 4, "memory_mb": 8192, "limit_minutes": 60, "waited_minutes": 91},
    {"name": "huge", "cores": 17, "memory_mb": 1024, "limit_minutes": 10, "waited_minutes": 99}
  ]
}
