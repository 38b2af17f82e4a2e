{
  "machines": [
    {"name": "n1", "cores": 16, "memory_mb": 65536}
  ],
  "running": [
    {"name": "sim", "on": ["n1"], "cores": 8, "memory_mb": 32768, "minutes_left": 60}
  ],
  "waiting": [
    {"name": "large", "cores": 14, "memory_mb": 49152, "limit_minutes": 600, "waited_minutes": 90},
    {"name": "first", "cores": 6, "memory_mb": 1024, "limit_minutes": 60, "waited_minutes": 40},
    {"name": "a", "cores": 4, "memory_mb": 1024, "limit_minutes": 60, "waited_minutes": 30},
    {"name": "b", "cores": 4, "memory_mb": 1024, "limit_minutes": 60, "waited_minutes": 20},
    {"name": "thesis", "cores": 7, "memory_mb": 1024, "limit_minutes": 60, "waited_minutes": 10}
  ]
}
