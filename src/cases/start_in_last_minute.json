{
  "machines": [
    {"name": "n1", "cores": 16, "memory_mb": 65536}
  ],
  "running": [
    {"name": "climate", "on": ["n1"], "cores": 8, "memory_mb": 16384, "minutes_left": 60}
  ],
  "waiting": [
    {"name": "c", "cores": 4, "memory_mb": 8192, "limit_minutes": 60, "waited_minutes": 10},
    {"name": "large", "cores": 16, "memory_mb": 32768, "limit_minutes": 120, "waited_minutes": 90},
    {"name": "a", "cores": 5, "memory_mb": 8192, "limit_minutes": 60, "waited_minutes": 30},
    {"name": "b", "cores": 4, "memory_mb": 8192, "limit_minutes": 60, "waited_minutes": 20},
    {"name": "huge", "cores": 32, "memory_mb": 8192, "limit_minutes": 10, "waited_minutes": 5}
  ]
}
