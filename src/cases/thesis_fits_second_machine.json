{
  "machines": [
    {"name": "n1", "cores": 16, "memory_mb": 65536},
    {"name": "n2", "cores": 16, "memory_mb": 65536}
  ],
  "running": [
    {"name": "climate", "on": ["n1"], "cores": 8, "memory_mb": 16384, "minutes_left": 60},
    {"name": "survey", "on": ["n2"], "cores": 10, "memory_mb": 40960, "minutes_left": 60}
  ],
  "waiting": [
    {"name": "large", "machines": 2, "cores": 16, "memory_mb": 32768, "limit_minutes": 120, "waited_minutes": 300},
    {"name": "odd", "cores": 7, "memory_mb": 4096, "limit_minutes": 60, "waited_minutes": 90},
    {"name": "mesh", "cores": 8, "memory_mb": 40960, "limit_minutes": 60, "waited_minutes": 50},
    {"name": "fold", "cores": 6, "memory_mb": 8192, "limit_minutes": 30, "waited_minutes": 40},
    {"name": "thesis", "cores": 4, "memory_mb": 8192, "limit_minutes": 45, "waited_minutes": 20},
    {"name": "tiny", "cores": 2, "memory_mb": 16384, "limit_minutes": 20, "waited_minutes": 10}
  ]
}
