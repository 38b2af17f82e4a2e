{
  "machines": [
    {"name": "n1", "cores": 16, "memory_mb": 65536}
  ],
  "running": [
    {"name": "climate", "on": ["n1"], "cores": 8, "memory_mb": 16384, "minutes_left": 60}
  ],
  "waiting": [
    {"name": "large", "cores": 16, "memory_mb": 32768, "limit_minutes": 120, "waited_minutes": 300},
    {"name": "odd", "cores": 5, "memory_mb": 4096, "limit_minutes": 60, "waited_minutes": 90},
    {"name": "thesis", "cores": 8, "memory_mb": 8192, "limit_minutes": 45, "waited_minutes": 10}
  ]
}
