{
  "machines": [
    {"name": "n1", "cores": 2147483647, "memory_mb": 2147483647},
    {"name": "n2", "cores": 2147483647, "memory_mb": 2147483647},
    {"name": "n3", "cores": 2147483647, "memory_mb": 2147483647},
    {"name": "n4", "cores": 2147483647, "memory_mb": 2147483647}
  ],
  "running": [
    {"name": "r", "on": ["n1"], "cores": 1, "memory_mb": 0, "minutes_left": 2147483647}
  ],
  "waiting": [
    {"name": "all", "machines": 4, "cores": 2147483647, "memory_mb": 2147483647, "limit_minutes": 2147483647, "waited_minutes": 2147483647},
    {"name": "next", "machines": 4, "cores": 2147483647, "memory_mb": 0, "limit_minutes": 2147483647, "waited_minutes": 2147483647}
  ]
}
