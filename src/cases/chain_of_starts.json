{
  "machines": [
    {"name": "n1", "cores": 8, "memory_mb": 32768},
    {"name": "n2", "cores": 8, "memory_mb": 32768}
  ],
  "running": [
    {"name": "z", "on": ["n2"], "cores": 4, "memory_mb": 8192, "minutes_left": 30},
    {"name": "y", "on": ["n1"], "cores": 8, "memory_mb": 8192, "minutes_left": 30}
  ],
  "waiting": [
    {"name": "vast", "machines": 3, "cores": 8, "memory_mb": 8192, "limit_minutes": 5, "waited_minutes": 99},
    {"name": "first", "machines": 2, "cores": 8, "memory_mb": 8192, "limit_minutes": 60, "waited_minutes": 50},
    {"name": "second", "machines": 2, "cores": 6, "memory_mb": 8192, "limit_minutes": 100, "waited_minutes": 40},
    {"name": "slow", "cores": 4, "memory_mb": 8192, "limit_minutes": 200, "waited_minutes": 30},
    {"name": "tiny", "cores": 2, "memory_mb": 24576, "limit_minutes": 500, "waited_minutes": 20},
    {"name": "quick", "cores": 2, "memory_mb": 4096, "limit_minutes": 10, "waited_minutes": 10}
  ]
}
