{
  "machines": [
    {"name": "n1", "cores": 8, "memory_mb": 8192},
    {"name": "n2", "cores": 8, "memory_mb": 8192},
    {"name": "n3", "cores": 8, "memory_mb": 4096}
  ],
  "running": [
    {"name": "sim", "on": ["n1"], "cores": 7, "memory_mb": 1000, "minutes_left": 61}
  ],
  "waiting": [
    {"name": "all", "machines": 3, "cores": 8, "memory_mb": 1024, "limit_minutes": 120, "waited_minutes": 50},
    {"name": "cores", "machines": 3, "cores": 2, "memory_mb": 1024, "limit_minutes": 30, "waited_minutes": 40},
    {"name": "memory", "machines": 2, "cores": 2, "memory_mb": 5000, "limit_minutes": 30, "waited_minutes": 30},
    {"name": "long", "machines": 2, "cores": 2, "memory_mb": 1024, "limit_minutes": 62, "waited_minutes": 20},
    {"name": "vast", "machines": 4, "cores": 1, "memory_mb": 1024, "limit_minutes": 30, "waited_minutes": 10}
  ]
}
