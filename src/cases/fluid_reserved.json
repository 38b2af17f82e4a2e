{
  "machines": [
    {"name": "n1", "cores": 32, "memory_mb": 131072},
    {"name": "n2", "cores": 32, "memory_mb": 131072},
    {"name": "n3", "cores": 16, "memory_mb": 65536}
  ],
  "running": [
    {"name": "climate", "on": ["n1", "n2"], "cores": 32, "memory_mb": 65536, "minutes_left": 125}
  ],
  "waiting": [
    {"name": "fluid", "machines": 2, "cores": 8, "memory_mb": 16384, "limit_minutes": 45, "waited_minutes": 5}
  ]
}
