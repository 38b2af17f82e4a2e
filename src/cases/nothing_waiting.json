{
  "machines": [
    {"name": "n1", "cores": 16, "memory_mb": 65536}
  ],
  "running": [
    {"name": "climate", "on": ["n1"], "cores": 8, "memory_mb": 16384, "minutes_left": 30}
  ]
}
