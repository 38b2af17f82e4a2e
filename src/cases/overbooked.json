{
  "machines": [
    {"name": "n1", "cores": 8, "memory_mb": 8192}
  ],
  "running": [
    {"name": "a", "on": ["n1"], "cores": 4, "memory_mb": 4096, "minutes_left": 30},
    {"name": "b", "on": ["n1"], "cores": 4, "memory_mb": 4097, "minutes_left": 30}
  ]
}
