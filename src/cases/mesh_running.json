{
  "machines": [
    {"name": "n1", "cores": 32, "memory_mb": 131072},
    {"name": "n2", "cores": 32, "memory_mb": 131072},
    {"name": "n3", "cores": 16, "memory_mb": 65536}
  ],
  "running": [
    {"name": "mesh", "on": ["n3"], "cores": 10, "memory_mb": 57344, "minutes_left": 44}
  ],
  "waiting": []
}
