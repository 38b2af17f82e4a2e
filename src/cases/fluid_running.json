{
  "machines": [
    {"name": "n1", "cores": 32, "memory_mb": 131072},
    {"name": "n2", "cores": 32, "memory_mb": 131072},
    {"name": "n3", "cores": 16, "memory_mb": 65536}
  ],
  "running": [
    {"name": "fluid", "on": ["n2", "n3"], "cores": 8, "memory_mb": 16384, "minutes_left": 44}
  ],
  "waiting": []
}
