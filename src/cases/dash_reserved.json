{
  "machines": [
    {"name": "n1", "cores": 4, "memory_mb": 4096}
  ],
  "waiting": [
    {"name": "z", "cores": 4, "memory_mb": 1024, "limit_minutes": 45, "waited_minutes": 7},
    {"name": "-x", "cores": 4, "memory_mb": 1024, "limit_minutes": 30, "waited_minutes": 7}
  ]
}
