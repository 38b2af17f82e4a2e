{
  "machines": [
    {"name": "n1", "cores": 32, "memory_mb": 131072}
  ],
  "running": [
    {"name": "survey", "on": ["n1"], "cores": 16, "memory_mb": 16384, "minutes_left": 600}
  ],
  "waiting": [
    {"name": "large", "cores": 32, "memory_mb": 65536, "limit_minutes": 60, "waited_minutes": 500},
    {"name": "long", "cores": 15, "memory_mb": 16384, "limit_minutes": 600, "waited_minutes": 400},
    {"name": "blink", "cores": 16, "memory_mb": 16384, "limit_minutes": 1, "waited_minutes": 3}
  ]
}
