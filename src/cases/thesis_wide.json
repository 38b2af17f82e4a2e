{
  "machines": [
    {"name": "n1", "cores": 16, "memory_mb": 49152},
    {"name": "n2", "cores": 16, "memory_mb": 65536},
    {"name": "n3", "cores": 8, "memory_mb": 32768}
  ],
  "running": [
    {"name": "climate", "on": ["n1", "n2"], "cores": 8, "memory_mb": 20480, "minutes_left": 90},
    {"name": "survey", "on": ["n3"], "cores": 4, "memory_mb": 8192, "minutes_left": 600}
  ],
  "waiting": [
    {"name": "large", "machines": 2, "cores": 12, "memory_mb": 32768, "limit_minutes": 120, "waited_minutes": 300},
    {"name": "a", "cores": 8, "memory_mb": 8192, "limit_minutes": 90, "waited_minutes": 60},
    {"name": "b", "cores": 4, "memory_mb": 26624, "limit_minutes": 30, "waited_minutes": 50},
    {"name": "c", "cores": 4, "memory_mb": 18432, "limit_minutes": 30, "waited_minutes": 45},
    {"name": "d", "cores": 4, "memory_mb": 22528, "limit_minutes": 30, "waited_minutes": 40},
    {"name": "thesis", "machines": 2, "cores": 4, "memory_mb": 24576, "limit_minutes": 480, "waited_minutes": 10}
  ]
}
