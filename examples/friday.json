{
  "machines": [
    {"name": "n1", "cores": 32, "memory_mb": 131072},
    {"name": "n2", "cores": 32, "memory_mb": 131072},
    {"name": "n3", "cores": 16, "memory_mb": 65536}
  ],
  "running": [
    {"name": "climate", "on": ["n1", "n2"], "cores": 16, "memory_mb": 65536, "minutes_left": 90},
    {"name": "survey", "on": ["n3"], "cores": 8, "memory_mb": 49152, "minutes_left": 600}
  ],
  "waiting": [
    {"name": "genome", "machines": 2, "cores": 30, "memory_mb": 98304, "limit_minutes": 720, "waited_minutes": 300},
    {"name": "mesh", "cores": 10, "memory_mb": 57344, "limit_minutes": 60, "waited_minutes": 95},
    {"name": "fold", "cores": 12, "memory_mb": 16384, "limit_minutes": 90, "waited_minutes": 80},
    {"name": "fluid", "machines": 2, "cores": 8, "memory_mb": 16384, "limit_minutes": 45, "waited_minutes": 70},
    {"name": "render", "cores": 8, "memory_mb": 16384, "limit_minutes": 240, "waited_minutes": 60},
    {"name": "align", "cores": 8, "memory_mb": 32768, "limit_minutes": 30, "waited_minutes": 45},
    {"name": "stats", "cores": 3, "memory_mb": 4096, "limit_minutes": 480, "waited_minutes": 30},
    {"name": "graph", "cores": 2, "memory_mb": 81920, "limit_minutes": 20, "waited_minutes": 20},
    {"name": "cosmos", "cores": 64, "memory_mb": 65536, "limit_minutes": 60, "waited_minutes": 5}
  ]
}
