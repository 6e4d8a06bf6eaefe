{
  "stations": ["ore pass", "stope 1", "stope 2", "stope 3"],
  "junctions": ["crosscut 1", "crosscut 2"],
  "bays": [
    {"name": "bay A", "holds": 2},
    {"name": "bay B", "holds": 1},
    {"name": "bay C", "holds": 1}
  ],
  "sections": [
    {"from": "ore pass", "to": "bay A", "metres": 180},
    {"from": "bay A", "to": "crosscut 1", "metres": 140},
    {"from": "crosscut 1", "to": "stope 1", "metres": 90},
    {"from": "crosscut 1", "to": "bay B", "metres": 160},
    {"from": "bay B", "to": "crosscut 2", "metres": 120},
    {"from": "crosscut 2", "to": "stope 2", "metres": 110},
    {"from": "crosscut 2", "to": "bay C", "metres": 150},
    {"from": "bay C", "to": "stope 3", "metres": 170}
  ],
  "loaders": [
    {"name": "L1", "from": "stope 1", "to": "ore pass", "kmh": 9, "empty_kmh": 14,
     "loads": 30, "load_seconds": 45, "tip_seconds": 20},
    {"name": "L2", "from": "stope 2", "to": "ore pass", "kmh": 9, "empty_kmh": 14,
     "loads": 30, "load_seconds": 45, "tip_seconds": 20},
    {"name": "L3", "from": "stope 3", "to": "ore pass", "kmh": 9, "empty_kmh": 14,
     "loads": 30, "load_seconds": 45, "tip_seconds": 20},
    {"name": "L4", "from": "stope 1", "to": "ore pass", "kmh": 9, "empty_kmh": 14,
     "loads": 30, "load_seconds": 45, "tip_seconds": 20},
    {"name": "L5", "from": "stope 2", "to": "ore pass", "kmh": 9, "empty_kmh": 14,
     "loads": 30, "load_seconds": 45, "tip_seconds": 20},
    {"name": "L6", "from": "stope 3", "to": "ore pass", "kmh": 9, "empty_kmh": 14,
     "loads": 30, "load_seconds": 45, "tip_seconds": 20}
  ]
}
