{
  "stations": ["face", "tip"],
  "bays": [{"name": "bay", "holds": 1}],
  "sections": [
    {"from": "face", "to": "bay", "metres": 300},
    {"from": "bay", "to": "tip", "metres": 200}
  ],
  "loaders": [
    {"name": "L1", "from": "face", "to": "tip", "kmh": 12},
    {"name": "L2", "from": "tip", "to": "face", "kmh": 12, "ready": 10}
  ]
}
