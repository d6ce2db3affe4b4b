{
  "apartments": [
    {"id": "1A", "floor": 1},
    {"id": "1B", "floor": 1},
    {"id": "2A", "floor": 2},
    {"id": "2B", "floor": 2},
    {"id": "3A", "floor": 3},
    {"id": "3B", "floor": 3},
    {"id": "4A", "floor": 4},
    {"id": "4B", "floor": 4},
    {"id": "5A", "floor": 5},
    {"id": "5B", "floor": 5}
  ],
  "systems": [
    {"id": "stack-A", "kind": "drain", "apartments": ["1A", "2A", "3A", "4A", "5A"]},
    {"id": "stack-B", "kind": "drain", "apartments": ["1B", "2B", "3B", "4B", "5B"]},
    {"id": "main-roof", "kind": "roof", "apartments": ["5A", "5B"]}
  ]
}
