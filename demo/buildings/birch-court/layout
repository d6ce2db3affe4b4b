{
  "apartments": [
    {"id": "1", "floor": 0},
    {"id": "2", "floor": 0},
    {"id": "3", "floor": 1},
    {"id": "4", "floor": 1}
  ],
  "systems": [
    {"id": "loop-1", "kind": "heating_loop", "apartments": ["1", "2", "3", "4"]}
  ]
}
