{
  "results": [
    {"id": "V-203", "system": "loop-1", "failure": "heating", "outcome": "clear", "checked_at": "2026-11-02T10:00:00Z"},
    {"id": "V-204", "system": "loop-1", "failure": "heating", "apartment": "2", "outcome": "found", "checked_at": "2027-01-06T14:00:00Z"}
  ]
}
