{
  "results": [
    {"id": "V-201", "system": "stack-A", "failure": "leak", "apartment": "4A", "outcome": "clear", "checked_at": "2027-01-04T10:00:00Z"},
    {"id": "V-202", "system": "stack-B", "failure": "leak", "apartment": "3B", "outcome": "found", "checked_at": "2027-01-04T11:00:00Z", "mended_at": "2027-01-05T15:00:00Z"}
  ]
}
