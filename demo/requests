{
  "requests": [
    {"id": "R-101", "building": "alder-house", "apartment": "1A", "symptom": "damp_ceiling", "urgency": "routine", "reported_at": "2026-12-01T09:00:00Z", "status": "repaired", "repaired_at": "2026-12-08T15:00:00Z"},
    {"id": "R-102", "building": "alder-house", "apartment": "2A", "symptom": "damp_ceiling", "urgency": "routine", "reported_at": "2026-12-10T09:00:00Z", "status": "open"},
    {"id": "R-103", "building": "alder-house", "apartment": "1A", "symptom": "damp_ceiling", "urgency": "urgent", "reported_at": "2026-12-20T09:00:00Z", "status": "open"},
    {"id": "R-104", "building": "alder-house", "apartment": "2A", "symptom": "damp_ceiling", "urgency": "routine", "reported_at": "2026-12-22T09:00:00Z", "status": "open"},
    {"id": "R-105", "building": "alder-house", "apartment": "3A", "symptom": "damp_ceiling", "urgency": "routine", "reported_at": "2027-01-02T09:00:00Z", "status": "open"},
    {"id": "R-106", "building": "alder-house", "apartment": "2B", "symptom": "damp_wall", "urgency": "routine", "reported_at": "2027-01-03T09:00:00Z", "status": "open"},
    {"id": "R-107", "building": "birch-court", "apartment": "2", "symptom": "no_heat", "urgency": "urgent", "reported_at": "2027-01-05T09:00:00Z", "status": "open"},
    {"id": "R-108", "building": "birch-court", "apartment": "3", "symptom": "no_heat", "urgency": "emergency", "reported_at": "2027-01-06T09:00:00Z", "status": "open"},
    {"id": "R-109", "building": "birch-court", "apartment": "1", "symptom": "broken_lock", "urgency": "urgent", "reported_at": "2027-01-06T09:00:00Z", "status": "open"}
  ]
}
