{
  "name": "A Monday in March",
  "first_day": "2027-03-01",
  "days": 1,
  "types": [
    {"name": "A320", "seats": 180, "turnaround_minutes": 30,
     "cost_per_departure": 50000, "cost_per_minute": 3000, "cost_per_night_away": 20000,
     "maintenance_bases": ["DEL"], "maintenance_minutes": 300, "max_nights_away": 1},
    {"name": "A321", "seats": 230, "turnaround_minutes": 45,
     "cost_per_departure": 60000, "cost_per_minute": 3500, "cost_per_night_away": 25000,
     "maintenance_bases": ["DEL", "BOM"], "maintenance_minutes": 300, "max_nights_away": 1}
  ],
  "aircraft": [
    {"tail": "VT-AAA", "type": "A320", "starts_at": "DEL", "nights_away": 1, "flights": [
      {"id": "XY101", "from": "DEL", "to": "BOM", "demand": 220, "fare": 6000,
       "departs": "2027-03-01T06:00:00+05:30", "arrives": "2027-03-01T08:00:00+05:30"},
      {"id": "XY102", "from": "BOM", "to": "DEL", "demand": 210, "fare": 6000,
       "departs": "2027-03-01T09:00:00+05:30", "arrives": "2027-03-01T11:00:00+05:30"}]},
    {"tail": "VT-BBB", "type": "A321", "starts_at": "DEL", "flights": [
      {"id": "XY201", "from": "DEL", "to": "PAT", "demand": 150, "fare": 5000,
       "departs": "2027-03-01T06:30:00+05:30", "arrives": "2027-03-01T08:00:00+05:30"},
      {"id": "XY202", "from": "PAT", "to": "DEL", "demand": 140, "fare": 5000,
       "departs": "2027-03-01T09:00:00+05:30", "arrives": "2027-03-01T10:30:00+05:30"},
      {"id": "XY203", "from": "DEL", "to": "BLR", "demand": 225, "fare": 7000,
       "departs": "2027-03-01T12:00:00+05:30", "arrives": "2027-03-01T14:40:00+05:30"}]},
    {"tail": "VT-CCC", "type": "A320", "starts_at": "MAA", "flights": [
      {"id": "XY301", "from": "MAA", "to": "CCU", "demand": 170, "fare": 5500,
       "departs": "2027-03-01T07:00:00+05:30", "arrives": "2027-03-01T09:20:00+05:30"}]}
  ]
}
