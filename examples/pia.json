{
  "name": "Pia",
  "jobs": [
    {"title": "Clerk", "employer": "St. Mary's", "start": "2024-01", "end": "present",
     "hours_per_week": 20},
    {"title": "clerk", "employer": "ST. MARY’S", "start": "2024-01-01", "end": "present",
     "hours_per_week": 20}
  ]
}
