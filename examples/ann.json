{
  "name": "Ann Lee",
  "jobs": [
    {"title": "Accountant", "start": "2022-07", "end": "2024-12", "hours_per_week": 30,
     "duties": ["accounting"]},
    {"title": "Auditor", "start": "2024-01", "end": "2024-12", "hours_per_week": 20,
     "duties": ["auditing"]},
    {"title": "Accounts Manager", "start": "2025-01", "end": "present", "hours_per_week": 45,
     "duties": ["accounting", "supervising"]}
  ],
  "degrees": [{"level": "bachelor", "subject": "Finance"}, {"level": "master", "subject": "Economics"}],
  "licenses": [{"name": "CPA", "expires": "2027-06-30"}]
}
