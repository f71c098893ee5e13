{
  "name": "Bob Ruiz",
  "jobs": [
    {"title": "Audit Lead", "start": "2022-10-16", "end": "present", "hours_per_week": 40,
     "duties": ["auditing", "supervising"]}
  ],
  "degrees": [{"level": "master", "subject": "Accounting", "awarded": "2022-06-01"}],
  "licenses": [{"name": "CPA"}]
}
