{
  "name": "Oz",
  "jobs": [{"title": "Nurse", "start": "2020-01", "end": "present", "hours_per_week": 40}],
  "degrees": [
    {"level": "master", "awarded": "2021-05-15"},
    {"level": "doctorate", "subject": "nursing", "awarded": "2026-01-01"}
  ],
  "licenses": [{"name": "RN"}, {"name": "RN", "issued": "2019-07-01"}]
}
