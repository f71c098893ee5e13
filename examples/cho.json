{
  "name": "Cho Park",
  "jobs": [
    {"title": "Bookkeeper", "start": "2015-03", "end": "2021-12", "duties": ["accounting"]},
    {"title": "Office Manager", "start": "2022-01", "end": "present", "hours_per_week": 40,
     "duties": ["accounting", "supervising"]}
  ],
  "degrees": [{"level": "associate"}],
  "licenses": [{"name": "CPA"}]
}
