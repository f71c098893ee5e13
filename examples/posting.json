{
  "title": "Senior Accountant",
  "as_of": "2026-12-31",
  "full_time_hours": 40,
  "education": {"level": "bachelor", "subjects": ["accounting", "finance"]},
  "experience": {
    "months": 60,
    "duties": ["accounting", "auditing"],
    "including": [{"months": 24, "duties": ["supervising"]}]
  },
  "licenses": ["CPA"],
  "degree_for_experience": [{"degree": {"level": "master"}, "months": 12}],
  "experience_for_education": [{"months": 24, "degree": {"level": "associate"}}]
}
