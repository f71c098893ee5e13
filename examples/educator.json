{
  "title": "Educator",
  "as_of": "2026-12-31",
  "experience": {
    "months": 24,
    "within_months": 60,
    "after_degree": {"level": "master", "subjects": ["nursing"]},
    "after_license": "RN"
  }
}
