#!/bin/sh
# Runs the built program on far more than a recruiter would have.
set -eu

# It asks for every month that a job can have, from 1900 through 9999.
echo '{"title": "Elder", "as_of": "9999-12-31", "experience": {"months": 97200,
  "including": [{"months": 1, "duties": ["supervising"]}]}}' > posting.json

# Each of 5,000 half-time jobs lasts two years, and overlaps the next by one. That's 4,999 years at
# full time, and half a year's worth at each end.
awk 'BEGIN {
  printf "{\"name\": \"Ann\", \"jobs\": ["
  for (year = 1900; year < 6900; year++) {
    printf "%s{\"title\": \"Job\", \"start\": \"%04d-01\", \"end\": \"%04d-12-31\", \"hours_per_week\": 20}",
      (year > 1900 ? "," : ""), year, year + 1
  }
  print "]}"
}' > long.json
"$PROGRAM" posting.json long.json > out
grep -qF 'Experience: unmet, 60000 of 97200 months, 37200 missing' out

# 5,000 applicants in one run.
echo '{"name": "Bob", "jobs": [{"title": "Job", "start": "1900-01", "end": "present",
  "hours_per_week": 168, "duties": ["supervising"]}]}' > bob.json
"$PROGRAM" --json posting.json $(awk 'BEGIN { for (i = 0; i < 5000; i++) print "bob.json" }') > out
[ "$(grep -cF '{"applicant":"Bob","verdict":"met"' out)" = 5000 ]
