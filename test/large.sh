#!/bin/sh
# Runs the built program on far more than a recruiter would have.
set -eu

# It asks for every month that a job can have, from 1900 through 9999.
echo '{"title": "Elder", "as_of": "9999-12-31", "experience": {"months": 97200,
  "including": [{"months": 1, "duties": ["supervising"]}]}}' > posting.json

# Each of 5,000 half-time jobs lasts two years, and overlaps the next by one. That's 4,999 years at
# full time, and half a year's worth at each end.
awk 'BEGIN {
  printf "{\"name\": \"Ann\", \"jobs\": ["
  for (year = 1900; year < 6900; year++) {
    printf "%s{\"title\": \"Job\", \"start\": \"%04d-01\", \"end\": \"%04d-12-31\", \"hours_per_week\": 20}",
      (year > 1900 ? "," : ""), year, year + 1
  }
  print "]}"
}' > long.json
"$PROGRAM" posting.json long.json > out
grep -qF 'Experience: unmet, 60000 of 97200 months, 37200 missing' out

# The same jobs under all three limits, with 5,000 undated degrees and licenses. From 6850 there are
# 50 years at full time, and one at half.
echo '{"title": "Recent", "as_of": "6900-12-31", "experience": {"months": 1000, "within_months": 1200,
  "after_degree": {"level": "master", "subjects": ["law"]}, "after_license": "RN"}}' > limited.json
{
  sed 's/}$//' long.json
  awk 'BEGIN {
    printf ", \"degrees\": [{\"level\": \"master\", \"subject\": \"law\", \"awarded\": \"6850-01-01\"}"
    for (i = 0; i < 5000; i++) printf ", {\"level\": \"master\"}"
    printf "], \"licenses\": [{\"name\": \"RN\", \"issued\": \"6840-01-01\"}"
    for (i = 0; i < 5000; i++) printf ", {\"name\": \"RN\"}"
    print "]}"
  }'
} > vague.json
"$PROGRAM" limited.json vague.json > out
grep -qF 'Experience: needs clarification, 606 of 1000 months, 394 missing' out
grep -qF 'Left out by date: 59394 months' out
[ "$(grep -c 'Ask about' out)" = 15000 ]

# One degree that isn't awarded yet puts all 5,000 undated ones in doubt, and only dates are asked for.
echo '{"title": "Graduate", "as_of": "6849-12-31", "education": {"level": "master"}}' > graduate.json
"$PROGRAM" graduate.json vague.json > out
grep -qF 'Ann, for Graduate: needs clarification' out
[ "$(grep -c 'When was it awarded' out)" = 5000 ]
[ "$(grep -c 'Ask about' out)" = 5000 ]

# As entries of one job, the jobs come to 5,001 years at half time, and each repeats the one before it.
sed 's/"title": "Job"/&, "employer": "Acme"/g' long.json > repeated.json
"$PROGRAM" posting.json repeated.json > out
grep -qF 'Experience: unmet, 30006 of 97200 months, 67194 missing' out
grep -qF 'Job 5000, Job, repeats job 4999: shared days count once' out
[ "$(grep -c 'repeats job' out)" = 4999 ]

# With its first year as each one's employer, they add up again.
sed 's/"start": "\([0-9]*\)/"employer": "\1", &/g' long.json > separate.json
"$PROGRAM" posting.json separate.json > out
"$PROGRAM" posting.json long.json | cmp - out

# 5,000 applicants in one run.
echo '{"name": "Bob", "jobs": [{"title": "Job", "start": "1900-01", "end": "present",
  "hours_per_week": 168, "duties": ["supervising"]}]}' > bob.json
"$PROGRAM" --json posting.json $(awk 'BEGIN { for (i = 0; i < 5000; i++) print "bob.json" }') > out
[ "$(grep -cF '{"applicant":"Bob","verdict":"met"' out)" = 5000 ]
