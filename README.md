# Minimum Job Qualifications

Checks applicants against a job's stated minimums. It converts dated jobs into full-time months,
tries each route that the posting's trades between education and experience allow, and answers
**met**, **unmet** or **needs clarification**, with the jobs credited, the months still missing and
the questions to ask. It's a Stet library with a small command.

## The command

    stet build
    tmp/main examples/posting.json examples/cho.json

```text
Cho Park, for Senior Accountant: needs clarification
  Closest of 4 routes: 24 months of work in place of education
  Degrees: met
    For education, at least an associate's degree: degree 1, an associate's degree
  Experience in accounting or auditing: needs clarification, 60 of 84 months, 24 missing
    60 months from job 2, Office Manager
  Of that, experience in supervising: met, 60 of 24 months
    60 months from job 2, Office Manager
  License CPA: met
  Ask about job 1, Bookkeeper: How many hours a week was it?
```

Name as many applicants as you like. `--json` prints a line for each, with the result of every
route, and counts jobs and degrees from 0. The exit code is 0 whatever the verdicts, 2 if a file or
an argument was refused, and 3 if output was lost. One bad application doesn't stop the others.

### A posting
Only `title` and `as_of` are required. [examples/posting.json](examples/posting.json) has every field.

| Field | Meaning |
|-|-|
| `as_of` | The day by which the minimums must be met. Later work and degrees don't count. |
| `full_time_hours` | The hours in a full-time week, 40 by default. |
| `education` | A `level` or higher, in any of `subjects`. The levels are `high_school`, `associate`, `bachelor`, `master` and `doctorate`. |
| `experience` | `months` in jobs with any of `duties`. Each part in `including` is `months` of those, in jobs that also had any of its `duties`. |
| `licenses` | Names, all of which are required. |
| `degree_for_experience` | Trades, each a `degree` that replaces `months` of experience. |
| `experience_for_education` | Trades, each `months` of further experience that replace the education, along with a lesser `degree` if one is named. |

A posting's empty list of subjects or duties accepts any.

### An applicant
Only `name` is required. See [examples/ann.json](examples/ann.json).

| Field | Each item has |
|-|-|
| `jobs` | A `title`, and if they're known `start`, `end`, `hours_per_week` and `duties`. A date is `"2021-06-30"`, `"2021-06"` or `"2021"`, and an end may be `"present"`. |
| `degrees` | A `level`, and optionally `subject` and the day it was `awarded`. |
| `licenses` | A `name`, and optionally the day it `expires`. |

Duties, subjects and licenses are labels, and not free text. They match the posting's if they differ
only in case, surrounding spaces or invisible characters, so "supervisor" isn't "supervising".

## The library
`qualifications.assess(posting, applicant)` in [src/qualifications.stet](src/qualifications.stet)
returns an `Assessment`, and `report.text` words it. Neither reads a file or the clock.
[examples/demo.stet](examples/demo.stet) is a whole program to start from:

    stet build examples/demo.stet -o tmp/demo
    tmp/demo    # unmet, 6.00 months missing

Time grows with the square of one applicant's jobs, and 5,000 of them take about a second.

## What's proved, and what's tested
Proved, for every assessment that returns:
- Nobody is credited with more months than there are calendar months in which they worked.
- Jobs held together for whole months earn their combined share of full time, and no more than full
  time. The months that each minimum shows as credited come from that same arithmetic.
- No route uses one entry in the list of degrees for both education and experience, and a valid way
  to use the degrees is found whenever there is one.
- Adding a job, anywhere in a history, never lowers the verdict.
- The verdict is "met" exactly when some permitted route and every other minimum hold with missing
  facts taken at their worst, and "unmet" exactly when they fail with those facts at their best.
- Supplying a job's missing facts, with its dates in order, never overturns a "met" or an "unmet".

Those proofs rely on how dates become stretches of time, on what the worst and the best of a missing
fact are, and on whether a job, a degree or a license matches a minimum. That is only tested, by
examples and against a model that walks the calendar a day at a time. So are each job's share of the
credit, the choice of the closest route and its months missing, the questions, supplying a degree's
subject, and reading and printing.

The ranges of hours and months, and that a posting's parts and trades fit its minimums, are checked
as input is read. [NOTES.md](NOTES.md) has the decisions made where the spec is silent.
