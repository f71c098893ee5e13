# Minimum Job Qualifications

This program tells a recruiter whether an applicant meets a job's stated minimums of experience,
education and licenses. It converts dated jobs into full-time months, so that part-time and
overlapping work are credited fairly, and it tries each trade that the posting allows between
education and experience. It gives one of three verdicts:
- **Met** means that the facts given are enough.
- **Unmet** means that they aren't, and wouldn't be even if every missing fact were at its best.
- **Needs clarification** means that the verdict may turn on a fact that's missing or contradictory.

With the verdict come the jobs credited, the months still missing and any questions to ask. The
program is a Stet library, with a small command that reads JSON files.

## Checking an applicant
This posting, [examples/posting.json](examples/posting.json), asks for a bachelor's degree, a CPA
license and five years of accounting or auditing, two of them supervising. A master's degree can
replace one of those years. An associate's degree and two more years can replace the bachelor's.

```json
{
  "title": "Senior Accountant",
  "as_of": "2026-12-31",
  "full_time_hours": 40,
  "education": {"level": "bachelor", "subjects": ["accounting", "finance"]},
  "experience": {
    "months": 60,
    "duties": ["accounting", "auditing"],
    "including": [{"months": 24, "duties": ["supervising"]}]
  },
  "licenses": ["CPA"],
  "degree_for_experience": [{"degree": {"level": "master"}, "months": 12}],
  "experience_for_education": [{"months": 24, "degree": {"level": "associate"}}]
}
```

This applicant, [examples/cho.json](examples/cho.json), has an associate's degree, and didn't give
the hours of the first job.

```json
{
  "name": "Cho Park",
  "jobs": [
    {"title": "Bookkeeper", "start": "2015-03", "end": "2021-12", "duties": ["accounting"]},
    {"title": "Office Manager", "start": "2022-01", "end": "present", "hours_per_week": 40,
     "duties": ["accounting", "supervising"]}
  ],
  "degrees": [{"level": "associate"}],
  "licenses": [{"name": "CPA"}]
}
```

Build the command, and give it the posting and then the applicant:

    stet build
    tmp/main examples/posting.json examples/cho.json

```text
Cho Park, for Senior Accountant: needs clarification
  Closest of 4 routes: 24 months of work in place of education
  Degrees: met
    For education, at least an associate's degree: degree 1, an associate's degree
  Experience in accounting or auditing: needs clarification, 60 of 84 months, 24 missing
    60 months from job 2, Office Manager
  Of that, experience in supervising: met, 60 of 24 months
    60 months from job 2, Office Manager
  License CPA: met
  Ask about job 1, Bookkeeper: How many hours a week was it?
```

Without a bachelor's degree, Cho needs 84 months. The second job certainly gives 60, and the first
could give the rest, so the report asks for its hours.

Name as many applicants as you like. `--json` prints a line for each, with the result of every
route, and counts jobs, degrees and licenses from 0. The exit code is 0 whatever the verdicts, 2 if
a file or an argument was refused, and 3 if output was lost. One bad application doesn't stop the
others.

## What you can rely on
These are proved for every posting and every applicant that get an assessment:
- An applicant is told "met" just when the facts given satisfy the posting in some way that it
  allows. One who's told "unmet" is always shown something that they lack.
- A calendar month never earns more than one month toward a minimum, however many jobs overlap.
  Part-time work earns its share, and work after the posting's `as_of` date earns nothing.
- A degree that meets the education minimum doesn't also replace experience.
- Adding a job never lowers a verdict. Adding a degree or a license never makes one "unmet".
- Entering a job a second time, unchanged and with its employer, gains no months.

The proofs take the entries as they're given, so a job that's listed twice with no employer counts as
two jobs. Reading the files, matching names such as duties and employers, choosing the questions and
printing the report are only tested. The [exact statements](#whats-proved-and-whats-tested) are
further down.

## The files, and how they're judged
### A posting
Only `title` and `as_of` are required. The posting above has every field but the
[limits by date](#limits-by-date). A *route* is one way to meet a posting, with its trades or without
them, and the report shows the route that comes closest.

| Field | Meaning |
|-|-|
| `as_of` | The day by which the minimums must be met. Later work, degrees and licenses don't count. |
| `full_time_hours` | The hours in a full-time week, 40 by default. |
| `education` | A `level` or higher, in any of `subjects`. The levels are `high_school`, `associate`, `bachelor`, `master` and `doctorate`. |
| `experience` | `months` in jobs with any of `duties`. Each part in `including` is `months` of those, in jobs that also had any of its `duties`. |
| `licenses` | Names, all of which are required. |
| `degree_for_experience` | Trades, each a `degree` that replaces `months` of experience, but at most the total less the longest part. A route shows what it really replaces, which is `replaced_months` in JSON. |
| `experience_for_education` | Trades, each `months` of further experience that replace the education, along with a lesser `degree` if one is named. |

A posting's empty list of subjects or duties accepts any.

### An applicant
Only `name` is required. For the posting above, [examples/ann.json](examples/ann.json) is met and
[examples/bob.json](examples/bob.json) is unmet.

| Field | Each item has |
|-|-|
| `jobs` | A `title`, and if they're known `employer`, `start`, `end`, `hours_per_week` and `duties`. A date is `"2021-06-30"`, `"2021-06"` or `"2021"`, and an end may be `"present"`. |
| `degrees` | A `level`, and optionally `subject` and the day it was `awarded`. |
| `licenses` | A `name`, and optionally the day it was `issued` and the day it `expires`. |

A file is refused if any date in it is before 1900, a posting's `as_of` included, or if a license is
issued after it expires.

### Days and months
A day is worth 1/31 of a month, and a shorter month's last day also carries the days that the month
lacks. So April 30 is worth 2/31, and a whole month is one.

### Degrees
A route may need a degree for the education, and another in place of experience. The report has a
line for each of those *needs*. Where the degrees are unmet, a need that the applicant could fill
names the first degree that could fill it, and each other need's line ends with ": missing".

Two entries at one level are two degrees only if their subjects differ and their award dates differ
too. So a double major, entered once for each major, can meet the education minimum or replace
experience, but not both. The limit is that two real degrees at one level count as one if they share
a subject or an award date. Where the verdict turns on whether two entries are one degree, an undated
one gets the question "When was it awarded?", or `{"about":"degree_date","degree":1}` in JSON.

An undated degree is in doubt if another entry at its level, in any subject, is awarded after
`as_of`. It then fills no need for certain, and gets the same question where it could fill one that's
in doubt. Any other degree with no date is in hand, for all else but a limit by date.

### Labels
Duties, subjects, licenses and employers are labels, and not free text. Two match if they differ
only in case, in invisible characters, in the kind and amount of space between and around their
words, or in which of these they use:
- The letters I, i, İ and ı.
- The apostrophes ', ‘, ’, U+0060, U+00B4, U+02BB, U+02BC, U+201B, U+2032 and U+FF07.
- The hyphens -, U+2010 to U+2015, U+2212, U+FE58, U+FE63 and U+FF0D.

Other accents and punctuation count, so "C" isn't "C#", and nor is "supervisor" "supervising". Labels
print as they were typed, but for [control characters and direction marks](#known-limits).

### A job that's entered twice
Two entries are the same job if their employers match and their titles do, both as labels. An
`employer` can't be blank. A title can, and then matches another blank one. An entry with no employer
repeats nothing, and is never asked for one.

On a day that entries of one job share, their hours aren't added together, and the entry listed first
gets the credit. That holds for the total, each part and the months left out by date. If a later entry
has more hours toward a minimum, it's credited with just the difference, so that adding an entry never
costs an applicant anything.

Each entry that certainly shares a day through `as_of` with an earlier entry of its job gets a line,
whatever the posting's duties and limits. It names the first such entry.

For example, the posting [examples/registrar.json](examples/registrar.json) asks for two years, and
[examples/pia.json](examples/pia.json) lists three years at half time twice.

```json
{"title": "Registrar", "as_of": "2026-12-31", "experience": {"months": 24}}
```

```json
{
  "name": "Pia",
  "jobs": [
    {"title": "Clerk", "employer": "St. Mary's", "start": "2024-01", "end": "present",
     "hours_per_week": 20},
    {"title": "clerk", "employer": "ST. MARY’S", "start": "2024-01-01", "end": "present",
     "hours_per_week": 20}
  ]
}
```

    tmp/main examples/registrar.json examples/pia.json

```text
Pia, for Registrar: unmet
  Experience: unmet, 18 of 24 months, 6 missing
    18 months from job 1, Clerk
  Job 2, clerk, repeats job 1: shared days count once
```

In JSON that's `"repeats":[{"job":1,"of":0}]`, which is left out if there are none. In the library
it's the list `Assessment.repeats`.

### Limits by date
The experience, and each of its parts, may have any of these. Each gives an opening day, which
itself counts.

| Field | Opens on |
|-|-|
| `within_months` | The first of the month that's reached by going back that many months from the day after `as_of`. It has to be 1 to 1,200, and at least that minimum's `months`. |
| `after_degree` | The earliest award date among the degrees that fit. It's written like `education`, and doesn't use the degree up. |
| `after_license` | The earliest `issued` among the licenses of that name, expired or not. Lapses aren't deducted. |

Work counts from the latest opening, and a part obeys the total's limits as well as its own. Without
the degree or the license, nothing counts. Limits hold on every route, also for months that replace
education.

An entry with no date, or without a subject that's needed, opens nothing for certain. At best it
fits, and if it's undated it precedes all work. For a minimum in doubt, those facts are asked for if
the entry could open a limit earlier than is certain, unless another limit rules out those days
anyway. A license's question comes last, and is `{"about":"license_date","license":0}` in JSON.

For example, the posting [examples/educator.json](examples/educator.json) has all three limits. In
[examples/oz.json](examples/oz.json), the doctorate certainly opens one in 2026, and the master's
would open it in 2021 if it's in nursing.

```json
{
  "title": "Educator",
  "as_of": "2026-12-31",
  "experience": {
    "months": 24,
    "within_months": 60,
    "after_degree": {"level": "master", "subjects": ["nursing"]},
    "after_license": "RN"
  }
}
```

```json
{
  "name": "Oz",
  "jobs": [{"title": "Nurse", "start": "2020-01", "end": "present", "hours_per_week": 40}],
  "degrees": [
    {"level": "master", "awarded": "2021-05-15"},
    {"level": "doctorate", "subject": "nursing", "awarded": "2026-01-01"}
  ],
  "licenses": [{"name": "RN"}, {"name": "RN", "issued": "2019-07-01"}]
}
```

    tmp/main examples/educator.json examples/oz.json

```text
Oz, for Educator: needs clarification
  Experience: needs clarification, 12 of 24 months, 12 missing
    Within the last 60 months: from 2022-01-01
    After at least a master's degree in nursing: from 2026-01-01
    After license RN: from 2019-07-01
    12 months from job 1, Nurse
    Left out by date: 72 months
  Ask about degree 1, a master's degree: What subject is it in?
```

A limit with no certain opening says "date unknown" if some entry could open it, and otherwise
"missing". What's left out is the credit that the minimum would show with no limits at all, less the
credit shown. In JSON and in the library, a minimum under any limit, its own or the total's, has
`left_out`. It also has `counted_from` if each of those limits has a certain opening.

## The library
`qualifications.assess(posting, applicant)` in [src/qualifications.stet](src/qualifications.stet)
takes a `postings.Posting` and an `applicants.Applicant`, and returns an `Assessment`.
`report.text(posting, applicant, assessment)` words it. Neither reads a file or the clock.
[examples/demo.stet](examples/demo.stet) is a whole program to start from:

    stet build examples/demo.stet -o tmp/demo
    tmp/demo    # unmet, 6.00 months missing

For one limit's opening, call `opens` on an item of `Experience.limits()` or `Part.limits()`.

Time grows with the square of one applicant's jobs, and 5,000 of them take about a second.

## Known limits
- Days between jobs earn nothing, even a weekend. A month that ends one job and starts another counts
  for both, up to full time.
- A mistyped year is believed unless it's before 1900, and so are zero hours.
- A license with no expiry is valid even beside an expired one, since it may be a renewal.
- Control characters and direction marks print as "�" in the text report.
- A refused file prints no result line, even with `--json`.
- The library can be called only from within this project.

## What's proved, and what's tested
### Proved
These rules hold for every assessment that returns. That `assess` never panics is only tested.

They're about the entries as given, and whether two labels or two titles match is only tested. A
part-time job that's listed twice counts as two jobs unless both entries name its employer, and the
employers and titles match. One degree that's listed under two subjects and two award dates counts as
two degrees.

The rules use these words:
- A *missing fact* is a job's dates, hours or duties, a degree's subject or award date, or a license's
  issue date. A date given as a bare year is partly missing, but one given as a month counts whole. A
  job that ends before it starts is read as undated. An employer isn't a missing fact.
- Something is *certain* if it holds with the missing facts at their worst. Then a job with a missing
  date has no days at all, and one with a bare year starts on that year's last day or ends on its
  first. An undated degree or license is held but opens no limit, and such a degree is the same as any
  other entry at its level. If one of those is awarded after `as_of`, the degree isn't held.
- A *minimum* here is the total experience, or one of its parts. Its *opening* is the first day whose
  work counts toward it.
- A *route* is one way to meet the education, with at most one degree in place of experience. That
  replaces its trade's months, or the total less the longest part if that's fewer.

**The openings** (the claims in [src/postings.stet](src/postings.stet), in the terms of
[src/open_days.stet](src/open_days.stet))
- A day is on or after a minimum's opening just if all of its limits allow that day, the total's
  included. That holds with the missing facts at their worst, and at their best.

**The months** ([src/days.stet](src/days.stet), [src/caps.stet](src/caps.stet),
[src/overlaps.stet](src/overlaps.stet))
- A minimum's credit is added up day by day, from its certain opening through `as_of`, and rounded
  down to hundredths. Each day is 1/31 of a month, and a month's last day also carries the days that
  the month lacks. It earns the certain hours of the jobs with the right duties, up to full time.
- If the work that certainly counts toward a minimum is full time from some day through the day
  before the same date N months later, in one job or several, and there's no other, it earns exactly
  N months.
- A job with several entries on a day counts once, at the most hours of any that has the right duties.
  Different jobs add up, and so do entries with no employer.
- No minimum is credited with more months than there are calendar months in which such a job had
  hours.
- Each job is shown with what it adds to those listed before it, unless that rounds to nothing. That
  is at most its own calendar months at its own share of full time, and the jobs add up to no more
  than the minimum's credit.

**The assessment** (the claims of `assess`, in the terms of [src/rules.stet](src/rules.stet))
- The verdict is "met" exactly when some permitted route, every part and every license certainly
  hold. It's "unmet" exactly when that fails even with the missing facts at their best. The best is
  taken separately for each limit and route, so "needs clarification" doesn't promise that any answers
  would give "met".
- Just the permitted routes are shown, each with its verdict and what it lacks. Those cover only its
  degrees and total months, so a route can be "met" for someone who lacks a part or a license.
- Nobody meets a route unless their certain total covers its months in place of education, on top of
  the longest part.
- The closest route has the best verdict, then the fewest degrees missing, then the fewest months.
- The months required are the posting's, after the closest route's trades. `months_missing` is the
  largest shortfall of that total and the parts, and `licenses_missing` is just those that aren't
  listed, that expired before `as_of`, or that were issued after it.
- Just the minimums under a limit have `left_out`, which is their credit with no limits less the
  credit shown. Their `counted_from` is the certain opening, if there is one.
- An entry is in `repeats` just if there's a day through `as_of` that both it and an earlier entry of
  the same job certainly cover. So one from "2020" to "2020" never is. They come in order, and each
  names the first such entry.
- "Met" never comes with months or a license missing, and "unmet" always shows missing months, a
  missing degree or a missing license.
- A met route shows a degree for each need, of the right level and subject and not awarded after
  `as_of`. No route uses one entry, or two at one level with the same subject or award date, for
  both education and experience. None is met on two entries that a missing subject or date could
  make the same, or on an undated entry at a level where another is awarded after `as_of`.

**Changing an application or a posting** ([src/laws.stet](src/laws.stet))

From lowest to highest, the verdicts are "unmet", "needs clarification" and "met".
- Adding a job, anywhere in a history, never lowers the verdict or raises the months missing.
- Entering a job that names its employer again, unchanged and anywhere in the list, changes neither
  the verdict nor any minimum's credit or months left out.
- Adding a degree or a license never makes the verdict "unmet". Only a degree that's awarded after
  `as_of` can lower it, from "met" to "needs clarification".
- Adding limits to a posting never raises the verdict.
- Supplying missing facts, or a license's expiry, never overturns a "met" or an "unmet". The
  exceptions are a degree that proves to be awarded after `as_of`, a license that proves to have
  expired or to be issued after `as_of`, and an answer that puts a job's end before its start. Adding
  an employer, or the exact days of a date given as a month, can overturn a "met" too.
- If a route's degrees need clarification, some answers about their subjects and dates would make
  them met. This leaves out two entries at one level if `as_of` is 1900-01-01.
- Work before a minimum's opening earns nothing. Adding a job with no day from the certain opening
  on leaves that minimum's credit as it was.
- Work after `as_of` earns nothing. Adding a job that starts later changes neither the verdict nor
  any minimum's credit, unless it's read as undated. Nor does moving a job's end, if it certainly
  lasts through `as_of` both before and after the move.

### Only tested
Tests check these, and no proof does:
- Whether two labels, or two titles, are the same.
- The questions: that there are some just when clarification is needed, that each is about a real
  gap in a minimum that's in doubt, and that answering them settles the verdict.
- Which of several equally close routes is named, and that the order of jobs, degrees and licenses
  changes neither the verdict nor the months missing.
- Reading the files, dates included, and printing the report and the JSON.

Generated applications are also checked against a separate model that walks the calendar a day at a
time, in case a claim and the code share a mistake.

### Checked as input is read
The program checks that hours and months are in range, that no date is before 1900, that no license
is issued after it expires, that no label is blank, and that a posting's parts, trades and
`within_months` fit its minimums. These rules are on the types, so they bind library callers too.

## Working on it
`stet prove` checks the proofs, and `stet test --scripts` runs the tests. A subject's tests are in the
file of its name, such as [src/degrees.tests](src/degrees.tests), and the longer lemmas are in
[src/lemmas](src/lemmas). [NOTES.md](NOTES.md) has the rules that must always hold, and the smaller
ones that this page leaves out.
