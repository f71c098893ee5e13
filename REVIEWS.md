# Reviews

## 2027-01-07, at 7269eeb
One small bug was found.

### What was tried
- 20,000 random applications with employers, limits, trades and missing facts, against a separate
  day-by-day checker. Every verdict, credit, month left out and repeat agreed, and the text agreed
  with the JSON. Shuffling the lists and repeating each job with an employer changed no verdict.
- 12,880 random sets of answers to the questions. Each settled the verdict.
- Files that are cut short, doubled, or in another encoding, repeated and null fields, odd numbers
  and dates, the calendar's ends, line breaks in a name, a pipe, a folder and a full disk.
- Labels with accents, ligatures, odd spaces, other alphabets, and other apostrophes and hyphens.
- The demo, a caller that writes and reads back the library's JSON, and a caller in another project.
- 5,000 overlapping jobs take 0.5 s, or 2.5 s with five parts. 20,000 take 8 s.

### Bugs
**1. Turkish labels that differ only in case don't match, so a job entered twice counts twice.**

```json
{"title": "Registrar", "as_of": "2026-12-31", "experience": {"months": 24}}
```
```json
{"name": "Pia", "jobs": [
  {"title": "Clerk", "employer": "İstanbul Üniversitesi", "start": "2024-01", "end": "present", "hours_per_week": 20},
  {"title": "Clerk", "employer": "İSTANBUL ÜNİVERSİTESİ", "start": "2024-01", "end": "present", "hours_per_week": 20}]}
```

- The right answer is "unmet, 18 of 24 months", with "Job 2, Clerk, repeats job 1". The second
  employer is the first in capitals, and README.md says that labels match if they differ only in case.
- The program says "met, 36 of 24 months", with no repeat line. "Yapı Kredi" and "YAPI KREDİ" do the
  same, though "Straße" and "STRASSE" match, as do "ΟΔΟΣ" and "οδος".
- It can also turn someone down. A year's full-time work with the duty "HEMŞİRELİK" gets "unmet, 0 of
  12 months" from a posting that asks for "Hemşirelik".

### For the owner to decide
Each of these was seen, and could hurt a user. None is counted as a bug, since it could be what's wanted.

Not yet put to the owner:
- **Exactly five years can fall short of 60 months.** Full time from 2019-02-15 through 2024-02-14 is
  "unmet, 59.98 of 60 months". From 2025-02-16 through 2025-08-15 is 5.94 of 6. That follows from
  NOTES.md's "a day is worth an equal share of its own month".
- **Another project can't use the library.** `stet add` refuses the project's folder, and refuses
  src/ because nothing in it "could be imported". An import by path is refused too. Only a caller
  inside this project works, as the demo does.
- **Rule 8 promises more than README.md's list of apostrophes and hyphens.** A license typed as
  "Driverʼs license" (U+02BC) is "unmet" against "Driver's license". Employers don't match across
  ´, ＇, − or － either.
- **A mistyped `as_of` is accepted, and the report doesn't print it.** With "2206-12-31", a job held
  since 2026-01 is "met, 2172 of 60 months". With "1026-12-31", no work counts.

Open in NOTES.md:
- **Two entries of one job that disagree about hours get the larger, with no question.** 20 and then
  40 hours for the same two years is "met, 24 of 24". The first entry alone would give 12.
- **A repeat can go unreported.** An entry from "2020" to "2020" gets no line beside one of the same
  job that covers all of 2020. The credit is right.

Already decided, in NOTES.md, README.md or the ticket:
- **A job still counts twice, with no warning,** if just one entry names the employer, or they say
  "Acme, Inc." and "Acme Inc", or "Clerk" and "Clerk I". Each gives Pia "met, 36 of 24". The other way
  round, two real half-time posts with one employer and title earn only half time.
- **Entries of one job don't share duties.** With "accounting" on one and "supervising" on the other,
  the supervising part of an accounting posting gets 0 months, and no question.
- **A label that nearly matches earns nothing.** Twelve years as "supervisor" is "unmet" for
  "supervising", with no question.
- **One degree can pass for two, and two for one.** A master's entered as "law" and "laws", with two
  dates, meets the education and replaces experience. Two real ones awarded on one day don't.
- **A month counts whole.** "2025-01" to "2025-12" meets 12 months, though the days might give 10.06.
- **Licenses get the benefit of the doubt.** One issued in 1980 with no expiry is valid, and work
  during a 14-year lapse counts toward `after_license`.

## 2027-01-07, second review, at 28d5ebb
No new bug was found. The code hasn't changed since the review above, so its bug 1 is still open.

### What was tried
- Builds from before the last two tickets, on 5,000 random applications each that use none of the
  newer fields. The text and the JSON were identical, as both tickets require.
- 32,000 applications with gaps in their degrees, against every way of filling them from three
  subjects and five dates. No "met" or "unmet" was wrong, and the questions always settled the
  verdict, though some were needless. 52 needed clarification where every answer agrees, each of a
  kind that NOTES.md has decided.
- Every Unicode 14 character in a label, against its other cases and its decomposed form. Of 16,653
  pairs only "ı" and "I" don't match, which is bug 1.
- Values of the wrong type, huge exponents, deep nesting, and terminal escapes and direction marks in
  names. Odd arguments and file names, links, a slow pipe, the program's own output as input, and a
  closed stdout or stderr.
- A library caller that edits a posting and a history between calls.
- Large postings. 30 trades of each kind take 0.02 s, 100 take 1 s, and 200 take 15 s. 1,000 degrees,
  5,000 licenses, or 2,000 duties with 20 parts, each take under 3 s.

### For the owner to decide
Each of these was seen, and isn't in the list above. None is counted as a bug, since it could be
what's wanted. `as_of` is 2026-12-31 throughout.

- **An undated second entry overrides a degree that isn't awarded yet.** A bachelor's in law awarded
  2027-05-15 is "unmet" for a bachelor's. List it again with no date, as a résumé might, and it's
  "met" with no question or warning, though README.md counts the two entries as one degree. A license
  that expired in 2020, listed again with no expiry, is "met" too. Rule 4 doesn't rule out asking.
- **Giving exact days can cost an applicant the weekends.** Full time from 2025-01-01 through Friday
  2025-06-27, and then from Monday 2025-06-30 on, is "unmet, 23.93 of 24 months". A temp's 65 straight
  weeks, each entered as Monday to Friday at 40 hours, are "unmet, 10.71 of 12".
- **A mistyped year still decides a verdict, with no question.** For 24 months, a start of "1926-01"
  for "2026-01" is "met, 1212 of 24". A job from "2201-03" to "present" is "unmet, 0 of 24", though
  with an end of "2026-12" it's asked about. A license's `expires` has no 1900 limit, so "0027-06-30"
  is accepted, and is "unmet".
- **A promotion's month counts twice for a part-timer.** At one employer and 20 hours, Clerk from
  "2025-02" to "2026-01" and Senior Clerk from "2026-01" on is "met, 12 of 12". That's 23 months at
  half time, or 11.5.
- **Zero hours is taken as a fact.** If a form writes `"hours_per_week": 0` for a blank, three years'
  work is "unmet, 0 of 24", with no question.
- **A result doesn't name its file.** Two applicants with one name can be told apart only by order,
  and a refused file prints no line, even with `--json`, so the later lines move up.
- **Not every label prints as typed,** though README.md says so. A tab, a line break or a direction
  mark, such as U+200F in pasted Hebrew, prints as "�" in the text report.
