# Notes

## Open questions about the spec
- **What if a later entry of the same job has more hours, or a duty that the first lacks?** Decided:
  toward each minimum, a shared day counts at the most hours of any entry that counts toward it. The
  first is credited with its own hours, and a later one with just what it has beyond those. Taking
  the first entry alone would break rule 4: a 10-hour entry put ahead of a 40-hour one would turn
  "met" into "unmet".
- **When do vague dates "certainly share a day"?** Decided: only if there's a day that each entry
  certainly covers. So one from "2020" to "2020", like one with no end, is never reported as a
  repeat, even of an entry that covers all of 2020. Its hours still aren't added to that entry's.
- **Does a day with no work on it "certainly not count"?** Decided: no. That's only a day before the
  earliest that a minimum could open, or after `as_of`. So for a minimum in doubt, an undated degree
  or license is asked about even if no job reaches back to the days that it could add.
- **Must a missing subject be one subject for the whole posting?** Decided: no. At best it fits each
  limit, and each route, taken separately. So if the education takes only law and a limit only
  nursing, one degree with no subject needs clarification, though either answer gives "unmet".
- **Is a contradictory answer another exception to rule 6?** Decided: it isn't taken as supplying
  the fact. An end that's before the job's start makes the job undated, as decided below, and that
  can turn an "unmet" into "needs clarification".
- **Must "met" name the two degrees?** Decided: yes. Someone may have an undated degree in the
  subject that a trade takes, and two more at its level with two dates. It can't be the same as
  both, so any date gives "met", but the date says which one meets the education. So it's asked for.
- **Could a missing start be before 1900?** Decided: yes, as far back as the year 0, though such an
  answer would be refused. So a job with no start and an hour or so a week can need clarification
  where no answer gives "met".
- **Is a job that's entered twice one job or two?** Decided: one, if both entries name the employer,
  and their employers and titles match. Otherwise 20 hours a week, entered twice, earns full time.
- **Should a label that matches nothing need clarification?** Decided: no. It doesn't count, and
  raises no question.
- **Are a license's expiry, a job's exact days or an omitted list asked for?** Decided: no. A license
  with no expiry is valid, a month counts whole, and leaving out `jobs`, `degrees` or `licenses`
  means having none.
- **What does a job with just a start, or just an end, earn?** Decided: nothing for certain, not even
  that one day. So someone who's a day short may be asked for a date that changes nothing.
- **Is a job that ends before it starts refused?** Decided: no. It's read as undated, even if both
  dates are after `as_of`, since either may be the mistake.
- **May a degree replace the supervising too?** Decided: no. It shortens the total, but never below
  the longest part ("two of them supervising"), and each part still has to be worked.
- **Does a higher degree imply the lower ones?** Decided: no. Someone who lists only a master's uses
  it for a bachelor's minimum, and has no degree left to trade. Ask applicants to list every degree.
- **May two degrees each replace experience?** Decided: no. A route uses at most one such trade.
- **May one route trade both ways?** Decided: yes. If extra months stand in for the education, no
  degree is spent on it, so a degree may still replace some experience. That holds even if it comes
  to fewer than the stated months.
- **May one month serve two parts, such as supervising and budgeting?** Decided: yes. Parts describe
  the months in the total, which still counts that month once.
- **What needs clarification?** Decided: an application whose missing or contradictory facts could
  make the answer go either way.

## Rules that must always hold
1. A calendar month never earns more than one month of experience, however many jobs overlap.
2. Part-time work earns its share of a full-time month, and part-time jobs held together add up.
   Entries at different employers, under different titles or with no employer are different jobs.
3. A degree used to meet the education minimum can't also replace experience, even when it's entered
   once for each major.
4. Adding a job, a degree or a license never makes a verdict "unmet". Only a degree that's awarded
   after `as_of` can lower one, from "met" to "needs clarification".
5. An applicant who satisfies any permitted route is told "met", and nobody else is.
6. A missing fact is never guessed: supplying it can't overturn a "met" or an "unmet". The only
   exceptions are a degree that proves to be awarded after `as_of`, a license that proves to have
   expired or to be issued after `as_of`, and the exact days of a date given as a month.
7. Work after the posting's `as_of` earns nothing.
8. The kind of apostrophe or hyphen in a label, of those that README.md lists, never changes a
   verdict.
9. Work before a minimum's opening earns nothing toward it, on any route. That's the latest opening
   of its limits, and a part has the total's limits as well as its own.
10. Adding a limit to a posting never improves a verdict.
11. A job counts once on a day that its entries share. So entering one that names its employer a
    second time, unchanged, changes neither the verdict nor any minimum's credit.
12. An entry with no employer repeats nothing. That isn't a missing fact, and it's never asked for.
13. Unbroken full-time work, from any day through the day before the same date N months later, earns
    exactly N months.
14. Nobody meets a route without working its months in place of education on top of the longest part.

## Other rules
- A job's first and last day both count. A bare year could be any day in it.
- A day earns at most a full-time day, so overtime can't make up for time not worked.
- Where the later month has no such date, rule 13 doesn't apply, and the days count as usual. Work
  from January 31 earns 28/31 of a month through February 27, and 32/31 through February's last day.
- All of a job's hours count toward each duty that it lists.
- Labels that Unicode holds to be the same text match. So I followed by a combining dot is İ, and
  U+1FEF and U+1FFD are the apostrophes U+0060 and U+00B4. A dot above any other letter still counts.
- A job with no end isn't taken to be current, and one with no duties listed (`[]`) had none.
- Where jobs overlap by more than full time, the one listed first gets the credit. Each minimum is
  credited separately, so a part may name a job that the total doesn't.
- Entries of the same job don't lend each other facts. Each counts by its own dates, hours and
  duties, and is asked about its own gaps.
- Months credited are rounded down to hundredths, and months missing up. A job whose share rounds to
  nothing isn't listed, though it counts in the total.
- Months that replace education have to be in the field, and come on top of the minimum.
- If a part is as long as the total, a degree's trade is still a route, and replaces 0 months.
- A degree with no subject or no date raises no doubt about a route's degrees if the only answer
  that would do makes it a repeat of another entry. A repeat can still open a limit.
- A license is valid from the day that it's issued through the day that it expires. One with no
  issue date is held, and that date is asked for only where it could open a limit.
- `within_months` is checked against the stated months. A route that adds more than fit is unmet.
- The closest route has the best verdict, then the fewest degrees missing, then the fewest months.
- The months missing are the largest shortfall of that route and the parts. They count only the work
  that's certain, though they may rely on a degree whose subject or date is in doubt.
- Questions are asked only with "needs clarification", and only about what could count toward a
  minimum that's in doubt. Limits aside, an award date is asked for if it could decide a route
  that's in doubt, unless the certain work is enough for that route with no degree traded. Another
  answer may still make it needless.
- An undated degree that's in doubt, beside one that isn't awarded yet, is also asked for its date if
  it could fill a need that's in doubt, on any route that's in doubt. A need isn't in doubt if some
  degree certainly fills it, whichever degree goes to the route's other need.
- A file is refused if it has an unknown field, a blank label, or hours beyond 168 or two decimals.
