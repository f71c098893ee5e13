# Notes

## Rules that must always hold
1. A calendar month never earns more than one month of experience, however many jobs overlap.
2. Part-time work earns its share of a full-time month, and different jobs held together add up.
   Entries at different employers, under different titles or with no employer are different jobs. An
   employer isn't a missing fact, and it's never asked for.
3. A job counts once on a day that its entries share. So entering one that names its employer a
   second time, unchanged, changes neither the verdict nor any minimum's credit.
4. Unbroken full-time work, from any day through the day before the same date N months later, earns
   exactly N months.
5. Only work from a minimum's opening through `as_of` earns anything toward it, on any route. That's
   the latest opening of its limits, and a part has the total's limits as well as its own.
6. A degree used to meet the education minimum can't also replace experience, even when it's entered
   once for each major.
7. Nobody meets a route without working its months in place of education on top of the longest part.
8. An applicant who satisfies any permitted route is told "met", and nobody else is.
9. Adding a job, a degree or a license never makes a verdict "unmet". Only a degree that's awarded
   after `as_of` can lower one, from "met" to "needs clarification".
10. Adding a limit to a posting never improves a verdict.
11. A missing fact is never guessed: supplying it can't overturn a "met" or an "unmet". The only
    exceptions are a degree that proves to be awarded after `as_of`, a license that proves to have
    expired or to be issued after `as_of`, and the exact days of a date given as a month. An answer
    that puts a job's end before its start doesn't supply the fact.
12. The kind of apostrophe or hyphen in a label, of those that README.md lists, never changes a
    verdict.

## Other rules
These are the rules that neither SPEC.md nor README.md gives.

### Jobs and months
- A job's first and last day both count, and all of its hours count toward each duty that it lists.
  One that lists no duties (`[]`) had none.
- Where the later month has no such date, rule 4 doesn't apply, and the days count as usual. Work
  from January 31 earns 28/31 of a month through February 27, and 32/31 through February's last day.
- A job with no end isn't taken to be current. With just a start or just an end it earns nothing for
  certain, not even that one day, so someone who's a day short may be asked for a date in vain.
- A missing start, like a limit by date, can reach back before 1900, as far as the year 0, though
  such an answer would be refused. So a job with no start and an hour or so a week can need
  clarification where no answer gives "met".
- A job that ends before it starts isn't refused. It's read as undated even if both dates are after
  `as_of`, since either may be the mistake.
- Entries of the same job don't lend each other facts. Each counts by its own dates, hours and
  duties, and is asked about its own gaps. Their hours don't add up even where the dates are too
  vague for a repeat to be reported.
- Where jobs overlap by more than full time, the one listed first gets the credit. Each minimum is
  credited separately, so a part may name a job that the total doesn't.
- One month may serve several parts, and the total still counts it once.
- The months missing are rounded up to hundredths. They count only the work that's certain, though
  they may rely on a degree whose subject or date is in doubt.

### Degrees, trades and licenses
- A higher degree doesn't imply the lower ones. Someone who lists only a master's uses it for a
  bachelor's minimum, and has no degree left to trade.
- Months that replace education have to be in the field, and come on top of the minimum.
- One route may trade both ways, even if it then comes to fewer than the stated months. A degree is
  spent on the education only if that route asks for one.
- If a part is as long as the total, a degree's trade is still a route, and replaces 0 months.
- `within_months` is checked against the stated months. A route that adds more than fit is unmet.
- A degree with no subject or no date raises no doubt about a route's degrees if the only subject
  that would do makes it a repeat of another entry. A repeat can still open a limit.
- A license is valid from the day that it's issued through the day that it expires. One with no issue
  date is held, and one with no expiry doesn't expire.

### Questions
- Questions are asked only with "needs clarification", and only about what could count toward a
  minimum that's in doubt. Another answer may still make one needless.
- A license's expiry, the exact days of a date given as a month, and a list that's left out are never
  asked for. Leaving out `jobs`, `degrees` or `licenses` means having none.
- A license's issue date is asked for only where it could open a limit. An undated degree or license
  that could open one earlier is asked about even if no job reaches back to the days that it adds.
- To tell two entries at one level apart, an award date is asked for on a route that's in doubt,
  unless the certain work is enough for that route with no degree traded. "Met" has to name the two
  degrees, so it's asked for even if it only decides which of them meets the education.
- An undated degree beside one that isn't awarded yet is asked for its date on any route that's in
  doubt, unless another degree certainly fills the need, whichever one goes to the route's other
  need. It isn't asked for its subject just because the later degree shares its level.

### Labels and files
- A label that matches nothing doesn't count, and raises no question.
- Labels that Unicode holds to be the same text match. So I followed by a combining dot is İ, and
  U+1FEF and U+1FFD are the apostrophes U+0060 and U+00B4. A dot above any other letter still counts.
- A file is refused if it has an unknown field, a blank label, or hours beyond 168 or two decimals.
