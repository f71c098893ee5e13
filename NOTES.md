# Notes

## Open questions about the spec
- **Is a part-time job that's listed twice one job or two?** For now: two, since nothing names the
  employer. So 20 hours a week, entered twice, earns full time and can give a false "met". Identical
  entries could instead count once, or need clarification.
- **Should a label that matches nothing need clarification?** For now: no, it just doesn't count. So
  "supervisor" for "supervising", or "driver’s license" with a curly apostrophe, can give "unmet"
  with no question. The posting could list synonyms, or the form could offer fixed choices.
- **Are a degree's date, a license's expiry and a job's exact days missing facts?** For now: no. A
  degree with no date is in hand, a license with none is valid, and a month counts whole, so
  supplying them can overturn a "met". Leaving out `jobs`, `degrees` or `licenses` means having
  none. Treating these as missing would make most applications need clarification.
- **Should an impossible date be refused?** For now: no. A start of "1026-01", mistyped for 2026,
  earns a thousand years and gives "met". A limit on a job's length would catch it.
- **May a degree replace the supervising too?** Decided: no. It shortens the total, and each part of
  the total ("two of them supervising") still has to be worked.
- **Does a higher degree imply the lower ones?** Decided: no. Someone who lists only a master's uses
  it for a bachelor's minimum, and has no degree left to trade. Ask applicants to list every degree.
- **May two degrees each replace experience?** Decided: no. A route uses at most one such trade.
- **May one route trade both ways?** Decided: yes. If extra months stand in for the education, no
  degree is spent on it, so a degree may still replace some experience. Where the degree replaces
  more months than the education does, someone with one degree needs fewer than the stated months.
- **May one month serve two parts, such as supervising and budgeting?** Decided: yes. Parts describe
  the months in the total, which still counts that month once.
- **What needs clarification?** Decided: an application whose missing or contradictory facts could
  make the answer go either way.

## Rules that must always hold
1. A calendar month never earns more than one month of experience, however many jobs overlap.
2. Part-time work earns its share of a full-time month, and part-time jobs held together add up.
3. A degree used to meet the education minimum can't also replace experience, even when it's entered
   once for each major.
4. Adding a job to a history never disqualifies an applicant.
5. An applicant who satisfies any permitted route is told "met", and nobody else is.
6. A job's missing dates, hours or duties, or a degree's missing subject, are never guessed:
   supplying them can't overturn a "met" or an "unmet".
7. Work after the posting's `as_of` earns nothing.

## Other rules
- A job's first and last day both count. A date given as a month counts that whole month, and isn't
  a missing fact. A bare year could be any day in it.
- A day is worth an equal share of its own month, and earns at most a full-time day. So overtime
  can't make up for time not worked.
- All of a job's hours count toward each duty that it lists.
- A job with no end isn't taken to be current, and one with no duties listed (`[]`) had none.
- A job with a start and no end, or the reverse, is credited nothing, not even that one day. So
  someone who's a day short may be asked for a date that changes nothing.
- A job that ends before it starts isn't refused. It's read as undated, even if both dates are after
  `as_of`, since either may be the mistake.
- Where jobs overlap by more than full time, the one listed first gets the credit. Each minimum is
  credited separately, so a part may name a job that the total doesn't.
- Months credited are rounded down to hundredths, and months missing up. A job whose share rounds to
  nothing isn't listed, though it counts in the total.
- Months that replace education have to be in the field, and come on top of the minimum.
- A degree with no subject or no date raises no doubt if the only answer that would do makes it a
  repeat of another entry.
- A license is valid through the day that it expires, and when it was issued isn't asked.
- The closest route has the best verdict, then the fewest degrees missing, then the fewest months.
- The months missing are the largest shortfall of that route and the parts. They count only the work
  that's certain, though they may rely on a degree whose subject or date is in doubt.
- Questions are asked only with "needs clarification", and only about what could count toward a
  minimum that's in doubt. No award date is asked for a trade that the certain work makes needless.
- A file is refused if it has an unknown field, a blank label, or hours beyond 168 or two decimals.
