# Notes

## Open questions about the spec
- **May a degree replace the supervising too?** Decided: no. It shortens the total, and each part of
  the total ("two of them supervising") still has to be worked.
- **Does a higher degree imply the lower ones?** Decided: no. Someone who lists only a master's uses
  it for a bachelor's minimum, and has no degree left to trade. Ask applicants to list every degree.
- **May two degrees each replace experience?** Decided: no. A route uses at most one such trade.
- **What needs clarification?** Decided: an application whose missing or contradictory facts could
  make the answer go either way.

## Rules that must always hold
1. A calendar month never earns more than one month of experience, however many jobs overlap.
2. Part-time work earns its share of a full-time month, and part-time jobs held together add up.
3. A degree used to meet the education minimum can't also replace experience.
4. Adding a job to a history never disqualifies an applicant.
5. An applicant who satisfies any permitted route is told "met", and nobody else is.
6. A missing fact is never guessed: supplying it can't overturn a "met" or an "unmet".
