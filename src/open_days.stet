// Which days' work a posting's limits allow. The claims about openings are written in these terms.
//
// These definitions judge one day at a time, and don't call the code that finds an opening. Keep it
// that way, or one mistake could change both.
import time
import ./applicants { Applicant }
import ./calendar { day_span, month_of, ticks_per_month }
import ./degrees { DegreeRule }
import ./jobs { Reading }
import ./limits { Limit }
import ./names { Name }
import ./postings { Part, Posting }

// Whether `day` is `first` or later. If `first` is none, it never comes.
pub spec fn has_come(first: time.Date?, day: time.Date) -> Bool {
  first is some(opening) and opening <= day
}

spec fn is_recent(day: time.Date, months: Int, as_of: time.Date) -> Bool {
  month_of_next_day = day_span(as_of).to / ticks_per_month
  month_of_next_day - month_of(day) <= months
}

spec fn was_granted_by(day: time.Date, granted: time.Date?, reading: Reading) -> Bool {
  if granted is some(first) { first <= day } else { reading == :generous }
}

spec fn has_degree_on(
  day: time.Date,
  rule: DegreeRule,
  applicant: Applicant,
  as_of: time.Date,
  reading: Reading,
) -> Bool {
  any degree in applicant.degrees {
    degree.fits(rule, as_of, reading) and was_granted_by(day, degree.awarded, reading)
  }
}

spec fn was_licensed_by(
  day: time.Date,
  name: Name,
  applicant: Applicant,
  as_of: time.Date,
  reading: Reading,
) -> Bool {
  any license in applicant.licenses {
    names.is_same(license.name, name)
      and was_granted_by(day, license.issued, reading)
      and was_granted_by(as_of, license.issued, reading)
  }
}

pub spec fn allows(
  limit: Limit,
  day: time.Date,
  applicant: Applicant,
  as_of: time.Date,
  reading: Reading,
) -> Bool {
  match limit {
    :within_months(months) => is_recent(day, months, as_of)
    :after_degree(rule) => has_degree_on(day, rule, applicant, as_of, reading)
    :after_license(name) => was_licensed_by(day, name, applicant, as_of, reading)
  }
}

pub spec fn binds_total(limit: Limit, posting: Posting) -> Bool {
  match limit {
    :within_months(months) => posting.experience.within_months == months
    :after_degree(rule) => posting.experience.after_degree == rule
    :after_license(name) => posting.experience.after_license == name
  }
}

pub spec fn binds_part(limit: Limit, part: Part, posting: Posting) -> Bool {
  binds_total(limit, posting) or match limit {
    :within_months(months) => part.within_months == months
    :after_degree(rule) => part.after_degree == rule
    :after_license(name) => part.after_license == name
  }
}

pub spec fn counts_in_total(
  day: time.Date,
  posting: Posting,
  applicant: Applicant,
  reading: Reading,
) -> Bool {
  every limit: Limit {
    if binds_total(limit, posting) { allows(limit, day, applicant, posting.as_of, reading) }
  }
}

pub spec fn counts_in_part(
  day: time.Date,
  part: Part,
  posting: Posting,
  applicant: Applicant,
  reading: Reading,
) -> Bool {
  every limit: Limit {
    if binds_part(limit, part, posting) { allows(limit, day, applicant, posting.as_of, reading) }
  }
}
