// A job posting's stated minimums.
import json { Json }
import time
import ./applicants { Applicant }
import ./calendar { StatedDate, month_count }
import ./credit { FullTimeHours }
import ./degrees { DegreeRule }
import ./jobs { Reading, Scope }
import ./limits { Limit, RecentMonths }
import ./names { Name }
import ./open_days { binds_part, binds_total, counts_in_part, counts_in_total, has_come }

// No history can hold more months than the calendar does.
pub type WholeMonths = Int where 0 <= it <= month_count

// `as_of` is the day by which the minimums have to be met, usually the closing date.
pub data Posting {
  title: Text,
  as_of: StatedDate,
  full_time_hours: FullTimeHours = 40,
  education: DegreeRule? = none,
  experience: Experience = Experience { months: 0 },
  licenses: List<Name> = [],  // All of them are required.
  degree_for_experience: List<DegreeTrade> = [],
  experience_for_education: List<ExperienceTrade> = [],
}
  where degree_for_experience.all(trade => trade.months <= experience.months),
    "a degree replaces more experience than the posting asks for",
    education is not none or experience_for_education.is_empty(),
    "experience replaces education, but the posting asks for none"

pub Posting is Json

// The claims about months call these two, so each says for itself what it takes from the posting.
pub fn Posting.scope(self, applicant: Applicant) -> Scope {
  claim result.as_of == @as_of and result.field == @experience.duties and result.duties.is_empty()
  claim (result.opening is not none) == any limit: Limit { binds_total(limit, self) }
  claim every day: time.Date, reading: Reading {
    has_come(result.opens(reading), day) == counts_in_total(day, self, applicant, reading)
  }

  Scope {
    as_of: @as_of,
    field: @experience.duties,
    opening: limits.opening(@experience.limits(), applicant, @as_of),
  }
}

pub fn Posting.scope_of(self, part: Part, applicant: Applicant) -> Scope {
  claim result.as_of == @as_of
    and result.field == @experience.duties
    and result.duties == part.duties
  claim (result.opening is not none) == any limit: Limit { binds_part(limit, part, self) }
  claim every day: time.Date, reading: Reading {
    has_come(result.opens(reading), day) == counts_in_part(day, part, self, applicant, reading)
  }

  Scope {
    as_of: @as_of,
    field: @experience.duties,
    duties: part.duties,
    opening: limits.opening(@limits_on(part), applicant, @as_of),
  }
}

// A part obeys the total's limits as well as its own.
pub fn Posting.limits_on(self, part: Part) -> List<Limit> { @experience.limits() + part.limits() }

// Full-time months in jobs that had any of `duties`, or in any job if it's empty.
pub data Experience {
  months: WholeMonths,
  duties: List<Name> = [],
  including: List<Part> = [],
  within_months: RecentMonths? = none,
  after_degree: DegreeRule? = none,
  after_license: Name? = none,
}
  where including.all(part => part.months <= months), "a part is longer than the whole",
    has_room(within_months, months), "within_months can't be less than months"

// Some of those months, which also have to be in jobs that had any of `duties`.
pub data Part {
  months: WholeMonths,
  duties: List<Name>,
  within_months: RecentMonths? = none,
  after_degree: DegreeRule? = none,
  after_license: Name? = none,
} where has_room(within_months, months), "within_months can't be less than months"

fn has_room(within_months: RecentMonths?, months: WholeMonths) -> Bool {
  not (within_months is some(recent) and recent < months)
}

// The most that a degree can replace, since the longest part still has to be worked.
pub fn Experience.replaceable_months(self) -> WholeMonths {
  @months - (@including.map(part => part.months).max() else 0)
}

// A minimum's own limits, in the order that a report gives them.
pub fn Experience.limits(self) -> List<Limit> {
  listed(@within_months, @after_degree, @after_license)
}

pub fn Part.limits(self) -> List<Limit> { listed(@within_months, @after_degree, @after_license) }

fn listed(
  within_months: RecentMonths?,
  after_degree: DegreeRule?,
  after_license: Name?,
) -> List<Limit> {
  claim every limit: Limit {
    result.has(limit) == match limit {
      :within_months(months) => within_months == months
      :after_degree(rule) => after_degree == rule
      :after_license(name) => after_license == name
    }
  }

  var found = List<Limit>()
  if within_months is some(months) { found.push(:within_months(months)) }
  if after_degree is some(rule) { found.push(:after_degree(rule)) }
  if after_license is some(name) { found.push(:after_license(name)) }
  found
}

// A degree that's accepted in place of some of the experience, though not of its parts.
pub data DegreeTrade { degree: DegreeRule, months: WholeMonths }

// Further months in the field that are accepted in place of the education, along with `degree`.
pub data ExperienceTrade { months: WholeMonths, degree: DegreeRule? = none }
