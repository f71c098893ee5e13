// The limits that a posting puts on when work was done, and the days on which they open.
import time
import ./applicants { Applicant }
import ./calendar { StatedDate, start_of_calendar }
import ./degrees { Degree, DegreeRule }
import ./jobs { Reading }
import ./licenses { License }
import ./names { Name }
import ./open_days { allows, has_come }

pub type RecentMonths = Int where 1 <= it <= 1200

pub type Limit = within_months(RecentMonths) | after_degree(DegreeRule) | after_license(Name)

// The first day whose work counts, for certain and at best. Each is none if no day's work does.
pub data Opening { certain: time.Date?, at_best: time.Date? } where not is_earlier(certain, at_best)

// A day that's none never comes, so it's later than any other.
pub fn is_earlier(a: time.Date?, b: time.Date?) -> Bool {
  first = a else return false
  second = b else return true
  first < second
}

// Where work starts to count under all of these limits. It's none if there are no limits.
pub fn opening(all: [Limit], applicant: Applicant, as_of: StatedDate) -> Opening? {
  claim (result is none) == all.is_empty()
  claim if result is some(found) {
    is_first_day(found.certain, all, applicant, as_of, :strict)
      and is_first_day(found.at_best, all, applicant, as_of, :generous)
  }

  claim never panics

  if all.is_empty() { return none }

  certain = latest(all, applicant, as_of, :strict)
  at_best = latest(all, applicant, as_of, :generous)
  Opening { certain, at_best }
}

// Whether the days that every limit allows are just those from `first` on.
spec fn is_first_day(
  first: time.Date?,
  all: [Limit],
  applicant: Applicant,
  as_of: time.Date,
  reading: Reading,
) -> Bool {
  every day: time.Date {
    has_come(first, day) == every limit in all { allows(limit, day, applicant, as_of, reading) }
  }
}

fn latest(all: [Limit], applicant: Applicant, as_of: StatedDate, reading: Reading) -> time.Date? {
  claim is_first_day(result, all, applicant, as_of, reading)

  var found: time.Date? = start_of_calendar
  for limit in all {
    day = limit.opens(applicant, as_of, reading)
    if is_earlier(found, day) { found = day }
  }

  found
}

// The first day whose work this limit lets count, if there is one.
pub fn Limit.opens(self, applicant: Applicant, as_of: StatedDate, reading: Reading) -> time.Date? {
  claim every day: time.Date {
    has_come(result, day) == allows(self, day, applicant, as_of, reading)
  }

  match self {
    :within_months(months) => start_of_last(months, as_of)
    :after_degree(rule) =>
      applicant.degrees.filter_map(degree => degree_opens(degree, rule, as_of, reading)).min()
    :after_license(name) =>
      applicant.licenses.filter_map(license => license_opens(license, name, as_of, reading)).min()
  }
}

fn degree_opens(
  degree: Degree,
  rule: DegreeRule,
  as_of: time.Date,
  reading: Reading,
) -> time.Date? {
  if degree.fits(rule, as_of, reading) { granted_on(degree.awarded, reading) } else { none }
}

// A license that has expired still opens a limit, and no lapse is deducted.
fn license_opens(license: License, name: Name, as_of: time.Date, reading: Reading) -> time.Date? {
  if license.was_held_as(name, as_of) { granted_on(license.issued, reading) } else { none }
}

// An undated entry opens nothing for certain, and at best it precedes all work.
fn granted_on(date: time.Date?, reading: Reading) -> time.Date? {
  if date is none and reading == :generous { start_of_calendar } else { date }
}

// Goes back from the day after `as_of`, and then to the first of that month. It counts in months,
// since the calendar's last day has no day after it. The result may be before 1900.
fn start_of_last(months: RecentMonths, as_of: StatedDate) -> time.Date {
  ends_its_month = as_of.day == time.days_in_month(as_of.year, as_of.month)
  back = if ends_its_month { months - 1 } else { months }
  month = as_of.year * 12 + as_of.month - 1 - back
  time.Date { year: month / 12, month: month % 12 + 1, day: 1 }
}

// A limit that isn't certain to be open on some day whose work could count.
pub type LimitDoubt { limit: Limit, certain: time.Date?, as_of: time.Date }

// The doubts among one minimum's limits. It's no use for a limit to open earlier if another one
// certainly rules out all the days that this would add.
pub fn doubts(all: [Limit], applicant: Applicant, as_of: StatedDate) -> List<LimitDoubt> {
  at_best = latest(all, applicant, as_of, :generous)
  all
    .map(limit => LimitDoubt { limit, certain: limit.opens(applicant, as_of, :strict), as_of })
    .filter(doubt => is_earlier(at_best, doubt.certain))
}

// Whether this degree could open the limit earlier than is certain.
pub fn LimitDoubt.could_open_earlier(self, degree: Degree) -> Bool {
  @limit is :after_degree(rule)
    and is_earlier(degree_opens(degree, rule, @as_of, :generous), @certain)
}

// Whether it could, but only if it's in the right subject.
pub fn LimitDoubt.could_reject_subject(self, degree: Degree) -> Bool {
  @could_open_earlier(degree)
    and @limit is :after_degree(rule)
    and not degree.fits(rule, @as_of, :strict)
}

// Whether this license is one of those whose issue dates open the limit.
pub fn LimitDoubt.counts_from(self, license: License) -> Bool {
  @limit is :after_license(name) and license.was_held_as(name, @as_of)
}
