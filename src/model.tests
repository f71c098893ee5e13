// A slow model that walks through the calendar a day at a time, to compare `assess` with.
//
// It's written from the rules, and doesn't call the code that it checks. Keep it that way, or one
// mistake could change both.
import time
import ./generators {
  Few, Firm, Limits, Person, Schooling, Study, Vacancy, Work, closing, grant_date, no_limits,
  work_begins,
}
import ./qualifications { assess }

// Whether the limits of a minimum of `months` let a day's work count.
fn model_allows(day: time.Date, own: Limits, months: Few, person: Person) -> Bool {
  day_after = closing.plus_days(1) else panic("it's in 2024")
  is_too_old = own.within(months) is some(recent)
    and day.year_month().months_until(day_after.year_month()) > recent
  has_degree =
    person.studies.any(study => model_has(study, own.after) and grant_date(study.awarded) <= day)
  has_license = person.permits.any(permit => not permit.is_another and permit.issue_date() <= day)
  not is_too_old and (has_degree or own.after is none) and (has_license or not own.is_after_license)
}

// Which job an entry is of, if it names its employer.
pub fn model_job(work: Work) -> (Firm, Bool)? { (try work.firm, work.is_untitled) }

// The hours of the entries that cover a day. Each job counts once, at its longest week.
fn model_hours(held: [Work]) -> Int {
  var hours = held.sum(work => if work.firm is none { work.week.hours.units } else { 0 })
  for job in Set.of(held.filter_map(model_job)) {
    weeks = held.filter(work => model_job(work) == job).map(work => work.week.hours.units)
    hours += weeks.max() else panic("the job came from an entry")
  }

  hours
}

// Hundredths of a full-time month, rounded down, toward a part or else the total.
pub fn model_months(vacancy: Vacancy, person: Person, part: Size?) -> Int {
  counted = person.work
    .filter(work => {
      (vacancy.field.is_empty() or work.topics.any(topic => vacancy.field.has(topic)))
        and not (part is some(at) and not work.topics.has(vacancy.parts[at].1))
    })
    .map(work => (work.dates(), work))

  full_time = if vacancy.is_short_week { 3750 } else { 4000 }
  var total = 0
  for day in work_begins.through(closing) {
    if not model_allows(day, vacancy.limits[0], vacancy.months, person) { continue }
    if part is some(at)
        and not model_allows(day, vacancy.limits[at + 1], vacancy.parts[at].0, person) {
      continue
    }

    held =
      counted.filter_map((((first, last), work)) => if first <= day <= last { work } else { none })
    hours = model_hours(held)
    lacking = if day == day.year_month().last_day() { 31 - day.day } else { 0 }
    total += min(hours, full_time) * (1 + lacking)
  }

  total * 100 / (full_time * 31)
}

// The hundredths of a month that limits leave out, if the minimum is under any.
fn model_left_out(vacancy: Vacancy, person: Person, part: Size?) -> Int? {
  has_own = part is some(at) and vacancy.limits[at + 1] != Limits {}
  if vacancy.limits[0] == Limits {} and not has_own { return none }
  model_months(Vacancy { ..vacancy, limits: no_limits }, person, part)
    - model_months(vacancy, person, part)
}

pub fn model_has(spent: Study?, wanted: Schooling?) -> Bool {
  schooling = wanted else return true
  study = spent else return false
  Int(study.level) >= Int(schooling.level)
    and (schooling.topic is none or schooling.topic == study.topic)
}

fn model_is_spent(study: Study, spent: Study?) -> Bool {
  spent is some(other)
    and other.level == study.level
    and (other.topic == study.topic or other.awarded == study.awarded)
}

// The fewest months that this person's degrees let them qualify with, if any.
pub fn model_months_needed(vacancy: Vacancy, person: Person) -> Int? {
  in_hand = person.studies.filter(study => study.awarded <= 0)
  var choices: List<Study?> = [none]
  for study in in_hand { choices.push(study) }

  longest_part = vacancy.parts.map(part => part.0).max() else 0
  var needed = List<Int>()
  for spent in choices {
    var extras =
      vacancy.work_trades.filter(trade => model_has(spent, trade.1)).map(trade => Int(trade.0))
    if model_has(spent, vacancy.education) { extras.push(0) }

    var savings: List<Int> = [0]
    for (schooling, months) in vacancy.degree_trades {
      if in_hand.any(study => not model_is_spent(study, spent) and model_has(study, schooling)) {
        savings.push(min(months, vacancy.months - longest_part))
      }
    }

    if extras.min() is some(extra) and savings.max() is some(saving) {
      needed.push(vacancy.months + extra - saving)
    }
  }

  needed.min()
}

test "a complete application is assessed as the model says" (drawn: Vacancy, person: Person) {
  vacancy = drawn.valid()
  found = assess(vacancy.posting(), person.applicant(true))

  total = model_months(vacancy, person, none)
  expect found.experience.credited.units == total
  expect found.experience.left_out?.units == model_left_out(vacancy, person, none)

  var missing = 0
  for at, (months, _) in vacancy.parts {
    in_part = model_months(vacancy, person, at)
    expect found.including[at].credited.units == in_part
    expect found.including[at].left_out?.units == model_left_out(vacancy, person, at)
    missing = max(missing, 100 * months - in_part)
  }

  var is_met = false
  if model_months_needed(vacancy, person) is some(needed) {
    missing = max(missing, 100 * needed - total)
    expect found.months_missing.units == missing
    is_licensed = person.permits.any(permit => {
      not permit.is_another and permit.issue_date() <= closing and permit.expires != -1
    })

    is_met = missing == 0 and (is_licensed or not vacancy.needs_license)
  }

  expect found.verdict == if is_met { :met } else { :unmet }
}
