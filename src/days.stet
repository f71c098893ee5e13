// What work earns, in terms of the dates on the application, and proofs that the code agrees.
//
// These definitions don't call the code that turns a job into a stint. Keep it that way, or one
// mistake could change both.
import time
import ./calendar { When, day_before, day_span, days_keep_their_order, ticks_in, ticks_per_month }
import ./credit { FullTimeHours }
import ./experience
import ./jobs { Job, Reading, Scope }
import ./names { Name }
import ./open_days
import ./overlaps { Entry }

// Whether a job was held on a day. The strict reading means certainly, and the generous possibly.
pub spec fn is_held_on(day: time.Date, job: Job, reading: Reading) -> Bool {
  if has_dates_out_of_order(job) { return reading == :generous }

  has_started = match (job.start, reading) {
    (some(:year(year)), :strict) => When.year(year).last_day() <= day
    (some(start), _) => start.first_day() <= day
    (none, _) => reading == :generous
  }

  is_ongoing = match (job.end, reading) {
    (some(:ended(:year(year))), :strict) => day <= When.year(year).first_day()
    (some(:ended(end)), _) => day <= end.last_day()
    (some(:present), _) => true
    (none, _) => reading == :generous
  }

  has_started and is_ongoing
}

pub spec fn has_dates_out_of_order(job: Job) -> Bool {
  job.start is some(start) and job.end is some(:ended(end)) and end.last_day() < start.first_day()
}

spec fn has_any_of(wanted: [Name], job: Job, reading: Reading) -> Bool {
  wanted.is_empty() or match job.duties {
    some(duties) => any duty in duties { wanted.any(name => names.is_same(name, duty)) }
    none => reading == :generous
  }
}

// The hundredths of an hour a week that a job puts toward a minimum on one day.
pub spec fn hours_on(day: time.Date, job: Job, scope: Scope, reading: Reading) -> Int {
  is_relevant = has_any_of(scope.field, job, reading) and has_any_of(scope.duties, job, reading)
  is_open = open_days.has_come(scope.opens(reading), day)
  if not (is_relevant and is_open and is_held_on(day, job, reading)) { return 0 }
  if job.hours_per_week is some(hours) { return hours.units }
  if reading == :generous { 100 * 7 * 24 } else { 0 }
}

pub spec fn entries_on(day: time.Date, history: [Job], scope: Scope, reading: Reading) -> [Entry] {
  history.map(job => Entry { key: job.key(), hours: hours_on(day, job, scope, reading) })
}

// The hours of all the jobs on one day, each counted once, up to full time.
pub spec fn rate_on(
  day: time.Date,
  history: [Job],
  scope: Scope,
  full_time: FullTimeHours,
  reading: Reading,
) -> Int {
  min(full_time.units, overlaps.combined(entries_on(day, history, scope, reading)))
}

// The work done on this day and on all those before it.
pub spec fn work_through(
  day: time.Date,
  history: [Job],
  scope: Scope,
  full_time: FullTimeHours,
  reading: Reading,
) -> Int {
  decreases (day.year, day.month, day.day)

  today = rate_on(day, history, scope, full_time, reading) * ticks_in(day)
  before = day_before(day) else return today
  work_through(before, history, scope, full_time, reading) + today
}

// A history earns just what its days through `as_of` add up to, rounded down to hundredths.
pub proof fn earns_day_by_day(
  history: [Job],
  scope: Scope,
  full_time: FullTimeHours,
  reading: Reading,
) {
  spec work = work_through(scope.as_of, history, scope, full_time, reading)
  claim experience.earned(history, scope, full_time, reading)
    == work * 100 / (full_time.units * ticks_per_month)

  spec stints = experience.stints_of(history, scope, reading)
  days_add_up(scope.as_of, history, scope, full_time, reading)
  credit.idle_work(stints, full_time, day_span(scope.as_of).to, credit.end_of_time)
}

// On any day, an entry adds all of its hours to the rest of the history, up to full time, unless
// another entry of the same job has hours that day too.
pub proof fn another_job_adds_its_hours(
  day: time.Date,
  history: [Job],
  added: Size,
  scope: Scope,
  full_time: FullTimeHours,
  reading: Reading,
) {
  require added < history.size

  spec job = history[added]
  spec others = history.without(added)

  require job.key() is none or every other in others {
    other.key() != job.key() or hours_on(day, other, scope, reading) == 0
  }

  spec rest = rate_on(day, others, scope, full_time, reading)
  claim rate_on(day, history, scope, full_time, reading)
    == min(full_time.units, rest + hours_on(day, job, scope, reading))

  entry_adds_its_extra(day, history, added, scope, reading)
}

// If no entry names an employer, each day earns the sum of all their hours, up to full time.
pub proof fn entries_with_no_employer_add_up(
  day: time.Date,
  history: [Job],
  scope: Scope,
  full_time: FullTimeHours,
  reading: Reading,
) {
  require every job in history { job.employer is none }
  claim rate_on(day, history, scope, full_time, reading)
    == min(full_time.units, history.sum(job => hours_on(day, job, scope, reading)))
}

// On any day, an entry adds just the hours that it has beyond the other entries of its job.
pub proof fn entry_adds_its_extra(
  day: time.Date,
  history: [Job],
  added: Size,
  scope: Scope,
  reading: Reading,
) {
  require added < history.size

  spec entries = entries_on(day, history, scope, reading)
  spec others = entries_on(day, history.without(added), scope, reading)
  claim overlaps.combined(entries)
    == overlaps.combined(others) + overlaps.extra(entries[added], others)

  overlaps.adds_its_extra(entries, added)
  prove entries.without(added) == others
}

// Whether a job has no day through `as_of`, even on the generous reading.
pub spec fn is_after(as_of: time.Date, job: Job) -> Bool {
  job.start is some(start) and start.first_day() > as_of and not has_dates_out_of_order(job)
}

// Whether a job certainly doesn't end before `as_of`.
pub spec fn lasts_through(as_of: time.Date, job: Job) -> Bool {
  not has_dates_out_of_order(job) and match job.end {
    some(:ended(:year(year))) => as_of <= When.year(year).first_day()
    some(:ended(end)) => as_of <= end.last_day()
    some(:present) => true
    none => false
  }
}

pub spec fn have_same_hours(a: [Job], b: [Job], scope: Scope, reading: Reading) -> Bool {
  every day: time.Date {
    if day <= scope.as_of {
      overlaps.combined(entries_on(day, a, scope, reading))
        == overlaps.combined(entries_on(day, b, scope, reading))
    }
  }
}

pub proof fn same_hours_earn_the_same(
  a: [Job],
  b: [Job],
  scope: Scope,
  full_time: FullTimeHours,
  reading: Reading,
) {
  require have_same_hours(a, b, scope, reading)
  claim experience.earned(a, scope, full_time, reading)
    == experience.earned(b, scope, full_time, reading)

  earns_day_by_day(a, scope, full_time, reading)
  earns_day_by_day(b, scope, full_time, reading)  // So both are sums over the same days.
  same_work(scope.as_of, a, b, scope, full_time, reading)
}

proof fn same_work(
  day: time.Date,
  a: [Job],
  b: [Job],
  scope: Scope,
  full_time: FullTimeHours,
  reading: Reading,
) {
  require have_same_hours(a, b, scope, reading), day <= scope.as_of
  decreases (day.year, day.month, day.day)
  claim work_through(day, a, scope, full_time, reading)
    == work_through(day, b, scope, full_time, reading)

  if day_before(day) is some(before) { same_work(before, a, b, scope, full_time, reading) }
}

proof fn days_add_up(
  day: time.Date,
  history: [Job],
  scope: Scope,
  full_time: FullTimeHours,
  reading: Reading,
) {
  require day <= scope.as_of
  decreases (day.year, day.month, day.day)

  spec stints = experience.stints_of(history, scope, reading)
  claim credit.work_before(stints, full_time, day_span(day).to)
    == work_through(day, history, scope, full_time, reading)

  if day_before(day) is some(before) { days_add_up(before, history, scope, full_time, reading) }
  one_day_adds_up(day, history, scope, full_time, reading)
}

proof fn one_day_adds_up(
  day: time.Date,
  history: [Job],
  scope: Scope,
  full_time: FullTimeHours,
  reading: Reading,
) {
  require day <= scope.as_of

  spec stints = experience.stints_of(history, scope, reading)
  spec rate = rate_on(day, history, scope, full_time, reading)
  spec span = day_span(day)
  claim credit.work_before(stints, full_time, span.to)
    == credit.work_before(stints, full_time, span.from) + rate * ticks_in(day)

  prove every tick in span.from..span.to {
    every job in history {
      credit.hours_at(job.stint_of(scope, reading), tick) == hours_on(day, job, scope, reading)
    }
  } by {
    stint_follows_dates(job, scope, reading, day, tick)
  }

  prove credit.entries_at(stints, span.from) == entries_on(day, history, scope, reading)
  credit.steady_work(stints, full_time, span.from, span.to)
}

// All through each day up to `as_of`, a job's stint has that day's hours. Later it has none.
pub proof fn stint_follows_dates(
  job: Job,
  scope: Scope,
  reading: Reading,
  day: time.Date,
  tick: Int,
) {
  require day_span(day).from <= tick < day_span(day).to
  claim credit.hours_at(job.stint_of(scope, reading), tick)
    == if day <= scope.as_of { hours_on(day, job, scope, reading) } else { 0 }

  days_keep_their_order(day, scope.as_of)
  if scope.opens(reading) is some(first) { days_keep_their_order(day, first) }
  if job.start is some(start) {
    calendar.spans_its_days(start)
    days_keep_their_order(day, start.first_day())
    days_keep_their_order(day, start.last_day())
  }

  if job.end is some(:ended(end)) {
    calendar.spans_its_days(end)
    days_keep_their_order(day, end.first_day())
    days_keep_their_order(day, end.last_day())
  }
}
