// The limits that the calendar puts on every figure in an assessment.
import time
import ./applicants { Applicant }
import ./calendar { day_before, day_span, month_count, month_of, ticks_in, ticks_per_month }
import ./credit { FullTimeHours }
import ./days
import ./experience { Progress }
import ./jobs { Job, Scope }
import ./postings { Posting }
import ./qualifications { assess }

// A calendar month never earns more than one month, however many jobs overlap.
pub proof fn credit_fits_the_calendar(posting: Posting, applicant: Applicant) {
  spec found = assess(posting, applicant)
  spec full_time = posting.full_time_hours
  claim fits(found.experience, applicant.jobs, posting.scope(applicant), full_time)
  claim every at, part in posting.experience.including {
    fits(found.including[at], applicant.jobs, posting.scope_of(part, applicant), full_time)
  } by {
    progress_fits(found.including[at], applicant.jobs, posting.scope_of(part, applicant), full_time)
  }

  // The total fits for the same reason that each part does.
  progress_fits(found.experience, applicant.jobs, posting.scope(applicant), full_time)
}

// Unbroken full-time work, in one job or several, from `first` through the day before the same date
// in a later month, earns exactly the months between them.
pub proof fn whole_months_are_exact(
  posting: Posting,
  applicant: Applicant,
  first: time.Date,
  end: time.Date,
) {
  require first < end, first.day == end.day
  require day_before(end) is some(last) and last <= posting.as_of

  spec found = assess(posting, applicant)
  spec history = applicant.jobs
  spec full_time = posting.full_time_hours
  spec exact = 100 * (month_of(end) - month_of(first))
  claim if is_unbroken(first, end, history, posting.scope(applicant), full_time) {
    found.experience.credited.units == exact
  } by {
    unbroken_months(first, end, history, posting.scope(applicant), full_time)
  }

  claim every at, part in posting.experience.including {
    if is_unbroken(first, end, history, posting.scope_of(part, applicant), full_time) {
      found.including[at].credited.units == exact
    }
  } by {
    // A part is exact for the same reason that the total is.
    unbroken_months(first, end, history, posting.scope_of(part, applicant), full_time)
  }
}

// Whether the work that certainly counts is full time from `first` until `end`, and there's no
// other.
spec fn is_unbroken(
  first: time.Date,
  end: time.Date,
  history: [Job],
  scope: Scope,
  full_time: FullTimeHours,
) -> Bool {
  every day: time.Date {
    if day <= scope.as_of {
      days.rate_on(day, history, scope, full_time, :strict)
        == if first <= day < end { full_time.units } else { 0 }
    }
  }
}

// Whether the total is at most the calendar months worked, and each job's credit is at most its own
// calendar months at its own share of full time.
spec fn fits(progress: Progress, history: [Job], scope: Scope, full_time: FullTimeHours) -> Bool {
  progress.credited.units <= 100 * months_worked(history, scope, month_count)
    and every shown in progress.jobs {
      history.get(shown.job) is some(job) and shown.months.units <= most_for(job, scope, full_time)
    }
}

spec fn most_for(job: Job, scope: Scope, full_time: FullTimeHours) -> Int {
  100 * months_worked([job], scope, month_count) * counted_hours(job, full_time) / full_time.units
}

spec fn counted_hours(job: Job, full_time: FullTimeHours) -> Int {
  if job.hours_per_week is some(hours) { min(hours.units, full_time.units) } else { 0 }
}

// How many of the months before this one were worked.
spec fn months_worked(history: [Job], scope: Scope, before: Int) -> Int {
  range_list(0, before).count(month => is_worked(month, history, scope))
}

// A month is worked if, on one of its days through `as_of`, a job with the right duties was
// certainly held and had some hours.
spec fn is_worked(month: Int, history: [Job], scope: Scope) -> Bool {
  any day: time.Date {
    month_of(day) == month
      and day <= scope.as_of
      and any job in history { days.hours_on(day, job, scope, :strict) > 0 }
  }
}

proof fn progress_fits(progress: Progress, history: [Job], scope: Scope, full_time: FullTimeHours) {
  require progress.credited.units == experience.earned(history, scope, full_time, :strict)
  require experience.has_right_shares(progress.jobs, history, scope, full_time)
  claim fits(progress, history, scope, full_time)

  earned_fits(history, scope, full_time, full_time.units)
  prove every at, job in history {
    experience.share_of(history, at, scope, full_time) <= most_for(job, scope, full_time)
  } by {
    credit.share_is_its_own(experience.stints_of(history, scope, :strict), at, full_time)
    earned_fits([job], scope, full_time, counted_hours(job, full_time))
  }
}

// `peak` is the most that any day counts for, in hundredths of an hour a week.
proof fn earned_fits(history: [Job], scope: Scope, full_time: FullTimeHours, peak: Int) {
  require peak >= 0
  require every day: time.Date {
    days.rate_on(day, history, scope, full_time, :strict) <= peak
  }

  claim experience.earned(history, scope, full_time, :strict)
    <= 100 * months_worked(history, scope, month_count) * peak / full_time.units

  days.earns_day_by_day(history, scope, full_time, :strict)
  work_fits(scope.as_of, history, scope, full_time, peak)
  spec so_far = months_worked(history, scope, month_of(scope.as_of) + 1)
  spec months = months_worked(history, scope, month_count)
  prove ticks_worked(scope.as_of, history, scope) <= so_far * ticks_per_month
  prove so_far <= months
}

// The length of the months that were worked, up to the end of this day.
spec fn ticks_worked(day: time.Date, history: [Job], scope: Scope) -> Int {
  this_month = if is_worked(month_of(day), history, scope) {
    day.day - 1 + ticks_in(day)
  } else {
    0
  }

  months_worked(history, scope, month_of(day)) * ticks_per_month + this_month
}

proof fn work_fits(
  day: time.Date,
  history: [Job],
  scope: Scope,
  full_time: FullTimeHours,
  peak: Int,
) {
  require day <= scope.as_of, peak >= 0
  require every each: time.Date {
    days.rate_on(each, history, scope, full_time, :strict) <= peak
  }

  decreases (day.year, day.month, day.day)
  claim days.work_through(day, history, scope, full_time, :strict)
    <= peak * ticks_worked(day, history, scope)

  spec today = if is_worked(month_of(day), history, scope) { ticks_in(day) } else { 0 }
  prove days.rate_on(day, history, scope, full_time, :strict) * ticks_in(day) <= peak * today
  calendar.days_leave_no_gap(day)
  if day_before(day) is some(before) {
    work_fits(before, history, scope, full_time, peak)
    prove ticks_worked(day, history, scope) == ticks_worked(before, history, scope) + today
  }
}

proof fn unbroken_months(
  first: time.Date,
  end: time.Date,
  history: [Job],
  scope: Scope,
  full_time: FullTimeHours,
) {
  require first < end, first.day == end.day, is_unbroken(first, end, history, scope, full_time)
  require day_before(end) is some(last) and last <= scope.as_of
  claim experience.earned(history, scope, full_time, :strict)
    == 100 * (month_of(end) - month_of(first))

  days.earns_day_by_day(history, scope, full_time, :strict)
  unbroken_work(scope.as_of, first, end, history, scope, full_time)
  calendar.days_leave_no_gap(end)
  if day_before(end) is some(last) { calendar.days_keep_their_order(last, scope.as_of) }

  // A date is equally far into every month that has it.
  prove day_span(end).from - day_span(first).from
    == (month_of(end) - month_of(first)) * ticks_per_month
}

proof fn unbroken_work(
  day: time.Date,
  first: time.Date,
  end: time.Date,
  history: [Job],
  scope: Scope,
  full_time: FullTimeHours,
) {
  require day <= scope.as_of, first < end, is_unbroken(first, end, history, scope, full_time)
  decreases (day.year, day.month, day.day)

  spec ticks = max(min(day_span(day).to, day_span(end).from) - day_span(first).from, 0)
  claim days.work_through(day, history, scope, full_time, :strict) == full_time.units * ticks

  calendar.days_leave_no_gap(day)
  calendar.days_keep_their_order(day, first)
  calendar.days_keep_their_order(day, end)
  calendar.days_keep_their_order(first, end)
  if day_before(day) is some(before) {
    unbroken_work(before, first, end, history, scope, full_time)
  }
}
