// Converts stretches of work into full-time months.
//
// At each moment the hours of all the jobs are added, and capped at full time. Capping each moment,
// and not each month's total, keeps two jobs in the same fortnight from passing for a whole month.
import ./calendar { Span, Tick, month_count, ticks_per_month }

type Hundredths = Decimal(2)

// A week has 168 hours.
pub type WeeklyHours = Hundredths where 0 <= it <= 168
pub type FullTimeHours = Hundredths where 0 < it <= 168

// Full-time months, rounded down. Minimums are whole months, so rounding never changes a verdict.
pub type Months = Hundredths

// A stretch of work at a steady number of hours a week.
pub data Stint { span: Span, hours: WeeklyHours }

// `shares` has an item for each stint. Each is rounded by itself, so they may not reach `total`.
pub data Credit { total: Months, shares: List<Months> }

const end_of_time = month_count * ticks_per_month

// The hundredths of an hour a week that a stint has at one moment.
pub spec fn hours_at(stint: Stint, tick: Int) -> Int {
  if stint.span.from <= tick < stint.span.to { stint.hours.units } else { 0 }
}

spec fn rate_at(stints: [Stint], full_time: FullTimeHours, tick: Int) -> Int {
  min(full_time.units, stints.sum(stint => hours_at(stint, tick)))
}

// The work done before `end`, added up one tick at a time.
spec fn work_before(stints: [Stint], full_time: FullTimeHours, end: Int) -> Int {
  decreases end
  claim 0 <= result <= max(end, 0) * full_time.units

  if end <= 0 { return 0 }
  work_before(stints, full_time, end - 1) + rate_at(stints, full_time, end - 1)
}

// What the stints should earn, in hundredths of a month.
pub spec fn earned(stints: [Stint], full_time: FullTimeHours) -> Int {
  work_before(stints, full_time, end_of_time) * 100 / (full_time.units * ticks_per_month)
}

// Where stints overlap by more than full time, those that come first in the list get the credit.
pub fn credit(stints: [Stint], full_time: FullTimeHours) -> Credit {
  claim result.total.units == earned(stints, full_time)
  claim result.shares.size == stints.size

  var work = List.filled(stints.size, 0), now: Tick = 0
  while now < end_of_time {
    invariant work.sum() == work_before(stints, full_time, now)

    next = next_change(stints, now)
    share_out(edit work, stints, full_time, now, next - now)
    proof steady_work(stints, full_time, now, next)
    now = next
  }

  Credit { total: in_months(work.sum(), full_time), shares: work.map(w => in_months(w, full_time)) }
}

// Returns the first moment after `now` at which a stint starts or ends.
fn next_change(stints: [Stint], now: Tick) -> Tick {
  require now < end_of_time
  claim result > now
  claim every stint in stints { is_steady(stint, now, result) }

  var next: Tick = end_of_time
  for stint in stints {
    if now < stint.span.from < next { next = stint.span.from }
    if now < stint.span.to < next { next = stint.span.to }
  }

  next
}

// Adds `ticks` of work at the hours of `now`, until a full-time week has been handed out.
fn share_out(edit work: [Int], stints: [Stint], full_time: FullTimeHours, now: Tick, ticks: Tick) {
  require work.size == stints.size
  claim work.sum() == (old work).sum() + ticks * rate_at(stints, full_time, now)

  var given = 0
  for at, stint in stints {
    invariant given == rate_at(stints[..at], full_time, now)
    invariant work.sum() == (old work).sum() + ticks * given

    if stint.span.from <= now < stint.span.to {
      share = min(stint.hours.units, full_time.units - given)
      work[at] += ticks * share
      given += share
    }
  }
}

fn in_months(work: Int, full_time: FullTimeHours) -> Months {
  Months.units(work * 100 / (full_time.units * ticks_per_month))
}

spec fn is_steady(stint: Stint, from: Int, to: Int) -> Bool {
  not (from < stint.span.from < to) and not (from < stint.span.to < to)
}

proof fn steady_work(stints: [Stint], full_time: FullTimeHours, from: Int, to: Int) {
  require 0 <= from <= to
  require every stint in stints { is_steady(stint, from, to) }
  decreases to
  claim work_before(stints, full_time, to)
    == work_before(stints, full_time, from) + (to - from) * rate_at(stints, full_time, from)

  if from < to {
    steady_work(stints, full_time, from, to - 1)
    sum_same(stints, stint => hours_at(stint, from), stint => hours_at(stint, to - 1))
  }
}
