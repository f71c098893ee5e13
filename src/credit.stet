// Converts stretches of work into full-time months.
//
// At each moment the hours of all the jobs are added, and capped at full time. Capping each moment,
// and not each month's total, keeps two jobs in the same fortnight from passing for a whole month.
// A job that has several entries counts once, at the most hours that any of them has at that
// moment.
import ./calendar { Span, Tick, month_count, ticks_per_month }
import ./overlaps { Entry }

part lemmas/credit

pub type Hundredths = Decimal(2)

// A week has 168 hours.
pub type WeeklyHours = Hundredths where 0 <= it <= 168
pub type FullTimeHours = Hundredths where 0 < it <= 168

// Full-time months, rounded down. Minimums are whole months, so rounding never changes a verdict.
pub type Months = Hundredths

// What the entries of one job have in common: the keys of their employer and their title.
pub data JobKey { employer: Text, title: Text }

// A stretch of work at a steady number of hours a week. If `key` is none, it's a job of its own.
pub data Stint { span: Span, hours: WeeklyHours, key: JobKey? }

// `shares` has an item for each stint. Each is rounded by itself, so they may not reach `total`.
pub data Credit { total: Months, shares: List<Months> }

pub const end_of_time = month_count * ticks_per_month

// Where stints of one job overlap, or any do by more than full time, those that come first in the
// list get the credit.
pub fn credit(stints: [Stint], full_time: FullTimeHours) -> Credit {
  claim result.total.units == earned(stints, full_time)
  claim result.shares.size == stints.size
  claim every at, share in result.shares { share.units == share_of(stints, at, full_time) }
  claim every share in result.shares { share >= 0 }
  claim result.shares.sum(share => share.units) <= result.total.units

  firsts = first_stints(stints)
  var work = List.filled(stints.size, 0), now: Tick = 0
  while now < end_of_time {
    invariant work.sum() == work_before(stints, full_time, now)
    invariant every at in 0..stints.size { work[at] == added_before(stints, at, full_time, now) }

    next = next_change(stints, now)
    share_out(edit work, stints, firsts, full_time, now, next - now)
    proof steady_work(stints, full_time, now, next)
    prove every at in 0..stints.size { work[at] == added_before(stints, at, full_time, next) } by {
      steady_work(stints[..at], full_time, now, next)
      steady_work(stints[..at + 1], full_time, now, next)
    }

    now = next
  }

  prove every at in 0..stints.size { work[at] >= 0 } by {
    adds_at_most_its_work(stints, at, full_time, end_of_time)
  }

  Credit { total: in_months(work.sum(), full_time), shares: work.map(w => in_months(w, full_time)) }
}

// For each stint, the position of its job's first one, so that keys aren't compared at each moment.
fn first_stints(stints: [Stint]) -> List<Size> {
  claim tells_jobs_apart(result, stints)

  var firsts = List<Size>(), seen = Map<JobKey, Size>()
  for at, stint in stints {
    invariant tells_jobs_apart(firsts, stints[..at])
    invariant every key, first in seen { first < at and stints[first].key == key }
    invariant every done in 0..at {
      if stints[done].key is some(key) {
        seen.get(key) == firsts[done]
      } else {
        firsts[done] == done
      }
    }

    firsts.push(if stint.key is some(key) { seen.get_or_insert(key, at) } else { at })
  }

  firsts
}

// Returns the first moment after `now` at which a stint starts or ends.
fn next_change(stints: [Stint], now: Tick) -> Tick {
  require now < end_of_time
  claim result > now
  claim every stint in stints { is_steady(stint, now, result) }

  var next: Tick = end_of_time
  for stint in stints {
    if now < stint.span.from < next { next = stint.span.from }
    if now < stint.span.to < next { next = stint.span.to }
  }

  next
}

// Adds `ticks` of work at the hours of `now`, until a full-time week has been handed out.
fn share_out(
  edit work: [Int],
  stints: [Stint],
  firsts: [Size],
  full_time: FullTimeHours,
  now: Tick,
  ticks: Tick,
) {
  require work.size == stints.size
  proved require tells_jobs_apart(firsts, stints)
  claim work.sum() == (old work).sum() + ticks * rate_at(stints, full_time, now)
  claim every at in 0..stints.size {
    work[at] == (old work)[at] + ticks * added_rate(stints, at, full_time, now)
  }

  var given = 0
  var peaks = List.filled(stints.size, 0)  // Each job's most hours so far, at its first stint.
  for at, stint in stints {
    invariant given == rate_at(stints[..at], full_time, now)
    invariant work.sum() == (old work).sum() + ticks * given
    invariant every done in 0..at {
      work[done] == (old work)[done] + ticks * added_rate(stints, done, full_time, now)
    }

    invariant peaks.size == stints.size
    invariant every later in at..stints.size {
      peaks[firsts[later]] == overlaps.peak(entries_at(stints[..at], now), stints[later].key)
    }

    if given == full_time.units {
      prove every end in at..=stints.size { rate_at(stints[..end], full_time, now) == given } by {
        later_stints_take_nothing(stints, at, end, now)
      }

      return
    }

    proof one_more_stint(stints, at, now)
    if stint.span.from <= now < stint.span.to {
      extra = max(stint.hours.units - peaks[firsts[at]], 0)
      peaks[firsts[at]] += extra
      share = min(extra, full_time.units - given)
      work[at] += ticks * share
      given += share
    }
  }
}

fn in_months(work: Int, full_time: FullTimeHours) -> Months {
  Months.units(work * 100 / (full_time.units * ticks_per_month))
}

// The rest of this file says what stints should earn, in the terms of the claims above.

// The hundredths of an hour a week that a stint has at one moment.
pub spec fn hours_at(stint: Stint, tick: Int) -> Int {
  if stint.span.from <= tick < stint.span.to { stint.hours.units } else { 0 }
}

pub spec fn entries_at(stints: [Stint], tick: Int) -> [Entry] {
  stints.map(stint => Entry { key: stint.key, hours: hours_at(stint, tick) })
}

pub spec fn rate_at(stints: [Stint], full_time: FullTimeHours, tick: Int) -> Int {
  min(full_time.units, overlaps.combined(entries_at(stints, tick)))
}

// The work done before `end`, added up one tick at a time.
pub spec fn work_before(stints: [Stint], full_time: FullTimeHours, end: Int) -> Int {
  decreases end
  claim 0 <= result <= max(end, 0) * full_time.units

  if end <= 0 { return 0 }
  work_before(stints, full_time, end - 1) + rate_at(stints, full_time, end - 1)
}

// What the stints should earn, in hundredths of a month.
pub spec fn earned(stints: [Stint], full_time: FullTimeHours) -> Int {
  work_before(stints, full_time, end_of_time) * 100 / (full_time.units * ticks_per_month)
}

// The hours that one stint adds, at one moment, to those that come before it in the list.
spec fn added_rate(stints: [Stint], at: Int, full_time: FullTimeHours, tick: Int) -> Int {
  if not 0 <= at < stints.size { return 0 }
  rate_at(stints[..at + 1], full_time, tick) - rate_at(stints[..at], full_time, tick)
}

// The work that one stint adds to those that come before it in the list.
spec fn added_before(stints: [Stint], at: Int, full_time: FullTimeHours, end: Int) -> Int {
  if not 0 <= at < stints.size { return 0 }
  work_before(stints[..at + 1], full_time, end) - work_before(stints[..at], full_time, end)
}

// What one stint should be credited with, in hundredths of a month.
pub spec fn share_of(stints: [Stint], at: Int, full_time: FullTimeHours) -> Int {
  added_before(stints, at, full_time, end_of_time) * 100 / (full_time.units * ticks_per_month)
}

// Whether two stints have the same position in `firsts` just if they're of the same job.
spec fn tells_jobs_apart(firsts: [Size], stints: [Stint]) -> Bool {
  firsts.size == stints.size and every at, stint in stints {
    firsts[at] <= at and every earlier in 0..at {
      (firsts[earlier] == firsts[at])
        == (stint.key is not none and stints[earlier].key == stint.key)
    }
  }
}

// Whether a stint neither starts nor ends between these two moments.
spec fn is_steady(stint: Stint, from: Int, to: Int) -> Bool {
  not (from < stint.span.from < to) and not (from < stint.span.to < to)
}

// Different jobs held together for some months earn their combined share of full time for each.
pub proof fn hours_earn_their_share(
  stints: [Stint],
  full_time: FullTimeHours,
  first: Int,
  end: Int,
) {
  require 0 <= first <= end <= month_count
  require every stint in stints {
    stint.span.from == first * ticks_per_month and stint.span.to == end * ticks_per_month
  }

  require every at, stint in stints {
    stint.key is none or every earlier in 0..at { stints[earlier].key != stint.key }
  }

  spec hours = min(full_time.units, stints.sum(stint => stint.hours.units))
  claim credit(stints, full_time).total.units == 100 * (end - first) * hours / full_time.units

  spec from = first * ticks_per_month
  spec to = end * ticks_per_month
  idle_work(stints, full_time, 0, from)
  steady_work(stints, full_time, from, to)
  overlaps.different_jobs_add_up(entries_at(stints, from))
  idle_work(stints, full_time, to, end_of_time)
}
