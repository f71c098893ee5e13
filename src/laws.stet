// What a change to an application or a posting can and can't do to its assessment.
import time
import ./applicants { Applicant }
import ./calendar { Tick }
import ./credit { FullTimeHours }
import ./days
import ./degrees { Degree, Needs, Uses }
import ./experience { Progress }
import ./jobs { Job, Reading, Scope }
import ./licenses
import ./limits { Limit }
import ./open_days { allows, binds_part, binds_total, counts_in_part, counts_in_total, has_come }
import ./overlaps
import ./postings { Posting }
import ./qualifications { Assessment, assess }
import ./rules { qualifies }

// Any job at all, even an undated or contradictory one, may be added anywhere in the list.
pub proof fn adding_a_job_never_hurts(
  posting: Posting,
  before: Applicant,
  after: Applicant,
  added: Size,
) {
  require differ_only_in_jobs(before, after)
  require added < after.jobs.size and after.jobs.without(added) == before.jobs

  spec was = assess(posting, before)
  spec now = assess(posting, after)
  claim now.verdict.rank >= was.verdict.rank
  claim if was.verdict == :met { now.verdict == :met }
  claim if now.verdict == :unmet { was.verdict == :unmet }
  claim now.months_missing <= was.months_missing

  jobs_move_no_opening(posting, before, after)
  extra_job_earns_no_less(
    after.jobs,
    added,
    posting.scope(before),
    posting.full_time_hours,
    :strict,
  )
  closest_lacks_no_more(was, now, posting, before, after)
  prove every at, part in posting.experience.including {
    now.including[at].missing <= was.including[at].missing
  } by {
    extra_job_earns_no_less(
      after.jobs,
      added,
      posting.scope_of(part, before),
      posting.full_time_hours,
      :strict,
    )
  }

  still_qualifies(posting, before, after, added, :strict)
  still_qualifies(posting, before, after, added, :generous)
}

// A job that names its employer, and so has a key, may be entered again anywhere in the list.
pub proof fn entering_a_job_again_changes_nothing(
  posting: Posting,
  before: Applicant,
  after: Applicant,
  added: Size,
) {
  require differ_only_in_jobs(before, after)
  require added < after.jobs.size and after.jobs.without(added) == before.jobs
  require is_entered_again(after.jobs, added)

  spec was = assess(posting, before)
  spec now = assess(posting, after)
  claim now.verdict == was.verdict
  claim show_the_same_months(now.experience, was.experience)
  claim every at, part in posting.experience.including {
    show_the_same_months(now.including[at], was.including[at])
  } by {
    spec scope = posting.scope_of(part, before)
    second_entry_is_ignored(after.jobs, added, scope, posting.full_time_hours)
    second_entry_is_ignored(
      after.jobs,
      added,
      Scope { ..scope, opening: none },
      posting.full_time_hours,
    )
  }

  spec full_time = posting.full_time_hours
  spec total = posting.scope(before)
  second_entry_is_ignored(after.jobs, added, total, full_time)
  second_entry_is_ignored(after.jobs, added, Scope { ..total, opening: none }, full_time)
  prove every part in posting.experience.including {
    earn_the_same(before.jobs, after.jobs, posting.scope_of(part, before), full_time)
  } by {
    second_entry_is_ignored(after.jobs, added, posting.scope_of(part, before), full_time)
  }

  same_months_qualify_alike(posting, before, after, :strict)
  same_months_qualify_alike(posting, before, after, :generous)
}

// Any degree or any license may be added, anywhere in its list. That never makes a verdict "unmet",
// and only a degree that's awarded after `as_of` can lower one.
pub proof fn adding_a_degree_or_license_never_disqualifies(
  posting: Posting,
  before: Applicant,
  after: Applicant,
  added: Size,
) {
  spec adds_degree = added < after.degrees.size and after.degrees.without(added) == before.degrees
  spec adds_license =
    added < after.licenses.size and after.licenses.without(added) == before.licenses

  require before.jobs == after.jobs
  require adds_degree or before.degrees == after.degrees
  require adds_license or before.licenses == after.licenses

  spec was = assess(posting, before).verdict
  spec now = assess(posting, after).verdict
  spec adds_later_degree =
    adds_degree and after.degrees[added].awarded is some(day) and day > posting.as_of
  claim if now == :unmet { was == :unmet }
  claim now.rank >= was.rank or (adds_later_degree and was == :met and now == :needs_clarification)

  prove every reading: Reading {
    if (reading == :generous or not adds_later_degree) and qualifies(posting, before, reading) {
      qualifies(posting, after, reading)
    }
  } by {
    // Each limit opens no later, and the degrees that filled a route's needs still do.
    earlier_openings_earn_no_less(after.jobs, posting, after, before, reading)
    prove every needs: Needs {
      if degrees.can_fill(before.degrees, needs, posting.as_of, reading) {
        degrees.can_fill(after.degrees, needs, posting.as_of, reading)
      }
    } by {
      if adds_degree {
        degrees.more_degrees_still_fill(after.degrees, added, needs, posting.as_of, reading)
      }
    }
  }
}

// Any number of limits may be added, to the total or to its parts.
pub proof fn adding_a_limit_never_helps(loose: Posting, tight: Posting, applicant: Applicant) {
  require differ_only_in_limits(loose, tight), keeps_limits(tight, loose)
  claim assess(tight, applicant).verdict.rank <= assess(loose, applicant).verdict.rank

  qualifies_under_fewer_limits(loose, tight, applicant, :strict)
  qualifies_under_fewer_limits(loose, tight, applicant, :generous)
}

// Supplying any missing facts can settle a "needs clarification", and changes no other verdict. The
// exceptions are a degree that proves to be awarded after `as_of`, a license that proves to have
// expired or to be issued after `as_of`, and the exact days of a date that was given as a month.
pub proof fn answers_overturn_nothing(posting: Posting, before: Applicant, after: Applicant) {
  require is_filled_in(after.jobs, before.jobs)
  require licenses.is_filled_in(after.licenses, before.licenses, posting.as_of)
  require degrees.is_filled_in(after.degrees, before.degrees, posting.as_of)

  spec verdict = assess(posting, before).verdict
  claim verdict == :needs_clarification or assess(posting, after).verdict == verdict

  // The answers narrow the range of months, for the total and for each part.
  answers_narrow(after.jobs, before.jobs, posting.scope(before), posting.full_time_hours)
  prove every part in posting.experience.including {
    is_narrower(after.jobs, before.jobs, posting.scope_of(part, before), posting.full_time_hours)
  } by {
    answers_narrow(after.jobs, before.jobs, posting.scope_of(part, before), posting.full_time_hours)
  }

  // They narrow the ways to use the degrees too.
  prove every needs: Needs {
    (degrees.can_fill(after.degrees, needs, posting.as_of, :strict)
        or not degrees.can_fill(before.degrees, needs, posting.as_of, :strict))
      and (degrees.can_fill(before.degrees, needs, posting.as_of, :generous)
        or not degrees.can_fill(after.degrees, needs, posting.as_of, :generous))
  } by {
    // The same pair of entries still serves.
    degrees.filling_in_narrows(after.degrees, before.degrees, needs, posting.as_of)
  }

  // A certain opening can only move earlier, and the best possible one later.
  answers_narrow_openings(after, before, posting.as_of)
  earlier_openings_earn_no_less(after.jobs, posting, after, before, :strict)
  earlier_openings_earn_no_less(after.jobs, posting, before, after, :generous)
}

// No route holds out hope of degrees that the applicant can't have. Unless it says that they're
// unmet, some answers about their subjects and dates would make the ones that it shows certain.
// This leaves out two entries at one level if `as_of` is 1900-01-01.
pub proof fn doubtful_degrees_could_serve(posting: Posting, applicant: Applicant, route: Size) {
  spec found = assess(posting, applicant)

  require route < found.routes.size

  spec tried = found.routes[route]

  require degrees.has_days_for(tried.degrees_used else Uses {}, applicant.degrees, posting.as_of)

  claim tried.degrees == :unmet
    or (tried.degrees_used is some(uses) and any exact: List<Degree> {
      degrees.is_filled_in(exact, applicant.degrees, posting.as_of)
        and degrees.is_valid(uses, exact, tried.route.needs, posting.as_of, :strict)
    })

  if tried.degrees_used is some(uses) {
    degrees.some_answers_would_do(uses, applicant.degrees, tried.route.needs, posting.as_of)
  }
}

// Work after `as_of` changes neither the verdict nor the months credited toward any minimum.
pub proof fn later_work_earns_nothing(
  posting: Posting,
  before: Applicant,
  after: Applicant,
  at: Size,
) {
  require differ_only_in_jobs(before, after)
  require differ_only_after(posting.as_of, before.jobs, after.jobs, at)

  spec was = assess(posting, before)
  spec now = assess(posting, after)
  claim now.verdict == was.verdict
  claim now.experience.credited == was.experience.credited
  claim every part in 0..posting.experience.including.size {
    now.including[part].credited == was.including[part].credited
  }

  spec full_time = posting.full_time_hours
  jobs_move_no_opening(posting, before, after)
  later_work_is_ignored(before.jobs, after.jobs, at, posting.scope(before), full_time)
  prove every part in posting.experience.including {
    earn_the_same(before.jobs, after.jobs, posting.scope_of(part, before), full_time)
  } by {
    later_work_is_ignored(before.jobs, after.jobs, at, posting.scope_of(part, before), full_time)
  }

  same_months_qualify_alike(posting, before, after, :strict)  // So the verdict is the same too.
  same_months_qualify_alike(posting, before, after, :generous)
}

// A job that has no day which certainly counts toward a minimum adds nothing to its credit.
pub proof fn earlier_work_earns_nothing(
  posting: Posting,
  before: Applicant,
  after: Applicant,
  added: Size,
) {
  require differ_only_in_jobs(before, after)
  require added < after.jobs.size and after.jobs.without(added) == before.jobs

  spec job = after.jobs[added]
  spec was = assess(posting, before)
  spec now = assess(posting, after)
  claim now.experience.credited == was.experience.credited or any day: time.Date {
    days.is_held_on(day, job, :strict) and counts_in_total(day, posting, before, :strict)
  }

  claim every at, part in posting.experience.including {
    now.including[at].credited == was.including[at].credited or any day: time.Date {
      days.is_held_on(day, job, :strict) and counts_in_part(day, part, posting, before, :strict)
    }
  } by {
    earlier_work_is_ignored(
      after.jobs,
      added,
      posting.scope_of(part, before),
      posting.full_time_hours,
    )
  }

  jobs_move_no_opening(posting, before, after)
  earlier_work_is_ignored(after.jobs, added, posting.scope(before), posting.full_time_hours)
}

// Whether the only change is at `at`, and is a new job that starts after `as_of`, or a new end for
// a job that lasts through `as_of` either way.
spec fn differ_only_after(as_of: time.Date, before: [Job], after: [Job], at: Size) -> Bool {
  job = after.get(at) else return false
  if after.without(at) == before { return days.is_after(as_of, job) }

  was = before.get(at) else return false
  after == before.with_item_at(at, Job { ..was, end: job.end })
    and days.lasts_through(as_of, was)
    and days.lasts_through(as_of, job)
}

spec fn is_filled_in(exact: [Job], vague: [Job]) -> Bool {
  exact.size == vague.size and every at in 0..vague.size { exact[at].fills_in(vague[at]) }
}

spec fn differ_only_in_jobs(a: Applicant, b: Applicant) -> Bool {
  a.degrees == b.degrees and a.licenses == b.licenses
}

proof fn jobs_move_no_opening(posting: Posting, before: Applicant, after: Applicant) {
  require differ_only_in_jobs(before, after)
  claim posting.scope(before) == posting.scope(after)
  claim every part in posting.experience.including {
    posting.scope_of(part, before) == posting.scope_of(part, after)
  }
}

proof fn still_qualifies(
  posting: Posting,
  before: Applicant,
  after: Applicant,
  added: Size,
  reading: Reading,
) {
  require differ_only_in_jobs(before, after)
  require added < after.jobs.size and after.jobs.without(added) == before.jobs
  claim if qualifies(posting, before, reading) { qualifies(posting, after, reading) }

  extra_job_earns_no_less(
    after.jobs,
    added,
    posting.scope(before),
    posting.full_time_hours,
    reading,
  )
  prove every part in posting.experience.including {
    experience.earned(before.jobs, posting.scope_of(part, before), posting.full_time_hours, reading)
      <= experience.earned(
        after.jobs,
        posting.scope_of(part, before),
        posting.full_time_hours,
        reading,
      )
  } by {
    extra_job_earns_no_less(
      after.jobs,
      added,
      posting.scope_of(part, before),
      posting.full_time_hours,
      reading,
    )
  }
}

proof fn closest_lacks_no_more(
  was: Assessment,
  now: Assessment,
  posting: Posting,
  before: Applicant,
  after: Applicant,
) {
  require rules.has_right_routes(was, posting, before), rules.has_right_routes(now, posting, after)
  require before.degrees == after.degrees
  require experience.earned(before.jobs, posting.scope(before), posting.full_time_hours, :strict)
    <= experience.earned(after.jobs, posting.scope(after), posting.full_time_hours, :strict)

  spec old_best = was.routes[was.closest_route]
  spec new_best = now.routes[now.closest_route]
  claim new_best.months_missing <= old_best.months_missing

  // The new closest route lacks no fewer degrees, or it would have been the closest before.
  if was.routes.first_where(tried => tried.route == new_best.route) is some(other) {
    rules.closest_lacks_least(old_best, other, posting, before)
  }

  // So it lacks no more months than the old one does now.
  if now.routes.first_where(tried => tried.route == old_best.route) is some(other) {
    rules.closest_lacks_least(new_best, other, posting, after)
  }
}

proof fn extra_job_earns_no_less(
  history: [Job],
  added: Size,
  scope: Scope,
  full_time: FullTimeHours,
  reading: Reading,
) {
  require added < history.size
  claim experience.earned(history.without(added), scope, full_time, reading)
    <= experience.earned(history, scope, full_time, reading)

  spec fewer = experience.stints_of(history.without(added), scope, reading)
  spec more = experience.stints_of(history, scope, reading)

  // At each moment, the extra entry takes no hours away.
  prove every tick: Tick {
    overlaps.combined(credit.entries_at(fewer, tick))
      <= overlaps.combined(credit.entries_at(more, tick))
  } by {
    overlaps.adds_its_extra(credit.entries_at(more, tick), added)
    prove credit.entries_at(more, tick).without(added) == credit.entries_at(fewer, tick)
  }

  credit.more_hours_earn_no_less(more, fewer, full_time)
}

spec fn is_narrower(exact: [Job], vague: [Job], scope: Scope, full_time: FullTimeHours) -> Bool {
  experience.earned(vague, scope, full_time, :strict)
      <= experience.earned(exact, scope, full_time, :strict)
    and experience.earned(exact, scope, full_time, :generous)
      <= experience.earned(vague, scope, full_time, :generous)
}

proof fn answers_narrow(exact: [Job], vague: [Job], scope: Scope, full_time: FullTimeHours) {
  require is_filled_in(exact, vague)
  claim is_narrower(exact, vague, scope, full_time)

  // Each job narrows by itself, so the whole history does.
  prove every at in 0..vague.size {
    credit.includes(exact[at].stint(scope, :strict), vague[at].stint(scope, :strict))
      and credit.includes(vague[at].stint(scope, :generous), exact[at].stint(scope, :generous))
  } by {
    jobs.filling_in_narrows(exact[at], vague[at], scope)  // Its dates, hours and duties all do.
  }

  credit.longer_stints_earn_no_less(
    experience.stints_of(exact, scope, :strict),
    experience.stints_of(vague, scope, :strict),
    full_time,
  )
  credit.longer_stints_earn_no_less(
    experience.stints_of(vague, scope, :generous),
    experience.stints_of(exact, scope, :generous),
    full_time,
  )
}

spec fn earn_the_same(a: [Job], b: [Job], scope: Scope, full_time: FullTimeHours) -> Bool {
  every reading: Reading {
    experience.earned(a, scope, full_time, reading)
      == experience.earned(b, scope, full_time, reading)
  }
}

proof fn later_work_is_ignored(
  before: [Job],
  after: [Job],
  at: Size,
  scope: Scope,
  full_time: FullTimeHours,
) {
  require differ_only_after(scope.as_of, before, after, at)
  claim earn_the_same(before, after, scope, full_time)

  prove every reading: Reading {
    experience.earned(before, scope, full_time, reading)
      == experience.earned(after, scope, full_time, reading)
  } by {
    earlier_hours_stay(before, after, at, scope, reading)
    days.same_hours_earn_the_same(before, after, scope, full_time, reading)
  }
}

proof fn earlier_hours_stay(before: [Job], after: [Job], at: Size, scope: Scope, reading: Reading) {
  require differ_only_after(scope.as_of, before, after, at)
  claim days.have_same_hours(before, after, scope, reading)

  prove every day: time.Date {
    if day <= scope.as_of {
      overlaps.combined(days.entries_on(day, before, scope, reading))
        == overlaps.combined(days.entries_on(day, after, scope, reading))
    }
  } by {
    // A new end changes none of that job's hours on this day, so it leaves the total alone.
    if after.without(at) != before {
      prove days.hours_on(day, after[at], scope, reading)
        == days.hours_on(day, before[at], scope, reading)
      prove after[at].key() == before[at].key()
      prove days.entries_on(day, before, scope, reading)
        == days.entries_on(day, after, scope, reading)
    } else {
      days.entry_adds_its_extra(day, after, at, scope, reading)
    }
  }
}

// Whether any limit that allows a day's work for `late` allows it for `early` too.
spec fn opens_no_later(
  early: Applicant,
  late: Applicant,
  as_of: time.Date,
  reading: Reading,
) -> Bool {
  every limit: Limit, day: time.Date {
    if allows(limit, day, late, as_of, reading) { allows(limit, day, early, as_of, reading) }
  }
}

proof fn answers_narrow_openings(exact: Applicant, vague: Applicant, as_of: time.Date) {
  require degrees.is_filled_in(exact.degrees, vague.degrees, as_of)
  require licenses.is_filled_in(exact.licenses, vague.licenses, as_of)
  claim opens_no_later(exact, vague, as_of, :strict)
  claim opens_no_later(vague, exact, as_of, :generous)
}

spec fn earns_no_less(
  history: [Job],
  wide: Scope,
  narrow: Scope,
  full_time: FullTimeHours,
  reading: Reading,
) -> Bool {
  experience.earned(history, narrow, full_time, reading)
    <= experience.earned(history, wide, full_time, reading)
}

proof fn earlier_openings_earn_no_less(
  history: [Job],
  posting: Posting,
  early: Applicant,
  late: Applicant,
  reading: Reading,
) {
  require opens_no_later(early, late, posting.as_of, reading)

  spec hours = posting.full_time_hours
  claim earns_no_less(history, posting.scope(early), posting.scope(late), hours, reading)
  claim every part in posting.experience.including {
    earns_no_less(
      history,
      posting.scope_of(part, early),
      posting.scope_of(part, late),
      hours,
      reading,
    )
  } by {
    more_days_earn_no_less(
      history,
      posting.scope_of(part, early),
      posting.scope_of(part, late),
      hours,
      reading,
    )
  }

  more_days_earn_no_less(history, posting.scope(early), posting.scope(late), hours, reading)
}

proof fn more_days_earn_no_less(
  history: [Job],
  wide: Scope,
  narrow: Scope,
  full_time: FullTimeHours,
  reading: Reading,
) {
  require wide.as_of == narrow.as_of, wide.field == narrow.field, wide.duties == narrow.duties
  require every day: time.Date {
    if has_come(narrow.opens(reading), day) { has_come(wide.opens(reading), day) }
  }

  claim earns_no_less(history, wide, narrow, full_time, reading)

  credit.longer_stints_earn_no_less(
    experience.stints_of(history, wide, reading),
    experience.stints_of(history, narrow, reading),
    full_time,
  )
}

spec fn differ_only_in_limits(a: Posting, b: Posting) -> Bool {
  a.as_of == b.as_of
    and a.full_time_hours == b.full_time_hours
    and a.education == b.education
    and a.licenses == b.licenses
    and a.degree_for_experience == b.degree_for_experience
    and a.experience_for_education == b.experience_for_education
    and a.experience.months == b.experience.months
    and a.experience.duties == b.experience.duties
    and a.experience.including.size == b.experience.including.size
    and every at, part in a.experience.including {
      part.months == b.experience.including[at].months
        and part.duties == b.experience.including[at].duties
    }
}

// Whether each limit that binds a minimum of `loose` binds that of `tight` too.
spec fn keeps_limits(tight: Posting, loose: Posting) -> Bool {
  keeps_total = every limit: Limit {
    if binds_total(limit, loose) { binds_total(limit, tight) }
  }

  keeps_total and every at, part in loose.experience.including {
    tight.experience.including.get(at) is some(kept) and every limit: Limit {
      if binds_part(limit, part, loose) { binds_part(limit, kept, tight) }
    }
  }
}

proof fn qualifies_under_fewer_limits(
  loose: Posting,
  tight: Posting,
  applicant: Applicant,
  reading: Reading,
) {
  require differ_only_in_limits(loose, tight), keeps_limits(tight, loose)
  claim if qualifies(tight, applicant, reading) { qualifies(loose, applicant, reading) }

  spec history = applicant.jobs
  spec hours = loose.full_time_hours
  more_days_earn_no_less(history, loose.scope(applicant), tight.scope(applicant), hours, reading)
  prove every at, part in loose.experience.including {
    narrow = tight.scope_of(tight.experience.including[at], applicant)
    earns_no_less(history, loose.scope_of(part, applicant), narrow, hours, reading)
  } by {
    spec narrow = tight.scope_of(tight.experience.including[at], applicant)
    more_days_earn_no_less(history, loose.scope_of(part, applicant), narrow, hours, reading)
  }
}

proof fn earlier_work_is_ignored(
  history: [Job],
  added: Size,
  scope: Scope,
  full_time: FullTimeHours,
) {
  require added < history.size

  spec has_open_day = any day: time.Date {
    days.is_held_on(day, history[added], :strict) and has_come(scope.opens(:strict), day)
  }

  claim has_open_day
    or experience.earned(history.without(added), scope, full_time, :strict)
      == experience.earned(history, scope, full_time, :strict)

  if not has_open_day {
    prove every day: time.Date {
      overlaps.combined(days.entries_on(day, history.without(added), scope, :strict))
        == overlaps.combined(days.entries_on(day, history, scope, :strict))
    } by {
      days.entry_adds_its_extra(day, history, added, scope, :strict)
    }

    days.same_hours_earn_the_same(history.without(added), history, scope, full_time, :strict)
  }
}

spec fn is_entered_again(history: [Job], at: Size) -> Bool {
  job = history.get(at) else return false
  job.key() is not none and history.without(at).has(job)
}

spec fn show_the_same_months(a: Progress, b: Progress) -> Bool {
  a.credited == b.credited and a.left_out == b.left_out
}

proof fn second_entry_is_ignored(
  history: [Job],
  added: Size,
  scope: Scope,
  full_time: FullTimeHours,
) {
  require added < history.size, is_entered_again(history, added)

  spec others = history.without(added)
  claim earn_the_same(others, history, scope, full_time)

  prove every reading: Reading {
    experience.earned(others, scope, full_time, reading)
      == experience.earned(history, scope, full_time, reading)
  } by {
    prove every day: time.Date {
      overlaps.combined(days.entries_on(day, others, scope, reading))
        == overlaps.combined(days.entries_on(day, history, scope, reading))
    } by {
      // It has no hours beyond those of the entry that it copies.
      days.entry_adds_its_extra(day, history, added, scope, reading)
    }

    days.same_hours_earn_the_same(others, history, scope, full_time, reading)
  }
}

proof fn same_months_qualify_alike(
  posting: Posting,
  before: Applicant,
  after: Applicant,
  reading: Reading,
) {
  require differ_only_in_jobs(before, after)
  require earn_the_same(before.jobs, after.jobs, posting.scope(before), posting.full_time_hours)
  require every part in posting.experience.including {
    earn_the_same(before.jobs, after.jobs, posting.scope_of(part, before), posting.full_time_hours)
  }

  claim qualifies(posting, before, reading) == qualifies(posting, after, reading)
}
