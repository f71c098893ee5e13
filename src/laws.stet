// What a change to an application or a posting can and can't do to its assessment.
//
// Each law is followed by the terms that it brings in. The lemmas are in lemmas/laws.stet, in the
// same order.
import time
import ./applicants { Applicant }
import ./calendar { Tick }
import ./credit { FullTimeHours }
import ./days
import ./degrees { Degree, Needs, Uses }
import ./experience { Progress }
import ./jobs { Job, Reading, Scope }
import ./licenses
import ./limits { Limit }
import ./open_days { allows, binds_part, binds_total, counts_in_part, counts_in_total, has_come }
import ./overlaps
import ./postings { Posting }
import ./qualifications { Assessment, assess }
import ./rules { qualifies }

part lemmas/laws

// Changing the jobs.

// Any job at all, even an undated or contradictory one, may be added anywhere in the list.
pub proof fn adding_a_job_never_hurts(
  posting: Posting,
  before: Applicant,
  after: Applicant,
  added: Size,
) {
  require differ_only_in_jobs(before, after)
  require added < after.jobs.size and after.jobs.without(added) == before.jobs

  spec was = assess(posting, before)
  spec now = assess(posting, after)
  claim now.verdict.rank >= was.verdict.rank
  claim if was.verdict == :met { now.verdict == :met }
  claim if now.verdict == :unmet { was.verdict == :unmet }
  claim now.months_missing <= was.months_missing

  jobs_move_no_opening(posting, before, after)  // So each minimum counts the same days.
  extra_job_earns_no_less(after.jobs, added, posting.full_time_hours)

  // So whoever qualified still does, and neither the closest route nor a part lacks more months.
  prove every reading: Reading {
    if qualifies(posting, before, reading) { qualifies(posting, after, reading) }
  }

  closest_lacks_no_more(was, now, posting, before, after)
  prove every at, _ in posting.experience.including {
    now.including[at].missing <= was.including[at].missing
  }
}

spec fn differ_only_in_jobs(a: Applicant, b: Applicant) -> Bool {
  a.degrees == b.degrees and a.licenses == b.licenses
}

// A job that names its employer, and so has a key, may be entered again anywhere in the list.
pub proof fn entering_a_job_again_changes_nothing(
  posting: Posting,
  before: Applicant,
  after: Applicant,
  added: Size,
) {
  require differ_only_in_jobs(before, after)
  require added < after.jobs.size and after.jobs.without(added) == before.jobs
  require is_entered_again(after.jobs, added)

  spec was = assess(posting, before)
  spec now = assess(posting, after)
  claim now.verdict == was.verdict
  claim show_the_same_months(now.experience, was.experience)
  claim every at, _ in posting.experience.including {
    show_the_same_months(now.including[at], was.including[at])
  }

  second_entry_is_ignored(after.jobs, added, posting.full_time_hours)
  same_months_qualify_alike(posting, before, after)
}

spec fn is_entered_again(history: [Job], at: Size) -> Bool {
  job = history.get(at) else return false
  job.key() is not none and history.without(at).has(job)
}

spec fn show_the_same_months(a: Progress, b: Progress) -> Bool {
  a.credited == b.credited and a.left_out == b.left_out
}

// Work after `as_of` changes neither the verdict nor the months credited toward any minimum.
pub proof fn later_work_earns_nothing(
  posting: Posting,
  before: Applicant,
  after: Applicant,
  at: Size,
) {
  require differ_only_in_jobs(before, after)
  require differ_only_after(posting.as_of, before.jobs, after.jobs, at)

  spec was = assess(posting, before)
  spec now = assess(posting, after)
  claim now.verdict == was.verdict
  claim now.experience.credited == was.experience.credited
  claim every part in 0..posting.experience.including.size {
    now.including[part].credited == was.including[part].credited
  }

  jobs_move_no_opening(posting, before, after)  // So each minimum counts the same days.
  later_work_is_ignored(before.jobs, after.jobs, at, posting.as_of, posting.full_time_hours)
  same_months_qualify_alike(posting, before, after)  // So the verdict is the same too.
}

// Whether the only change is at `at`, and is a new job that starts after `as_of`, or a new end for
// a job that lasts through `as_of` either way.
spec fn differ_only_after(as_of: time.Date, before: [Job], after: [Job], at: Size) -> Bool {
  job = after.get(at) else return false
  if after.without(at) == before { return days.is_after(as_of, job) }

  was = before.get(at) else return false
  after == before.with_item_at(at, Job { ..was, end: job.end })
    and days.lasts_through(as_of, was)
    and days.lasts_through(as_of, job)
}

// A job that has no day which certainly counts toward a minimum adds nothing to its credit.
pub proof fn earlier_work_earns_nothing(
  posting: Posting,
  before: Applicant,
  after: Applicant,
  added: Size,
) {
  require differ_only_in_jobs(before, after)
  require added < after.jobs.size and after.jobs.without(added) == before.jobs

  spec job = after.jobs[added]
  spec was = assess(posting, before)
  spec now = assess(posting, after)
  claim now.experience.credited == was.experience.credited or any day: time.Date {
    days.is_held_on(day, job, :strict) and counts_in_total(day, posting, before, :strict)
  }

  claim every at, part in posting.experience.including {
    now.including[at].credited == was.including[at].credited or any day: time.Date {
      days.is_held_on(day, job, :strict) and counts_in_part(day, part, posting, before, :strict)
    }
  }

  jobs_move_no_opening(posting, before, after)
  earlier_work_is_ignored(after.jobs, added, posting.full_time_hours)
  prove every at, part in posting.experience.including {
    now.including[at].credited == was.including[at].credited
      or has_open_day(job, posting.scope_of(part, before))
  }
}

// Adding a degree, a license or a limit.

// Any degree or any license may be added, anywhere in its list. That never makes a verdict "unmet",
// and only a degree that's awarded after `as_of` can lower one.
pub proof fn adding_a_degree_or_license_never_disqualifies(
  posting: Posting,
  before: Applicant,
  after: Applicant,
  added: Size,
) {
  spec adds_degree = added < after.degrees.size and after.degrees.without(added) == before.degrees
  spec adds_license =
    added < after.licenses.size and after.licenses.without(added) == before.licenses

  require before.jobs == after.jobs
  require adds_degree or before.degrees == after.degrees
  require adds_license or before.licenses == after.licenses

  spec was = assess(posting, before).verdict
  spec now = assess(posting, after).verdict
  spec adds_later_degree =
    adds_degree and after.degrees[added].awarded is some(day) and day > posting.as_of
  claim if now == :unmet { was == :unmet }
  claim now.rank >= was.rank or (adds_later_degree and was == :met and now == :needs_clarification)

  prove every reading: Reading {
    if (reading == :generous or not adds_later_degree) and qualifies(posting, before, reading) {
      qualifies(posting, after, reading)
    }
  } by {
    // Each limit opens no later, and the degrees that filled a route's needs still do.
    earlier_openings_earn_no_less(after.jobs, posting, after, before, reading)
    prove every needs: Needs {
      if degrees.can_fill(before.degrees, needs, posting.as_of, reading) {
        degrees.can_fill(after.degrees, needs, posting.as_of, reading)
      }
    } by {
      if adds_degree {
        degrees.more_degrees_still_fill(after.degrees, added, needs, posting.as_of, reading)
      }
    }
  }
}

// Any number of limits may be added, to the total or to its parts.
pub proof fn adding_a_limit_never_helps(loose: Posting, tight: Posting, applicant: Applicant) {
  require differ_only_in_limits(loose, tight), keeps_limits(tight, loose)
  claim assess(tight, applicant).verdict.rank <= assess(loose, applicant).verdict.rank

  qualifies_under_fewer_limits(loose, tight, applicant, :strict)
  qualifies_under_fewer_limits(loose, tight, applicant, :generous)
}

spec fn differ_only_in_limits(a: Posting, b: Posting) -> Bool {
  a.as_of == b.as_of
    and a.full_time_hours == b.full_time_hours
    and a.education == b.education
    and a.licenses == b.licenses
    and a.degree_for_experience == b.degree_for_experience
    and a.experience_for_education == b.experience_for_education
    and a.experience.months == b.experience.months
    and a.experience.duties == b.experience.duties
    and a.experience.including.size == b.experience.including.size
    and every at, part in a.experience.including {
      part.months == b.experience.including[at].months
        and part.duties == b.experience.including[at].duties
    }
}

// Whether each limit that binds a minimum of `loose` binds that of `tight` too.
spec fn keeps_limits(tight: Posting, loose: Posting) -> Bool {
  keeps_total = every limit: Limit {
    if binds_total(limit, loose) { binds_total(limit, tight) }
  }

  keeps_total and every at, part in loose.experience.including {
    tight.experience.including.get(at) is some(kept) and every limit: Limit {
      if binds_part(limit, part, loose) { binds_part(limit, kept, tight) }
    }
  }
}

// Supplying missing facts.

// Supplying any missing facts can settle a "needs clarification", and changes no other verdict. The
// exceptions are a degree that proves to be awarded after `as_of`, a license that proves to have
// expired or to be issued after `as_of`, and the exact days of a date that was given as a month.
pub proof fn answers_overturn_nothing(posting: Posting, before: Applicant, after: Applicant) {
  require is_filled_in(after.jobs, before.jobs)
  require licenses.is_filled_in(after.licenses, before.licenses, posting.as_of)
  require degrees.is_filled_in(after.degrees, before.degrees, posting.as_of)

  spec verdict = assess(posting, before).verdict
  claim verdict == :needs_clarification or assess(posting, after).verdict == verdict

  // The answers narrow the range of months.
  answers_narrow_months(after.jobs, before.jobs, posting.full_time_hours)

  // They narrow the ways to use the degrees too.
  prove every needs: Needs {
    (degrees.can_fill(after.degrees, needs, posting.as_of, :strict)
        or not degrees.can_fill(before.degrees, needs, posting.as_of, :strict))
      and (degrees.can_fill(before.degrees, needs, posting.as_of, :generous)
        or not degrees.can_fill(after.degrees, needs, posting.as_of, :generous))
  } by {
    // The same pair of entries still serves.
    degrees.filling_in_narrows(after.degrees, before.degrees, needs, posting.as_of)
  }

  // A certain opening can only move earlier, and the best possible one later.
  answers_narrow_openings(after, before, posting.as_of)
  earlier_openings_earn_no_less(after.jobs, posting, after, before, :strict)
  earlier_openings_earn_no_less(after.jobs, posting, before, after, :generous)
}

spec fn is_filled_in(exact: [Job], vague: [Job]) -> Bool {
  exact.size == vague.size and every at in 0..vague.size { exact[at].fills_in(vague[at]) }
}

// No route holds out hope of degrees that the applicant can't have. Unless it says that they're
// unmet, some answers about their subjects and dates would make the ones that it shows certain.
// This leaves out two entries at one level if `as_of` is 1900-01-01.
pub proof fn doubtful_degrees_could_serve(posting: Posting, applicant: Applicant, route: Size) {
  spec found = assess(posting, applicant)

  require route < found.routes.size

  spec tried = found.routes[route]

  require degrees.has_days_for(tried.degrees_used else Uses {}, applicant.degrees, posting.as_of)

  claim tried.degrees == :unmet
    or (tried.degrees_used is some(uses) and any exact: List<Degree> {
      degrees.is_filled_in(exact, applicant.degrees, posting.as_of)
        and degrees.is_valid(uses, exact, tried.route.needs, posting.as_of, :strict)
    })

  if tried.degrees_used is some(uses) {
    degrees.some_answers_would_do(uses, applicant.degrees, tried.route.needs, posting.as_of)
  }
}
