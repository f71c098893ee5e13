// The steps that the laws take, in the order of the laws. Nothing here runs.
//
// A lemma about months holds for every scope, so one argument serves the total and each part.
part of laws

// Changing the jobs.

proof fn jobs_move_no_opening(posting: Posting, before: Applicant, after: Applicant) {
  require differ_only_in_jobs(before, after)
  claim posting.scope(before) == posting.scope(after)
  claim every part in posting.experience.including {
    posting.scope_of(part, before) == posting.scope_of(part, after)
  }
}

proof fn extra_job_earns_no_less(history: [Job], added: Size, full_time: FullTimeHours) {
  require added < history.size
  claim every scope: Scope, reading: Reading {
    experience.earned(history.without(added), scope, full_time, reading)
      <= experience.earned(history, scope, full_time, reading)
  } by {
    spec fewer = experience.stints_of(history.without(added), scope, reading)
    spec more = experience.stints_of(history, scope, reading)

    // At each moment, the extra entry takes no hours away.
    prove every tick: Tick {
      overlaps.combined(credit.entries_at(fewer, tick))
        <= overlaps.combined(credit.entries_at(more, tick))
    } by {
      overlaps.adds_its_extra(credit.entries_at(more, tick), added)
      prove credit.entries_at(more, tick).without(added) == credit.entries_at(fewer, tick)
    }

    credit.more_hours_earn_no_less(more, fewer, full_time)  // So the months are no fewer either.
  }
}

proof fn closest_lacks_no_more(
  was: Assessment,
  now: Assessment,
  posting: Posting,
  before: Applicant,
  after: Applicant,
) {
  require rules.has_right_routes(was, posting, before), rules.has_right_routes(now, posting, after)
  require before.degrees == after.degrees
  require experience.earned(before.jobs, posting.scope(before), posting.full_time_hours, :strict)
    <= experience.earned(after.jobs, posting.scope(after), posting.full_time_hours, :strict)

  spec old_best = was.routes[was.closest_route]
  spec new_best = now.routes[now.closest_route]
  claim new_best.months_missing <= old_best.months_missing

  // The new closest route lacks no fewer degrees, or it would have been the closest before.
  if was.routes.first_where(tried => tried.route == new_best.route) is some(other) {
    rules.closest_lacks_least(old_best, other, posting, before)
  }

  // So it lacks no more months than the old one does now.
  if now.routes.first_where(tried => tried.route == old_best.route) is some(other) {
    rules.closest_lacks_least(new_best, other, posting, after)
  }
}

proof fn second_entry_is_ignored(history: [Job], added: Size, full_time: FullTimeHours) {
  require added < history.size, is_entered_again(history, added)

  spec others = history.without(added)
  claim every scope: Scope, reading: Reading {
    experience.earned(others, scope, full_time, reading)
      == experience.earned(history, scope, full_time, reading)
  } by {
    prove every day: time.Date {
      overlaps.combined(days.entries_on(day, others, scope, reading))
        == overlaps.combined(days.entries_on(day, history, scope, reading))
    } by {
      // It has no hours beyond those of the entry that it copies.
      days.entry_adds_its_extra(day, history, added, scope, reading)
    }

    days.same_hours_earn_the_same(others, history, scope, full_time, reading)
  }
}

proof fn same_months_qualify_alike(posting: Posting, before: Applicant, after: Applicant) {
  require differ_only_in_jobs(before, after)
  require every scope: Scope, reading: Reading {
    if scope.as_of == posting.as_of {
      experience.earned(before.jobs, scope, posting.full_time_hours, reading)
        == experience.earned(after.jobs, scope, posting.full_time_hours, reading)
    }
  }

  claim every reading: Reading {
    qualifies(posting, before, reading) == qualifies(posting, after, reading)
  }
}

proof fn later_work_is_ignored(
  before: [Job],
  after: [Job],
  at: Size,
  as_of: time.Date,
  full_time: FullTimeHours,
) {
  require differ_only_after(as_of, before, after, at)
  claim every scope: Scope, reading: Reading {
    if scope.as_of == as_of {
      experience.earned(before, scope, full_time, reading)
        == experience.earned(after, scope, full_time, reading)
    }
  } by {
    earlier_hours_stay(before, after, at, scope, reading)
    days.same_hours_earn_the_same(before, after, scope, full_time, reading)
  }
}

proof fn earlier_hours_stay(before: [Job], after: [Job], at: Size, scope: Scope, reading: Reading) {
  require differ_only_after(scope.as_of, before, after, at)
  claim days.have_same_hours(before, after, scope, reading)

  prove every day: time.Date {
    if day <= scope.as_of {
      overlaps.combined(days.entries_on(day, before, scope, reading))
        == overlaps.combined(days.entries_on(day, after, scope, reading))
    }
  } by {
    // A new end changes none of that job's hours on this day, so it leaves the total alone.
    if after.without(at) != before {
      prove days.hours_on(day, after[at], scope, reading)
        == days.hours_on(day, before[at], scope, reading)
      prove after[at].key() == before[at].key()
      prove days.entries_on(day, before, scope, reading)
        == days.entries_on(day, after, scope, reading)
    } else {
      days.entry_adds_its_extra(day, after, at, scope, reading)
    }
  }
}

proof fn earlier_work_is_ignored(history: [Job], added: Size, full_time: FullTimeHours) {
  require added < history.size

  spec others = history.without(added)
  claim every scope: Scope {
    if not has_open_day(history[added], scope) {
      experience.earned(others, scope, full_time, :strict)
        == experience.earned(history, scope, full_time, :strict)
    }
  } by {
    prove every day: time.Date {
      overlaps.combined(days.entries_on(day, others, scope, :strict))
        == overlaps.combined(days.entries_on(day, history, scope, :strict))
    } by {
      days.entry_adds_its_extra(day, history, added, scope, :strict)
    }

    days.same_hours_earn_the_same(others, history, scope, full_time, :strict)
  }
}

spec fn has_open_day(job: Job, scope: Scope) -> Bool {
  any day: time.Date {
    days.is_held_on(day, job, :strict) and has_come(scope.opens(:strict), day)
  }
}

// Adding a degree, a license or a limit.

proof fn earlier_openings_earn_no_less(
  history: [Job],
  posting: Posting,
  early: Applicant,
  late: Applicant,
  reading: Reading,
) {
  require opens_no_later(early, late, posting.as_of, reading)

  spec hours = posting.full_time_hours
  claim earns_no_less(history, posting.scope(early), posting.scope(late), hours, reading)
  claim every part in posting.experience.including {
    earns_no_less(
      history,
      posting.scope_of(part, early),
      posting.scope_of(part, late),
      hours,
      reading,
    )
  }

  more_days_earn_no_less(history, hours, reading)
}

// Whether any limit that allows a day's work for `late` allows it for `early` too.
spec fn opens_no_later(
  early: Applicant,
  late: Applicant,
  as_of: time.Date,
  reading: Reading,
) -> Bool {
  every limit: Limit, day: time.Date {
    if allows(limit, day, late, as_of, reading) { allows(limit, day, early, as_of, reading) }
  }
}

spec fn earns_no_less(
  history: [Job],
  wide: Scope,
  narrow: Scope,
  full_time: FullTimeHours,
  reading: Reading,
) -> Bool {
  experience.earned(history, narrow, full_time, reading)
    <= experience.earned(history, wide, full_time, reading)
}

proof fn more_days_earn_no_less(history: [Job], full_time: FullTimeHours, reading: Reading) {
  claim every wide: Scope, narrow: Scope {
    if counts_more_days(wide, narrow, reading) {
      earns_no_less(history, wide, narrow, full_time, reading)
    }
  } by {
    credit.longer_stints_earn_no_less(
      experience.stints_of(history, wide, reading),
      experience.stints_of(history, narrow, reading),
      full_time,
    )
  }
}

// Whether the two scopes differ only in that `wide` may open earlier.
spec fn counts_more_days(wide: Scope, narrow: Scope, reading: Reading) -> Bool {
  wide.as_of == narrow.as_of
    and wide.field == narrow.field
    and wide.duties == narrow.duties
    and every day: time.Date {
      if has_come(narrow.opens(reading), day) { has_come(wide.opens(reading), day) }
    }
}

proof fn qualifies_under_fewer_limits(
  loose: Posting,
  tight: Posting,
  applicant: Applicant,
  reading: Reading,
) {
  require differ_only_in_limits(loose, tight), keeps_limits(tight, loose)
  claim if qualifies(tight, applicant, reading) { qualifies(loose, applicant, reading) }

  // Every minimum counts at least the same days under fewer limits.
  prove counts_more_days(loose.scope(applicant), tight.scope(applicant), reading)
  prove every at, part in loose.experience.including {
    narrow = tight.scope_of(tight.experience.including[at], applicant)
    counts_more_days(loose.scope_of(part, applicant), narrow, reading)
  }

  more_days_earn_no_less(applicant.jobs, loose.full_time_hours, reading)
}

// Supplying missing facts.

proof fn answers_narrow_months(exact: [Job], vague: [Job], full_time: FullTimeHours) {
  require is_filled_in(exact, vague)
  claim every scope: Scope {
    experience.earned(vague, scope, full_time, :strict)
        <= experience.earned(exact, scope, full_time, :strict)
      and experience.earned(exact, scope, full_time, :generous)
        <= experience.earned(vague, scope, full_time, :generous)
  } by {
    // Each job narrows by itself, so the whole history does.
    prove every at in 0..vague.size {
      credit.includes(exact[at].stint_of(scope, :strict), vague[at].stint_of(scope, :strict))
        and credit.includes(
          vague[at].stint_of(scope, :generous),
          exact[at].stint_of(scope, :generous),
        )
    } by {
      jobs.filling_in_narrows(exact[at], vague[at], scope)  // Its dates, hours and duties all do.
    }

    credit.longer_stints_earn_no_less(
      experience.stints_of(exact, scope, :strict),
      experience.stints_of(vague, scope, :strict),
      full_time,
    )
    credit.longer_stints_earn_no_less(
      experience.stints_of(vague, scope, :generous),
      experience.stints_of(exact, scope, :generous),
      full_time,
    )
  }
}

proof fn answers_narrow_openings(exact: Applicant, vague: Applicant, as_of: time.Date) {
  require degrees.is_filled_in(exact.degrees, vague.degrees, as_of)
  require licenses.is_filled_in(exact.licenses, vague.licenses, as_of)
  claim opens_no_later(exact, vague, as_of, :strict)
  claim opens_no_later(vague, exact, as_of, :generous)
}
