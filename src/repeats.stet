// Finds the entries that repeat an earlier entry of the same job, to tell the recruiter of them.
import time
import ./calendar { day_span }
import ./credit { Stint }
import ./days
import ./experience
import ./jobs { Job, Scope }

// Both are positions in the applicant's list of jobs, from 0.
pub data Repeat { job: Size, of: Size }

// Whether two entries are of the same job, and certainly share a day through `as_of`.
spec fn overlap(a: Job, b: Job, as_of: time.Date) -> Bool {
  a.key() is not none and a.key() == b.key() and any day: time.Date {
    day <= as_of and days.is_held_on(day, a, :strict) and days.is_held_on(day, b, :strict)
  }
}

// The first earlier entry that the one at `at` overlaps.
spec fn original(history: [Job], at: Int, as_of: time.Date) -> Int? {
  job = history.get(at) else return none
  history[..at].find_where(earlier => overlap(job, earlier, as_of))
}

// Whether just the entries that overlap an earlier one are listed, in order, each with the first.
pub spec fn are_right(found: [Repeat], history: [Job], as_of: time.Date) -> Bool {
  repeating = range_list(0, history.size).filter(at => original(history, at, as_of) is not none)
  found.map(shown => Int(shown.job)) == repeating
    and every shown in found { original(history, shown.job, as_of) == Int(shown.of) }
}

pub fn find(history: [Job], as_of: time.Date) -> List<Repeat> {
  claim are_right(result, history, as_of)

  stints = experience.stints(history, Scope { as_of, field: [] }, :strict)
  var found = List<Repeat>()
  for job, stint in stints {
    invariant found.map(shown => Int(shown.job))
      == range_list(0, job).filter(at => original(history, at, as_of) is not none)
    invariant every shown in found { original(history, shown.job, as_of) == Int(shown.of) }

    prove every at in 0..job {
      overlap(history[job], history[at], as_of)
        == (stint.key is not none and is_repeat(stint, stints[at]))
    } by {
      spans_meet_on_a_day(history[job], history[at], as_of)
    }

    if stint.key is none { continue }
    if stints[..job].find_where(earlier => is_repeat(stint, earlier)) is some(of) {
      found.push(Repeat { job, of })
    }
  }

  found
}

fn is_repeat(a: Stint, b: Stint) -> Bool {
  max(a.span.from, b.span.from) < min(a.span.to, b.span.to) and a.key == b.key
}

spec fn certain_span(job: Job, as_of: time.Date) -> calendar.Span {
  job.stint_of(Scope { as_of, field: [] }, :strict).span
}

proof fn spans_meet_on_a_day(a: Job, b: Job, as_of: time.Date) {
  spec first = certain_span(a, as_of)
  spec second = certain_span(b, as_of)
  spec meet = max(first.from, second.from) < min(first.to, second.to)
  claim meet == any day: time.Date {
    day <= as_of and days.is_held_on(day, a, :strict) and days.is_held_on(day, b, :strict)
  }

  // If they meet, they share the first day of the one that starts later.
  spec later = if first.from < second.from { b } else { a }
  if meet and later.start is some(start) {
    spec day = if start is :year(_) { start.last_day() } else { start.first_day() }
    span_follows_dates(a, as_of, day)
    span_follows_dates(b, as_of, day)
  }
}

proof fn span_follows_dates(job: Job, as_of: time.Date, day: time.Date) {
  spec span = certain_span(job, as_of)
  claim (span.from <= day_span(day).from < span.to)
    == (day <= as_of and days.is_held_on(day, job, :strict))

  // A span is the same whatever the hours, and a job that has some has them on just those days.
  spec working = Job { ..job, hours_per_week: 1 }
  days.stint_follows_dates(working, Scope { as_of, field: [] }, :strict, day, day_span(day).from)
}
