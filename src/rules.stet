// What an assessment has to say. The claims of `qualifications.assess` are written in these terms.
import time
import ./applicants { Applicant }
import ./degrees { Degree }
import ./experience { Progress }
import ./jobs { Reading, Scope }
import ./names { Name }
import ./postings { Posting }
import ./qualifications { Assessment }
import ./routes { Attempt, Route }
import ./verdicts { Verdict }

// Whether the applicant meets every minimum, by some permitted route, on one reading.
pub spec fn qualifies(posting: Posting, applicant: Applicant, reading: Reading) -> Bool {
  is_licensed = every name in posting.licenses { has_license(name, posting, applicant) }
  has_parts = every part in posting.experience.including {
    has_months(part.months, posting.scope_of(part, applicant), posting, applicant, reading)
  }

  is_licensed and has_parts and any route: Route {
    routes.is_permitted(route, posting) and completes(route, posting, applicant, reading)
  }
}

pub spec fn has_license(name: Name, posting: Posting, applicant: Applicant) -> Bool {
  any license in applicant.licenses {
    names.is_same(license.name, name)
      and (if license.issued is some(issued) { issued <= posting.as_of } else { true })
      and if license.expires is some(expires) { posting.as_of <= expires } else { true }
  }
}

pub spec fn completes(
  route: Route,
  posting: Posting,
  applicant: Applicant,
  reading: Reading,
) -> Bool {
  has_months(months_on(route, posting), posting.scope(applicant), posting, applicant, reading)
    and degrees.can_fill(applicant.degrees, route.needs, posting.as_of, reading)
}

pub spec fn months_on(route: Route, posting: Posting) -> Int {
  posting.experience.months + route.added_months - route.replaced_months
}

pub spec fn has_months(
  months: Int,
  scope: Scope,
  posting: Posting,
  applicant: Applicant,
  reading: Reading,
) -> Bool {
  experience.earned(applicant.jobs, scope, posting.full_time_hours, reading) >= 100 * months
}

// Whether a route shows degrees that fill its needs: certain ones if there are any, or else ones
// that might do, or else how many are missing.
pub spec fn has_right_degrees(tried: Attempt, posting: Posting, applicant: Applicant) -> Bool {
  held = applicant.degrees
  needs = tried.route.needs
  if tried.degrees_missing != degrees.shortfall(held, needs, posting.as_of) { return false }

  match (tried.degrees, tried.degrees_used) {
    (:met, some(uses)) => degrees.is_valid(uses, held, needs, posting.as_of, :strict)
    (:needs_clarification, some(uses)) => {
      degrees.is_valid(uses, held, needs, posting.as_of, :generous)
        and not degrees.can_fill(held, needs, posting.as_of, :strict)
    }
    (:unmet, none) => not degrees.can_fill(held, needs, posting.as_of, :generous)
    else => false
  }
}

// No route shows one degree for both uses, even if it's listed twice or once for each major, and
// none is met on two entries that might be one degree. This avoids `differs_from`, to catch a
// mistake there too.
pub spec fn uses_no_degree_twice(tried: Attempt, held: [Degree]) -> Bool {
  uses = tried.degrees_used else return tried.verdict == :unmet
  (some(a), some(b)) = (uses.for_education, uses.for_experience) else return true
  if a == b or a >= held.size or b >= held.size { return false }
  if held[a].level != held[b].level { return true }

  has_two_subjects = match (held[a].subject, held[b].subject) {
    (some(first), some(second)) => not names.is_same(first, second)
    else => tried.verdict != :met
  }

  has_two_dates = match (held[a].awarded, held[b].awarded) {
    (some(first), some(second)) => first != second
    else => tried.verdict != :met
  }

  has_two_subjects and has_two_dates
}

// No route, and no route's degrees, are met on an entry that could be awarded after `as_of`, going
// by its own date or else by the dates at its level. This avoids `fills`, to catch a mistake there.
pub spec fn takes_no_student_for_a_graduate(
  tried: Attempt,
  held: [Degree],
  as_of: time.Date,
) -> Bool {
  if tried.verdict != :met and tried.degrees != :met { return true }

  every at, degree in held {
    is_used = tried.degrees_used?.for_education == at or tried.degrees_used?.for_experience == at
    not is_used or match degree.awarded {
      some(day) => day <= as_of
      none => every other in held {
        if other.level == degree.level and other.awarded is some(day) { day <= as_of }
      }
    }
  }
}

// Whoever meets a route has worked its months in place of education, on top of each part.
pub spec fn uses_no_month_twice(tried: Attempt, posting: Posting, applicant: Applicant) -> Bool {
  if tried.verdict != :met { return true }

  added = tried.route.added_months
  total = posting.scope(applicant)
  has_months(added, total, posting, applicant, :strict)
    and every part in posting.experience.including {
      has_months(added + part.months, total, posting, applicant, :strict)
    }
}

// Whether a route's verdict and months missing follow from the posting and the application.
pub spec fn has_right_outcome(tried: Attempt, posting: Posting, applicant: Applicant) -> Bool {
  months = months_on(tried.route, posting)
  (tried.verdict == :met) == completes(tried.route, posting, applicant, :strict)
    and (tried.verdict != :unmet) == completes(tried.route, posting, applicant, :generous)
    and tried.experience == verdict_on(months, posting.scope(applicant), posting, applicant)
    and tried.months_missing.units == lacking(months, posting.scope(applicant), posting, applicant)
}

// Whether just the permitted routes are shown, each with its true result, and none is closer than
// the one that's called closest.
pub spec fn has_right_routes(found: Assessment, posting: Posting, applicant: Applicant) -> Bool {
  closest = found.routes.get(found.closest_route) else return false
  has_them_all = every route: Route {
    if routes.is_permitted(route, posting) {
      any tried in found.routes { tried.route == route }
    }
  }

  has_them_all and every tried in found.routes {
    routes.is_permitted(tried.route, posting)
      and has_right_outcome(tried, posting, applicant)
      and has_right_degrees(tried, posting, applicant)
      and not is_closer(tried, closest)
  }
}

// A better verdict comes first, then fewer degrees missing, then fewer months.
pub spec fn is_closer(a: Attempt, b: Attempt) -> Bool {
  if a.verdict != b.verdict { return a.verdict == :met or b.verdict == :unmet }
  if a.degrees_missing != b.degrees_missing { return a.degrees_missing < b.degrees_missing }
  a.months_missing < b.months_missing
}

// Whether each minimum shows what the posting asks for on the closest route, what the given facts
// earn toward it, and what that leaves missing.
pub spec fn has_right_months(found: Assessment, posting: Posting, applicant: Applicant) -> Bool {
  closest = found.routes.get(found.closest_route) else return false
  parts = posting.experience.including
  shows(
    found.experience,
    months_on(closest.route, posting),
    posting.scope(applicant),
    posting,
    applicant,
  )
    and found.including.size == parts.size
    and every at, part in parts {
      shows(found.including[at], part.months, posting.scope_of(part, applicant), posting, applicant)
    }
}

spec fn shows(
  progress: Progress,
  months: Int,
  scope: Scope,
  posting: Posting,
  applicant: Applicant,
) -> Bool {
  earned = experience.earned(applicant.jobs, scope, posting.full_time_hours, :strict)
  progress.required.units == 100 * months
    and progress.credited.units == earned
    and progress.missing.units == lacking(months, scope, posting, applicant)
    and progress.verdict == verdict_on(months, scope, posting, applicant)
    and experience.has_right_shares(progress.jobs, applicant.jobs, scope, posting.full_time_hours)
    and progress.jobs.sum(shown => shown.months.units) <= earned
    and progress.counted_from == scope.opening?.certain
    and experience.is_left_out(progress.left_out, applicant.jobs, scope, posting.full_time_hours)
}

// The hundredths of a month by which the certain work falls short.
spec fn lacking(months: Int, scope: Scope, posting: Posting, applicant: Applicant) -> Int {
  max(100 * months - experience.earned(applicant.jobs, scope, posting.full_time_hours, :strict), 0)
}

spec fn verdict_on(months: Int, scope: Scope, posting: Posting, applicant: Applicant) -> Verdict {
  if has_months(months, scope, posting, applicant, :strict) { return :met }
  if has_months(months, scope, posting, applicant, :generous) { return :needs_clarification }
  :unmet
}

pub spec fn shows_largest_shortfall(found: Assessment) -> Bool {
  is_one_of_them = found.experience.missing == found.months_missing
    or any part in found.including { part.missing == found.months_missing }

  is_one_of_them
    and found.experience.missing <= found.months_missing
    and every part in found.including { part.missing <= found.months_missing }
}

pub spec fn has_right_licenses(found: Assessment, posting: Posting, applicant: Applicant) -> Bool {
  found.licenses_missing
    == posting.licenses.filter(name => not has_license(name, posting, applicant))
}

pub spec fn shows_worst_verdict(found: Assessment) -> Bool {
  closest = found.routes.get(found.closest_route) else return false
  is_licensed = found.licenses_missing.is_empty()
  is_certain = closest.verdict == :met and every part in found.including { part.verdict == :met }
  is_possible = closest.verdict != :unmet
    and every part in found.including { part.verdict != :unmet }
  (found.verdict == :met) == (is_licensed and is_certain)
    and (found.verdict != :unmet) == (is_licensed and is_possible)
}

// An assessment that's right about each minimum is right about the applicant.
pub proof fn verdict_follows(found: Assessment, posting: Posting, applicant: Applicant) {
  require has_right_routes(found, posting, applicant), has_right_months(found, posting, applicant)
  require has_right_licenses(found, posting, applicant), shows_worst_verdict(found)
  claim (found.verdict == :met) == qualifies(posting, applicant, :strict)
  claim (found.verdict == :unmet) == not qualifies(posting, applicant, :generous)

  prove every at, part in posting.experience.including {
    (found.including[at].verdict != :unmet)
      == has_months(part.months, posting.scope_of(part, applicant), posting, applicant, :generous)
  } by {
    experience.strict_earns_no_more(
      applicant.jobs,
      posting.scope_of(part, applicant),
      posting.full_time_hours,
    )
  }
}

// Putting the verdict first never passes over a route that lacks fewer degrees, or that lacks as
// many degrees and fewer months.
pub proof fn closest_lacks_least(
  closest: Attempt,
  other: Attempt,
  posting: Posting,
  applicant: Applicant,
) {
  require has_right_outcome(closest, posting, applicant),
    has_right_outcome(other, posting, applicant)
  require has_right_degrees(closest, posting, applicant),
    has_right_degrees(other, posting, applicant)
  require not is_closer(other, closest)
  claim closest.degrees_missing <= other.degrees_missing
  claim if closest.degrees_missing == other.degrees_missing {
    closest.months_missing <= other.months_missing
  }
}
