// Checks an applicant against a posting's minimums. This is where a caller starts.
import json { Json }
import ./credit { Months }
import ./degrees { Degree, Uses }
import ./experience { Progress, Tally }
import ./jobs { Gap, Job, Reading, Scope }
import ./licenses { License }
import ./names { Name }
import ./postings { Posting }
import ./routes { Route }
import ./verdicts { Verdict }

pub data Applicant {
  name: Text,
  jobs: List<Job> = [],
  degrees: List<Degree> = [],
  licenses: List<License> = [],
}

pub Applicant is Json

pub data Assessment {
  applicant: Text,
  verdict: Verdict,

  // The largest shortfall of `experience` and `including`, since one month can serve them all.
  months_missing: Months,

  experience: Progress,       // On the closest route.
  including: List<Progress>,  // One for each part of the posting's experience.
  licenses_missing: List<Name>,
  closest_route: Size,  // A position in `routes`.
  routes: List<Attempt>,
  questions: List<Question> = [],  // It's empty unless the verdict is `needs_clarification`.
}

// Something to ask the applicant. `job` and `degree` are positions in their lists, from 0.
pub type Question = job(JobQuestion) | degree_subject(DegreeQuestion)

pub data JobQuestion { job: Size, gap: Gap }
pub data DegreeQuestion { degree: Size }

pub Question is Json { tag = :member("about") }

// How the applicant does on one route. It leaves out the minimums that are the same on all of them.
pub data Attempt {
  route: Route,
  verdict: Verdict,
  experience: Verdict,
  months_missing: Months,
  degrees: Verdict,
  degrees_missing: Int,
  degrees_used: Uses?,  // If `degrees` needs clarification, these are the ones that might do.
}

pub Assessment is Json

// Whether the applicant meets every minimum, by some permitted route, on one reading.
pub spec fn qualifies(posting: Posting, applicant: Applicant, reading: Reading) -> Bool {
  is_licensed = every name in posting.licenses {
    any license in applicant.licenses { license.serves_as(name, posting.as_of) }
  }

  has_parts = every part in posting.experience.including {
    has_months(part.months, posting.scope_of(part), posting, applicant, reading)
  }

  is_licensed and has_parts and any route: Route {
    routes.is_permitted(route, posting) and completes(route, posting, applicant, reading)
  }
}

pub spec fn completes(
  route: Route,
  posting: Posting,
  applicant: Applicant,
  reading: Reading,
) -> Bool {
  months = posting.experience.months + route.added_months - route.replaced_months
  has_months(months, posting.scope(), posting, applicant, reading)
    and degrees.can_fill(applicant.degrees, route.needs, posting.as_of, reading)
}

pub spec fn has_months(
  months: Int,
  scope: Scope,
  posting: Posting,
  applicant: Applicant,
  reading: Reading,
) -> Bool {
  experience.earned(applicant.jobs, scope, posting.full_time_hours, reading) >= 100 * months
}

// Whether a route shows degrees that fill its needs: certain ones if there are any, or else ones
// that might do, or else how many are missing.
pub spec fn has_right_degrees(tried: Attempt, posting: Posting, applicant: Applicant) -> Bool {
  held = applicant.degrees
  needs = tried.route.needs
  if tried.degrees_missing != degrees.shortfall(held, needs, posting.as_of) { return false }

  match (tried.degrees, tried.degrees_used) {
    (:met, some(uses)) => degrees.is_valid(uses, held, needs, posting.as_of, :strict)
    (:needs_clarification, some(uses)) => {
      degrees.is_valid(uses, held, needs, posting.as_of, :generous)
        and not degrees.can_fill(held, needs, posting.as_of, :strict)
    }
    (:unmet, none) => not degrees.can_fill(held, needs, posting.as_of, :generous)
    else => false
  }
}

// No route shows one degree for both uses, even if it's listed twice, and none is met on two
// entries that might be one degree. This avoids `differs_from`, to catch a mistake there too.
pub spec fn uses_no_degree_twice(tried: Attempt, held: [Degree]) -> Bool {
  uses = tried.degrees_used else return tried.verdict == :unmet
  (some(a), some(b)) = (uses.for_education, uses.for_experience) else return true
  if a == b or a >= held.size or b >= held.size { return false }
  if held[a].level != held[b].level { return true }

  (some(first), some(second)) = (held[a].subject, held[b].subject) else return tried.verdict != :met
  not names.is_same(first, second)
}

// Whether each minimum shows what the given facts earn toward it, and what that leaves missing.
pub spec fn has_right_months(found: Assessment, posting: Posting, applicant: Applicant) -> Bool {
  parts = posting.experience.including
  shows(found.experience, posting.scope(), posting, applicant)
    and found.including.size == parts.size
    and every at in 0..parts.size {
      shows(found.including[at], posting.scope_of(parts[at]), posting, applicant)
    }
}

spec fn shows(progress: Progress, scope: Scope, posting: Posting, applicant: Applicant) -> Bool {
  earned = experience.earned(applicant.jobs, scope, posting.full_time_hours, :strict)
  progress.credited.units == earned
    and progress.missing.units == max(progress.required.units - earned, 0)
}

pub fn assess(posting: Posting, applicant: Applicant) -> Assessment {
  claim (result.verdict == :met) == qualifies(posting, applicant, :strict)
  claim (result.verdict == :unmet) == not qualifies(posting, applicant, :generous)

  claim every tried in result.routes { has_right_degrees(tried, posting, applicant) }
  claim every tried in result.routes { uses_no_degree_twice(tried, applicant.degrees) }
  claim has_right_months(result, posting, applicant)

  var found = measure(posting, applicant)
  if found.verdict == :needs_clarification {
    found.questions = questions(posting, applicant, found)
  }

  found
}

fn measure(posting: Posting, applicant: Applicant) -> Assessment {
  claim (result.verdict == :met) == qualifies(posting, applicant, :strict)
  claim (result.verdict == :unmet) == not qualifies(posting, applicant, :generous)
  claim every tried in result.routes { has_right_degrees(tried, posting, applicant) }
  claim every tried in result.routes { uses_no_degree_twice(tried, applicant.degrees) }
  claim has_right_months(result, posting, applicant)

  tally = experience.tally(applicant.jobs, posting.scope(), posting.full_time_hours)
  attempts = routes.permitted(posting).map(route => attempt(route, posting, applicant, tally))
  closest_route = attempts.find_min_by(distance) else panic("there's a route with no trades")
  total = tally.toward(attempts[closest_route].route.months(posting))

  including = posting.experience.including.map(part => {
    scope = posting.scope_of(part)
    experience.tally(applicant.jobs, scope, posting.full_time_hours).toward(part.months)
  })

  var months_missing = total.missing
  for part in including { months_missing = max(months_missing, part.missing) }

  licenses_missing = licenses.missing(posting.licenses, applicant.licenses, posting.as_of)
  is_licensed: Verdict = if licenses_missing.is_empty() { :met } else { :unmet }

  Assessment {
    applicant: applicant.name,
    verdict: verdicts.worst(
      [attempts[closest_route].verdict, is_licensed] + including.map(part => part.verdict)
    ),
    months_missing,
    experience: total,
    including,
    licenses_missing,
    closest_route,
    routes: attempts,
  }
}

fn attempt(route: Route, posting: Posting, applicant: Applicant, tally: Tally) -> Attempt {
  spec required = 100 * (posting.experience.months + route.added_months - route.replaced_months)
  spec is_certain = degrees.can_fill(applicant.degrees, route.needs, posting.as_of, :strict)
  spec is_possible = degrees.can_fill(applicant.degrees, route.needs, posting.as_of, :generous)

  proved require tally.credited <= tally.at_most
  claim result.route == route
  claim (result.verdict == :met) == (is_certain and tally.credited.units >= required)
  claim (result.verdict != :unmet) == (is_possible and tally.at_most.units >= required)
  claim has_right_degrees(result, posting, applicant)
  claim uses_no_degree_twice(result, applicant.degrees)

  certain = degrees.assign(applicant.degrees, route.needs, posting.as_of, :strict)
  possible = degrees.assign(applicant.degrees, route.needs, posting.as_of, :generous)
  has_degrees = verdicts.decide(certain is not none, possible is not none)
  progress = tally.toward(route.months(posting))

  Attempt {
    route,
    verdict: verdicts.worst([has_degrees, progress.verdict]),
    experience: progress.verdict,
    months_missing: progress.missing,
    degrees: has_degrees,
    degrees_missing: degrees.count_missing(applicant.degrees, route.needs, posting.as_of),
    degrees_used: certain else possible,
  }
}

// Missing degrees come before months, or the months missing would rest on a degree that isn't held.
// Doubtful ones come after, or adding a vague job could switch to a route that lacks more months.
fn distance(tried: Attempt) -> (Int, Int, Months, Int) {
  (-tried.verdict.rank, tried.degrees_missing, tried.months_missing, -tried.degrees.rank)
}

// Asks only about the jobs and degrees that could count toward a minimum that's in doubt.
fn questions(posting: Posting, applicant: Applicant, found: Assessment) -> List<Question> {
  has_route = found.routes.any(tried => tried.verdict == :met)
  open_routes = found.routes.filter(tried => not has_route and tried.verdict != :unmet)

  var scopes = List<Scope>()
  if open_routes.any(tried => tried.experience != :met) { scopes.push(posting.scope()) }
  for at, part in posting.experience.including {
    if found.including[at].verdict != :met { scopes.push(posting.scope_of(part)) }
  }

  var asked = List<Question>()
  for at, job in applicant.jobs {
    for gap in Gap.all {
      if scopes.any(scope => job.gaps(scope).has(gap)) {
        asked.push(:job(JobQuestion { job: at, gap }))
      }
    }
  }

  open_needs = open_routes.filter(tried => tried.degrees != :met).map(tried => tried.route.needs)
  for at in 0..applicant.degrees.size {
    if open_needs.any(needs => degrees.is_in_doubt(applicant.degrees, at, needs, posting.as_of)) {
      asked.push(:degree_subject(DegreeQuestion { degree: at }))
    }
  }

  asked
}
