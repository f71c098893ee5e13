// Checks an applicant against a posting's minimums. This is where a caller starts.
import json { Json }
import ./applicants { Applicant }
import ./credit { Months }
import ./degrees { Degree, Needs, Uses }
import ./experience { Progress, Tally }
import ./jobs { Gap, Job, Scope }
import ./licenses { License }
import ./limits { Doubt }
import ./names { Name }
import ./postings { Posting }
import ./repeats { Repeat }
import ./routes { Route }
import ./rules
import ./verdicts { Verdict }

pub data Assessment {
  applicant: Text,
  verdict: Verdict,

  // The largest shortfall of `experience` and `including`, since one month can serve them all.
  months_missing: Months,

  experience: Progress,       // On the closest route.
  including: List<Progress>,  // One for each part of the posting's experience.
  licenses_missing: List<Name>,
  closest_route: Size,  // A position in `routes`.
  routes: List<Attempt>,
  questions: List<Question>,  // It's empty unless the verdict is `needs_clarification`.
  repeats: List<Repeat> = [],
}

// Something to ask the applicant. Each names a position in one of their lists, from 0.
pub type Question =
  | job(JobQuestion)
  | degree_subject(DegreeQuestion)
  | degree_date(DegreeQuestion)
  | license_date(LicenseQuestion)

pub data JobQuestion { job: Size, gap: Gap }
pub data DegreeQuestion { degree: Size }
pub data LicenseQuestion { license: Size }

pub Question is Json { tag = :member("about") }

// How the applicant does on one route. It leaves out the minimums that are the same on all of them.
pub data Attempt {
  route: Route,
  verdict: Verdict,
  experience: Verdict,
  months_missing: Months,
  degrees: Verdict,
  degrees_missing: Int,
  degrees_used: Uses?,  // If `degrees` needs clarification, these are the ones that might do.
}

// `questions` has no default, so that it's written even if it's empty.
pub Assessment is Json { omits_defaults = true }

pub fn assess(posting: Posting, applicant: Applicant) -> Assessment {
  claim (result.verdict == :met) == rules.qualifies(posting, applicant, :strict)
  claim (result.verdict == :unmet) == not rules.qualifies(posting, applicant, :generous)

  claim rules.has_right_routes(result, posting, applicant)
  claim rules.has_right_months(result, posting, applicant)
  claim rules.shows_largest_shortfall(result)
  claim rules.has_right_licenses(result, posting, applicant)
  claim every tried in result.routes { rules.uses_no_degree_twice(tried, applicant.degrees) }
  claim every tried in result.routes {
    rules.takes_no_student_for_a_graduate(tried, applicant.degrees, posting.as_of)
  }

  claim every tried in result.routes { rules.uses_no_month_twice(tried, posting, applicant) }
  claim repeats.are_right(result.repeats, applicant.jobs, posting.as_of)

  // Nobody is told both that they qualify and that they lack something.
  claim if result.verdict == :met {
    result.months_missing == 0 and result.licenses_missing.is_empty()
  }

  // Nobody is turned down without being shown something that they lack.
  claim if result.verdict == :unmet {
    result.months_missing > 0
      or result.routes[result.closest_route].degrees_missing > 0
      or not result.licenses_missing.is_empty()
  }

  var found = measure(posting, applicant)
  proof rules.verdict_follows(found, posting, applicant)
  if found.verdict == :needs_clarification {
    found.questions = questions(posting, applicant, found)
  }

  found.repeats = repeats.find(applicant.jobs, posting.as_of)
  found
}

fn measure(posting: Posting, applicant: Applicant) -> Assessment {
  claim rules.shows_worst_verdict(result)
  claim rules.has_right_routes(result, posting, applicant)
  claim rules.has_right_months(result, posting, applicant)
  claim rules.shows_largest_shortfall(result)
  claim rules.has_right_licenses(result, posting, applicant)
  claim every tried in result.routes { rules.uses_no_degree_twice(tried, applicant.degrees) }
  claim every tried in result.routes {
    rules.takes_no_student_for_a_graduate(tried, applicant.degrees, posting.as_of)
  }

  tally = experience.tally(applicant.jobs, posting.scope(applicant), posting.full_time_hours)
  attempts = routes.permitted(posting).map(route => attempt(route, posting, applicant, tally))
  closest_route = attempts.find_min_by(distance) else panic("there's a route with no trades")
  total = tally.toward(attempts[closest_route].route.months(posting))

  including = posting.experience.including.map(part => {
    scope = posting.scope_of(part, applicant)
    experience.tally(applicant.jobs, scope, posting.full_time_hours).toward(part.months)
  })

  var months_missing = total.missing
  for part in including { months_missing = max(months_missing, part.missing) }

  licenses_missing = licenses.missing(posting.licenses, applicant.licenses, posting.as_of)
  is_licensed: Verdict = if licenses_missing.is_empty() { :met } else { :unmet }

  Assessment {
    applicant: applicant.name,
    verdict: verdicts.worst(
      [attempts[closest_route].verdict, is_licensed] + including.map(part => part.verdict)
    ),
    months_missing,
    experience: total,
    including,
    licenses_missing,
    closest_route,
    routes: attempts,
    questions: [],
  }
}

fn attempt(route: Route, posting: Posting, applicant: Applicant, tally: Tally) -> Attempt {
  proved require tally.is_of(applicant.jobs, posting.scope(applicant), posting.full_time_hours)
  claim result.route == route
  claim rules.has_right_outcome(result, posting, applicant)
  claim rules.has_right_degrees(result, posting, applicant)
  claim rules.uses_no_degree_twice(result, applicant.degrees)
  claim rules.takes_no_student_for_a_graduate(result, applicant.degrees, posting.as_of)

  certain = degrees.assign(applicant.degrees, route.needs, posting.as_of, :strict)
  possible = degrees.assign(applicant.degrees, route.needs, posting.as_of, :generous)
  has_degrees = verdicts.decide(certain is not none, possible is not none)
  progress = tally.toward(route.months(posting))

  Attempt {
    route,
    verdict: verdicts.worst([has_degrees, progress.verdict]),
    experience: progress.verdict,
    months_missing: progress.missing,
    degrees: has_degrees,
    degrees_missing: degrees.count_missing(applicant.degrees, route.needs, posting.as_of),
    degrees_used: certain else possible,
  }
}

// Missing degrees come before months, or the months missing would rest on a degree that isn't held.
// Doubtful ones come after, or adding a vague job could switch to a route that lacks more months.
fn distance(tried: Attempt) -> (Int, Int, Months, Int) {
  (-tried.verdict.rank, tried.degrees_missing, tried.months_missing, -tried.degrees.rank)
}

// Asks only about the entries that could count toward a minimum that's in doubt.
fn questions(posting: Posting, applicant: Applicant, found: Assessment) -> List<Question> {
  has_route = found.routes.any(tried => tried.verdict == :met)
  open_routes = found.routes.filter(tried => not has_route and tried.verdict != :unmet)

  var scopes = List<Scope>(), doubts = List<Doubt>()
  if open_routes.any(tried => tried.experience != :met) {
    scopes.push(posting.scope(applicant))
    doubts += limits.doubts(posting.experience.limits(), applicant, posting.as_of)
  }

  for at, part in posting.experience.including {
    if found.including[at].verdict != :met {
      scopes.push(posting.scope_of(part, applicant))
      doubts += limits.doubts(posting.limits_on(part), applicant, posting.as_of)
    }
  }

  var asked = List<Question>()
  for at, job in applicant.jobs {
    for gap in Gap.all {
      if scopes.any(scope => job.gaps(scope).has(gap)) {
        asked.push(:job(JobQuestion { job: at, gap }))
      }
    }
  }

  open_needs = open_routes.filter(tried => tried.degrees != :met).map(tried => tried.route.needs)

  // Dates tell a second degree from the first, which is no use if the work is already enough.
  open_trades = open_needs.filter(needs => {
    untraded = Needs { for_education: needs.for_education }
    not open_routes.any(tried => tried.route.needs == untraded and tried.experience == :met)
  })

  held = applicant.degrees
  doubtful_awards =
    Set.of(open_needs.flat_map(needs => degrees.find_doubtful_awards(held, needs, posting.as_of)))
  for at in 0..held.size {
    if doubts.any(doubt => doubt.needs_subject(held[at]))
        or open_needs.any(needs => degrees.is_subject_in_doubt(held, at, needs, posting.as_of)) {
      asked.push(:degree_subject(DegreeQuestion { degree: at }))
    }

    if doubtful_awards.has(at)
        or doubts.any(doubt => doubt.needs_award_date(held[at]))
        or open_trades.any(needs => degrees.is_date_in_doubt(held, at, needs, posting.as_of)) {
      asked.push(:degree_date(DegreeQuestion { degree: at }))
    }
  }

  for at, license in applicant.licenses {
    if doubts.any(doubt => doubt.needs_issue_date(license)) {
      asked.push(:license_date(LicenseQuestion { license: at }))
    }
  }

  asked
}
