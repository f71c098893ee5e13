// Checks an applicant against a posting's minimums. This is where a caller starts.
import json { Json }
import ./applicants { Applicant }
import ./credit { Months }
import ./degrees
import ./experience { Progress, Tally }
import ./licenses
import ./names { Name }
import ./postings { Posting }
import ./questions { Question }
import ./repeats { Repeat }
import ./routes { Attempt, Route }
import ./rules
import ./verdicts { Verdict }

pub data Assessment {
  applicant: Text,
  verdict: Verdict,

  // The largest shortfall of `experience` and `including`, since one month can serve them all.
  months_missing: Months,

  experience: Progress,       // On the closest route.
  including: List<Progress>,  // One for each part of the posting's experience.
  licenses_missing: List<Name>,
  closest_route: Size,  // A position in `routes`.
  routes: List<Attempt>,
  questions: List<Question>,  // It's empty unless the verdict is `needs_clarification`.
  repeats: List<Repeat> = [],
}

// `questions` has no default, so that it's written even if it's empty.
pub Assessment is Json { omits_defaults = true }

pub fn assess(posting: Posting, applicant: Applicant) -> Assessment {
  claim (result.verdict == :met) == rules.qualifies(posting, applicant, :strict)
  claim (result.verdict == :unmet) == not rules.qualifies(posting, applicant, :generous)

  claim rules.has_right_routes(result, posting, applicant)
  claim rules.has_right_months(result, posting, applicant)
  claim rules.shows_largest_shortfall(result)
  claim rules.has_right_licenses(result, posting, applicant)
  claim every tried in result.routes { rules.uses_no_degree_twice(tried, applicant.degrees) }
  claim every tried in result.routes {
    rules.takes_no_student_for_a_graduate(tried, applicant.degrees, posting.as_of)
  }

  claim every tried in result.routes { rules.uses_no_month_twice(tried, posting, applicant) }
  claim repeats.are_right(result.repeats, applicant.jobs, posting.as_of)

  // Nobody is told both that they qualify and that they lack something.
  claim if result.verdict == :met {
    result.months_missing == 0 and result.licenses_missing.is_empty()
  }

  // Nobody is turned down without being shown something that they lack.
  claim if result.verdict == :unmet {
    result.months_missing > 0
      or result.routes[result.closest_route].degrees_missing > 0
      or not result.licenses_missing.is_empty()
  }

  var found = measure(posting, applicant)
  proof rules.verdict_follows(found, posting, applicant)
  if found.verdict == :needs_clarification {
    found.questions = questions.to_ask(posting, applicant, found.routes, found.including)
  }

  found.repeats = repeats.find(applicant.jobs, posting.as_of)
  found
}

fn measure(posting: Posting, applicant: Applicant) -> Assessment {
  claim rules.shows_worst_verdict(result)
  claim rules.has_right_routes(result, posting, applicant)
  claim rules.has_right_months(result, posting, applicant)
  claim rules.shows_largest_shortfall(result)
  claim rules.has_right_licenses(result, posting, applicant)
  claim every tried in result.routes { rules.uses_no_degree_twice(tried, applicant.degrees) }
  claim every tried in result.routes {
    rules.takes_no_student_for_a_graduate(tried, applicant.degrees, posting.as_of)
  }

  tally = experience.tally(applicant.jobs, posting.scope(applicant), posting.full_time_hours)
  attempts = routes.permitted(posting).map(route => attempt(route, posting, applicant, tally))
  closest_route = attempts.find_min_by(distance) else panic("there's a route with no trades")
  total = tally.toward(attempts[closest_route].route.months(posting))

  including = posting.experience.including.map(part => {
    scope = posting.scope_of(part, applicant)
    experience.tally(applicant.jobs, scope, posting.full_time_hours).toward(part.months)
  })

  var months_missing = total.missing
  for part in including { months_missing = max(months_missing, part.missing) }

  licenses_missing = licenses.missing(posting.licenses, applicant.licenses, posting.as_of)
  is_licensed: Verdict = if licenses_missing.is_empty() { :met } else { :unmet }

  Assessment {
    applicant: applicant.name,
    verdict: verdicts.worst(
      [attempts[closest_route].verdict, is_licensed] + including.map(part => part.verdict)
    ),
    months_missing,
    experience: total,
    including,
    licenses_missing,
    closest_route,
    routes: attempts,
    questions: [],
  }
}

fn attempt(route: Route, posting: Posting, applicant: Applicant, tally: Tally) -> Attempt {
  proved require tally.is_of(applicant.jobs, posting.scope(applicant), posting.full_time_hours)
  claim result.route == route
  claim rules.has_right_outcome(result, posting, applicant)
  claim rules.has_right_degrees(result, posting, applicant)
  claim rules.uses_no_degree_twice(result, applicant.degrees)
  claim rules.takes_no_student_for_a_graduate(result, applicant.degrees, posting.as_of)

  certain = degrees.assign(applicant.degrees, route.needs, posting.as_of, :strict)
  possible = degrees.assign(applicant.degrees, route.needs, posting.as_of, :generous)
  has_degrees = verdicts.decide(certain is not none, possible is not none)
  progress = tally.toward(route.months(posting))

  Attempt {
    route,
    verdict: verdicts.worst([has_degrees, progress.verdict]),
    experience: progress.verdict,
    months_missing: progress.missing,
    degrees: has_degrees,
    degrees_missing: degrees.count_missing(applicant.degrees, route.needs, posting.as_of),
    degrees_used: certain else possible,
  }
}

// Missing degrees come before months, or the months missing would rest on a degree that isn't held.
// Doubtful ones come after, or adding a vague job could switch to a route that lacks more months.
fn distance(tried: Attempt) -> (Int, Int, Months, Int) {
  (-tried.verdict.rank, tried.degrees_missing, tried.months_missing, -tried.degrees.rank)
}
