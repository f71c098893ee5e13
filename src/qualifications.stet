// Checks an applicant against a posting's minimums. This is where a caller starts.
import json { Json }
import ./credit { Months }
import ./degrees { Degree, Uses }
import ./experience { Progress, Tally }
import ./jobs { Job, Scope }
import ./licenses { License }
import ./names { Name }
import ./postings { Posting }
import ./routes { Route }
import ./verdicts { Verdict }

pub data Applicant {
  name: Text,
  jobs: List<Job> = [],
  degrees: List<Degree> = [],
  licenses: List<License> = [],
}

pub Applicant is Json

pub data Assessment {
  applicant: Text,
  verdict: Verdict,

  // The largest shortfall of `experience` and `including`, since one month can serve them all.
  months_missing: Months,

  experience: Progress,       // On the closest route.
  including: List<Progress>,  // One for each part of the posting's experience.
  licenses_missing: List<Name>,
  closest_route: Size,  // A position in `routes`.
  routes: List<Attempt>,
}

// How the applicant does on one route. It leaves out the minimums that are the same on all of them.
pub data Attempt {
  route: Route,
  verdict: Verdict,
  months_missing: Months,
  degrees: Verdict,
  degrees_missing: Int,
  degrees_used: Uses?,  // If `degrees` needs clarification, these are the ones that might do.
}

pub Assessment is Json

pub fn assess(posting: Posting, applicant: Applicant) -> Assessment {
  field = Scope { as_of: posting.as_of, field: posting.experience.duties }
  tally = experience.tally(applicant.jobs, field, posting.full_time_hours)
  attempts = routes.permitted(posting).map(route => attempt(route, posting, applicant, tally))
  closest_route = attempts.find_min_by(distance) else panic("there's a route with no trades")
  total = tally.toward(attempts[closest_route].route.months(posting))

  including = posting.experience.including.map(part => {
    scope = Scope { ..field, duties: part.duties }
    experience.tally(applicant.jobs, scope, posting.full_time_hours).toward(part.months)
  })

  var months_missing = total.missing
  for part in including { months_missing = max(months_missing, part.missing) }

  licenses_missing = licenses.missing(posting.licenses, applicant.licenses, posting.as_of)
  is_licensed: Verdict = if licenses_missing.is_empty() { :met } else { :unmet }

  Assessment {
    applicant: applicant.name,
    verdict: verdicts.worst(
      [attempts[closest_route].verdict, is_licensed] + including.map(part => part.verdict)
    ),
    months_missing,
    experience: total,
    including,
    licenses_missing,
    closest_route,
    routes: attempts,
  }
}

fn attempt(route: Route, posting: Posting, applicant: Applicant, tally: Tally) -> Attempt {
  certain = degrees.assign(applicant.degrees, route.needs, posting.as_of, :strict)
  possible = degrees.assign(applicant.degrees, route.needs, posting.as_of, :generous)
  has_degrees = verdicts.decide(certain is not none, possible is not none)
  progress = tally.toward(route.months(posting))

  Attempt {
    route,
    verdict: verdicts.worst([has_degrees, progress.verdict]),
    months_missing: progress.missing,
    degrees: has_degrees,
    degrees_missing: degrees.count_missing(applicant.degrees, route.needs, posting.as_of),
    degrees_used: certain else possible,
  }
}

// Degrees come before months, or the months missing would rest on a degree that isn't held.
fn distance(tried: Attempt) -> (Int, Int, Int, Months) {
  (-tried.verdict.rank, tried.degrees_missing, -tried.degrees.rank, tried.months_missing)
}
