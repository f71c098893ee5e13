// What to ask an applicant whose verdict needs clarification.
import json { Json }
import ./applicants { Applicant }
import ./degrees { Degree }
import ./experience { Progress }
import ./jobs { Gap, Job, Scope }
import ./licenses { License }
import ./limits { LimitDoubt }
import ./postings { Posting }
import ./route_doubts { RouteDoubt }
import ./routes { Attempt }

// Something to ask the applicant. Each names a position in one of their lists, from 0.
pub type Question =
  | job(JobQuestion)
  | degree_subject(DegreeQuestion)
  | degree_date(DegreeQuestion)
  | license_date(LicenseQuestion)

pub data JobQuestion { job: Size, gap: Gap }
pub data DegreeQuestion { degree: Size }
pub data LicenseQuestion { license: Size }

pub Question is Json { tag = :member("about") }

// All that keeps a verdict open. An entry is asked about only if it bears on one of these.
type Doubts {
  scopes: List<Scope>,       // The work of each minimum whose months are in doubt.
  limits: List<LimitDoubt>,  // Those minimums' limits that could open earlier.
  routes: List<RouteDoubt>,  // The routes whose degrees are in doubt.
}

// `attempts` and `parts` are how the applicant does on each route, and on each part.
pub fn to_ask(
  posting: Posting,
  applicant: Applicant,
  attempts: [Attempt],
  parts: [Progress],
) -> List<Question> {
  doubts = find_doubts(posting, applicant, attempts, parts)
  var asked = List<Question>()
  for at, job in applicant.jobs {
    for gap in Gap.all {
      if doubts.need_job_fact(job, gap) { asked.push(:job(JobQuestion { job: at, gap })) }
    }
  }

  held = applicant.degrees
  for at in 0..held.size {
    if doubts.need_subject(held, at) { asked.push(:degree_subject(DegreeQuestion { degree: at })) }
    if doubts.need_award_date(held, at) { asked.push(:degree_date(DegreeQuestion { degree: at })) }
  }

  for at, license in applicant.licenses {
    if doubts.need_issue_date(license) {
      asked.push(:license_date(LicenseQuestion { license: at }))
    }
  }

  asked
}

fn find_doubts(
  posting: Posting,
  applicant: Applicant,
  attempts: [Attempt],
  parts: [Progress],
) -> Doubts {
  // Once one route is met, the others don't matter.
  has_route = attempts.any(tried => tried.verdict == :met)
  open_routes = attempts.filter(tried => not has_route and tried.verdict != :unmet)

  var doubts = Doubts {
    scopes: [],
    limits: [],
    routes: route_doubts.find(open_routes, applicant.degrees, posting.as_of),
  }

  if open_routes.any(tried => tried.experience != :met) {
    doubts.scopes.push(posting.scope(applicant))
    doubts.limits += limits.doubts(posting.experience.limits(), applicant, posting.as_of)
  }

  for at, part in posting.experience.including {
    if parts[at].verdict != :met {
      doubts.scopes.push(posting.scope_of(part, applicant))
      doubts.limits += limits.doubts(posting.limits_on(part), applicant, posting.as_of)
    }
  }

  doubts
}

fn Doubts.need_job_fact(self, job: Job, gap: Gap) -> Bool {
  @scopes.any(scope => job.gaps(scope).has(gap))
}

fn Doubts.need_subject(self, held: [Degree], at: Size) -> Bool {
  degree = held[at]
  if degree.subject is not none { return false }

  @limits.any(limit => limit.could_reject_subject(degree))
    or @routes.any(route => route.could_reject_subject(degree))
    or @routes.any(route => route.could_repeat_by_subject(held, at))
}

fn Doubts.need_award_date(self, held: [Degree], at: Size) -> Bool {
  degree = held[at]
  if degree.awarded is not none { return false }

  @limits.any(limit => limit.could_open_earlier(degree))
    or @routes.any(route => route.could_be_pending(degree))
    or @routes.any(route => route.could_repeat_by_date(held, at))
}

fn Doubts.need_issue_date(self, license: License) -> Bool {
  license.issued is none and @limits.any(limit => limit.counts_from(license))
}
