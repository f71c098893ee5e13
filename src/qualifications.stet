// Checks an applicant against a posting's minimums. This is where a caller starts.
import json { Json }
import ./credit { Months }
import ./experience { Progress }
import ./jobs { Job, Scope }
import ./postings { Posting }
import ./verdicts { Verdict }

pub data Applicant { name: Text, jobs: List<Job> = [] }

pub Applicant is Json

pub data Assessment {
  applicant: Text,
  verdict: Verdict,

  // The largest shortfall of `experience` and `including`, since one month can serve them all.
  months_missing: Months,

  experience: Progress,
  including: List<Progress>,  // One for each part of the posting's experience.
}

pub Assessment is Json

pub fn assess(posting: Posting, applicant: Applicant) -> Assessment {
  field = Scope { as_of: posting.as_of, field: posting.experience.duties }
  total = experience.tally(applicant.jobs, field, posting.full_time_hours)
    .toward(posting.experience.months)

  including = posting.experience.including.map(part => {
    scope = Scope { ..field, duties: part.duties }
    experience.tally(applicant.jobs, scope, posting.full_time_hours).toward(part.months)
  })

  var months_missing = total.missing
  for part in including { months_missing = max(months_missing, part.missing) }

  Assessment {
    applicant: applicant.name,
    verdict: verdicts.worst([total.verdict] + including.map(part => part.verdict)),
    months_missing,
    experience: total,
    including,
  }
}
