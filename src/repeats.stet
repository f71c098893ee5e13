// Finds the entries that repeat an earlier entry of the same job, to tell the recruiter of them.
import time
import ./credit { Stint }
import ./experience
import ./jobs { Job, Scope }

// Both are positions in the applicant's list of jobs, from 0.
pub data Repeat { job: Size, of: Size }

// Each entry that certainly shares a day through `as_of` with an earlier one of the same job, along
// with the first such one.
pub fn find(history: [Job], as_of: time.Date) -> List<Repeat> {
  stints = experience.stints(history, Scope { as_of, field: [] }, :strict)
  var found = List<Repeat>()
  for job, stint in stints {
    if stint.job is none { continue }
    if stints[..job].find_where(earlier => is_repeat(stint, earlier)) is some(of) {
      found.push(Repeat { job, of })
    }
  }

  found
}

fn is_repeat(a: Stint, b: Stint) -> Bool {
  max(a.span.from, b.span.from) < min(a.span.to, b.span.to) and a.job == b.job
}
