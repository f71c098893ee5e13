// Adds up a history of jobs, and measures it against a number of months.
import ./credit { FullTimeHours, Months, Stint }
import ./jobs { Job, Reading, Scope }
import ./verdicts { Verdict }

// What a history earns in one scope. `credited` and `jobs` rest only on the facts that were given,
// and `at_most` is what the missing ones could bring it to.
pub data Tally { credited: Months, at_most: Months, jobs: List<JobCredit> }

// `job` is a position in the applicant's list, from 0.
pub data JobCredit { job: Size, title: Text, months: Months }

// A tally against one minimum.
pub data Progress {
  verdict: Verdict,
  required: Months,
  credited: Months,
  missing: Months,
  jobs: List<JobCredit>,
}

// What the history earns on one reading, in hundredths of a month.
pub spec fn earned(
  history: [Job],
  scope: Scope,
  full_time: FullTimeHours,
  reading: Reading,
) -> Int {
  credit.earned(history.map(job => job.stint(scope, reading)), full_time)
}

pub spec fn Tally.is_of(self, history: [Job], scope: Scope, full_time: FullTimeHours) -> Bool {
  @credited.units == earned(history, scope, full_time, :strict)
    and @at_most.units == earned(history, scope, full_time, :generous)
    and @credited <= @at_most
}

fn stints(history: [Job], scope: Scope, reading: Reading) -> List<Stint> {
  history.map(job => job.stint(scope, reading))
}

pub fn tally(history: [Job], scope: Scope, full_time: FullTimeHours) -> Tally {
  claim result.is_of(history, scope, full_time)

  proof strict_earns_no_more(history, scope, full_time)
  certain = credit.credit(stints(history, scope, :strict), full_time)
  possible = credit.credit(stints(history, scope, :generous), full_time)

  var credits = List<JobCredit>()
  for job, months in certain.shares {
    if months > 0 {
      credits.push(JobCredit { job, title: history[job].title, months })
    }
  }

  Tally { credited: certain.total, at_most: possible.total, jobs: credits }
}

pub fn Tally.toward(self, months: Int) -> Progress {
  required = Months(months)
  Progress {
    verdict: verdicts.decide(@credited >= required, @at_most >= required),
    required,
    credited: @credited,
    missing: max(required - @credited, 0),
    jobs: @jobs,
  }
}

pub proof fn strict_earns_no_more(history: [Job], scope: Scope, full_time: FullTimeHours) {
  claim earned(history, scope, full_time, :strict) <= earned(history, scope, full_time, :generous)

  credit.longer_stints_earn_no_less(
    history.map(job => job.stint(scope, :generous)),
    history.map(job => job.stint(scope, :strict)),
    full_time,
  )
}
