// Adds up a history of jobs, and measures it against a number of months.
import time
import ./credit { FullTimeHours, Months, Stint }
import ./jobs { Job, Reading, Scope }
import ./verdicts { Verdict }

// What a history earns in one scope. `credited` and `jobs` rest only on the facts that were given,
// and `at_most` is what the missing ones could bring it to.
pub data Tally {
  credited: Months,
  at_most: Months,
  jobs: List<JobCredit>,
  counted_from: time.Date?,
  left_out: Months?,
}

// `job` is a position in the applicant's list, from 0.
pub data JobCredit { job: Size, title: Text, months: Months }

// A tally against one minimum.
pub data Progress {
  verdict: Verdict,
  required: Months,
  credited: Months,
  missing: Months,
  jobs: List<JobCredit>,

  // These two are none unless the minimum is under a limit, its own or the total's.
  counted_from: time.Date? = none,  // It's also none unless each limit has a certain opening.
  left_out: Months? = none,  // What it would be credited with under no limit, less `credited`.
}

// What the history earns on one reading, in hundredths of a month.
pub spec fn earned(
  history: [Job],
  scope: Scope,
  full_time: FullTimeHours,
  reading: Reading,
) -> Int {
  credit.earned(stints_of(history, scope, reading), full_time)
}

pub spec fn Tally.is_of(self, history: [Job], scope: Scope, full_time: FullTimeHours) -> Bool {
  @credited.units == earned(history, scope, full_time, :strict)
    and @at_most.units == earned(history, scope, full_time, :generous)
    and @credited <= @at_most
    and has_right_shares(@jobs, history, scope, full_time)
    and @jobs.sum(shown => shown.months.units) <= @credited.units
    and @counted_from == scope.opening?.certain
    and is_left_out(@left_out, history, scope, full_time)
}

// Whether `shown` is what the limits take from the certain credit, or none if there are no limits.
pub spec fn is_left_out(
  shown: Months?,
  history: [Job],
  scope: Scope,
  full_time: FullTimeHours,
) -> Bool {
  months = shown else return scope.opening is none
  unlimited = earned(history, Scope { ..scope, opening: none }, full_time, :strict)
  scope.opening is not none
    and months.units == unlimited - earned(history, scope, full_time, :strict)
}

// The hundredths of a month that one job's certain work adds to the jobs listed before it.
pub spec fn share_of(history: [Job], at: Int, scope: Scope, full_time: FullTimeHours) -> Int {
  credit.share_of(stints_of(history, scope, :strict), at, full_time)
}

// Whether just the jobs that have a share are listed, in order, each with its own title and share.
pub spec fn has_right_shares(
  credits: [JobCredit],
  history: [Job],
  scope: Scope,
  full_time: FullTimeHours,
) -> Bool {
  earners = range_list(0, history.size).filter(at => share_of(history, at, scope, full_time) > 0)
  credits.map(shown => Int(shown.job)) == earners and every shown in credits {
    history.get(shown.job)?.title == shown.title
      and shown.months.units == share_of(history, shown.job, scope, full_time)
  }
}

pub spec fn stints_of(history: [Job], scope: Scope, reading: Reading) -> [Stint] {
  history.map(job => job.stint_of(scope, reading))
}

pub fn stints(history: [Job], scope: Scope, reading: Reading) -> List<Stint> {
  claim result == stints_of(history, scope, reading)

  history.map(job => job.stint(scope, reading))
}

pub fn tally(history: [Job], scope: Scope, full_time: FullTimeHours) -> Tally {
  claim result.is_of(history, scope, full_time)

  proof strict_earns_no_more(history, scope, full_time)
  certain = credit.credit(stints(history, scope, :strict), full_time)
  possible = credit.credit(stints(history, scope, :generous), full_time)

  var left_out: Months? = none
  if scope.opening is not none {
    unlimited = credit.credit(stints(history, Scope { ..scope, opening: none }, :strict), full_time)
    left_out = unlimited.total - certain.total
  }

  Tally {
    credited: certain.total,
    at_most: possible.total,
    jobs: job_credits(history, certain.shares),
    counted_from: scope.opening?.certain,
    left_out,
  }
}

fn job_credits(history: [Job], shares: [Months]) -> List<JobCredit> {
  require shares.size == history.size
  proved require every share in shares { share >= 0 }
  claim result.sum(shown => shown.months.units) == shares.sum(share => share.units)
  claim result.map(shown => Int(shown.job))
    == range_list(0, shares.size).filter(at => shares[at] > 0)
  claim every shown in result {
    shown.job < history.size
      and history[shown.job].title == shown.title
      and shown.months == shares[shown.job]
  }

  var credits = List<JobCredit>()
  for job, months in shares {
    if months > 0 {
      credits.push(JobCredit { job, title: history[job].title, months })
    }
  }

  credits
}

pub fn Tally.toward(self, months: Int) -> Progress {
  required = Months(months)
  Progress {
    verdict: verdicts.decide(@credited >= required, @at_most >= required),
    required,
    credited: @credited,
    missing: max(required - @credited, 0),
    jobs: @jobs,
    counted_from: @counted_from,
    left_out: @left_out,
  }
}

pub proof fn strict_earns_no_more(history: [Job], scope: Scope, full_time: FullTimeHours) {
  claim earned(history, scope, full_time, :strict) <= earned(history, scope, full_time, :generous)

  credit.longer_stints_earn_no_less(
    stints_of(history, scope, :generous),
    stints_of(history, scope, :strict),
    full_time,
  )
}
