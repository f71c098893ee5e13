// The postings, jobs and degrees that several tests share, and short ways to assess them.
import time
import ./applicants { Applicant }
import ./calendar { When }
import ./credit { Months, WeeklyHours }
import ./degrees { Degree, DegreeRule }
import ./experience { Progress }
import ./jobs { End, Gap, Job }
import ./names { Name }
import ./postings { DegreeTrade, Experience, ExperienceTrade, Part, Posting }
import ./qualifications { Assessment, assess }
import ./questions { DegreeQuestion, JobQuestion, Question }
import ./verdicts { Verdict }

// Five years of accounting, two of them supervising.
pub const senior = Posting {
  title: "Senior Accountant",
  as_of: time.Date { year: 2026, month: 12, day: 31 },
  experience: Experience {
    months: 60,
    duties: [Name("accounting")],
    including: [Part { months: 24, duties: [Name("supervising")] }],
  },
}

// The same, with a bachelor's in accounting. An associate's and two more years can replace that, as
// can four more years. Any master's replaces one year, and any doctorate two.
pub const senior_with_trades = Posting {
  ..senior,
  education: DegreeRule { level: :bachelor, subjects: [Name("accounting")] },
  degree_for_experience: [
    DegreeTrade { degree: DegreeRule { level: :master }, months: 12 },
    DegreeTrade { degree: DegreeRule { level: :doctorate }, months: 24 },
  ],
  experience_for_education: [
    ExperienceTrade { months: 24, degree: DegreeRule { level: :associate } },
    ExperienceTrade { months: 48 },
  ],
}

pub fn asking_for(take wanted: Experience) -> Posting { Posting { ..senior, experience: wanted } }

pub fn date(text: Str) -> time.Date { time.Date.parse(text) else panic("the test's date is valid") }

// A date that's "" wasn't given.
pub fn job(start: Str, end: Str, duties: [Str], hours: WeeklyHours? = 40) -> Job {
  Job {
    title: "A job",
    start: When.read(start),
    end: End.read(end),
    hours_per_week: hours,
    duties: names.of(duties),
  }
}

pub fn accountant(start: Str, end: Str, hours: WeeklyHours? = 40) -> Job {
  job(start, end, ["accounting"], hours)
}

pub fn supervisor(start: Str, end: Str, hours: WeeklyHours? = 40) -> Job {
  job(start, end, ["accounting", "supervising"], hours)
}

pub const bachelor = Degree { level: :bachelor, subject: Name("accounting") }
pub const master = Degree { level: :master, subject: Name("accounting") }
pub const doctorate = Degree { level: :doctorate, subject: Name("history") }
pub fn awarded(degree: Degree, day: Str) -> Degree { Degree { ..degree, awarded: date(day) } }

pub const any_master = DegreeRule { level: :master }
pub const accounting_master = DegreeRule { level: :master, subjects: [Name("accounting")] }

pub fn assess_jobs(take history: List<Job>, posting: Posting = senior) -> Assessment {
  assess(posting, Applicant { name: "Ann", jobs: history })
}

// Assesses someone who has these degrees, and has supervised accountants for some years.
pub fn assess_degrees(
  take held: List<Degree>,
  years: Int,
  posting: Posting = senior_with_trades,
) -> Assessment {
  history = [supervisor("{2027 - years}-01", "present")]
  assess(posting, Applicant { name: "Ann", jobs: history, degrees: held })
}

pub fn outcome(assessment: Assessment) -> (Verdict, Months) {
  (assessment.verdict, assessment.months_missing)
}

pub fn credits(progress: Progress) -> List<(Int, Months)> {
  progress.jobs.map(credited => (Int(credited.job), credited.months))
}

pub fn about_job(at: Size, gap: Gap) -> Question { :job(JobQuestion { job: at, gap }) }
pub fn about_subject(at: Size) -> Question { :degree_subject(DegreeQuestion { degree: at }) }
pub fn about_award_date(at: Size) -> Question { :degree_date(DegreeQuestion { degree: at }) }
