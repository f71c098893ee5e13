// A posting and some jobs that several tests share.
import time
import ./calendar { When }
import ./credit { WeeklyHours }
import ./degrees { DegreeRule }
import ./jobs { End, Job }
import ./names { Name }
import ./postings { DegreeTrade, Experience, ExperienceTrade, Part, Posting }

// Five years of accounting, two of them supervising.
pub const senior = Posting {
  title: "Senior Accountant",
  as_of: time.Date { year: 2026, month: 12, day: 31 },
  experience: Experience {
    months: 60,
    duties: [Name("accounting")],
    including: [Part { months: 24, duties: [Name("supervising")] }],
  },
}

// The same, with a bachelor's in accounting. An associate's and two more years can replace that, as
// can four more years. Any master's replaces one year, and any doctorate two.
pub const senior_with_trades = Posting {
  ..senior,
  education: DegreeRule { level: :bachelor, subjects: [Name("accounting")] },
  degree_for_experience: [
    DegreeTrade { degree: DegreeRule { level: :master }, months: 12 },
    DegreeTrade { degree: DegreeRule { level: :doctorate }, months: 24 },
  ],
  experience_for_education: [
    ExperienceTrade { months: 24, degree: DegreeRule { level: :associate } },
    ExperienceTrade { months: 48 },
  ],
}

pub fn date(text: Str) -> time.Date { time.Date.parse(text) else panic("the test's date is valid") }

// A date that's "" wasn't given.
pub fn job(start: Str, end: Str, duties: [Str], hours: WeeklyHours? = 40) -> Job {
  Job {
    title: "A job",
    start: When.read(start),
    end: End.read(end),
    hours_per_week: hours,
    duties: names.of(duties),
  }
}

pub fn accountant(start: Str, end: Str, hours: WeeklyHours? = 40) -> Job {
  job(start, end, ["accounting"], hours)
}

pub fn supervisor(start: Str, end: Str, hours: WeeklyHours? = 40) -> Job {
  job(start, end, ["accounting", "supervising"], hours)
}
