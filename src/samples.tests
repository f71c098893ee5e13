// A posting and some jobs that several tests share.
import time
import ./calendar { When }
import ./credit { WeeklyHours }
import ./jobs { End, Job }
import ./names { Name }
import ./postings { Experience, Part, Posting }

// Five years of accounting, two of them supervising.
pub const senior = Posting {
  title: "Senior Accountant",
  as_of: time.Date { year: 2026, month: 12, day: 31 },
  experience: Experience {
    months: 60,
    duties: ["accounting"],
    including: [Part { months: 24, duties: ["supervising"] }],
  },
}

// A date that's "" wasn't given.
pub fn job(start: Str, end: Str, take duties: List<Name>?, hours: WeeklyHours? = 40) -> Job {
  Job { title: "A job", start: When.read(start), end: End.read(end), hours_per_week: hours, duties }
}

pub fn accountant(start: Str, end: Str, hours: WeeklyHours? = 40) -> Job {
  job(start, end, ["accounting"], hours)
}

pub fn supervisor(start: Str, end: Str, hours: WeeklyHours? = 40) -> Job {
  job(start, end, ["accounting", "supervising"], hours)
}
