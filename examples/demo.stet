// Calls the library directly, with no JSON.
import time
import /src/applicants { Applicant }
import /src/calendar { When }
import /src/jobs { End, Job }
import /src/names
import /src/postings { Experience, Posting }
import /src/qualifications

fn main() {
  posting = Posting {
    title: "Librarian",
    as_of: time.Date { year: 2026, month: 12, day: 31 },
    experience: Experience { months: 24, duties: names.of(["cataloging"]) },
  }

  job = Job {
    title: "Library Assistant",
    start: When.month(time.YearMonth { year: 2024, month: 1 }),
    end: End.present,
    hours_per_week: 20,
    duties: names.of(["Cataloging", "Shelving"]),
  }

  found = qualifications.assess(posting, Applicant { name: "Dee", jobs: [job] })
  Console.print("{found.verdict.words}, {found.months_missing} months missing")
}
