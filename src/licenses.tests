// Which licenses are held.
import ./applicants { Applicant }
import ./postings { Posting }
import ./qualifications { assess }
import ./samples { outcome, senior, supervisor }

test "a license is valid through the day that it expires" {
  today = time.Date { year: 2026, month: 6, day: 15 }
  lapsed = License { name: Name("CPA"), expires: today.plus_days(-1) }
  expect missing([Name("CPA"), Name("CIA")], [lapsed, License { name: Name("cia") }], today)
    == [Name("CPA")]
  expect missing([Name("CPA")], [lapsed, License { name: Name("CPA"), expires: today }], today)
    .is_empty()
}

test "a license is held from the day that it's issued" {
  today = time.Date { year: 2026, month: 6, day: 15 }
  held = [License { name: Name("RN"), issued: today }]
  expect missing([Name("RN")], held, today).is_empty()
  expect missing([Name("RN")], held, today.with_day(14)) == [Name("RN")]
}

test "no amount of experience replaces a license" {
  posting = Posting { ..senior, licenses: [Name("CPA")] }
  veteran = Applicant { name: "Ann", jobs: [supervisor("1990-01", "present")] }
  expect outcome(assess(posting, veteran)) == (:unmet, 0)
  expect assess(posting, veteran).licenses_missing == [Name("CPA")]
  expect assess(posting, Applicant { ..veteran, licenses: [License { name: Name("cpa") }] }).verdict
    == :met
}
