import ./credit { Months }

const auditing = names.of(["auditing"])
const audits = Scope { as_of: time.Date { year: 2026, month: 6, day: 15 }, field: auditing }

// A full-time auditing job. A date that's "" wasn't given.
fn auditor(start: Str, end: Str) -> Job {
  Job {
    title: "Auditor",
    start: When.read(start),
    end: End.read(end),
    hours_per_week: 40,
    duties: [Name("Auditing")],
  }
}

// The least and the most that a job could earn.
fn bounds(job: Job, scope: Scope = audits) -> (Months, Months) {
  (
    credit.credit([job.stint(scope, :strict)], 40).total,
    credit.credit([job.stint(scope, :generous)], 40).total,
  )
}

test "an end reads back as it's written" (end: End) { expect End.read("{end}") == end }

test "the first and the last day or month both count" {
  expect bounds(auditor("2020-01", "2020-12")) == (12, 12)
  expect bounds(auditor("2020-03", "2020-03")) == (1, 1)
  expect bounds(auditor("2021-02-15", "2021-03-31")) == (1.54, 1.54)
  expect bounds(auditor("2021-01-31", "2021-02-01")) == (0.06, 0.06)
}

test "work counts up to the posting's date" {
  expect bounds(auditor("2026-01", each("present", "2026-06", "9999"))) == (5.48, 5.48)
  expect bounds(auditor("2026-06-16", each("present", "2030-01", ""))) == (0, 0)
}

test "a job needs a duty in the field, and one from the part" {
  job = auditor("2020-01", "2020-12")
  supervising = Scope { ..audits, duties: [Name("supervising"), Name("managing")] }
  expect bounds(job, supervising) == (0, 0)
  expect bounds(Job { ..job, duties: [Name("managing")] }, supervising) == (0, 0)
  expect bounds(Job { ..job, duties: [Name("managing"), Name("auditing")] }, supervising)
    == (12, 12)
  expect bounds(Job { ..job, duties: [] }) == (0, 0)
  expect bounds(Job { ..job, duties: none }, Scope { ..audits, field: [] }) == (12, 12)
}

test "a missing or vague fact leaves a range" {
  job = auditor("2020-01", "2020-12")
  expect bounds(Job { ..job, hours_per_week: none }) == (0, 12)
  expect bounds(Job { ..job, duties: none }) == (0, 12)
  expect bounds(auditor("2026-01", "")) == (0, 5.48)
  expect bounds(auditor("", "2020-12")) == (0, 2021 * 12)
  expect bounds(auditor("2020", "2022")) == (12.06, 36)
  expect bounds(auditor("2020", "2020")) == (0, 12)
}

test "a job that ends before it starts is read as undated" {
  expect bounds(auditor("2020-02-01", "2020-01-31")) == bounds(auditor("", ""))
}

test "a job's gaps are the facts that could change what it earns" {
  expect auditor("2020-01", "2020-12").gaps(audits).is_empty()
  expect auditor(each("", "2020"), "2030").gaps(audits) == [:start]
  expect auditor("2020-01", each("", "2022")).gaps(audits) == [:end]
  expect auditor("2021-01", "2020-01").gaps(audits) == [:date_order]
  expect Job { title: "Blank" }.gaps(audits) == [:start, :end, :hours_per_week, :duties]
}

test "a job that can't count has no gaps" {
  expect Job { title: "Baker", duties: [Name("baking")] }.gaps(audits).is_empty()
  expect auditor("2027", "").gaps(audits).is_empty()
}

const mid_june = time.Date { year: 2021, month: 6, day: 16 }
const recent_audits = Scope { ..audits, opening: Opening { certain: mid_june, at_best: mid_june } }

test "work counts from the opening day itself" {
  expect bounds(auditor("2010-01", "2021-06-15"), recent_audits) == (0, 0)
  expect bounds(auditor("2010-01", "2021-06-16"), recent_audits) == (0.03, 0.03)
  expect bounds(auditor(each("2010", "2021-06"), "2021-12"), recent_audits) == (6.51, 6.51)
  expect bounds(auditor("", "2021-12"), recent_audits) == (0, 6.51)
}

test "a fact that could only change days before the opening is no gap" {
  expect Job { title: "Blank", end: End.read("2021-06-15") }.gaps(recent_audits).is_empty()
  expect auditor("2020", "2022-12").gaps(recent_audits).is_empty()
  expect auditor(each("", "2021"), "2022-12").gaps(recent_audits) == [:start]
  expect auditor("2020", each("", "2021")).gaps(recent_audits) == [:end]
  expect auditor("2011", "2010").gaps(recent_audits) == [:date_order]
}

test "an opening that's in doubt leaves a range, but makes no gap in a job" {
  scope = Scope { ..audits, opening: Opening { certain: none, at_best: mid_june } }
  expect bounds(auditor("2020", "2021-12"), scope) == (0, 6.51)
  expect auditor("2020", "2021-12").gaps(scope).is_empty()
  expect auditor("2021", "2021-12").gaps(scope) == [:start]
}
