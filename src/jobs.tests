import ./credit { Months }
import ./samples { accountant }

const accounting = names.of(["Accounting"])
const in_field = Scope { as_of: time.Date { year: 2026, month: 6, day: 15 }, field: accounting }

// The least and the most that a job could earn.
fn bounds(job: Job, scope: Scope = in_field) -> (Months, Months) {
  (
    credit.credit([job.stint(scope, :strict)], 40).total,
    credit.credit([job.stint(scope, :generous)], 40).total,
  )
}

test "an end reads back as it's written" (end: End) { expect End.read("{end}") == end }

test "the first and the last day or month both count" {
  expect bounds(accountant("2020-01", "2020-12")) == (12, 12)
  expect bounds(accountant("2020-03", "2020-03")) == (1, 1)
  expect bounds(accountant("2021-02-15", "2021-03-31")) == (1.54, 1.54)
  expect bounds(accountant("2021-01-31", "2021-02-01")) == (0.06, 0.06)
}

test "two stints of one job count once" {
  half_time = Job { ..accountant("2020-01", "2020-12", 20), employer: Name("Acme") }
  stint = half_time.stint(in_field, each(Reading.all))
  expect credit.credit([stint, stint], 40).total == 6
}

test "work counts up to the posting's date" {
  expect bounds(accountant("2026-01", each("present", "2026-06", "9999"))) == (5.48, 5.48)
  expect bounds(accountant("2026-06-16", each("present", "2030-01", ""))) == (0, 0)
}

test "a job needs a duty in the field, and one from the part" {
  job = accountant("2020-01", "2020-12")
  supervising = Scope { ..in_field, duties: [Name("supervising"), Name("managing")] }
  expect bounds(job, supervising) == (0, 0)
  expect bounds(Job { ..job, duties: [Name("managing")] }, supervising) == (0, 0)
  expect bounds(Job { ..job, duties: [Name("managing"), Name("accounting")] }, supervising)
    == (12, 12)
  expect bounds(Job { ..job, duties: [] }) == (0, 0)
  expect bounds(Job { ..job, duties: none }, Scope { ..in_field, field: [] }) == (12, 12)
}

test "a missing or vague fact leaves a range" {
  job = accountant("2020-01", "2020-12")
  expect bounds(Job { ..job, hours_per_week: none }) == (0, 12)
  expect bounds(Job { ..job, duties: none }) == (0, 12)
  expect bounds(accountant("2026-01", "")) == (0, 5.48)
  expect bounds(accountant("", "2020-12")) == (0, 2021 * 12)
  expect bounds(accountant("2020", "2022")) == (12.06, 36)
  expect bounds(accountant("2020", "2020")) == (0, 12)
}

test "a job that ends before it starts is read as undated" {
  expect bounds(accountant("2020-02-01", "2020-01-31")) == bounds(accountant("", ""))
}

test "a job's gaps are the facts that could change what it earns" {
  expect accountant("2020-01", "2020-12").gaps(in_field).is_empty()
  expect accountant(each("", "2020"), "2030").gaps(in_field) == [:start]
  expect accountant("2020-01", each("", "2022")).gaps(in_field) == [:end]
  expect accountant("2021-01", "2020-01").gaps(in_field) == [:date_order]
  expect Job { title: "Blank" }.gaps(in_field) == [:start, :end, :hours_per_week, :duties]
}

test "a job that can't count has no gaps" {
  expect Job { title: "Baker", duties: [Name("baking")] }.gaps(in_field).is_empty()
  expect accountant("2027", "").gaps(in_field).is_empty()
}

const mid_june = time.Date { year: 2021, month: 6, day: 16 }
const recent = Scope { ..in_field, opening: Opening { certain: mid_june, at_best: mid_june } }

test "work counts from the opening day itself" {
  expect bounds(accountant("2010-01", "2021-06-15"), recent) == (0, 0)
  expect bounds(accountant("2010-01", "2021-06-16"), recent) == (0.03, 0.03)
  expect bounds(accountant(each("2010", "2021-06"), "2021-12"), recent) == (6.51, 6.51)
  expect bounds(accountant("", "2021-12"), recent) == (0, 6.51)
}

test "a fact that could only change days before the opening is no gap" {
  expect Job { title: "Blank", end: End.read("2021-06-15") }.gaps(recent).is_empty()
  expect accountant("2020", "2022-12").gaps(recent).is_empty()
  expect accountant(each("", "2021"), "2022-12").gaps(recent) == [:start]
  expect accountant("2020", each("", "2021")).gaps(recent) == [:end]
  expect accountant("2011", "2010").gaps(recent) == [:date_order]
}

test "an opening that's in doubt leaves a range, but makes no gap in a job" {
  scope = Scope { ..in_field, opening: Opening { certain: none, at_best: mid_june } }
  expect bounds(accountant("2020", "2021-12"), scope) == (0, 6.51)
  expect accountant("2020", "2021-12").gaps(scope).is_empty()
  expect accountant("2021", "2021-12").gaps(scope) == [:start]
}
