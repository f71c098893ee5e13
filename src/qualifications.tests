import ./samples { accountant, job, senior, supervisor }

fn assess_jobs(take history: List<Job>, posting: Posting = senior) -> Assessment {
  assess(posting, Applicant { name: "Ann", jobs: history })
}

fn outcome(assessment: Assessment) -> (Verdict, Months) {
  (assessment.verdict, assessment.months_missing)
}

fn credits(progress: Progress) -> List<(Int, Months)> {
  progress.jobs.map(credited => (Int(credited.job), credited.months))
}

test "five years, two of them supervising, are enough" {
  found = assess_jobs([
    accountant("2020-01", "2022-12"),
    job("2010-01", "2019-12", ["baking"]),
    supervisor("2023-01", "2024-12"),
  ])

  expect outcome(found) == (:met, 0)
  expect credits(found.experience) == [(0, 36), (2, 24)]
  expect credits(found.including[0]) == [(2, 24)]
}

test "one day short is unmet, and the shortfall isn't rounded away" {
  expect outcome(assess_jobs([supervisor("2020-01-02", "2024-12-31")])) == (:unmet, 0.04)
}

test "an empty history lacks every month, and meets a posting that asks for none" {
  expect outcome(assess_jobs([])) == (:unmet, 60)
  expect outcome(assess_jobs([], Posting { title: "Trainee", as_of: senior.as_of })) == (:met, 0)
}

test "supervising outside the field doesn't count" {
  found =
    assess_jobs([accountant("2015-01", "2022-12"), job("2023-01", "present", ["supervising"])])
  expect outcome(found) == (:unmet, 24)
  expect found.experience.verdict == :met
}

test "a job that's listed twice counts once" {
  found = assess_jobs([supervisor("2020-01", "2022-12"), supervisor("2020-01", "2022-12")])
  expect outcome(found) == (:unmet, 24)
  expect credits(found.experience) == [(0, 36)]
}

test "an overlapping job takes nothing from the supervising" {
  found = assess_jobs([accountant("2020-01", "2024-12"), supervisor("2021-01", "2024-12", 20)])
  expect outcome(found) == (:met, 0)
  expect credits(found.including[0]) == [(1, 24)]
}

test "a missing fact needs clarification only if it could decide the answer" {
  vague = supervisor("2023-01", "2024-12", none)
  expect outcome(assess_jobs([accountant("2020-01", "2022-12"), vague]))
    == (:needs_clarification, 24)
  expect outcome(assess_jobs([accountant("2020-02", "2022-12"), vague])) == (:unmet, 25)
  expect outcome(assess_jobs([supervisor("2010-01", "2014-12"), vague])) == (:met, 0)
}
