// How many months a history of jobs earns.
import server/scenarios
import ./commands { application, job_entry, output_for, registrar, with_tool }
import ./generators { Person, Vacancy }
import ./limits { RecentMonths }
import ./model { model_months }
import ./postings { Experience, Posting }
import ./qualifications { assess }
import ./samples {
  about_job, accountant, assess_jobs, credits, date, job, outcome, senior, supervisor,
}

test "five years, two of them supervising, are enough" {
  found = assess_jobs([
    accountant("2020-01", "2022-12"),
    job("2010-01", "2019-12", ["baking"]),
    supervisor("2023-01", "2024-12"),
  ])

  expect outcome(found) == (:met, 0)
  expect credits(found.experience) == [(0, 36), (2, 24)]
  expect credits(found.including[0]) == [(2, 24)]
}

test "one day short is unmet, and the shortfall isn't rounded away" {
  expect outcome(assess_jobs([supervisor("2020-01-02", "2024-12-31")])) == (:unmet, 0.04)
}

test "an empty history lacks every month, and meets a posting that asks for none" {
  expect outcome(assess_jobs([])) == (:unmet, 60)
  expect outcome(assess_jobs([], Posting { title: "Trainee", as_of: senior.as_of })) == (:met, 0)
}

test "supervising outside the field doesn't count" {
  found =
    assess_jobs([accountant("2015-01", "2022-12"), job("2023-01", "present", ["supervising"])])
  expect outcome(found) == (:unmet, 24)
  expect found.experience.verdict == :met
}

test "an overlapping job takes nothing from the supervising" {
  found = assess_jobs([accountant("2020-01", "2024-12"), supervisor("2021-01", "2024-12", 20)])
  expect outcome(found) == (:met, 0)
  expect credits(found.including[0]) == [(1, 24)]
}

test "overlapping jobs and overtime are capped at the posting's own full time" with scenarios {
  with_tool(() => {
    posting = """
      \{"title": "Clerk", "as_of": "2026-12-31", "full_time_hours": 37.5,
        "experience": \{"months": 24}}
      """

    ava = application("Ava", [
      job_entry("Cashier", "2024-01", "2024-12", 18.75),
      job_entry("Stocker", "2024-07", "2025-06", 30),
      job_entry("Lead", "2025-07", "2026-04", 60),
    ])

    expect output_for(posting, ava) == """
      Ava, for Clerk: unmet
        Experience: unmet, 23.8 of 24 months, 0.2 missing
          6 months from job 1, Cashier
          7.8 months from job 2, Stocker
          10 months from job 3, Lead
      """
  })
}

test "each job is credited with what it adds to those before it" (drawn: Vacancy, person: Person) {
  vacancy = drawn.valid()
  credits = assess(vacancy.posting(), person.applicant(true)).experience.jobs
  for at in 0..person.work.size {
    added = model_months(vacancy, Person { ..person, work: person.work[..at + 1] }, none)
      - model_months(vacancy, Person { ..person, work: person.work[..at] }, none)
    credited = credits.sum(credit => if credit.job == at { credit.months.units } else { 0 })
    expect added - 1 <= credited <= added  // The model rounds two totals, and the code one share.
  }
}

test "a missing fact needs clarification only if it could decide the answer" {
  vague = supervisor("2023-01", "2024-12", none)
  expect outcome(assess_jobs([accountant("2020-01", "2022-12"), vague]))
    == (:needs_clarification, 24)
  expect outcome(assess_jobs([accountant("2020-02", "2022-12"), vague])) == (:unmet, 25)
  expect outcome(assess_jobs([supervisor("2010-01", "2014-12"), vague])) == (:met, 0)
}

test "dates that are out of order leave a doubt, even if both are after the posting's date" {
  found = assess_jobs([supervisor("2031-01", "2030-01")])
  expect outcome(found) == (:needs_clarification, 60)
  expect found.questions == [about_job(0, :date_order)]
}

test "exactly five years is 60 months, and a day less falls short" with scenarios {
  with_tool(() => {
    gil = application("Gil", [job_entry("Clerk", "2019-02-15", "2024-02-14")])
    expect output_for(registrar(60), gil) == """
      Gil, for Registrar: met
        Experience: met, 60 of 60 months
          60 months from job 1, Clerk
      """

    hana = application("Hana", [job_entry("Clerk", "2019-02-15", "2024-02-13")])
    expect output_for(registrar(60), hana) == """
      Hana, for Registrar: unmet
        Experience: unmet, 59.96 of 60 months, 0.04 missing
          59.96 months from job 1, Clerk
      """
  })
}

test "six months is six in any season, and a day less never is" with scenarios {
  with_tool(() => {
    ivo = application("Ivo", [job_entry("Clerk", "2025-02-16", "2025-08-15")])
    expect output_for(registrar(6), ivo) == """
      Ivo, for Registrar: met
        Experience: met, 6 of 6 months
          6 months from job 1, Clerk
      """

    jo = application("Jo", [job_entry("Clerk", "2025-08-16", "2026-02-14")])
    expect output_for(registrar(6), jo) == """
      Jo, for Registrar: unmet
        Experience: unmet, 5.96 of 6 months, 0.04 missing
          5.96 months from job 1, Clerk
      """
  })
}

test "a shorter month's last day carries the days that the month lacks" with scenarios {
  with_tool(() => {
    kai = application("Kai", [
      job_entry("Clerk", "2025-04-30", "2025-06-10"),
      job_entry("Cashier", "2025-06-11", "2025-10-29"),
    ])

    expect output_for(registrar(6), kai) == """
      Kai, for Registrar: met
        Experience: met, 6 of 6 months
          1.38 months from job 1, Clerk
          4.61 months from job 2, Cashier
      """

    lea = application("Lea", [
      job_entry("Usher", "2024-02-28", "2024-02-28"),
      job_entry("Usher", "2025-02-28", "2025-02-28"),
    ])

    expect output_for(registrar(6), lea) == """
      Lea, for Registrar: unmet
        Experience: unmet, 0.16 of 6 months, 5.84 missing
          0.03 months from job 1, Usher
          0.12 months from job 2, Usher
      """
  })
}

test "work from January 31 passes a month only on February's last day" with scenarios {
  with_tool(() => {
    posting = `{"title": "Usher", "as_of": "2026-12-31", "experience": {"months": 1}}`
    fay = application("Fay", [job_entry("Temp", "2025-01-31", "2025-02-27")])
    expect output_for(posting, fay) == """
      Fay, for Usher: unmet
        Experience: unmet, 0.9 of 1 month, 0.1 missing
          0.9 months from job 1, Temp
      """

    gus = application("Gus", [job_entry("Temp", "2025-01-31", "2025-02-28")])
    expect output_for(posting, gus) == """
      Gus, for Usher: met
        Experience: met, 1.03 of 1 month
          1.03 months from job 1, Temp
      """
  })
}

type Days = Int where 0 <= it <= 3000

test "work until the same date some months later earns just those months, and a day less doesn't" (
  days_after_1999: Days,
  months: RecentMonths,
) {
  first = date("1999-01-01").plus_days(days_after_1999) else panic("it's before 2008")
  end = first.plus_months(months) else panic("it's before 2108")
  if end.day != first.day { return }  // That month has no such date.

  posting = Posting { title: "Clerk", as_of: end, experience: Experience { months } }
  is_short = each(false, true)
  last = end.plus_days(if is_short { -2 } else { -1 }) else panic("it's after 1999")
  found = assess_jobs([accountant("{first}", "{last}")], posting)
  expect found.verdict == if is_short { :unmet } else { :met }
  expect is_short or found.experience.credited == Months(months)
}
