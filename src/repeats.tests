// A job that's entered twice: what it earns, and when the recruiter is told.
import server/scenarios
import ./commands { application, job_entry, output_for, registrar, with_tool }
import ./generators { Person, Vacancy, closing, work_begins }
import ./model { model_job }
import ./names { Name }
import ./qualifications { assess }
import ./questions { JobQuestion }
import ./samples { accountant, assess_jobs, credits, date, outcome, supervisor }

// A date that's "" wasn't given.
fn clerk(start: Str, end: Str) -> Job { at_acme(accountant(start, end)) }

fn at_acme(entry: Job, title: Str = "Clerk") -> Job {
  Job { ..entry, title, employer: Name("Acme") }
}

// The same clerk at 20 hours a week, as JSON.
fn clerk_entry(start: Str, end: Str) -> Text { job_entry("Clerk", start, end, 20, "Acme") }

fn pairs(history: [Job]) -> List<(Int, Int)> {
  find(history, date("2026-06-15")).map(found => (Int(found.job), Int(found.of)))
}

test "one shared day makes a repeat, unless it's after the posting's date" {
  expect pairs([clerk("2020-01", "2020-06"), clerk("2020-06-30", "2020-12")]) == [(1, 0)]
  expect pairs([clerk("2020-01", "2020-06"), clerk("2020-07-01", "2020-12")]) == []
  expect pairs([clerk("2020-01", "2030-01"), clerk("2026-06-15", "present")]) == [(1, 0)]
  expect pairs([clerk("2020-01", "2030-01"), clerk("2026-06-16", "2030-01")]) == []
}

test "a repeat names the first earlier entry of its own job that it shares a day with" {
  year = clerk("2020-01", "2020-12")
  others = [Job { ..year, title: "Cashier" }, clerk("2019-01", "2019-12")]
  expect pairs(others + [clerk("2020-07", "2020-12"), clerk("2020-01", "2020-06"), year])
    == [(4, 2)]
}

test "an entry with no employer repeats nothing" {
  expect pairs([accountant("2020-01", "2020-12"), accountant("2020-01", "2020-12")]) == []
}

test "a vague entry is a repeat only on a day that it certainly covers" {
  long = clerk("2010-01", "present")
  (start, end) = each(("2020", "2020"), ("2020-01", ""), ("", "present"), ("2021-01", "2020-01"))
  expect pairs([long, clerk(start, end)]) == []
  expect pairs([long, clerk("2020", "2021")]) == [(1, 0)]
}

test "an entry is a repeat whatever its hours and duties" {
  year = clerk("2020-01", "2020-12")
  other =
    each(Job { ..year, hours_per_week: none, duties: none }, Job { ..year, hours_per_week: 0 })
  expect pairs([year, other]) == [(1, 0)] and pairs([other, year]) == [(1, 0)]
}

test "the repeats are those that the model finds" (drawn: Vacancy, anyone: Person) {
  person = each(anyone, anyone.at_one_job())
  var expected = List<Repeat>()
  for job, work in person.work {
    (first, last) = work.dates()
    of = person.work[..job].find_where(earlier => {
      (from, to) = earlier.dates()
      work.firm is not none
        and model_job(work) == model_job(earlier)
        and work_begins.through(closing).any(day => first <= day <= last and from <= day <= to)
    }) else continue

    expected.push(Repeat { job, of })
  }

  expect assess(drawn.valid().posting(), person.applicant(true)).repeats == expected
}

test "a full-time job that's listed twice counts once" {
  found = assess_jobs([supervisor("2020-01", "2022-12"), supervisor("2020-01", "2022-12")])
  expect outcome(found) == (:unmet, 24)
  expect credits(found.experience) == [(0, 36)]
}

test "two part-time entries add up, even if they're identical" {
  half_time = supervisor("2020-01", "2024-12", 20)
  expect outcome(assess_jobs([half_time])) == (:unmet, 30)
  expect outcome(assess_jobs([half_time, half_time])) == (:met, 0)
}

test "entries are one job if their employers match and their titles do, as labels" {
  half_time = supervisor("2020-01", "2024-12", 20)
  (first, second) = each(("Nurse's aide-2", " NURSE’S\u{A0}aide–2"), ("", " \u{200B}"))
  again = Job { ..half_time, title: second, employer: Name("ACME ") }
  found = assess_jobs([at_acme(half_time, first), again])
  expect outcome(found) == (:unmet, 30)
  expect credits(found.experience) == [(0, 30)] and credits(found.including[0]) == [(0, 30)]
}

test "entries add up under another title, another employer or none" {
  clerk = at_acme(supervisor("2020-01", "2024-12", 20))
  other = each(
    Job { ..clerk, title: "Cashier" },
    Job { ..clerk, title: "" },
    Job { ..clerk, employer: Name("Birch") },
    Job { ..clerk, employer: none },
    Job { ..clerk, employer: Name("AcmeC"), title: "lerk" },
  )

  expect credits(assess_jobs([clerk, other]).experience) == [(0, 30), (1, 30)]
}

test "a later entry of a job is credited with just the hours that it has beyond the first's" {
  short = at_acme(supervisor("2020-01", "2020-12", 10))
  long = at_acme(supervisor("2020-01", "2020-12", 30))
  expect credits(assess_jobs([long, short]).experience) == [(0, 9)]
  expect credits(assess_jobs([short, long, long]).experience) == [(0, 3), (1, 6)]
}

test "an entry without a duty doesn't keep a later one from counting toward it" {
  found = assess_jobs([
    at_acme(accountant("2020-01", "2020-12", 20)),
    at_acme(supervisor("2020-01", "2020-12", 20)),
  ])

  expect credits(found.experience) == [(0, 6)] and credits(found.including[0]) == [(1, 6)]
}

test "an entry's missing hours are asked for, though another entry of the job gives some" {
  found = assess_jobs([
    at_acme(supervisor("2020-01", "2024-12", 20)),
    at_acme(supervisor("2020-01", "2024-12", none)),
  ])

  expect outcome(found) == (:needs_clarification, 30)
  expect found.questions == [:job(JobQuestion { job: 1, gap: :hours_per_week })]
}

test "jobs at different employers, under different titles or with no employer add up"
    with scenarios {
  with_tool(() => {
    labels = [
      ("Clerk", "Acme"),
      ("Clerk", "Birch"),
      ("Cashier", "Acme"),
      ("Clerk", ""),
      ("Clerk", ""),
    ]
    jobs = labels.map(((title, employer)) => job_entry(title, "2025-01", "2025-12", 8, employer))
    raj = application("Raj", jobs)
    expect output_for(registrar(12), raj) == """
      Raj, for Registrar: met
        Experience: met, 12 of 12 months
          2.4 months from job 1, Clerk
          2.4 months from job 2, Clerk
          2.4 months from job 3, Cashier
          2.4 months from job 4, Clerk
          2.4 months from job 5, Clerk
      """
  })
}

test "a job that's entered twice counts once, and the recruiter is told" with scenarios {
  with_tool(() => {
    pia = application("Pia", [
      job_entry("Clerk", "2024-01", "present", 20, "St. Mary's"),
      job_entry("clerk", "2024-01-01", "present", 20, "ST. MARY’S"),
    ])

    expect output_for(registrar(24), pia) == """
      Pia, for Registrar: unmet
        Experience: unmet, 18 of 24 months, 6 missing
          18 months from job 1, Clerk
        Job 2, clerk, repeats job 1: shared days count once
      """
  })
}

test "days that only a later entry covers count as usual" with scenarios {
  with_tool(() => {
    quin = application("Quin", [
      clerk_entry("2023-01", "2024-06"),
      clerk_entry("2024-01", "2024-12"),
      clerk_entry("2024-12-31", "2025-06"),
      clerk_entry("2025-07", "2025-12"),
    ])

    expect output_for(registrar(18), quin) == """
      Quin, for Registrar: met
        Experience: met, 18 of 18 months
          9 months from job 1, Clerk
          3 months from job 2, Clerk
          3 months from job 3, Clerk
          3 months from job 4, Clerk
        Job 2, Clerk, repeats job 1: shared days count once
        Job 3, Clerk, repeats job 2: shared days count once
      """
  })
}

test "a second entry with no end could add only the days that the first lacks" with scenarios {
  with_tool(() => {
    val = application("Val", [clerk_entry("2024-01", "2024-12"), clerk_entry("2024-01", "")])
    expect output_for(registrar(15), val) == """
      Val, for Registrar: needs clarification
        Experience: needs clarification, 6 of 15 months, 9 missing
          6 months from job 1, Clerk
        Ask about job 2, Clerk: When exactly did it end, or is it still held?
      """

    wes = application("Wes", [clerk_entry("2025-01", "2025-12"), clerk_entry("2025-01", "")])
    expect output_for(registrar(15), wes) == """
      Wes, for Registrar: unmet
        Experience: unmet, 6 of 15 months, 9 missing
          6 months from job 1, Clerk
      """
  })
}

test "entries of one job keep their own hours and duties, and a vague one isn't reported"
    with scenarios {
  with_tool(() => {
    posting = """
      \{"title": "Registrar", "as_of": "2026-12-31", "experience": \{"months": 12,
        "duties": ["records"], "including": [\{"months": 6, "duties": ["supervising"]}]}}
      """

    hal = application("Hal", [
      job_entry("Clerk", "2025-01", "2025-12", 10, "Acme", ["records"]),
      job_entry("Clerk", "2025-01", "2025-12", 30, "Acme", ["records", "supervising"]),
    ])

    expect output_for(posting, hal) == """
      Hal, for Registrar: unmet
        Experience in records: unmet, 9 of 12 months, 3 missing
          3 months from job 1, Clerk
          6 months from job 2, Clerk
        Of that, experience in supervising: met, 9 of 6 months
          9 months from job 2, Clerk
        Job 2, Clerk, repeats job 1: shared days count once
      """

    ida = application("Ida", [
      job_entry("Clerk", "2025-01", "2025-12", 20, "Acme", ["records", "supervising"]),
      job_entry("Clerk", "2025", "2025", 20, "Acme", ["records", "supervising"]),
    ])

    expect output_for(posting, ida) == """
      Ida, for Registrar: unmet
        Experience in records: unmet, 6 of 12 months, 6 missing
          6 months from job 1, Clerk
        Of that, experience in supervising: met, 6 of 6 months
          6 months from job 1, Clerk
      """
  })
}

test "a repeat counts once in a part and in what's left out, and comes before the questions"
    with scenarios {
  with_tool(() => {
    posting = """
      \{"title": "Registrar", "as_of": "2026-12-31", "licenses": ["Notary"],
        "experience": \{"months": 24, "duties": ["records"], "within_months": 36,
        "including": [\{"months": 12, "duties": ["supervising"]}]}}
      """

    sam = """
      \{"name": "Sam", "licenses": [\{"name": "Notary"}], "jobs": [
        \{"title": "Lead", "employer": "Acme", "start": "2022-01", "end": "2025-12",
          "hours_per_week": 20, "duties": ["records", "supervising"]},
        \{"title": "Lead", "employer": "Acme", "start": "2022-01", "end": "2025-12",
          "hours_per_week": 20, "duties": ["records", "supervising"]},
        \{"title": "Clerk", "employer": "Birch", "start": "2025-01", "end": "2025-12",
          "hours_per_week": 20, "duties": ["records"]},
        \{"title": "Temp", "start": "2026-01", "end": "2026-12", "duties": ["records"]}
      ]}
      """

    expect output_for(posting, sam) == """
      Sam, for Registrar: needs clarification
        Experience in records: needs clarification, 18 of 24 months, 6 missing
          Within the last 36 months: from 2024-01-01
          12 months from job 1, Lead
          6 months from job 3, Clerk
          Left out by date: 12 months
        Of that, experience in supervising: met, 12 of 12 months
          12 months from job 1, Lead
          Left out by date: 12 months
        License Notary: met
        Job 2, Lead, repeats job 1: shared days count once
        Ask about job 4, Temp: How many hours a week was it?
      """
  })
}

test "with --json, the repeats follow the questions, and are left out if there are none"
    with scenarios {
  with_tool(() => {
    shared = [
      `"verdict":"met","months_missing":0.00,"experience":{"verdict":"met","required":6.00,`,
      `"credited":6.00,"missing":0.00,"jobs":[{"job":0,"title":"Clerk","months":6.00}]},`,
      `"including":[],"licenses_missing":[],"closest_route":0,"routes":[{"route":{"needs":{},`,
      `"added_months":0,"replaced_months":0},"verdict":"met","experience":"met",`,
      `"months_missing":0.00,"degrees":"met","degrees_missing":0,"degrees_used":{}}],`,
      `"questions":[]`,
    ].join("")

    tia = application("Tia", List.filled(3, clerk_entry("2026-01", "2026-12")))
    expect output_for(registrar(6), tia, "--json")
      == `{"applicant":"Tia",` + shared + `,"repeats":[{"job":1,"of":0},{"job":2,"of":0}]}`

    uma = application("Uma", [clerk_entry("2026-01", "2027-06"), clerk_entry("2027-01", "2027-06")])
    expect output_for(registrar(6), uma, "--json") == `{"applicant":"Uma",` + shared + "}"
  })
}
