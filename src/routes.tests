// The trades between education and experience.
import server/scenarios
import ./applicants { Applicant }
import ./commands { application, job_entry, output_for, undated_law, with_tool }
import ./degrees { Degree }
import ./jobs { Job }
import ./names { Name }
import ./postings { Part }
import ./qualifications { assess }
import ./samples {
  accountant, any_master, assess_degrees, bachelor, doctorate, master, outcome, senior,
  senior_with_trades, supervisor,
}

test "every route is tried, and the one with no trades is preferred" {
  found = assess_degrees([bachelor, master], 5)
  expect found.routes.map(tried => tried.route.months(senior_with_trades))
    == [60, 84, 108, 48, 36, 72, 60, 96, 84]
  expect found.verdict == :met and found.closest_route == 0
}

test "a second degree replaces some experience" {
  found = assess_degrees([master, bachelor], 4)
  expect outcome(found) == (:met, 0)
  expect found.experience.required == 48
  expect found.routes[found.closest_route].degrees_used
    == Uses { for_education: 1, for_experience: 0 }
}

test "the degree that meets the education minimum replaces nothing" {
  expect outcome(assess_degrees([master], 4)) == (:unmet, 12)
  expect outcome(assess_degrees([master, master], 4)) == (:unmet, 12)
}

test "with no education minimum, an only degree can be traded" {
  posting = Posting { ..senior_with_trades, education: none, experience_for_education: [] }
  expect outcome(assess_degrees([master], 4, posting)) == (:met, 0)
}

test "the best trade applies, and trades don't add up" {
  expect outcome(assess_degrees([bachelor, master, doctorate], 3)) == (:met, 0)
  expect outcome(assess_degrees([bachelor, master, doctorate], 2)) == (:unmet, 12)
}

test "a degree doesn't replace the supervising" {
  history = [accountant("2010-01", "2019-12"), supervisor("2020-01", "2020-12")]
  applicant = Applicant { name: "Ann", jobs: history, degrees: [bachelor, doctorate] }
  expect outcome(assess(senior_with_trades, applicant)) == (:unmet, 12)
}

test "a degree leaves room for the longest part, even if it then replaces nothing" {
  (budgeting, replaced) = each((6, 36), (30, 30), (60, 0))
  var posting = copy senior
  posting.experience.including.push(Part { months: budgeting, duties: [Name("budgeting")] })
  posting.degree_for_experience = [DegreeTrade { degree: any_master, months: 60 }]
  expect assess_degrees([master], 5, posting).routes.map(tried => tried.route.replaced_months)
    == [0, replaced]
}

test "with --json, a trade that replaces no months is still a route" with scenarios {
  with_tool(() => {
    posting = """
      \{"title": "Supervisor", "as_of": "2026-12-31", "licenses": ["CPR"],
        "experience": \{"months": 24, "including": [\{"months": 24, "duties": ["supervising"]}]},
        "degree_for_experience": [\{"degree": \{"level": "master"}, "months": 12}]}
      """

    lead = job_entry("Lead", "2026-01", "present", duties: ["supervising"])
    cal = application("Cal", [lead], [`{"level": "master"}`])
    expected = [
      `{"applicant":"Cal","verdict":"unmet","months_missing":12.00,`,
      `"experience":{"verdict":"unmet","required":24.00,"credited":12.00,"missing":12.00,`,
      `"jobs":[{"job":0,"title":"Lead","months":12.00}]},"including":[{"verdict":"unmet",`,
      `"required":24.00,"credited":12.00,"missing":12.00,"jobs":[{"job":0,"title":"Lead",`,
      `"months":12.00}]}],"licenses_missing":["CPR"],"closest_route":0,`,
      `"routes":[{"route":{"needs":{},"added_months":0,"replaced_months":0},"verdict":"unmet",`,
      `"experience":"unmet","months_missing":12.00,"degrees":"met","degrees_missing":0,`,
      `"degrees_used":{}},{"route":{"needs":{"for_experience":{"level":"master",`,
      `"subjects":[]}},"added_months":0,"replaced_months":0},"verdict":"unmet",`,
      `"experience":"unmet","months_missing":12.00,"degrees":"met","degrees_missing":0,`,
      `"degrees_used":{"for_experience":0}}],"questions":[]}`,
    ]

    expect output_for(posting, cal, "--json") == expected.join("")
  })
}

test "months that replace education come on top of the minimum" {
  expect outcome(assess_degrees([], 8)) == (:unmet, 12)
  expect outcome(assess_degrees([], 9)) == (:met, 0)
  expect outcome(assess_degrees([Degree { level: :associate }], 7)) == (:met, 0)
}

const manager = """
  \{"title": "Manager", "as_of": "2026-12-31", "education": \{"level": "bachelor", "subjects": ["law"]},
    "experience": \{"months": 60, "including": [\{"months": 24, "duties": ["supervising"]}]},
    "degree_for_experience": [\{"degree": \{"level": "master"}, "months": 48}],
    "experience_for_education": [\{"months": 24}]}
  """

const mo_the_lead = """
  \{"name": "Mo", "degrees": [\{"level": "master", "subject": "art"}], "jobs": [
    \{"title": "Lead", "start": "2024-01", "end": "present", "hours_per_week": 40,
      "duties": ["supervising"]}]}
  """

test "months in place of education come on top of the supervising" with scenarios {
  with_tool(() => {
    expect output_for(manager, mo_the_lead) == """
      Mo, for Manager: unmet
        Closest of 4 routes: 24 months of work in place of education, and a degree in place of 36 months of work
        Degrees: met
          For experience, at least a master's degree: degree 1, a master's degree in art
        Experience: unmet, 36 of 48 months, 12 missing
          36 months from job 1, Lead
        Of that, experience in supervising: met, 36 of 24 months
          36 months from job 1, Lead
      """

    nia = """
      \{"name": "Nia", "degrees": [\{"level": "master", "subject": "art"}], "jobs": [
        \{"title": "Clerk", "start": "2023-01", "end": "2024-12", "hours_per_week": 40,
          "duties": ["filing"]},
        \{"title": "Lead", "start": "2025-01", "end": "present", "hours_per_week": 40,
          "duties": ["supervising"]}]}
      """

    expect output_for(manager, nia) == """
      Nia, for Manager: met
        Closest of 4 routes: 24 months of work in place of education, and a degree in place of 36 months of work
        Degrees: met
          For experience, at least a master's degree: degree 1, a master's degree in art
        Experience: met, 48 of 48 months
          24 months from job 1, Clerk
          24 months from job 2, Lead
        Of that, experience in supervising: met, 24 of 24 months
          24 months from job 2, Lead
      """
  })
}

test "every route shows the months that its degree really replaces" with scenarios {
  with_tool(() => {
    oz = mo_the_lead
      .replace("Mo", "Oz")
      .replace("2024-01", "2025-01")
      .replace(`"degrees": [`, `"degrees": [` + undated_law + ", ")

    expect output_for(manager, oz) == """
      Oz, for Manager: met
        Closest of 4 routes: a degree in place of 36 months of work
        Degrees: met
          For education, at least a bachelor's degree in law: degree 1, a bachelor's degree in law
          For experience, at least a master's degree: degree 2, a master's degree in art
        Experience: met, 24 of 24 months
          24 months from job 1, Lead
        Of that, experience in supervising: met, 24 of 24 months
          24 months from job 1, Lead
      """

    expect output_for(manager, oz, "--json").count(`"replaced_months":36}`) == 2
  })
}

test "the months missing never rest on a degree that isn't held" {
  posting = Posting { ..senior_with_trades, experience_for_education: [] }
  expect outcome(assess_degrees([], 3, posting)) == (:unmet, 24)

  found = assess_degrees([doctorate], 3, posting)
  expect outcome(found) == (:unmet, 0)
  expect found.routes.map(tried => tried.degrees_missing) == [1, 1, 1]
}

test "a vague job that opens a longer route doesn't raise the months missing" {
  var applicant = Applicant {
    name: "Ann",
    jobs: [supervisor("2020-01", "2024-12")],
    degrees: [Degree { level: :bachelor }],
  }

  expect outcome(assess(senior_with_trades, applicant)) == (:needs_clarification, 0)
  applicant.jobs.push(Job { title: "Undated" })
  expect outcome(assess(senior_with_trades, applicant)) == (:needs_clarification, 0)
}
