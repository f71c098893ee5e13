// The limits by date. questions.tests has what they lead to asking.
import server/scenarios
import ./commands { ann, application, clerk, job_entry, output_for, with_tool }
import ./credit { Months }
import ./postings { Experience }
import ./samples {
  accounting_master, any_master, asking_for, assess_degrees, assess_jobs, awarded, bachelor, date,
  doctorate, master, outcome, senior, supervisor,
}

test "the last months start on the first of a month, counted from the day after as_of" {
  expect start_of_last(60, date("2026-12-31")) == date("2022-01-01")
  expect start_of_last(60, date(each("2026-12-01", "2026-12-30"))) == date("2021-12-01")
  expect start_of_last(1, date("2023-02-28")) == date("2023-02-01")
  expect start_of_last(1, date("2024-02-28")) == date("2024-01-01")
  expect start_of_last(1, date("2024-02-29")) == date("2024-02-01")
}

test "the last months can be found from the first as_of and from the last" {
  expect start_of_last(1200, date("9999-12-31")) == date("9900-01-01")
  expect start_of_last(1200, date(each("1900-01-01", "1900-01-30"))) == date("1800-01-01")
  expect start_of_last(1200, date("1900-01-31")) == date("1800-02-01")
}

test "older work is left out, and isn't asked about" with scenarios {
  with_tool(() => {
    posting = """
      \{"title": "Analyst", "as_of": "2026-06-15",
        "experience": \{"months": 36, "within_months": 60}}
      """

    jo = """
      \{"name": "Jo",
        "jobs": [\{"title": "Intern", "start": "2012-01", "end": "2014-12"},
        \{"title": "Analyst", "start": "2018", "end": "2023-05", "hours_per_week": 40},
        \{"title": "Consultant", "start": "2024-01", "end": "2025-12"}]}
      """

    expect output_for(posting, jo) == """
      Jo, for Analyst: needs clarification
        Experience: needs clarification, 24 of 36 months, 12 missing
          Within the last 60 months: from 2021-06-01
          24 months from job 2, Analyst
          Left out by date: 29.03 months
        Ask about job 3, Consultant: How many hours a week was it?
      """
  })
}

test "a limit that leaves nothing out says so only in JSON" with scenarios {
  with_tool(() => {
    recent = clerk.replace("12}", `12, "within_months": 24}`)
    expect not output_for(recent, ann).contains("Left out")
    expect output_for(recent, ann, "--json")
      .contains(`"months":9.00}],"counted_from":"2025-01-01","left_out":0.00}`)
  })
}

test "a limit, and a missing start, reach back before 1900" with scenarios {
  with_tool(() => {
    posting = """
      \{"title": "Archivist", "as_of": "1900-12-31",
        "experience": \{"months": 24, "within_months": 1200}}
      """

    jo = application("Jo", [
      `{"title": "Scribe", "end": "1900-06", "hours_per_week": 40}`,
      job_entry("Copyist", "1900-07", "present"),
    ])

    expect output_for(posting, jo) == """
      Jo, for Archivist: needs clarification
        Experience: needs clarification, 6 of 24 months, 18 missing
          Within the last 1200 months: from 1801-01-01
          6 months from job 2, Copyist
        Ask about job 1, Scribe: When exactly did it start?
      """
  })
}

test "a part counts from the later of its own opening and the total's" {
  history = [supervisor("2010-01", "present")]
  var posting = copy senior
  posting.experience.within_months = 72
  expect assess_jobs(history, posting).including[0].credited == 72

  own = each(24, 120)
  posting.experience.including[0].within_months = own
  found = assess_jobs(history, posting)
  expect (found.experience.credited, found.including[0].credited) == (72, Months(min(own, 72)))
}

test "work counts from the earliest degree that fits, which isn't used up" with scenarios {
  with_tool(() => {
    posting = """
      \{"title": "Clinician", "as_of": "2026-12-31", "education": \{"level": "master",
        "subjects": ["social work"]},
        "experience": \{"months": 48, "duties": ["casework"], "after_degree": \{"level": "master",
        "subjects": ["social work"]}}}
      """

    ida = """
      \{"name": "Ida",
        "jobs": [\{"title": "Case Aide", "start": "2019-01", "end": "2023-12", "hours_per_week": 40,
        "duties": ["casework"]},
        \{"title": "Caseworker", "start": "2024-01", "end": "present", "hours_per_week": 40,
        "duties": ["casework"]}],
        "degrees": [\{"level": "master", "subject": "social work", "awarded": "2024-06-16"},
        \{"level": "doctorate", "subject": "social work", "awarded": "2026-05-15"}]}
      """

    expect output_for(posting, ida) == """
      Ida, for Clinician: unmet
        Degrees: met
          For education, at least a master's degree in social work: degree 1, a master's degree in social work
        Experience in casework: unmet, 30.51 of 48 months, 17.49 missing
          After at least a master's degree in social work: from 2024-06-16
          30.51 months from job 2, Caseworker
          Left out by date: 65.49 months
      """
  })
}

test "without the degree, no work counts and nothing is asked" {
  posting = asking_for(Experience { months: 24, after_degree: accounting_master })
  found = assess_degrees([bachelor, doctorate, awarded(master, "2027-01-01")], 9, posting)
  expect outcome(found) == (:unmet, 24) and found.questions.is_empty()
  expect found.experience.counted_from is none and found.experience.left_out == 108
}

test "an undated degree leaves no doubt if there's too little work, or enough after a dated one" {
  posting = asking_for(Experience { months: 24, after_degree: any_master })
  expect outcome(assess_degrees([master], 1, posting)) == (:unmet, 24)
  expect outcome(assess_degrees([master, awarded(doctorate, "2025-01-01")], 9, posting))
    == (:met, 0)
}

test "a limit holds on every route" with scenarios {
  with_tool(() => {
    posting = """
      \{"title": "Engineer", "as_of": "2026-12-31", "education": \{"level": "bachelor"},
        "experience": \{"months": 36, "after_degree": \{"level": "associate",
        "subjects": ["engineering"]}},
        "degree_for_experience": [\{"degree": \{"level": "master"}, "months": 12}],
        "experience_for_education": [\{"months": 24, "degree": \{"level": "associate"}}]}
      """

    pat = """
      \{"name": "Pat",
        "jobs": [\{"title": "Engineer", "start": "2024-07", "end": "present",
        "hours_per_week": 40}],
        "degrees": [\{"level": "bachelor", "subject": "physics"}, \{"level": "master",
        "subject": "engineering", "awarded": "2025-01-01"}]}
      """

    raj = """
      \{"name": "Raj",
        "jobs": [\{"title": "Technician", "start": "2021-01", "end": "present",
        "hours_per_week": 30},
        \{"title": "Drafter", "start": "2022-01", "end": "2023-12", "hours_per_week": 20}],
        "degrees": [\{"level": "associate", "subject": "engineering", "awarded": "2023-01-01"}]}
      """

    expect output_for(posting, pat) == """
      Pat, for Engineer: met
        Closest of 4 routes: a degree in place of 12 months of work
        Degrees: met
          For education, at least a bachelor's degree: degree 1, a bachelor's degree in physics
          For experience, at least a master's degree: degree 2, a master's degree in engineering
        Experience: met, 24 of 24 months
          After at least an associate's degree in engineering: from 2025-01-01
          24 months from job 1, Engineer
          Left out by date: 6 months
      """

    expect output_for(posting, raj) == """
      Raj, for Engineer: unmet
        Closest of 4 routes: 24 months of work in place of education
        Degrees: met
          For education, at least an associate's degree: degree 1, an associate's degree in engineering
        Experience: unmet, 39 of 60 months, 21 missing
          After at least an associate's degree in engineering: from 2023-01-01
          36 months from job 1, Technician
          3 months from job 2, Drafter
          Left out by date: 21 months
      """
  })
}

const nurse_manager = """
  \{"title": "Nurse Manager", "as_of": "2026-12-31",
    "experience": \{"months": 36, "duties": ["nursing"], "after_license": "RN",
    "including": [\{"months": 12, "duties": ["supervising"], "within_months": 60}]},
    "licenses": ["RN"]}
  """

const ward_jobs = [
  job_entry("Ward Lead", "2021-01", "2023-12", duties: ["nursing", "supervising"]),
  job_entry("Nurse", "2024-01", "present", 30, duties: ["nursing"]),
]

const kim = application("Kim", ward_jobs, licenses: [
  `{"name": "RN", "issued": "2025-01-01", "expires": "2027-12-31"}`,
  `{"name": "rn", "issued": "2023-01-01", "expires": "2024-12-31"}`,
])

test "work counts from the first license, expired or not, if it's held" with scenarios {
  with_tool(() => {
    lou = application("Lou", ward_jobs, licenses: [`{"name": "RN", "issued": "2027-01-01"}`])
    expect output_for(nurse_manager, kim) == """
      Kim, for Nurse Manager: met
        Experience in nursing: met, 39 of 36 months
          After license RN: from 2023-01-01
          12 months from job 1, Ward Lead
          27 months from job 2, Nurse
          Left out by date: 24 months
        Of that, experience in supervising: met, 12 of 12 months
          Within the last 60 months: from 2022-01-01
          12 months from job 1, Ward Lead
          Left out by date: 24 months
        License RN: met
      """

    expect output_for(nurse_manager, lou) == """
      Lou, for Nurse Manager: unmet
        Experience in nursing: unmet, 0 of 36 months, 36 missing
          After license RN: missing
          Left out by date: 63 months
        Of that, experience in supervising: unmet, 0 of 12 months, 12 missing
          Within the last 60 months: from 2022-01-01
          Left out by date: 36 months
        License RN: unmet
      """
  })
}

test "with --json, a limited minimum has its opening only if that's certain" with scenarios {
  with_tool(() => {
    for_kim = [
      `{"applicant":"Kim","verdict":"met","months_missing":0.00,"experience":{"verdict":"met",`,
      `"required":36.00,"credited":39.00,"missing":0.00,"jobs":[{"job":0,"title":"Ward Lead",`,
      `"months":12.00},{"job":1,"title":"Nurse","months":27.00}],"counted_from":"2023-01-01",`,
      `"left_out":24.00},"including":[{"verdict":"met","required":12.00,"credited":12.00,`,
      `"missing":0.00,"jobs":[{"job":0,"title":"Ward Lead","months":12.00}],`,
      `"counted_from":"2023-01-01","left_out":24.00}],"licenses_missing":[],"closest_route":0,`,
      `"routes":[{"route":{"needs":{},"added_months":0,"replaced_months":0},"verdict":"met",`,
      `"experience":"met","months_missing":0.00,"degrees":"met","degrees_missing":0,`,
      `"degrees_used":{}}],"questions":[]}`,
    ]

    expect output_for(nurse_manager, kim, "--json") == for_kim.join("")

    mo = application("Mo", ward_jobs, licenses: [`{"name": "CPR"}`, `{"name": "RN"}`])
    for_mo = [
      `{"applicant":"Mo","verdict":"needs_clarification","months_missing":36.00,`,
      `"experience":{"verdict":"needs_clarification","required":36.00,"credited":0.00,`,
      `"missing":36.00,"jobs":[],"left_out":63.00},`,
      `"including":[{"verdict":"needs_clarification","required":12.00,"credited":0.00,`,
      `"missing":12.00,"jobs":[],"left_out":36.00}],"licenses_missing":[],"closest_route":0,`,
      `"routes":[{"route":{"needs":{},"added_months":0,"replaced_months":0},`,
      `"verdict":"needs_clarification","experience":"needs_clarification",`,
      `"months_missing":36.00,"degrees":"met","degrees_missing":0,"degrees_used":{}}],`,
      `"questions":[{"about":"license_date","license":1}]}`,
    ]

    expect output_for(nurse_manager, mo, "--json") == for_mo.join("")
  })
}
