// What the applicant is asked.
import server/scenarios { run_command, write_file }
import ./commands {
  accounting_2024, accounting_trade, ann, application, job_entry, output_for, two_years,
  undated_accounting, undated_finance, with_tool,
}
import ./degrees { DegreeRule, Level }
import ./generators { Person, Study, Topic, Vacancy, degrees_only, two_studies }
import ./model { model_months_needed }
import ./names { Name }
import ./postings { DegreeTrade, Experience }
import ./qualifications { assess }
import ./samples {
  about_award_date, about_job, about_subject, accountant, accounting_master, any_master, asking_for,
  assess_degrees, assess_jobs, awarded, bachelor, date, doctorate, job, master, outcome, senior,
  senior_with_trades, supervisor,
}

test "nothing is asked once the answer is settled" {
  vague = supervisor("2020", "2021")
  expect assess_jobs([vague]).questions.is_empty()
  expect assess_jobs([vague, supervisor("2010-01", "2019-12")]).questions.is_empty()
}

test "once a route is met, the others raise no questions" {
  applicant = Applicant {
    name: "Ann",
    jobs: [accountant("2010-01", "2019-12"), supervisor("2020-01", "2022-12", none)],
    degrees: [Degree { level: :bachelor }],
  }

  expect assess(senior_with_trades, applicant).questions == [about_job(1, :hours_per_week)]
}

test "answering just the questions settles the verdict" (drawn: Vacancy, anyone: Person) {
  person = each(anyone, anyone.still_studying())
  posting = drawn.valid().posting()
  complete = person.applicant(true)
  var answered = person.applicant(false)
  for question in assess(posting, answered).questions {
    match question {
      :job(asked) => {
        truth = complete.jobs[asked.job]
        edit job = answered.jobs[asked.job]
        match asked.gap {
          :start => job.start = truth.start
          :end => job.end = truth.end
          :hours_per_week => job.hours_per_week = truth.hours_per_week
          :duties => job.duties = truth.duties
          :date_order => (job.start, job.end) = (truth.start, truth.end)
        }
      }
      :degree_subject(asked) =>
        answered.degrees[asked.degree].subject = complete.degrees[asked.degree].subject
      :degree_date(asked) =>
        answered.degrees[asked.degree].awarded = complete.degrees[asked.degree].awarded
      :license_date(asked) =>
        answered.licenses[asked.license].issued = complete.licenses[asked.license].issued
    }
  }

  expect assess(posting, answered).verdict == assess(posting, complete).verdict
}

test "whatever the jobs, a doubt has questions, and each is about a real gap" (
  drawn: Vacancy,
  person: Person,
  extra: Job,
) {
  var applicant = person.applicant(false)
  applicant.jobs.push(extra)
  found = assess(drawn.valid().posting(), applicant)
  expect found.questions.is_empty() == (found.verdict != :needs_clarification)
  expect found.questions.all(question => is_real_gap(question, applicant))
  expect found.questions.all(question => found.questions.count(each => each == question) == 1)
}

fn is_real_gap(question: Question, applicant: Applicant) -> Bool {
  match question {
    :degree_subject(asked) => applicant.degrees[asked.degree].subject is none
    :degree_date(asked) => applicant.degrees[asked.degree].awarded is none
    :license_date(asked) => applicant.licenses[asked.license].issued is none
    :job(asked) => {
      job = applicant.jobs[asked.job]
      match asked.gap {
        :start => job.start is none | some(:year(_))
        :end => job.end is none | some(:ended(:year(_)))
        :date_order => job.start is some(start) and job.end is some(end) and "{end}" < "{start}"
        :hours_per_week => job.hours_per_week is none
        :duties => job.duties is none
      }
    }
  }
}

// About jobs.

test "only jobs that could count toward a minimum in doubt are asked about" {
  found = assess_jobs([
    accountant("2010-01", "2019-12"),
    accountant("", "2009-12"),
    job("", "", ["baking"], none),
    supervisor("2020", "2022", none),
  ])

  expect found.questions
    == [about_job(3, :start), about_job(3, :end), about_job(3, :hours_per_week)]
}

test "no job is asked about when only a degree is in doubt" {
  posting = Posting { ..senior_with_trades, experience_for_education: [] }
  applicant = Applicant {
    name: "Ann",
    jobs: [supervisor("2010-01", "2019-12"), supervisor("2020", "2022", none)],
    degrees: [Degree { level: :bachelor }],
  }

  expect assess(posting, applicant).questions == [about_subject(0)]
}

test "each gap in a job that could count is asked about, in order" with scenarios {
  with_tool(() => {
    posting = """
      \{"title": "Accountant", "as_of": "2026-12-31",
        "experience": \{"months": 60, "duties": ["accounting"]}}
      """

    ben = application("Ben", [
      job_entry("Clerk", "2019", "2021", duties: ["accounting"]),
      job_entry("Bookkeeper", "2024-06", "2022-01", duties: ["accounting"]),
      `{"title": "Assistant", "start": "2025-01", "end": "2025-12"}`,
      `{"title": "Baker", "duties": ["baking"]}`,
    ])

    expect output_for(posting, ben) == """
      Ben, for Accountant: needs clarification
        Experience in accounting: needs clarification, 12.06 of 60 months, 47.94 missing
          12.06 months from job 1, Clerk
        Ask about job 1, Clerk: When exactly did it start?
        Ask about job 1, Clerk: When exactly did it end, or is it still held?
        Ask about job 2, Bookkeeper: It ends before it starts. What are the right dates?
        Ask about job 3, Assistant: How many hours a week was it?
        Ask about job 3, Assistant: What were its duties?
      """
  })
}

test "a question names the job and the fact" with scenarios {
  with_tool(() => {
    write_file("vague", ann.replace("30", "null"))
    expect run_command("--json clerk vague").stdout
      .contains(`"questions":[{"about":"job","job":0,"gap":"hours_per_week"}]`)
  })
}

// About a degree's subject.

test "a degree's subject is asked for where it could matter" {
  expect assess_degrees([Degree { level: :high_school }, Degree { level: :bachelor }], 5).questions
    == [about_subject(1)]
  expect assess_degrees([master, Degree { level: :master }], 4).questions
    == [about_award_date(0), about_subject(1), about_award_date(1)]
}

test "no subject is asked for a route that has its degrees, or that's out of reach" {
  applicant = Applicant {
    name: "Ann",
    jobs: [supervisor("2020-01", "2024-12", none)],
    degrees: [bachelor, Degree { level: :bachelor }],
  }

  expect assess(senior_with_trades, applicant).questions == [about_job(0, :hours_per_week)]
}

test "a subject isn't asked for where any would do" {
  posting = Posting {
    ..senior,
    education: DegreeRule { level: :master, subjects: [Name("accounting")] },
    degree_for_experience: [DegreeTrade { degree: DegreeRule { level: :associate }, months: 12 }],
  }

  held = [Level.high_school, :associate, :master].map(level => Degree { level })
  expect assess_degrees(held, 4, posting).questions == [about_subject(2)]
}

// About an award date that tells two entries apart.

test "no date is asked of an entry that's alone at its level, or that could fill no need" {
  in_accounting = DegreeRule { level: :bachelor, subjects: [Name("accounting")] }
  in_tax = DegreeRule { level: :bachelor, subjects: [Name("tax")] }
  posting = Posting {
    ..senior,
    education: in_accounting,
    degree_for_experience: [DegreeTrade { degree: in_tax, months: 12 }],
  }

  others = names.of(["art", "tax"]).map(subject => Degree { ..bachelor, subject })
  expect assess_degrees([bachelor, doctorate] + others, 4, posting).questions
    == [about_award_date(0), about_award_date(3)]
  expect assess_degrees([bachelor, Degree { level: :master }], 4, posting).questions
    == [about_subject(1)]
}

test "no date is asked for a trade that the work makes needless" {
  trade = DegreeTrade { degree: DegreeRule { level: :bachelor }, months: 12 }
  posting = Posting { ..senior_with_trades, degree_for_experience: [trade] }
  held = [Degree { level: :bachelor }, Degree { ..bachelor, subject: Name("art") }]
  expect assess_degrees(held, 5, posting).questions == [about_subject(0)]
  expect assess_degrees(held, 4, posting).questions
    == [about_subject(0), about_award_date(0), about_award_date(1)]
}

test "a date is asked for even if it only decides which degree meets the education" {
  trade = DegreeTrade {
    degree: DegreeRule { level: :bachelor, subjects: [Name("accounting")] },
    months: 12,
  }

  posting = Posting {
    ..senior,
    education: DegreeRule { level: :bachelor },
    degree_for_experience: [trade],
  }

  in_art = Degree { ..bachelor, subject: Name("art"), awarded: senior.as_of }
  in_law = Degree { ..bachelor, subject: Name("law"), awarded: senior.as_of.plus_days(-1) }
  expect assess_degrees([bachelor, in_art, in_law], 4, posting).questions == [about_award_date(0)]
}

test "of two degrees, a date is asked for just if it could change the verdict" (
  education: Topic?,
  trade: Topic?,
  first: Study,
  second: Study,
) {
  vacancy = degrees_only(education, trade, each(0, 1))  // With 0, the trade is needless.
  studies = two_studies(first, second)
  person = Person { work: [], studies, permits: [] }
  at = each(0, 1)

  could_matter = studies[1 - at].possibilities(studies).any(other => Topic.all.any(topic => {
    outcomes = studies[at].possibilities(studies)
      .filter(study => study.topic == topic)
      .map(study => {
        model_months_needed(vacancy, Person { ..person, studies: [study, other] }) == 0
      })

    outcomes.has(true) and outcomes.has(false)
  }))

  questions = assess(vacancy.posting(), person.applicant(false)).questions
  expect questions.has(:degree_date(DegreeQuestion { degree: at })) == could_matter
}

test "an award date is asked for after that degree's subject" with scenarios {
  with_tool(() => {
    dee = application("Dee", two_years, [undated_accounting, `{"level": "bachelor"}`])
    expect output_for(accounting_trade, dee) == """
      Dee, for Accountant: needs clarification
        Closest of 2 routes: a degree in place of 12 months of work
        Degrees: needs clarification
          For education, at least a bachelor's degree: degree 2, a bachelor's degree
          For experience, at least a bachelor's degree in accounting: degree 1, a bachelor's degree in accounting
        Experience in accounting: met, 24 of 24 months
          24 months from job 1, Accountant
        Ask about degree 1, a bachelor's degree in accounting: When was it awarded?
        Ask about degree 2, a bachelor's degree: What subject is it in?
        Ask about degree 2, a bachelor's degree: When was it awarded?
      """
  })
}

test "with --json, a question about an award date names the degree" with scenarios {
  with_tool(() => {
    expected = [
      `{"applicant":"Dee","verdict":"needs_clarification","months_missing":0.00,`,
      `"experience":{"verdict":"met","required":24.00,"credited":24.00,"missing":0.00,`,
      `"jobs":[{"job":0,"title":"Accountant","months":24.00}]},"including":[],`,
      `"licenses_missing":[],"closest_route":1,"routes":[`,
      `{"route":{"needs":{"for_education":{"level":"bachelor","subjects":[]}},`,
      `"added_months":0,"replaced_months":0},"verdict":"unmet","experience":"unmet",`,
      `"months_missing":12.00,"degrees":"met","degrees_missing":0,`,
      `"degrees_used":{"for_education":0}},`,
      `{"route":{"needs":{"for_education":{"level":"bachelor","subjects":[]},`,
      `"for_experience":{"level":"bachelor","subjects":["accounting"]}},`,
      `"added_months":0,"replaced_months":12},"verdict":"needs_clarification","experience":"met",`,
      `"months_missing":0.00,"degrees":"needs_clarification","degrees_missing":0,`,
      `"degrees_used":{"for_education":1,"for_experience":0}}],`,
      `"questions":[{"about":"degree_date","degree":1}]}`,
    ]

    expect output_for(
      accounting_trade,
      application("Dee", two_years, [accounting_2024, undated_finance]),
      "--json",
    ) == expected.join("")
  })
}

// About a degree that may not be awarded yet.

const later_bachelor = awarded(bachelor, "2027-01-01")
const later_master = awarded(master, "2027-01-01")

// Any bachelor's and five years, and a master's in accounting replaces one of them.
const with_one_trade = Posting {
  ..senior,
  education: DegreeRule { level: :bachelor },
  degree_for_experience: [DegreeTrade { degree: accounting_master, months: 12 }],
}

test "a degree in doubt is asked for its subject only where that could matter" {
  vague = Degree { level: :bachelor }
  expect assess_degrees([later_bachelor, vague, vague], 5, with_one_trade).questions
    == [about_award_date(1), about_award_date(2)]
  expect assess_degrees([later_bachelor, vague, master], 4, with_one_trade).questions
    == [about_award_date(1)]
  expect assess_degrees([later_bachelor, vague], 5).questions
    == [about_subject(1), about_award_date(1)]
}

test "a degree in doubt isn't asked about for a need that another certainly fills" {
  held = [later_bachelor, bachelor, later_master, master]
  expect assess_degrees(held, 4, with_one_trade).questions
    == [about_award_date(1), about_award_date(3)]
  expect assess_degrees(held + [awarded(bachelor, "2020-01-01")], 4, with_one_trade).questions
    == [about_award_date(3)]
}

test "a degree in doubt is asked about if it could free another for a trade" {
  found =
    assess_degrees([later_bachelor, bachelor, awarded(master, "2020-01-01")], 4, with_one_trade)
  expect outcome(found) == (:needs_clarification, 0) and found.questions == [about_award_date(1)]
}

test "a degree in doubt isn't asked about if it could fill no need" {
  held = [later_bachelor, Degree { ..bachelor, subject: Name("art") }, bachelor]
  expect assess_degrees(held, 5).questions == [about_award_date(2)]
}

test "of the degrees that may be pending, only one that a route lacks is asked about"
    with scenarios {
  with_tool(() => {
    posting = """
      \{"title": "Controller", "as_of": "2026-12-31", "education": \{"level": "bachelor"},
        "experience": \{"months": 60}, "degree_for_experience": [
          \{"degree": \{"level": "master", "subjects": ["accounting"]}, "months": 12}
        ]}
      """

    four_years = [job_entry("Analyst", "2023-01", "present")]
    dee = application("Dee", four_years, [
      `{"level": "bachelor", "subject": "art", "awarded": "2020-05-15"}`,
      `{"level": "bachelor", "subject": "law", "awarded": "2027-05-15"}`,
      `{"level": "bachelor", "subject": "law"}`,
      `{"level": "master", "subject": "accounting", "awarded": "2027-05-15"}`,
      `{"level": "master", "subject": "accounting"}`,
    ])

    expect output_for(posting, dee) == """
      Dee, for Controller: needs clarification
        Closest of 2 routes: a degree in place of 12 months of work
        Degrees: needs clarification
          For education, at least a bachelor's degree: degree 1, a bachelor's degree in art
          For experience, at least a master's degree in accounting: degree 5, a master's degree in accounting
        Experience: met, 48 of 48 months
          48 months from job 1, Analyst
        Ask about degree 5, a master's degree in accounting: When was it awarded?
      """

    eve = application("Eve", four_years, [
      `{"level": "bachelor", "subject": "law", "awarded": "2027-05-15"}`,
      `{"level": "bachelor"}`,
      `{"level": "master", "subject": "accounting", "awarded": "2020-05-15"}`,
    ])

    expect output_for(posting, eve) == """
      Eve, for Controller: needs clarification
        Closest of 2 routes: a degree in place of 12 months of work
        Degrees: needs clarification
          For education, at least a bachelor's degree: degree 2, a bachelor's degree
          For experience, at least a master's degree in accounting: degree 3, a master's degree in accounting
        Experience: met, 48 of 48 months
          48 months from job 1, Analyst
        Ask about degree 2, a bachelor's degree: When was it awarded?
      """
  })
}

// About what could open a limit earlier.

test "a degree is asked about just if it could open a limit earlier than is certain" {
  vague = Degree { level: :master }
  held = [
    awarded(master, "2026-01-01"),
    awarded(vague, "2026-01-01"),
    awarded(vague, "2025-12-31"),
    doctorate,
    vague,
  ]

  expect assess_degrees(held, 9, asking_for(Experience {
    months: 24,
    after_degree: accounting_master,
  })).questions == [about_subject(2), about_subject(4), about_award_date(4)]

  expect assess_degrees(held, 9, asking_for(Experience {
    months: 24,
    after_degree: any_master,
  })).questions == [about_award_date(3), about_award_date(4)]
}

test "a fact that several minimums need is asked for once" {
  var posting = copy senior_with_trades
  posting.experience.after_degree = accounting_master
  posting.experience.including[0].after_degree = accounting_master
  expect assess_degrees([Degree { level: :master }], 5, posting).questions
    == [about_subject(0), about_award_date(0)]
}

test "a part that's in doubt asks about the total's limits, though the total is met" {
  var posting = copy senior
  posting.experience.after_degree = any_master
  applicant = Applicant {
    name: "Ann",
    jobs: [supervisor("2010-01", "2014-12"), accountant("2020-01", "present")],
    degrees: [awarded(doctorate, "2020-01-01"), master],
  }

  found = assess(posting, applicant)
  expect found.experience.verdict == :met and found.questions == [about_award_date(1)]
}

test "a license's date is asked for only if it could add a day that the other limits allow" {
  posting = asking_for(Experience { months: 24, within_months: 60, after_license: Name("CPA") })
  undated = License { name: Name("cpa"), expires: date("2010-01-01") }
  var applicant = Applicant {
    name: "Ann",
    jobs: [accountant("2010-01", "present", none)],
    licenses: [License { name: Name("CPA"), issued: date("2022-01-01") }, undated],
  }

  expect assess(posting, applicant).questions == [about_job(0, :hours_per_week)]
  applicant.licenses[0].issued = date("2022-01-02")
  expect assess(posting, applicant).questions
    == [about_job(0, :hours_per_week), :license_date(LicenseQuestion { license: 1 })]
}

test "with all three limits, only what could add a day is asked for" with scenarios {
  with_tool(() => {
    posting = """
      \{"title": "Educator", "as_of": "2026-12-31",
        "experience": \{"months": 24, "within_months": 60, "after_degree": \{"level": "master",
        "subjects": ["nursing"]}, "after_license": "RN"}}
      """

    nia = """
      \{"name": "Nia",
        "jobs": [\{"title": "Nurse", "start": "2020-01", "end": "present", "hours_per_week": 40}],
        "degrees": [\{"level": "bachelor"}, \{"level": "master"}],
        "licenses": [\{"name": "RN"}]}
      """

    oz = """
      \{"name": "Oz",
        "jobs": [\{"title": "Nurse", "start": "2020-01", "end": "present", "hours_per_week": 40}],
        "degrees": [\{"level": "master", "awarded": "2021-05-15"}, \{"level": "doctorate",
        "subject": "nursing", "awarded": "2026-01-01"}],
        "licenses": [\{"name": "RN"}, \{"name": "RN", "issued": "2019-07-01"}]}
      """

    expect output_for(posting, nia) == """
      Nia, for Educator: needs clarification
        Experience: needs clarification, 0 of 24 months, 24 missing
          Within the last 60 months: from 2022-01-01
          After at least a master's degree in nursing: date unknown
          After license RN: date unknown
          Left out by date: 84 months
        Ask about degree 2, a master's degree: What subject is it in?
        Ask about degree 2, a master's degree: When was it awarded?
        Ask about license 1, RN: When was it issued?
      """

    expect output_for(posting, oz) == """
      Oz, for Educator: needs clarification
        Experience: needs clarification, 12 of 24 months, 12 missing
          Within the last 60 months: from 2022-01-01
          After at least a master's degree in nursing: from 2026-01-01
          After license RN: from 2019-07-01
          12 months from job 1, Nurse
          Left out by date: 72 months
        Ask about degree 1, a master's degree: What subject is it in?
      """
  })
}
