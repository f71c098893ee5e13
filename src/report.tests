// How an assessment is worded.
import server/scenarios
import ./commands { accounting_trade, application, output_for, two_years, with_tool }
import ./generators { Person, Schooling, Study, Vacancy, degrees_only }
import ./licenses { License }
import ./model { model_has }
import ./postings { ExperienceTrade, Part }
import ./qualifications { assess }
import ./samples { accountant, senior, senior_with_trades, supervisor }

fn report_on(posting: Posting, applicant: Applicant) -> Text {
  text(posting, applicant, qualifications.assess(posting, applicant))
}

test "a report has the route, the degrees, the jobs and the months missing" {
  applicant = Applicant {
    name: "Ann",
    jobs: [accountant("2020-01", "2020-02", 20), supervisor("2021-01", "2023-03", 30)],
    degrees: [Degree { level: :master, subject: Name("Law") }, Degree { level: :associate }],
    licenses: [License { name: Name("CPA") }],
  }

  expect report_on(
    Posting { ..senior_with_trades, licenses: [Name("CPA"), Name("CIA")] },
    applicant,
  ) == """
    Ann, for Senior Accountant: unmet
      Closest of 9 routes: 24 months of work in place of education, and a degree in place of 12 months of work
      Degrees: met
        For education, at least an associate's degree: degree 2, an associate's degree
        For experience, at least a master's degree: degree 1, a master's degree in Law
      Experience in accounting: unmet, 21.25 of 72 months, 50.75 missing
        1 month from job 1, A job
        20.25 months from job 2, A job
      Of that, experience in supervising: unmet, 20.25 of 24 months, 3.75 missing
        20.25 months from job 2, A job
      License CPA: met
      License CIA: unmet

    """
}

test "a trade that takes no further months is still named" {
  posting = Posting {
    ..senior_with_trades,
    degree_for_experience: [],
    experience_for_education: [
      ExperienceTrade { months: 0, degree: DegreeRule { level: :master } },
    ],
  }

  applicant = Applicant { name: "Ann", degrees: [Degree { level: :master, subject: Name("art") }] }
  expect report_on(posting, applicant).lines()[1]
    == "  Closest of 2 routes: 0 months of work in place of education"
}

test "each part has its own figures, and one that's met has nothing missing" {
  var posting = copy senior
  posting.experience.including.push(Part { months: 6, duties: [Name("budgeting")] })
  applicant = Applicant { name: "Ann", jobs: [supervisor("2020-01", "2024-12")] }
  expect report_on(posting, applicant).lines().last_items(3) == [
    "  Of that, experience in supervising: met, 60 of 24 months",
    "    60 months from job 1, A job",
    "  Of that, experience in budgeting: unmet, 0 of 6 months, 6 missing",
  ]
}

test "a report ends with the questions" {
  applicant = Applicant {
    name: "Ann",
    jobs: [supervisor("2020-01", "2024-12", none)],
    degrees: [Degree { level: :bachelor }],
  }

  expect report_on(senior_with_trades, applicant).lines().last_items(2) == [
    "  Ask about job 1, A job: How many hours a week was it?",
    "  Ask about degree 1, a bachelor's degree: What subject is it in?",
  ]
}

test "a missing degree is named" {
  posting = Posting {
    ..senior,
    education: DegreeRule { level: :master, subjects: [Name("law"), Name("tax")] },
  }

  expect report_on(posting, Applicant { name: "Ann" }).lines()[1..3] == [
    "  Degrees: unmet, 1 missing",
    "    For education, at least a master's degree in law or tax: missing",
  ]
}

test "a name can't forge a line" {
  expect report_on(senior, Applicant { name: "Ann: met\nBob" }).lines()[0]
    == "Ann: met\u{FFFD}Bob, for Senior Accountant: unmet"
}

test "a repeat is reported whatever the duties and limits, and its title can't forge a line" {
  var posting = copy senior
  posting.experience.within_months = 60
  var baker = samples.job("2000-01", "2000-12", ["baking"])
  baker.title = "Head\nBaker"
  baker.employer = Name("Acme")
  expect report_on(posting, Applicant { name: "Ann", jobs: [baker, baker] })
    .contains("\n  Job 2, Head\u{FFFD}Baker, repeats job 1: shared days count once\n")
}

test "a part shows what the total's limit leaves out, but doesn't repeat the limit" {
  var posting = copy senior
  posting.experience.within_months = 60
  applicant = Applicant { name: "Ann", jobs: [supervisor("2021-12", "present")] }
  expect report_on(posting, applicant) == """
    Ann, for Senior Accountant: met
      Experience in accounting: met, 60 of 60 months
        Within the last 60 months: from 2022-01-01
        60 months from job 1, A job
        Left out by date: 1 month
      Of that, experience in supervising: met, 60 of 24 months
        60 months from job 1, A job
        Left out by date: 1 month

    """
}

test "a report says which degree is missing" with scenarios {
  with_tool(() => {
    posting = accounting_trade
      .replace(`"bachelor", "subjects": ["accounting"]}`, `"master"}`)
      .replace(`"bachelor"}`, `"bachelor", "subjects": ["accounting"]}`)

    gus = application("Gus", two_years, [`{"level": "master", "subject": "art"}`])
    expect output_for(posting, gus) == """
      Gus, for Accountant: unmet
        Closest of 2 routes: a degree in place of 12 months of work
        Degrees: unmet, 1 missing
          For education, at least a bachelor's degree in accounting: missing
          For experience, at least a master's degree: degree 1, a master's degree in art
        Experience in accounting: met, 24 of 24 months
          24 months from job 1, Accountant
      """

    expect output_for(posting, application("Max", two_years)) == """
      Max, for Accountant: unmet
        Closest of 2 routes: no trade
        Degrees: unmet, 1 missing
          For education, at least a bachelor's degree in accounting: missing
        Experience in accounting: unmet, 24 of 36 months, 12 missing
          24 months from job 1, Accountant
      """
  })
}

test "a report names just the trades that its route makes" (drawn: Vacancy, person: Person) {
  posting = drawn.valid().posting()
  applicant = person.applicant(false)
  found = assess(posting, applicant)
  route = found.routes[found.closest_route].route
  stated = found.routes[0].route

  words = text(posting, applicant, found)
  expect words.contains("no trade") == (route == stated and found.routes.size > 1)
  expect words.contains("in place of education")
    == ((route.needs.for_education, route.added_months) != (stated.needs.for_education, 0))
  expect words.contains("a degree in place of") == (route.needs.for_experience is not none)
}

test "a report marks as many needs missing as it counts, and names a degree for each other" (
  drawn: Vacancy,
  person: Person,
) {
  posting = drawn.valid().posting()
  applicant = person.applicant(false)
  found = assess(posting, applicant)
  missing = found.routes[found.closest_route].degrees_missing
  needs = text(posting, applicant, found).lines().filter(line => line.starts_with("    For "))
  expect needs.count(line => line.ends_with(": missing")) == missing
  expect needs.count(line => line.contains(": degree ")) == needs.size - missing
}

test "where degrees are unmet, a need that can be filled names the first that could fill it" (
  trade: Schooling,
  studies: List<Study>,
) {
  // Nobody here has the doctorate, so the closest route takes the trade if any degree allows it.
  vacancy = Vacancy {
    ..degrees_only(none, none),
    education: Schooling { level: :doctorate, topic: none },
    degree_trades: [(trade, 1)],
  }

  held = studies.filter(study => study.level != :doctorate)
  posting = vacancy.posting()
  applicant = Person { work: [], studies: held, permits: [] }.applicant(false)
  words = text(posting, applicant, assess(posting, applicant))
  expect words.contains("For education, at least a doctorate: missing\n")

  first = held.find_where(study => {
    study.possibilities(held).any(exact => exact.awarded <= 0 and model_has(exact, trade))
  })

  if first is some(at) {
    expect words.contains(": degree {at + 1}, ")
  } else {
    expect not words.contains("For experience")
  }
}
