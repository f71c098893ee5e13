// Which degrees fit, which are two and not one, and which may not be awarded yet.
import server/scenarios
import ./commands {
  accounting_2024, accounting_trade, application, job_entry, output_for, two_years,
  undated_accounting, undated_finance, undated_law, with_tool,
}
import ./generators { Person, Study, Topic, degrees_only, two_studies }
import ./model { model_months_needed }
import ./postings { DegreeTrade, Posting }
import ./qualifications { assess }
import ./samples { assess_degrees, date, master, outcome, senior }

const closing = time.Date { year: 2026, month: 6, day: 15 }
const in_law = DegreeRule { level: :bachelor, subjects: [Name("law")] }
const bachelor_of_law = Degree { level: :bachelor, subject: Name("Law") }
const master_of_law = Degree { level: :master, subject: Name("Law") }
const two_needs = Needs { for_education: DegreeRule { level: :bachelor }, for_experience: in_law }

test "a degree fits at its own level and below, in a listed subject" {
  expect each(bachelor_of_law, master_of_law).fits(in_law, closing, :strict)
  expect not Degree { level: :associate, subject: Name("law") }.fits(in_law, closing, :generous)
  expect not Degree { level: :doctorate, subject: Name("art") }.fits(in_law, closing, :generous)
}

test "a degree counts from the day that it's awarded" {
  expect Degree { ..master_of_law, awarded: closing }.fits(in_law, closing, :strict)
  expect not Degree { ..master_of_law, awarded: closing.plus_days(1) }.fits(
    in_law, closing, :generous,
  )
}

test "a missing subject is in doubt only where the subject matters" {
  vague = Degree { level: :bachelor }
  expect vague.fits(DegreeRule { level: :bachelor }, closing, :strict)
  expect not vague.fits(in_law, closing, :strict)
  expect vague.fits(in_law, closing, :generous)
}

test "no needs take no degrees" { expect assign([], Needs {}, closing, :strict) == Uses {} }

test "one degree can't fill two needs, even if it's listed twice" {
  reading = each(Reading.all)
  expect assign([master_of_law], two_needs, closing, reading) is none
  expect assign([Degree { level: :master }], two_needs, closing, reading) is none

  again = Degree { ..master_of_law, subject: Name(" LAW"), awarded: closing }
  expect assign([master_of_law, again], two_needs, closing, reading) is none
}

test "an entry with no subject may be a repeat of another at its level" {
  held = [Degree { level: :master }, master_of_law]
  expect assign(held, two_needs, closing, :strict) is none
  expect assign(held, two_needs, closing, :generous) == Uses { for_education: 0, for_experience: 1 }
}

test "the only degree that can be traded isn't spent on the education minimum" {
  held = [master_of_law, Degree { level: :bachelor, subject: Name("art") }]
  expect assign(held, two_needs, closing, :strict) == Uses { for_education: 1, for_experience: 0 }
}

test "an invisible character doesn't make a second degree of one" {
  again = Degree { level: :master, subject: Name(each("law\u{200B}", "\u{FEFF} Law", "l\u{AD}aw")) }
  expect assign([master_of_law, again], two_needs, closing, each(Reading.all)) is none
}

test "either entry of a double major fills a need, but the pair doesn't fill both" {
  held =
    names.of(["art", "law"]).map(subject => Degree { level: :master, subject, awarded: closing })
  in_art = DegreeRule { level: :bachelor, subjects: [Name("art")] }
  reading = each(Reading.all)
  expect assign(held, Needs { for_education: in_art }, closing, reading)
    == Uses { for_education: 0 }
  expect assign(held, Needs { for_experience: in_law }, closing, reading)
    == Uses { for_experience: 1 }
  expect assign(held, two_needs, closing, reading) is none
}

test "degrees at two levels may share an award date" {
  held = [bachelor_of_law, master_of_law].map(degree => Degree { ..degree, awarded: closing })
  expect assign(held, two_needs, closing, :strict) == Uses { for_education: 0, for_experience: 1 }
}

test "undated entries could be two degrees even on the first day that as_of can be" {
  held = [Degree { level: :master }, master_of_law]
  as_of = date(each("1900-01-01", "1900-01-02"))
  expect assign(held, two_needs, as_of, :generous) is not none
  expect assign(held, two_needs, as_of, :strict) is none
}

const finance_2024 = `{"level": "bachelor", "subject": "finance", "awarded": "2024-05-18"}`
const finance_2020 = `{"level": "bachelor", "subject": "finance", "awarded": "2020-05-16"}`

test "a double major is one degree" with scenarios {
  with_tool(() => {
    dee = application("Dee", two_years, [accounting_2024, finance_2024])
    expect output_for(accounting_trade, dee) == """
      Dee, for Accountant: unmet
        Closest of 2 routes: no trade
        Degrees: met
          For education, at least a bachelor's degree: degree 1, a bachelor's degree in accounting
        Experience in accounting: unmet, 24 of 36 months, 12 missing
          24 months from job 1, Accountant
      """
  })
}

test "two subjects and two award dates make two degrees" with scenarios {
  with_tool(() => {
    hal = application("Hal", two_years, [accounting_2024, finance_2020])
    expect output_for(accounting_trade, hal) == """
      Hal, for Accountant: met
        Closest of 2 routes: a degree in place of 12 months of work
        Degrees: met
          For education, at least a bachelor's degree: degree 2, a bachelor's degree in finance
          For experience, at least a bachelor's degree in accounting: degree 1, a bachelor's degree in accounting
        Experience in accounting: met, 24 of 24 months
          24 months from job 1, Accountant
      """
  })
}

test "undated degrees are in hand, and raise no question if one is enough" with scenarios {
  with_tool(() => {
    three_years = [job_entry("Accountant", "2024-01", "2026-12", duties: ["accounting"])]
    ida = application("Ida", three_years, [undated_accounting, undated_finance])
    expect output_for(accounting_trade, ida) == """
      Ida, for Accountant: met
        Closest of 2 routes: no trade
        Degrees: met
          For education, at least a bachelor's degree: degree 1, a bachelor's degree in accounting
        Experience in accounting: met, 36 of 36 months
          36 months from job 1, Accountant
      """
  })
}

test "a degree with no subject needs clarification, unless another route is met" {
  expect outcome(assess_degrees([Degree { level: :bachelor }], 5)) == (:needs_clarification, 0)
  expect outcome(assess_degrees([Degree { level: :bachelor }], 7)) == (:met, 0)
}

test "a subject leaves no doubt if the only one that would do makes the degree a repeat" {
  in_accounting = DegreeRule { level: :master, subjects: [Name("accounting")] }
  posting = Posting {
    ..senior,
    education: DegreeRule { ..in_accounting, level: :bachelor },
    degree_for_experience: [DegreeTrade { degree: in_accounting, months: 12 }],
  }

  vague = Degree { level: :master }
  held = [each(master, vague), vague]
  expect outcome(assess_degrees(held, 3, posting)) == (:unmet, 24)
  expect outcome(assess_degrees(held, 4, posting)) == (:unmet, 12)

  // A second subject would let them be two degrees.
  in_either = DegreeRule { level: :master, subjects: [Name("accounting"), Name("tax")] }
  expect outcome(assess_degrees(held, 4, Posting { ..posting, education: in_either }))
    == (:needs_clarification, 0)
}

test "two degrees leave a doubt just if their missing facts could go either way" (
  education: Topic?,
  trade: Topic?,
  first: Study,
  second: Study,
) {
  vacancy = degrees_only(education, trade, each(0, 1))  // With 0, one degree is enough.
  studies = two_studies(first, second)
  person = Person { work: [], studies, permits: [] }
  outcomes = studies[0].possibilities(studies).flat_map(a => {
    studies[1].possibilities(studies).map(b => {
      model_months_needed(vacancy, Person { ..person, studies: [a, b] }) == 0
    })
  })

  found = assess(vacancy.posting(), person.applicant(false))
  expect (found.verdict == :met) == not outcomes.has(false)
  expect (found.verdict == :unmet) == not outcomes.has(true)
}

const paralegal =
  `{"title": "Paralegal", "as_of": "2026-12-31", "education": {"level": "bachelor"}}`

const law_2027 = `{"level": "bachelor", "subject": "law", "awarded": "2027-05-15"}`

test "an undated degree is in doubt beside one at its level that isn't awarded yet" with scenarios {
  with_tool(() => {
    expect output_for(paralegal, application("Ana", degrees: [law_2027, undated_law])) == """
      Ana, for Paralegal: needs clarification
        Degrees: needs clarification
          For education, at least a bachelor's degree: degree 2, a bachelor's degree in law
        Experience: met, 0 of 0 months
        Ask about degree 2, a bachelor's degree in law: When was it awarded?
      """

    expect output_for(paralegal, application("Bo", degrees: [undated_finance, law_2027])) == """
      Bo, for Paralegal: needs clarification
        Degrees: needs clarification
          For education, at least a bachelor's degree: degree 1, a bachelor's degree in finance
        Experience: met, 0 of 0 months
        Ask about degree 1, a bachelor's degree in finance: When was it awarded?
      """
  })
}

test "a later degree casts no doubt on another level, or on a dated entry" with scenarios {
  with_tool(() => {
    cy = application("Cy", degrees: [undated_law, law_2027.replace("bachelor", "master")])
    expect output_for(paralegal, cy) == """
      Cy, for Paralegal: met
        Degrees: met
          For education, at least a bachelor's degree: degree 1, a bachelor's degree in law
        Experience: met, 0 of 0 months
      """

    art_2026 = `{"level": "bachelor", "subject": "art", "awarded": "2026-12-31"}`
    expect output_for(paralegal, application("Di", degrees: [law_2027, undated_law, art_2026]))
      == """
        Di, for Paralegal: met
          Degrees: met
            For education, at least a bachelor's degree: degree 3, a bachelor's degree in art
          Experience: met, 0 of 0 months
        """
  })
}

test "a degree in doubt isn't traded, and is asked about if the trade is needed" with scenarios {
  with_tool(() => {
    posting = """
      \{"title": "Analyst", "as_of": "2026-12-31", "education": \{"level": "bachelor"},
        "experience": \{"months": 24},
        "degree_for_experience": [\{"degree": \{"level": "master"}, "months": 12}]}
      """

    ed = """
      \{"name": "Ed",
        "jobs": [\{"title": "Clerk", "start": "2026-01", "end": "present", "hours_per_week": 40}],
        "degrees": [\{"level": "bachelor", "subject": "art"},
          \{"level": "master", "subject": "law", "awarded": "2027-01-01"},
          \{"level": "master", "subject": "law"}]}
      """

    expect output_for(posting, ed) == """
      Ed, for Analyst: needs clarification
        Closest of 2 routes: a degree in place of 12 months of work
        Degrees: needs clarification
          For education, at least a bachelor's degree: degree 1, a bachelor's degree in art
          For experience, at least a master's degree: degree 3, a master's degree in law
        Experience: met, 12 of 12 months
          12 months from job 1, Clerk
        Ask about degree 3, a master's degree in law: When was it awarded?
      """

    expect output_for(posting, ed.replace("Ed", "Flo").replace("2026-01", "2025-01")) == """
      Flo, for Analyst: met
        Closest of 2 routes: no trade
        Degrees: met
          For education, at least a bachelor's degree: degree 1, a bachelor's degree in art
        Experience: met, 24 of 24 months
          24 months from job 1, Clerk
      """
  })
}
