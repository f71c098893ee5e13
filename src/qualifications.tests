import ./degrees { Degree, DegreeRule }
import ./licenses { License }
import ./postings { DegreeTrade, Experience }
import ./questions { LicenseQuestion }
import ./samples {
  about_award_date, about_job, about_subject, accountant, accounting_master, any_master, asking_for,
  assess_degrees, awarded, bachelor, date, doctorate, master, outcome, senior, senior_with_trades,
  supervisor,
}

test "a degree is asked about just if it could open a limit earlier than is certain" {
  vague = Degree { level: :master }
  held = [
    awarded(master, "2026-01-01"),
    awarded(vague, "2026-01-01"),
    awarded(vague, "2025-12-31"),
    doctorate,
    vague,
  ]

  expect assess_degrees(held, 9, asking_for(Experience {
    months: 24,
    after_degree: accounting_master,
  })).questions == [about_subject(2), about_subject(4), about_award_date(4)]

  expect assess_degrees(held, 9, asking_for(Experience {
    months: 24,
    after_degree: any_master,
  })).questions == [about_award_date(3), about_award_date(4)]
}

test "a fact that several minimums need is asked for once" {
  var posting = copy senior_with_trades
  posting.experience.after_degree = accounting_master
  posting.experience.including[0].after_degree = accounting_master
  expect assess_degrees([Degree { level: :master }], 5, posting).questions
    == [about_subject(0), about_award_date(0)]
}

test "a part that's in doubt asks about the total's limits, though the total is met" {
  var posting = copy senior
  posting.experience.after_degree = any_master
  applicant = Applicant {
    name: "Ann",
    jobs: [supervisor("2010-01", "2014-12"), accountant("2020-01", "present")],
    degrees: [awarded(doctorate, "2020-01-01"), master],
  }

  found = assess(posting, applicant)
  expect found.experience.verdict == :met and found.questions == [about_award_date(1)]
}

test "a license's date is asked for only if it could add a day that the other limits allow" {
  posting = asking_for(Experience { months: 24, within_months: 60, after_license: Name("CPA") })
  undated = License { name: Name("cpa"), expires: date("2010-01-01") }
  var applicant = Applicant {
    name: "Ann",
    jobs: [accountant("2010-01", "present", none)],
    licenses: [License { name: Name("CPA"), issued: date("2022-01-01") }, undated],
  }

  expect assess(posting, applicant).questions == [about_job(0, :hours_per_week)]
  applicant.licenses[0].issued = date("2022-01-02")
  expect assess(posting, applicant).questions
    == [about_job(0, :hours_per_week), :license_date(LicenseQuestion { license: 1 })]
}

const later_bachelor = awarded(bachelor, "2027-01-01")
const later_master = awarded(master, "2027-01-01")

// Any bachelor's and five years, and a master's in accounting replaces one of them.
const with_one_trade = Posting {
  ..senior,
  education: DegreeRule { level: :bachelor },
  degree_for_experience: [DegreeTrade { degree: accounting_master, months: 12 }],
}

test "a degree in doubt is asked for its subject only where that could matter" {
  vague = Degree { level: :bachelor }
  expect assess_degrees([later_bachelor, vague, vague], 5, with_one_trade).questions
    == [about_award_date(1), about_award_date(2)]
  expect assess_degrees([later_bachelor, vague, master], 4, with_one_trade).questions
    == [about_award_date(1)]
  expect assess_degrees([later_bachelor, vague], 5).questions
    == [about_subject(1), about_award_date(1)]
}

test "a degree in doubt isn't asked about for a need that another certainly fills" {
  held = [later_bachelor, bachelor, later_master, master]
  expect assess_degrees(held, 4, with_one_trade).questions
    == [about_award_date(1), about_award_date(3)]
  expect assess_degrees(held + [awarded(bachelor, "2020-01-01")], 4, with_one_trade).questions
    == [about_award_date(3)]
}

test "a degree in doubt is asked about if it could free another for a trade" {
  found =
    assess_degrees([later_bachelor, bachelor, awarded(master, "2020-01-01")], 4, with_one_trade)
  expect outcome(found) == (:needs_clarification, 0) and found.questions == [about_award_date(1)]
}

test "a degree in doubt isn't asked about if it could fill no need" {
  held = [later_bachelor, Degree { ..bachelor, subject: Name("art") }, bachelor]
  expect assess_degrees(held, 5).questions == [about_award_date(2)]
}
