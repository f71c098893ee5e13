// Tries the laws, and that the order of the entries changes nothing, on generated applications.
import ./credit { Months }
import ./generators { Permit, Person, Study, Vacancy, Work }
import ./verdicts { Verdict }

test "adding any job, anywhere, never makes things worse" (
  drawn: Vacancy,
  person: Person,
  job: Job,
  place: u8,
) {
  posting = drawn.valid().posting()
  var applicant = person.applicant(false)
  before = assess(posting, applicant)
  applicant.jobs.insert(Int(place) % (applicant.jobs.size + 1), job)
  after = assess(posting, applicant)
  expect after.verdict.rank >= before.verdict.rank
  expect after.months_missing <= before.months_missing
}

test "another entry of a job, anywhere, never makes things worse" (
  drawn: Vacancy,
  person: Person,
  work: Work,
  place: u8,
) {
  posting = drawn.valid().posting()
  var applicant = person.at_one_job().applicant(false)
  before = assess(posting, applicant)
  applicant.jobs.insert(Int(place) % (applicant.jobs.size + 1), work.at_one_job().job(false))
  after = assess(posting, applicant)
  expect after.verdict.rank >= before.verdict.rank
  expect after.experience.credited >= before.experience.credited
}

test "entering a job again with its employer, anywhere, changes no verdict or credit" (
  drawn: Vacancy,
  person: Person,
  work: Work,
  places: [u8; 2],
) {
  posting = drawn.valid().posting()
  var applicant = person.applicant(false)
  var outcomes = List<(Verdict, List<(Months, Months?)>)>()
  for place in places {
    applicant.jobs.insert(Int(place) % (applicant.jobs.size + 1), work.at_one_job().job(false))
    found = assess(posting, applicant)
    minimums = [found.experience] + found.including
    outcomes.push((found.verdict, minimums.map(minimum => (minimum.credited, minimum.left_out))))
  }

  expect outcomes[0] == outcomes[1]
}

test "adding a degree or a license lowers no verdict, but a later degree may put a met in doubt" (
  drawn: Vacancy,
  person: Person,
  study: Study,
  permit: Permit,
) {
  posting = drawn.valid().posting()
  var applicant = person.applicant(false)
  before = assess(posting, applicant).verdict
  adds_degree = each(true, false)
  if adds_degree {
    applicant.degrees.insert(0, study.degree(false))
  } else {
    applicant.licenses.insert(0, permit.license(false))
  }

  may_cast_doubt = adds_degree and study.awarded > 0 and before == :met
  lowest: Verdict = if may_cast_doubt { :needs_clarification } else { before }
  expect assess(posting, applicant).verdict.rank >= lowest.rank
}

test "supplying the missing facts never overturns an answer" (drawn: Vacancy, anyone: Person) {
  person = each(anyone, anyone.still_studying())
  posting = drawn.valid().posting()
  found = assess(posting, person.applicant(false))
  expect found.questions.is_empty() == (found.verdict != :needs_clarification)
  if found.verdict != :needs_clarification {
    expect assess(posting, person.applicant(true)).verdict == found.verdict
  }
}

test "the order of the entries changes no answer" (drawn: Vacancy, person: Person) {
  posting = drawn.valid().posting()
  applicant = person.applicant(false)
  found = assess(posting, applicant)
  reversed = assess(posting, Applicant {
    ..applicant,
    jobs: applicant.jobs.reversed(),
    degrees: applicant.degrees.reversed(),
    licenses: applicant.licenses.reversed(),
  })

  expect (reversed.verdict, reversed.months_missing) == (found.verdict, found.months_missing)
}
