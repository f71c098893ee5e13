// Compares `assess` with a slow model that walks through the calendar a day at a time, and tries
// the rules in NOTES.md on generated applications. The world is small, so that jobs often overlap
// and degrees often compete.
import time
import ./applicants { Applicant }
import ./calendar { When }
import ./credit { Months, WeeklyHours }
import ./degrees { Degree, DegreeRule, Level }
import ./jobs { End, Job }
import ./licenses { License }
import ./limits { RecentMonths }
import ./names { Name }
import ./postings { DegreeTrade, Experience, ExperienceTrade, Part, Posting }
import ./qualifications { assess }
import ./questions { DegreeQuestion, Question }
import ./repeats { Repeat }
import ./report
import ./verdicts { Verdict }

type Topic = law | tax | art
type Few = Int where 0 <= it <= 6
type Day = Int where 0 <= it <= last_day_number  // Counted from `first_day`.

table Week | hours: WeeklyHours {
  full     | 40
  half     | 20
  third    | 12.5
  long     | 60
  idle     | 0
}

type Firm = acme | birch

// `hidden` lists what the applicant leaves out of the application, or gets out of order.
data Work {
  firm: Firm?,
  is_untitled: Bool,
  is_in_capitals: Bool,
  from: Day,
  to: Day,
  is_current: Bool,
  in_whole_months: Bool,
  week: Week,
  topics: List<Topic>,
  hidden: List<Fact>,
}

type Fact = start | start_day | end | end_day | date_order | hours | duties
type Offset = Int where -1 <= it <= 1  // Days after the closing date.

// The same, but -2 and -3 are some months earlier, so that there's work on both sides of them.
type Grant = Int where -3 <= it <= 1

data Study { level: Level, topic: Topic, awarded: Grant, is_topic_hidden: Bool, is_undated: Bool }
data Permit { is_another: Bool, issued: Grant, expires: Offset?, is_undated: Bool }
data Person { work: History, studies: List<Study>, permits: List<Permit> }
type History = List<Work> where it.size <= 6

data Schooling { level: Level, topic: Topic? }

// `spare_months` is how many more months a recent period has than the minimum does.
data Limits { spare_months: Few? = none, after: Schooling? = none, is_after_license: Bool = false }

const no_limits = [Limits {}, Limits {}, Limits {}]

data Vacancy {
  months: Few,
  field: List<Topic>,
  parts: Parts,
  education: Schooling?,
  degree_trades: DegreeTrades,
  work_trades: WorkTrades,
  is_short_week: Bool,
  needs_license: Bool,
  limits: [Limits; 3],  // For the total, and then for each part.
}

type Parts = List<(Few, Topic)> where it.size <= 2
type DegreeTrades = List<(Schooling, Few)> where it.size <= 3
type WorkTrades = List<(Few, Schooling?)> where it.size <= 3

// These days include a leap day, and some jobs run past the closing date.
const first_day = time.Date { year: 2023, month: 10, day: 1 }
const last_day_number = 420
const closing = time.Date { year: 2024, month: 10, day: 20 }

fn near_closing(offset: Offset?) -> time.Date? { closing.plus_days(try offset) }

fn grant_date(grant: Grant) -> time.Date {
  closing.plus_days(if grant < -1 { (grant + 1) * 125 } else { grant }) else panic("it's in 2024")
}

fn Work.dates(self) -> (time.Date, time.Date) {
  first = first_day.plus_days(min(@from, @to)) else panic("it's in 2023 or 2024")
  end = if @is_current { last_day_number } else { max(@from, @to) }
  last = first_day.plus_days(end) else panic("it's in 2023 or 2024")
  if @in_whole_months { (first.with_day(1), last.year_month().last_day()) } else { (first, last) }
}

fn topic_names(topics: [Topic]) -> List<Name> { topics.map(topic => Name(topic.name)) }

fn Work.typed(self, label: Str) -> Text {
  if @is_in_capitals { " {label.upper_ascii()}" } else { label }
}

fn Work.job(self, is_complete: Bool) -> Job {
  (first, last) = @dates()
  var job = Job {
    title: @typed(if @is_untitled { "" } else { "A job" }),
    employer: @firm.map(firm => Name(@typed(firm.name))),
    start: if @in_whole_months { When.month(first.year_month()) } else { When.day(first) },
    end: End.ended(if @in_whole_months { :month(last.year_month()) } else { :day(last) }),
    hours_per_week: @week.hours,
    duties: topic_names(@topics),
  }

  if @is_current { job.end = End.present }
  if is_complete { return job }

  for fact in @hidden {
    match fact {
      :start => job.start = none
      :start_day => job.start = When.year(first.year)
      :end => job.end = none
      :end_day => job.end = End.ended(:year(last.year))
      :date_order => {}
      :hours => job.hours_per_week = none
      :duties => job.duties = none
    }
  }

  // This comes last, since hiding one of two swapped dates would leave a false date, and not a gap.
  if @hidden.has(:date_order) and first < last {
    job.start = When.day(last)
    job.end = End.ended(:day(first))
  }

  job
}

// A date after the closing date is hidden only if another study at its level shows one, since any
// other degree with no date is taken to be in hand.
fn Study.degree(self, is_complete: Bool, beside: [Study] = []) -> Degree {
  var degree = Degree { level: @level, subject: Name(@topic.name), awarded: grant_date(@awarded) }
  if is_complete { return degree }

  is_in_doubt =
    beside.any(other => other.level == @level and other.awarded > 0 and not other.is_undated)
  if @is_topic_hidden { degree.subject = none }
  if @is_undated and (@awarded <= 0 or is_in_doubt) { degree.awarded = none }
  degree
}

fn Permit.issue_date(self) -> time.Date { grant_date(min(@issued, @expires else 1)) }

// A date after the closing date is never hidden, since a license with no date is taken to be held.
fn Permit.license(self, is_complete: Bool) -> License {
  is_hidden = @is_undated and not is_complete and @issue_date() <= closing
  License {
    name: Name(if @is_another { "CIA" } else { "CPA" }),
    issued: if is_hidden { none } else { @issue_date() },
    expires: near_closing(@expires),
  }
}

fn Person.applicant(self, is_complete: Bool) -> Applicant {
  Applicant {
    name: "Ann",
    jobs: @work.map(work => work.job(is_complete)),
    degrees: @studies.map(study => study.degree(is_complete, @studies)),
    licenses: @permits.map(permit => permit.license(is_complete)),
  }
}

fn Work.at_one_job(self) -> Work { Work { ..self, firm: :acme, is_untitled: false } }

fn Person.at_one_job(self) -> Person {
  Person { ..self, work: @work.map(work => work.at_one_job()) }
}

// Enters each degree once more, to be awarded after the closing date.
fn Person.still_studying(self) -> Person {
  later = @studies.map(study => Study { ..study, awarded: 1, is_undated: false })
  Person { ..self, studies: @studies + later }
}

fn Schooling.rule(self) -> DegreeRule {
  DegreeRule {
    level: @level,
    subjects: if @topic is some(topic) { topic_names([topic]) } else { [] },
  }
}

// Cuts the vacancy down to one that a posting can state. It's tried without its limits too, since
// they often leave no work to count.
fn Vacancy.valid(self) -> Vacancy {
  Vacancy {
    ..self,
    parts: @parts.map(((months, topic)) => (min(months, @months), topic)),
    degree_trades: @degree_trades.filter(trade => trade.1 <= @months),
    work_trades: if @education is none { [] } else { @work_trades },
    limits: if each(true, false) { @limits } else { no_limits },
  }
}

fn Limits.within(self, months: Few) -> RecentMonths? { max(months + try @spare_months, 1) }

fn Limits.license(self) -> Name? {
  if @is_after_license { Name("cpa") } else { none }
}

fn Vacancy.posting(self) -> Posting {
  var including = List<Part>()
  for at, (months, topic) in @parts {
    own = @limits[at + 1]
    including.push(Part {
      months,
      duties: topic_names([topic]),
      within_months: own.within(months),
      after_degree: own.after?.rule(),
      after_license: own.license(),
    })
  }

  Posting {
    title: "A vacancy",
    as_of: closing,
    full_time_hours: if @is_short_week { 37.5 } else { 40 },
    education: @education?.rule(),
    experience: Experience {
      months: @months,
      duties: topic_names(@field),
      including,
      within_months: @limits[0].within(@months),
      after_degree: @limits[0].after?.rule(),
      after_license: @limits[0].license(),
    },
    licenses: if @needs_license { [Name("CPA")] } else { [] },
    degree_for_experience: @degree_trades.map(((schooling, months)) => DegreeTrade {
      degree: schooling.rule(),
      months,
    }),
    experience_for_education: @work_trades.map(((months, schooling)) => ExperienceTrade {
      months,
      degree: schooling?.rule(),
    }),
  }
}

// The model: whether the limits of a minimum of `months` let a day's work count.
fn model_allows(day: time.Date, own: Limits, months: Few, person: Person) -> Bool {
  day_after = closing.plus_days(1) else panic("it's in 2024")
  is_too_old = own.within(months) is some(recent)
    and day.year_month().months_until(day_after.year_month()) > recent
  has_degree =
    person.studies.any(study => model_has(study, own.after) and grant_date(study.awarded) <= day)
  has_license = person.permits.any(permit => not permit.is_another and permit.issue_date() <= day)
  not is_too_old and (has_degree or own.after is none) and (has_license or not own.is_after_license)
}

// The model: which job an entry is of, if it names its employer.
fn model_job(work: Work) -> (Firm, Bool)? { (try work.firm, work.is_untitled) }

// The model: the hours of the entries that cover a day. Each job counts once, at its longest week.
fn model_hours(held: [Work]) -> Int {
  var hours = held.sum(work => if work.firm is none { work.week.hours.units } else { 0 })
  for job in Set.of(held.filter_map(model_job)) {
    weeks = held.filter(work => model_job(work) == job).map(work => work.week.hours.units)
    hours += weeks.max() else panic("the job came from an entry")
  }

  hours
}

// The model: hundredths of a full-time month, rounded down, toward a part or else the total.
fn model_months(vacancy: Vacancy, person: Person, part: Size?) -> Int {
  counted = person.work
    .filter(work => {
      (vacancy.field.is_empty() or work.topics.any(topic => vacancy.field.has(topic)))
        and not (part is some(at) and not work.topics.has(vacancy.parts[at].1))
    })
    .map(work => (work.dates(), work))

  full_time = if vacancy.is_short_week { 3750 } else { 4000 }
  var total = 0
  for day in first_day.through(closing) {
    if not model_allows(day, vacancy.limits[0], vacancy.months, person) { continue }
    if part is some(at)
        and not model_allows(day, vacancy.limits[at + 1], vacancy.parts[at].0, person) {
      continue
    }

    held =
      counted.filter_map((((first, last), work)) => if first <= day <= last { work } else { none })
    hours = model_hours(held)
    lacking = if day == day.year_month().last_day() { 31 - day.day } else { 0 }
    total += min(hours, full_time) * (1 + lacking)
  }

  total * 100 / (full_time * 31)
}

// The model: the hundredths of a month that limits leave out, if the minimum is under any.
fn model_left_out(vacancy: Vacancy, person: Person, part: Size?) -> Int? {
  has_own = part is some(at) and vacancy.limits[at + 1] != Limits {}
  if vacancy.limits[0] == Limits {} and not has_own { return none }
  model_months(Vacancy { ..vacancy, limits: no_limits }, person, part)
    - model_months(vacancy, person, part)
}

fn model_has(spent: Study?, wanted: Schooling?) -> Bool {
  schooling = wanted else return true
  study = spent else return false
  Int(study.level) >= Int(schooling.level)
    and (schooling.topic is none or schooling.topic == study.topic)
}

fn model_is_spent(study: Study, spent: Study?) -> Bool {
  spent is some(other)
    and other.level == study.level
    and (other.topic == study.topic or other.awarded == study.awarded)
}

// The model: the fewest months that this person's degrees let them qualify with, if any.
fn model_months_needed(vacancy: Vacancy, person: Person) -> Int? {
  in_hand = person.studies.filter(study => study.awarded <= 0)
  var choices: List<Study?> = [none]
  for study in in_hand { choices.push(study) }

  longest_part = vacancy.parts.map(part => part.0).max() else 0
  var needed = List<Int>()
  for spent in choices {
    var extras =
      vacancy.work_trades.filter(trade => model_has(spent, trade.1)).map(trade => Int(trade.0))
    if model_has(spent, vacancy.education) { extras.push(0) }

    var savings: List<Int> = [0]
    for (schooling, months) in vacancy.degree_trades {
      if in_hand.any(study => not model_is_spent(study, spent) and model_has(study, schooling)) {
        savings.push(min(months, vacancy.months - longest_part))
      }
    }

    if extras.min() is some(extra) and savings.max() is some(saving) {
      needed.push(vacancy.months + extra - saving)
    }
  }

  needed.min()
}

test "a complete application is assessed as the model says" (drawn: Vacancy, person: Person) {
  vacancy = drawn.valid()
  found = assess(vacancy.posting(), person.applicant(true))

  total = model_months(vacancy, person, none)
  expect found.experience.credited.units == total
  expect found.experience.left_out?.units == model_left_out(vacancy, person, none)

  var missing = 0
  for at, (months, _) in vacancy.parts {
    in_part = model_months(vacancy, person, at)
    expect found.including[at].credited.units == in_part
    expect found.including[at].left_out?.units == model_left_out(vacancy, person, at)
    missing = max(missing, 100 * months - in_part)
  }

  var is_met = false
  if model_months_needed(vacancy, person) is some(needed) {
    missing = max(missing, 100 * needed - total)
    expect found.months_missing.units == missing
    is_licensed = person.permits.any(permit => {
      not permit.is_another and permit.issue_date() <= closing and permit.expires != -1
    })

    is_met = missing == 0 and (is_licensed or not vacancy.needs_license)
  }

  expect found.verdict == if is_met { :met } else { :unmet }
}

// A vacancy whose only minimums are degrees, since its trade replaces all of the work.
fn degrees_only(education: Topic?, trade: Topic?, months: Few = 1) -> Vacancy {
  Vacancy {
    months,
    field: [],
    parts: [],
    education: Schooling { level: :bachelor, topic: education },
    degree_trades: [(Schooling { level: :bachelor, topic: trade }, months)],
    work_trades: [],
    is_short_week: false,
    needs_license: false,
    limits: no_limits,
  }
}

// Every way that the facts which a study hides could turn out.
fn Study.possibilities(self, beside: [Study]) -> List<Study> {
  var found = List<Study>()
  for topic in Topic.all {
    for awarded in -3..=1 {
      other = Study { ..self, topic, awarded }
      if other.degree(false, beside) == @degree(false, beside) { found.push(other) }
    }
  }

  found
}

// A master's, and then a master's or a bachelor's. Each shows its date if it isn't awarded yet.
fn two_studies(first: Study, second: Study) -> List<Study> {
  both = [Study { ..first, level: :master }, Study { ..second, level: each(:master, :bachelor) }]
  both.map(study => Study { ..study, is_undated: study.is_undated and study.awarded <= 0 })
}

test "two degrees leave a doubt just if their missing facts could go either way" (
  education: Topic?,
  trade: Topic?,
  first: Study,
  second: Study,
) {
  vacancy = degrees_only(education, trade, each(0, 1))  // With 0, one degree is enough.
  studies = two_studies(first, second)
  person = Person { work: [], studies, permits: [] }
  outcomes = studies[0].possibilities(studies).flat_map(a => {
    studies[1].possibilities(studies).map(b => {
      model_months_needed(vacancy, Person { ..person, studies: [a, b] }) == 0
    })
  })

  found = assess(vacancy.posting(), person.applicant(false))
  expect (found.verdict == :met) == not outcomes.has(false)
  expect (found.verdict == :unmet) == not outcomes.has(true)
}

test "of two degrees, a date is asked for just if it could change the verdict" (
  education: Topic?,
  trade: Topic?,
  first: Study,
  second: Study,
) {
  vacancy = degrees_only(education, trade, each(0, 1))  // With 0, the trade is needless.
  studies = two_studies(first, second)
  person = Person { work: [], studies, permits: [] }
  at = each(0, 1)

  could_matter = studies[1 - at].possibilities(studies).any(other => Topic.all.any(topic => {
    outcomes = studies[at].possibilities(studies)
      .filter(study => study.topic == topic)
      .map(study => {
        model_months_needed(vacancy, Person { ..person, studies: [study, other] }) == 0
      })

    outcomes.has(true) and outcomes.has(false)
  }))

  questions = assess(vacancy.posting(), person.applicant(false)).questions
  expect questions.has(:degree_date(DegreeQuestion { degree: at })) == could_matter
}

test "each job is credited with what it adds to those before it" (drawn: Vacancy, person: Person) {
  vacancy = drawn.valid()
  credits = assess(vacancy.posting(), person.applicant(true)).experience.jobs
  for at in 0..person.work.size {
    added = model_months(vacancy, Person { ..person, work: person.work[..at + 1] }, none)
      - model_months(vacancy, Person { ..person, work: person.work[..at] }, none)
    credited = credits.sum(credit => if credit.job == at { credit.months.units } else { 0 })
    expect added - 1 <= credited <= added  // The model rounds two totals, and the code one share.
  }
}

test "the repeats are those that the model finds" (drawn: Vacancy, anyone: Person) {
  person = each(anyone, anyone.at_one_job())
  var expected = List<Repeat>()
  for job, work in person.work {
    (first, last) = work.dates()
    of = person.work[..job].find_where(earlier => {
      (from, to) = earlier.dates()
      work.firm is not none
        and model_job(work) == model_job(earlier)
        and first_day.through(closing).any(day => first <= day <= last and from <= day <= to)
    }) else continue

    expected.push(Repeat { job, of })
  }

  expect assess(drawn.valid().posting(), person.applicant(true)).repeats == expected
}

test "supplying the missing facts never overturns an answer" (drawn: Vacancy, anyone: Person) {
  person = each(anyone, anyone.still_studying())
  posting = drawn.valid().posting()
  found = assess(posting, person.applicant(false))
  expect found.questions.is_empty() == (found.verdict != :needs_clarification)
  if found.verdict != :needs_clarification {
    expect assess(posting, person.applicant(true)).verdict == found.verdict
  }
}

test "answering just the questions settles the verdict" (drawn: Vacancy, anyone: Person) {
  person = each(anyone, anyone.still_studying())
  posting = drawn.valid().posting()
  complete = person.applicant(true)
  var answered = person.applicant(false)
  for question in assess(posting, answered).questions {
    match question {
      :job(asked) => {
        truth = complete.jobs[asked.job]
        edit job = answered.jobs[asked.job]
        match asked.gap {
          :start => job.start = truth.start
          :end => job.end = truth.end
          :hours_per_week => job.hours_per_week = truth.hours_per_week
          :duties => job.duties = truth.duties
          :date_order => (job.start, job.end) = (truth.start, truth.end)
        }
      }
      :degree_subject(asked) =>
        answered.degrees[asked.degree].subject = complete.degrees[asked.degree].subject
      :degree_date(asked) =>
        answered.degrees[asked.degree].awarded = complete.degrees[asked.degree].awarded
      :license_date(asked) =>
        answered.licenses[asked.license].issued = complete.licenses[asked.license].issued
    }
  }

  expect assess(posting, answered).verdict == assess(posting, complete).verdict
}

test "whatever the jobs, a doubt has questions, and each is about a real gap" (
  drawn: Vacancy,
  person: Person,
  extra: Job,
) {
  var applicant = person.applicant(false)
  applicant.jobs.push(extra)
  found = assess(drawn.valid().posting(), applicant)
  expect found.questions.is_empty() == (found.verdict != :needs_clarification)
  expect found.questions.all(question => is_real_gap(question, applicant))
  expect found.questions.all(question => found.questions.count(each => each == question) == 1)
}

fn is_real_gap(question: Question, applicant: Applicant) -> Bool {
  match question {
    :degree_subject(asked) => applicant.degrees[asked.degree].subject is none
    :degree_date(asked) => applicant.degrees[asked.degree].awarded is none
    :license_date(asked) => applicant.licenses[asked.license].issued is none
    :job(asked) => {
      job = applicant.jobs[asked.job]
      match asked.gap {
        :start => job.start is none | some(:year(_))
        :end => job.end is none | some(:ended(:year(_)))
        :date_order => job.start is some(start) and job.end is some(end) and "{end}" < "{start}"
        :hours_per_week => job.hours_per_week is none
        :duties => job.duties is none
      }
    }
  }
}

test "adding any job, anywhere, never makes things worse" (
  drawn: Vacancy,
  person: Person,
  job: Job,
  place: u8,
) {
  posting = drawn.valid().posting()
  var applicant = person.applicant(false)
  before = assess(posting, applicant)
  applicant.jobs.insert(Int(place) % (applicant.jobs.size + 1), job)
  after = assess(posting, applicant)
  expect after.verdict.rank >= before.verdict.rank
  expect after.months_missing <= before.months_missing
}

test "another entry of a job, anywhere, never makes things worse" (
  drawn: Vacancy,
  person: Person,
  work: Work,
  place: u8,
) {
  posting = drawn.valid().posting()
  var applicant = person.at_one_job().applicant(false)
  before = assess(posting, applicant)
  applicant.jobs.insert(Int(place) % (applicant.jobs.size + 1), work.at_one_job().job(false))
  after = assess(posting, applicant)
  expect after.verdict.rank >= before.verdict.rank
  expect after.experience.credited >= before.experience.credited
}

test "entering a job again with its employer, anywhere, changes no verdict or credit" (
  drawn: Vacancy,
  person: Person,
  work: Work,
  places: [u8; 2],
) {
  posting = drawn.valid().posting()
  var applicant = person.applicant(false)
  var outcomes = List<(Verdict, List<(Months, Months?)>)>()
  for place in places {
    applicant.jobs.insert(Int(place) % (applicant.jobs.size + 1), work.at_one_job().job(false))
    found = assess(posting, applicant)
    minimums = [found.experience] + found.including
    outcomes.push((found.verdict, minimums.map(minimum => (minimum.credited, minimum.left_out))))
  }

  expect outcomes[0] == outcomes[1]
}

test "adding a degree or a license lowers no verdict, but a later degree may put a met in doubt" (
  drawn: Vacancy,
  person: Person,
  study: Study,
  permit: Permit,
) {
  posting = drawn.valid().posting()
  var applicant = person.applicant(false)
  before = assess(posting, applicant).verdict
  adds_degree = each(true, false)
  if adds_degree {
    applicant.degrees.insert(0, study.degree(false))
  } else {
    applicant.licenses.insert(0, permit.license(false))
  }

  may_cast_doubt = adds_degree and study.awarded > 0 and before == :met
  lowest: Verdict = if may_cast_doubt { :needs_clarification } else { before }
  expect assess(posting, applicant).verdict.rank >= lowest.rank
}

test "the order of the entries changes no answer" (drawn: Vacancy, person: Person) {
  posting = drawn.valid().posting()
  applicant = person.applicant(false)
  found = assess(posting, applicant)
  reversed = assess(posting, Applicant {
    ..applicant,
    jobs: applicant.jobs.reversed(),
    degrees: applicant.degrees.reversed(),
    licenses: applicant.licenses.reversed(),
  })

  expect (reversed.verdict, reversed.months_missing) == (found.verdict, found.months_missing)
}

test "a report names just the trades that its route makes" (drawn: Vacancy, person: Person) {
  posting = drawn.valid().posting()
  applicant = person.applicant(false)
  found = assess(posting, applicant)
  route = found.routes[found.closest_route].route
  stated = found.routes[0].route

  words = report.text(posting, applicant, found)
  expect words.contains("no trade") == (route == stated and found.routes.size > 1)
  expect words.contains("in place of education")
    == ((route.needs.for_education, route.added_months) != (stated.needs.for_education, 0))
  expect words.contains("a degree in place of") == (route.needs.for_experience is not none)
}

test "a report marks as many needs missing as it counts, and names a degree for each other" (
  drawn: Vacancy,
  person: Person,
) {
  posting = drawn.valid().posting()
  applicant = person.applicant(false)
  found = assess(posting, applicant)
  missing = found.routes[found.closest_route].degrees_missing
  needs =
    report.text(posting, applicant, found).lines().filter(line => line.starts_with("    For "))
  expect needs.count(line => line.ends_with(": missing")) == missing
  expect needs.count(line => line.contains(": degree ")) == needs.size - missing
}

test "where degrees are unmet, a need that can be filled names the first that could fill it" (
  trade: Schooling,
  studies: List<Study>,
) {
  // Nobody here has the doctorate, so the closest route takes the trade if any degree allows it.
  vacancy = Vacancy {
    ..degrees_only(none, none),
    education: Schooling { level: :doctorate, topic: none },
    degree_trades: [(trade, 1)],
  }

  held = studies.filter(study => study.level != :doctorate)
  posting = vacancy.posting()
  applicant = Person { work: [], studies: held, permits: [] }.applicant(false)
  words = report.text(posting, applicant, assess(posting, applicant))
  expect words.contains("For education, at least a doctorate: missing\n")

  first = held.find_where(study => {
    study.possibilities(held).any(exact => exact.awarded <= 0 and model_has(exact, trade))
  })

  if first is some(at) {
    expect words.contains(": degree {at + 1}, ")
  } else {
    expect not words.contains("For experience")
  }
}
