// Words an assessment for a recruiter. Jobs, degrees and licenses are numbered from 1 here.
import printf
import time
import ./applicants { Applicant }
import ./calendar { StatedDate }
import ./credit { Months }
import ./degrees { Degree, DegreeRule }
import ./experience { Progress }
import ./limits { Limit }
import ./names { Name }
import ./postings { Posting }
import ./qualifications { Assessment }
import ./questions { Question }
import ./routes { Attempt, Route }

// `found` has to be the assessment of this applicant against this posting.
pub fn text(posting: Posting, applicant: Applicant, found: Assessment) -> Text {
  closest = found.routes[found.closest_route]
  var lines: List<Text> = ["{applicant.name}, for {posting.title}: {found.verdict.words}"]
  if found.routes.size > 1 {
    lines.push("  Closest of {found.routes.size} routes: {route_words(closest.route, posting)}")
  }

  lines += degree_lines(closest, applicant.degrees, posting.as_of)
  lines += progress_lines(
    "Experience{in_any_of(posting.experience.duties)}",
    limit_lines(posting.experience.limits(), applicant, posting.as_of),
    found.experience,
  )

  for at, part in posting.experience.including {
    lines += progress_lines(
      "Of that, experience{in_any_of(part.duties)}",
      limit_lines(part.limits(), applicant, posting.as_of),
      found.including[at],
    )
  }

  for name in posting.licenses {
    lines.push("  License {name}: {if found.licenses_missing.has(name) { "unmet" } else { "met" }}")
  }

  for repeat in found.repeats {
    entry = "Job {repeat.job + 1}, {applicant.jobs[repeat.job].title}"
    lines.push("  {entry}, repeats job {repeat.of + 1}: shared days count once")
  }

  for question in found.questions {
    lines.push("  Ask about {question_words(question, applicant)}")
  }

  // A line break in a name or a title could otherwise forge a line of the report.
  lines.map(line => "{printf.replace_control_chars(line)}\n").join("")
}

fn route_words(route: Route, posting: Posting) -> Text {
  var trades = List<Text>()
  if route.added_months > 0 or route.needs.for_education != posting.education {
    trades.push("{months_words(Months(route.added_months))} of work in place of education")
  }

  if route.needs.for_experience is not none {
    trades.push("a degree in place of {months_words(Months(route.replaced_months))} of work")
  }

  if trades.is_empty() { "no trade" } else { trades.join(", and ") }
}

fn degree_lines(tried: Attempt, held: [Degree], as_of: time.Date) -> List<Text> {
  var uses = List<Text>()
  if tried.route.needs.for_education is some(rule) {
    uses.push(
      "    For education, {use_words(rule, tried.degrees_used?.for_education, held, as_of)}"
    )
  }

  if tried.route.needs.for_experience is some(rule) {
    uses.push(
      "    For experience, {use_words(rule, tried.degrees_used?.for_experience, held, as_of)}"
    )
  }

  if uses.is_empty() { return [] }
  shortfall = if tried.degrees_missing > 0 { ", {tried.degrees_missing} missing" } else { "" }
  ["  Degrees: {tried.degrees.words}{shortfall}"] + uses
}

// `used` is none if the route's degrees are unmet. Then no degree is named for both needs, since if
// one could meet the education, the same route with no degree traded would have been closer.
fn use_words(rule: DegreeRule, used: Size?, held: [Degree], as_of: time.Date) -> Text {
  wanted = rule_words(rule)
  shown = used else held.find_where(degree => degree.fits(rule, as_of, :generous))
  if shown is some(at) { "{wanted}: {degree_words(held, at)}" } else { "{wanted}: missing" }
}

fn rule_words(rule: DegreeRule) -> Text { "at least {rule.level.words}{in_any_of(rule.subjects)}" }

fn degree_words(held: [Degree], at: Size) -> Text {
  subject = if held[at].subject is some(name) { " in {name}" } else { "" }
  "degree {at + 1}, {held[at].level.words}{subject}"
}

fn limit_lines(own: [Limit], applicant: Applicant, as_of: StatedDate) -> List<Text> {
  own.map(limit => "    {limit_words(limit)}: {opening_words(limit, applicant, as_of)}")
}

fn opening_words(limit: Limit, applicant: Applicant, as_of: StatedDate) -> Text {
  if limit.opens(applicant, as_of, :strict) is some(day) { return "from {day}" }
  if limit.opens(applicant, as_of, :generous) is none { "missing" } else { "date unknown" }
}

fn limit_words(limit: Limit) -> Text {
  match limit {
    :within_months(months) => "Within the last {months_words(Months(months))}"
    :after_degree(rule) => "After {rule_words(rule)}"
    :after_license(name) => "After license {name}"
  }
}

fn progress_lines(heading: Str, own_limits: [Text], progress: Progress) -> List<Text> {
  counts = "{number(progress.credited)} of {months_words(progress.required)}"
  shortfall = if progress.missing > 0 { ", {number(progress.missing)} missing" } else { "" }
  jobs = progress.jobs.map(credited => {
    "    {months_words(credited.months)} from job {credited.job + 1}, {credited.title}"
  })

  var lines = ["  {heading}: {progress.verdict.words}, {counts}{shortfall}"] + own_limits + jobs
  if progress.left_out is some(months) and months != 0 {
    lines.push("    Left out by date: {months_words(months)}")
  }

  lines
}

fn question_words(question: Question, applicant: Applicant) -> Text {
  match question {
    :job(asked) => "job {asked.job + 1}, {applicant.jobs[asked.job].title}: {asked.gap.question}"
    :degree_subject(asked) =>
      "{degree_words(applicant.degrees, asked.degree)}: What subject is it in?"
    :degree_date(asked) => "{degree_words(applicant.degrees, asked.degree)}: When was it awarded?"
    :license_date(asked) =>
      "license {asked.license + 1}, {applicant.licenses[asked.license].name}: When was it issued?"
  }
}

fn in_any_of(choices: [Name]) -> Text {
  if choices.is_empty() { "" } else { " in {choices.map(name => "{name}").join(" or ")}" }
}

fn number(months: Months) -> Text { months.text().without_trailing_zeros() }

fn months_words(months: Months) -> Text {
  "{number(months)} {if months == 1 { "month" } else { "months" }}"
}
