// The types that generated tests draw, and the postings and applications that they stand for. The
// world is small, so that jobs often overlap and degrees often compete.
import time
import ./applicants { Applicant }
import ./calendar { When }
import ./credit { WeeklyHours }
import ./degrees { Degree, DegreeRule, Level }
import ./jobs { End, Job }
import ./licenses { License }
import ./limits { RecentMonths }
import ./names { Name }
import ./postings { DegreeTrade, Experience, ExperienceTrade, Part, Posting }

pub type Topic = law | tax | art
pub type Few = Int where 0 <= it <= 6
pub type Day = Int where 0 <= it <= last_day_number  // Counted from `work_begins`.

pub table Week | hours: WeeklyHours {
  full         | 40
  half         | 20
  third        | 12.5
  long         | 60
  idle         | 0
}

pub type Firm = acme | birch

// `hidden` lists what the applicant leaves out of the application, or gets out of order.
pub data Work {
  firm: Firm?,
  is_untitled: Bool,
  is_in_capitals: Bool,
  from: Day,
  to: Day,
  is_current: Bool,
  in_whole_months: Bool,
  week: Week,
  topics: List<Topic>,
  hidden: List<Fact>,
}

pub type Fact = start | start_day | end | end_day | date_order | hours | duties
pub type Offset = Int where -1 <= it <= 1  // Days after the closing date.

// The same, but -2 and -3 are some months earlier, so that there's work on both sides of them.
pub type Grant = Int where -3 <= it <= 1

pub data Study {
  level: Level,
  topic: Topic,
  awarded: Grant,
  is_topic_hidden: Bool,
  is_undated: Bool,
}

pub data Permit { is_another: Bool, issued: Grant, expires: Offset?, is_undated: Bool }
pub data Person { work: History, studies: List<Study>, permits: List<Permit> }
pub type History = List<Work> where it.size <= 6

pub data Schooling { level: Level, topic: Topic? }

// `spare_months` is how many more months a recent period has than the minimum does.
pub data Limits {
  spare_months: Few? = none,
  after: Schooling? = none,
  is_after_license: Bool = false,
}

pub const no_limits = [Limits {}, Limits {}, Limits {}]

pub data Vacancy {
  months: Few,
  field: List<Topic>,
  parts: Parts,
  education: Schooling?,
  degree_trades: DegreeTrades,
  work_trades: WorkTrades,
  is_short_week: Bool,
  needs_license: Bool,
  limits: [Limits; 3],  // For the total, and then for each part.
}

pub type Parts = List<(Few, Topic)> where it.size <= 2
pub type DegreeTrades = List<(Schooling, Few)> where it.size <= 3
pub type WorkTrades = List<(Few, Schooling?)> where it.size <= 3

// These days include a leap day, and some jobs run past the closing date.
pub const work_begins = time.Date { year: 2023, month: 10, day: 1 }
const last_day_number = 420
pub const closing = time.Date { year: 2024, month: 10, day: 20 }

fn near_closing(offset: Offset?) -> time.Date? { closing.plus_days(try offset) }

pub fn grant_date(grant: Grant) -> time.Date {
  closing.plus_days(if grant < -1 { (grant + 1) * 125 } else { grant }) else panic("it's in 2024")
}

pub fn Work.dates(self) -> (time.Date, time.Date) {
  first = work_begins.plus_days(min(@from, @to)) else panic("it's in 2023 or 2024")
  end = if @is_current { last_day_number } else { max(@from, @to) }
  last = work_begins.plus_days(end) else panic("it's in 2023 or 2024")
  if @in_whole_months { (first.with_day(1), last.year_month().last_day()) } else { (first, last) }
}

fn topic_names(topics: [Topic]) -> List<Name> { topics.map(topic => Name(topic.name)) }

fn Work.typed(self, label: Str) -> Text {
  if @is_in_capitals { " {label.upper_ascii()}" } else { label }
}

pub fn Work.job(self, is_complete: Bool) -> Job {
  (first, last) = @dates()
  var job = Job {
    title: @typed(if @is_untitled { "" } else { "A job" }),
    employer: @firm.map(firm => Name(@typed(firm.name))),
    start: if @in_whole_months { When.month(first.year_month()) } else { When.day(first) },
    end: End.ended(if @in_whole_months { :month(last.year_month()) } else { :day(last) }),
    hours_per_week: @week.hours,
    duties: topic_names(@topics),
  }

  if @is_current { job.end = End.present }
  if is_complete { return job }

  for fact in @hidden {
    match fact {
      :start => job.start = none
      :start_day => job.start = When.year(first.year)
      :end => job.end = none
      :end_day => job.end = End.ended(:year(last.year))
      :date_order => {}
      :hours => job.hours_per_week = none
      :duties => job.duties = none
    }
  }

  // This comes last, since hiding one of two swapped dates would leave a false date, and not a gap.
  if @hidden.has(:date_order) and first < last {
    job.start = When.day(last)
    job.end = End.ended(:day(first))
  }

  job
}

// A date after the closing date is hidden only if another study at its level shows one, since any
// other degree with no date is taken to be in hand.
pub fn Study.degree(self, is_complete: Bool, beside: [Study] = []) -> Degree {
  var degree = Degree { level: @level, subject: Name(@topic.name), awarded: grant_date(@awarded) }
  if is_complete { return degree }

  is_in_doubt =
    beside.any(other => other.level == @level and other.awarded > 0 and not other.is_undated)
  if @is_topic_hidden { degree.subject = none }
  if @is_undated and (@awarded <= 0 or is_in_doubt) { degree.awarded = none }
  degree
}

pub fn Permit.issue_date(self) -> time.Date { grant_date(min(@issued, @expires else 1)) }

// A date after the closing date is never hidden, since a license with no date is taken to be held.
pub fn Permit.license(self, is_complete: Bool) -> License {
  is_hidden = @is_undated and not is_complete and @issue_date() <= closing
  License {
    name: Name(if @is_another { "CIA" } else { "CPA" }),
    issued: if is_hidden { none } else { @issue_date() },
    expires: near_closing(@expires),
  }
}

pub fn Person.applicant(self, is_complete: Bool) -> Applicant {
  Applicant {
    name: "Ann",
    jobs: @work.map(work => work.job(is_complete)),
    degrees: @studies.map(study => study.degree(is_complete, @studies)),
    licenses: @permits.map(permit => permit.license(is_complete)),
  }
}

pub fn Work.at_one_job(self) -> Work { Work { ..self, firm: :acme, is_untitled: false } }

pub fn Person.at_one_job(self) -> Person {
  Person { ..self, work: @work.map(work => work.at_one_job()) }
}

// Enters each degree once more, to be awarded after the closing date.
pub fn Person.still_studying(self) -> Person {
  later = @studies.map(study => Study { ..study, awarded: 1, is_undated: false })
  Person { ..self, studies: @studies + later }
}

fn Schooling.rule(self) -> DegreeRule {
  DegreeRule {
    level: @level,
    subjects: if @topic is some(topic) { topic_names([topic]) } else { [] },
  }
}

// Cuts the vacancy down to one that a posting can state. It's tried without its limits too, since
// they often leave no work to count.
pub fn Vacancy.valid(self) -> Vacancy {
  Vacancy {
    ..self,
    parts: @parts.map(((months, topic)) => (min(months, @months), topic)),
    degree_trades: @degree_trades.filter(trade => trade.1 <= @months),
    work_trades: if @education is none { [] } else { @work_trades },
    limits: if each(true, false) { @limits } else { no_limits },
  }
}

pub fn Limits.within(self, months: Few) -> RecentMonths? { max(months + try @spare_months, 1) }

fn Limits.license(self) -> Name? {
  if @is_after_license { Name("cpa") } else { none }
}

pub fn Vacancy.posting(self) -> Posting {
  var including = List<Part>()
  for at, (months, topic) in @parts {
    own = @limits[at + 1]
    including.push(Part {
      months,
      duties: topic_names([topic]),
      within_months: own.within(months),
      after_degree: own.after?.rule(),
      after_license: own.license(),
    })
  }

  Posting {
    title: "A vacancy",
    as_of: closing,
    full_time_hours: if @is_short_week { 37.5 } else { 40 },
    education: @education?.rule(),
    experience: Experience {
      months: @months,
      duties: topic_names(@field),
      including,
      within_months: @limits[0].within(@months),
      after_degree: @limits[0].after?.rule(),
      after_license: @limits[0].license(),
    },
    licenses: if @needs_license { [Name("CPA")] } else { [] },
    degree_for_experience: @degree_trades.map(((schooling, months)) => DegreeTrade {
      degree: schooling.rule(),
      months,
    }),
    experience_for_education: @work_trades.map(((months, schooling)) => ExperienceTrade {
      months,
      degree: schooling?.rule(),
    }),
  }
}

// A vacancy whose only minimums are degrees, since its trade replaces all of the work.
pub fn degrees_only(education: Topic?, trade: Topic?, months: Few = 1) -> Vacancy {
  Vacancy {
    months,
    field: [],
    parts: [],
    education: Schooling { level: :bachelor, topic: education },
    degree_trades: [(Schooling { level: :bachelor, topic: trade }, months)],
    work_trades: [],
    is_short_week: false,
    needs_license: false,
    limits: no_limits,
  }
}

// Every way that the facts which a study hides could turn out.
pub fn Study.possibilities(self, beside: [Study]) -> List<Study> {
  var found = List<Study>()
  for topic in Topic.all {
    for awarded in -3..=1 {
      other = Study { ..self, topic, awarded }
      if other.degree(false, beside) == @degree(false, beside) { found.push(other) }
    }
  }

  found
}

// A master's, and then a master's or a bachelor's. Each shows its date if it isn't awarded yet.
pub fn two_studies(first: Study, second: Study) -> List<Study> {
  both = [Study { ..first, level: :master }, Study { ..second, level: each(:master, :bachelor) }]
  both.map(study => Study { ..study, is_undated: study.is_undated and study.awarded <= 0 })
}
