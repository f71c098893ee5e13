// A job as the applicant gave it, and how much of it counts.
import time
import ./calendar { Span, When, first_stated_year }
import ./credit { JobKey, Stint, WeeklyHours }
import ./days
import ./limits { Opening }
import ./names { Name }

// A fact that's none wasn't given. An empty list of duties says that the job had none to report.
pub data Job {
  title: Text,
  employer: Name? = none,  // It's never asked for. An entry with none repeats no other.
  start: JobStart? = none,
  end: JobEnd? = none,
  hours_per_week: WeeklyHours? = none,
  duties: List<Name>? = none,
}

pub type JobStart = When where it.calendar_year() >= first_stated_year, "can't be before 1900"

pub type JobEnd = End
  where not (it is :ended(when) and when.calendar_year() < first_stated_year),
    "can't be before 1900"

// A job includes the day or the month that it ends in.
pub type End = present | ended(When)

pub End is Shown {
  fn text(self) -> Text {
    if self is :ended(when) { "{when}" } else { "present" }
  }
}

pub End is FromText {
  misfit = "must be \"present\", or a date such as \"2021-06-30\", \"2021-06\" or \"2021\""

  fn read(text: Str) -> End? {
    if text == "present" { :present } else { :ended(try When.read(text)) }
  }
}

// How to read what an application leaves open: as the worst that it could be, or as the best.
pub type Reading = strict | generous

// The work that counts toward one minimum. A job needs one duty from `field` and one from `duties`,
// unless that list is empty. `opening` is none if the minimum is under no limit.
pub data Scope { as_of: time.Date, field: [Name], duties: [Name] = [], opening: Opening? = none }

// The first day whose work counts, if there is one.
pub fn Scope.opens(self, reading: Reading) -> time.Date? {
  opening = @opening else return calendar.start_of_calendar
  if reading == :strict { opening.certain } else { opening.at_best }
}

// Leaves out the time before the opening.
fn Scope.trim(self, span: Span, reading: Reading) -> Span {
  day = @opens(reading) else return Span { ..span, from: credit.end_of_time }
  Span { ..span, from: max(span.from, calendar.day_span(day).from) }
}

// A fact about a job that's missing, vague or contradictory.
pub table Gap    | question: Str {
  start          | "When exactly did it start?"
  end            | "When exactly did it end, or is it still held?"
  date_order     | "It ends before it starts. What are the right dates?"
  hours_per_week | "How many hours a week was it?"
  duties         | "What were its duties?"
}

const most_hours: WeeklyHours = 168

// Entries that have the same key are one job. One that has none is a job of its own.
fn key_of(employer: Name?, title: Str) -> JobKey? {
  claim result?.employer == employer?.key
  claim if result is some(key) { key.title == names.key_of(title) }

  JobKey { employer: (try employer).key, title: names.key_of(title) }
}

pub spec fn Job.key(self) -> JobKey? { key_of(@employer, @title) }

// A job that's outside the scope becomes a stint with no hours.
pub fn Job.stint(self, scope: Scope, reading: Reading) -> Stint {
  claim result == @stint_of(scope, reading)

  key = key_of(@employer, @title)
  Stint { span: @counted_span(scope, reading), hours: @hours(scope, reading), key }
}

// The same, for claims. Working out a key builds text, so a proof can't suppose that `stint`
// returns.
pub spec fn Job.stint_of(self, scope: Scope, reading: Reading) -> Stint {
  Stint { span: @counted_span(scope, reading), hours: @hours(scope, reading), key: @key() }
}

// The facts that leave open what this job earns in a scope.
pub fn Job.gaps(self, scope: Scope) -> List<Gap> {
  // Both start from the earliest that the scope could open, so only the job's own facts part them.
  least = scope.trim(@span(scope.as_of, :strict), :generous)
  most = @counted_span(scope, :generous)
  if @hours(scope, :generous) == 0 or most.from >= most.to { return [] }

  Gap.all.filter(gap => match gap {
    :start => not @ends_before_start() and least.from != most.from
    :end => not @ends_before_start() and least.to != most.to
    :date_order => @ends_before_start()
    :hours_per_week => @hours_per_week is none
    :duties => not @is_in(scope, :strict)
  })
}

fn Job.is_in(self, scope: Scope, reading: Reading) -> Bool {
  @has_duty(scope.field, reading) and @has_duty(scope.duties, reading)
}

fn Job.has_duty(self, wanted: [Name], reading: Reading) -> Bool {
  if wanted.is_empty() { return true }
  if @duties is some(duties) { return duties.any(duty => names.accepts(wanted, duty)) }
  reading == :generous
}

fn Job.hours(self, scope: Scope, reading: Reading) -> WeeklyHours {
  if not @is_in(scope, reading) { return 0 }
  @hours_per_week else if reading == :generous { most_hours } else { 0 }
}

fn Job.counted_span(self, scope: Scope, reading: Reading) -> Span {
  scope.trim(@span(scope.as_of, reading), reading)
}

// Work after `as_of` hasn't been done yet, so the span stops there.
fn Job.span(self, as_of: time.Date, reading: Reading) -> Span {
  cutoff = calendar.day_span(as_of).to
  if @ends_before_start() {
    return Span { from: 0, to: if reading == :generous { cutoff } else { 0 } }
  }

  from = match (@start, reading) {
    (some(start), :strict) => start.latest().from
    (some(start), :generous) => start.earliest().from
    (none, :strict) => cutoff
    (none, :generous) => 0
  }

  to = match (@end, reading) {
    (some(:ended(end)), :strict) => end.earliest().to
    (some(:ended(end)), :generous) => end.latest().to
    (none, :strict) => 0
    (none, :generous) | (some(:present), _) => cutoff
  }

  Span { from, to: min(to, cutoff) }
}

// Either date may be the mistake, so such a job is read as if it had neither.
fn Job.ends_before_start(self) -> Bool {
  claim result == days.has_dates_out_of_order(self)

  proof if @start is some(start) and @end is some(:ended(end)) {
    calendar.spans_its_days(start)  // Each date's span is made of its days.
    calendar.spans_its_days(end)    // So comparing the spans compares their days.
    calendar.days_keep_their_order(end.last_day(), start.first_day())
  }

  @start is some(start) and @end is some(:ended(end)) and end.latest().to <= start.earliest().from
}

// Whether this is `vague` with some of its gaps filled in, by dates that are in order. A missing
// employer isn't a gap.
pub spec fn Job.fills_in(self, vague: Job) -> Bool {
  keeps_start = match (@start, vague.start) {
    (some(exact), some(given)) => exact.is_within(given)
    (_, given) => given is none
  }

  keeps_end = match (@end, vague.end) {
    (some(:ended(exact)), some(:ended(given))) => exact.is_within(given)
    (exact, given) => given is none or exact == given
  }

  @key() == vague.key()
    and (vague.hours_per_week is none or @hours_per_week == vague.hours_per_week)
    and (vague.duties is none or @duties == vague.duties)
    and (vague.ends_before_start() or (keeps_start and keeps_end and not @ends_before_start()))
}

// Filling in a job can only raise its strict reading, and only lower its generous one.
pub proof fn filling_in_narrows(exact: Job, vague: Job, scope: Scope) {
  require exact.fills_in(vague)
  claim credit.includes(exact.stint_of(scope, :strict), vague.stint_of(scope, :strict))
  claim credit.includes(vague.stint_of(scope, :generous), exact.stint_of(scope, :generous))

  // An exact date lies between the earliest and the latest that the vague one could mean.
  if not vague.ends_before_start() {
    if exact.start is some(a) and vague.start is some(b) { calendar.exact_date_is_between(a, b) }
    if exact.end is some(:ended(a)) and vague.end is some(:ended(b)) {
      calendar.exact_date_is_between(a, b)
    }
  }
}
