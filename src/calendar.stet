// Puts dates on a line where every calendar month is equally long.
import time

// A day is one tick, and a shorter month's last day also carries the days that the month lacks. So
// a date is equally far into every month that has it.
pub const ticks_per_month = 31

// The months of the years 0 to 9999, which are all that a date can name.
pub const month_count = 120_000

// A point in time, counted from the start of the year 0.
pub type Tick = Int where 0 <= it <= month_count * ticks_per_month

// The time from `from` up to, but not including, `to`. It's empty unless `from` is earlier.
pub data Span { from: Tick, to: Tick }

// No file can name this day. It's how far back work can reach when a date is missing, or when no
// limit applies.
pub const start_of_calendar = time.Date { year: 0, month: 1, day: 1 }

// In a posting or an application, an earlier year is a typing mistake, which would decide verdicts.
pub const first_stated_year = 1900
pub const first_stated_day = time.Date { year: first_stated_year, month: 1, day: 1 }

// A day that a posting or an application names.
pub type StatedDate = time.Date where it.year >= first_stated_year, "can't be before 1900"

// A date, as exactly as the applicant gave it.
pub type When = year(time.Year) | month(time.YearMonth) | day(time.Date)

pub When is Shown {
  fn text(self) -> Text {
    match self {
      :year(year) => year.zero_pad(4)
      :month(month) => "{month}"
      :day(day) => "{day}"
    }
  }
}

pub When is FromText {
  misfit = "must be a date such as \"2021-06-30\", \"2021-06\" or \"2021\""

  fn read(text: Str) -> When? {
    if time.Date.parse(text) is some(day) { return :day(day) }
    if time.YearMonth.parse(text) is some(month) { return :month(month) }
    if text.size != 4 { return none }
    :year(try time.Year.of(try text.parse_digits(10)))
  }
}

pub fn When.calendar_year(self) -> time.Year {
  match self {
    :year(year) => year
    :month(month) => month.year
    :day(day) => day.year
  }
}

fn month_span(year: time.Year, month: time.Month) -> Span {
  from = (year * 12 + month - 1) * ticks_per_month
  Span { from, to: from + ticks_per_month }
}

pub fn day_span(date: time.Date) -> Span {
  claim result.from == month_of(date) * ticks_per_month + date.day - 1
  claim result.to == result.from + ticks_in(date)

  month = month_span(date.year, date.month)
  from = month.from + date.day - 1
  ends_its_month = date.day == time.days_in_month(date.year, date.month)
  Span { from, to: if ends_its_month { month.to } else { from + 1 } }
}

// The first time that this date could mean. A month is taken whole, as on any application form, so
// only a bare year leaves a choice.
pub fn When.earliest(self) -> Span {
  match self {
    :year(year) => day_span(time.Date { year, month: 1, day: 1 })
    :month(month) => month_span(month.year, month.month)
    :day(day) => day_span(day)
  }
}

// The last time that this date could mean.
pub fn When.latest(self) -> Span {
  if self is :year(year) { day_span(time.Date { year, month: 12, day: 31 }) } else { @earliest() }
}

// Whether this is the same date as `vague`, or a month or a day in that year.
pub spec fn When.is_within(self, vague: When) -> Bool {
  match (self, vague) {
    (:month(month), :year(year)) => month.year == year
    (:day(day), :year(year)) => day.year == year
    else => self == vague
  }
}

pub proof fn exact_date_is_between(exact: When, vague: When) {
  require exact.is_within(vague)
  claim vague.earliest().from <= exact.earliest().from
    and exact.latest().from <= vague.latest().from
  claim vague.earliest().to <= exact.earliest().to and exact.latest().to <= vague.latest().to
}

// The month that a day is in, counted from January of the year 0.
pub spec fn month_of(day: time.Date) -> Int { day.year * 12 + day.month - 1 }

pub spec fn ticks_in(day: time.Date) -> Int {
  // A month's last day fills it up exactly.
  claim (day.day - 1 + result == ticks_per_month) == (day == end_of_month(day.year, day.month))

  length = time.days_in_month(day.year, day.month)
  if day.day == length { 1 + (ticks_per_month - length) } else { 1 }
}

spec fn end_of_month(year: time.Year, month: time.Month) -> time.Date {
  time.Date { year, month, day: time.days_in_month(year, month) }
}

// It's none for the first day of the year 0.
pub spec fn day_before(day: time.Date) -> time.Date? {
  if day.day > 1 { return time.Date { ..day, day: day.day - 1 } }
  if day.month > 1 { return end_of_month(day.year, day.month - 1) }
  if day.year > 0 { end_of_month(day.year - 1, 12) } else { none }
}

pub spec fn When.first_day(self) -> time.Date {
  match self {
    :year(year) => time.Date { year, month: 1, day: 1 }
    :month(month) => time.Date { year: month.year, month: month.month, day: 1 }
    :day(day) => day
  }
}

pub spec fn When.last_day(self) -> time.Date {
  match self {
    :year(year) => end_of_month(year, 12)
    :month(month) => end_of_month(month.year, month.month)
    :day(day) => day
  }
}

// An earlier day is over before a later one begins.
pub proof fn days_keep_their_order(a: time.Date, b: time.Date) {
  claim if a < b { day_span(a).to <= day_span(b).from }
  claim if a > b { day_span(b).to <= day_span(a).from }
  claim a < b or a == b or a > b
}

pub proof fn days_leave_no_gap(day: time.Date) {
  claim match day_before(day) {
    some(before) => before < day and day_span(before).to == day_span(day).from
    none => day_span(day).from == 0
  }
}

// A date runs from its first day through its last, and a bare year could be just either of those.
pub proof fn spans_its_days(date: When) {
  spec first = day_span(date.first_day())
  spec last = day_span(date.last_day())
  claim if date is :year(_) {
    date.earliest() == first and date.latest() == last
  } else {
    date.earliest() == Span { from: first.from, to: last.to } and date.latest() == date.earliest()
  }
}
