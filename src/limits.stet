// The limits that a posting puts on when work was done, and the days on which they open.
import time
import ./calendar { first_day }

pub type RecentMonths = Int where 1 <= it <= 1200

pub type Limit = | within_months(RecentMonths)

// The first day whose work this limit lets count.
pub fn Limit.opens(self, as_of: time.Date) -> time.Date {
  match self {
    :within_months(months) => start_of_last(months, as_of)
  }
}

// Work counts from the latest opening. It's none if there are no limits.
pub fn opening(all: [Limit], as_of: time.Date) -> time.Date? {
  all.map(limit => limit.opens(as_of)).max()
}

// Goes back from the day after `as_of`, and then to the first of that month. It counts in months,
// since the calendar's last day has no day after it.
fn start_of_last(months: RecentMonths, as_of: time.Date) -> time.Date {
  ends_its_month = as_of.day == time.days_in_month(as_of.year, as_of.month)
  back = if ends_its_month { months - 1 } else { months }

  // A limit that reaches back past the calendar's start leaves no day out.
  month = as_of.year_month().plus_months(-back) else return first_day
  month.first_day()
}
