import time

fn when(text: Str) -> When { When.read(text) else panic("the test's date is valid") }

test "a date reads back as it's written" (date: When) { expect When.read("{date}") == date }

test "anything else isn't a date" {
  expect When.read(each("", "21", "+021", "2021-13", "2021-02-29", "2021-6", "June 2021")) is none
}

test "a year could mean any of its days" {
  expect when("2021").earliest() == when("2021-01-01").earliest()
  expect when("2021").latest() == when("2021-12-31").latest()
}

test "a month's days fill it exactly, and all but the last take a 31st" (month: time.YearMonth) {
  whole = When.month(month).earliest()
  expect whole.to - whole.from == ticks_per_month

  var reached = whole.from
  for day in month.first_day().through(month.last_day()) {
    span = day_span(day)
    expect span.from == reached
    expect day == month.last_day() or (span.to - span.from) * 31 == ticks_per_month
    reached = span.to
  }

  expect reached == whole.to
}

test "each day starts where the one before it ends" (day: time.Date) {
  if day.plus_days(1) is some(next) { expect day_span(day).to == day_span(next).from }
}

expect when("0000-01-01").earliest().from == 0
expect when("9999-12-31").latest().to == month_count * ticks_per_month
