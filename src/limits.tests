import ./samples { date }

test "the last months start on the first of a month, counted from the day after as_of" {
  expect start_of_last(60, date("2026-12-31")) == date("2022-01-01")
  expect start_of_last(60, date(each("2026-12-01", "2026-12-30"))) == date("2021-12-01")
  expect start_of_last(1, date("2023-02-28")) == date("2023-02-01")
  expect start_of_last(1, date("2024-02-28")) == date("2024-01-01")
  expect start_of_last(1, date("2024-02-29")) == date("2024-02-01")
}

test "the last months can be found at either end of the calendar" {
  expect start_of_last(1200, date("9999-12-31")) == date("9900-01-01")
  expect start_of_last(1200, date(each("0000-01-01", "0099-12-30", "0099-12-31"))) == first_day
  expect start_of_last(1200, date("0100-01-31")) == date("0000-02-01")
}
