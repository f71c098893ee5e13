import server/scenarios
import ./commands { application, job_entry, output_for, with_tool }
import ./samples { date }

test "the last months start on the first of a month, counted from the day after as_of" {
  expect start_of_last(60, date("2026-12-31")) == date("2022-01-01")
  expect start_of_last(60, date(each("2026-12-01", "2026-12-30"))) == date("2021-12-01")
  expect start_of_last(1, date("2023-02-28")) == date("2023-02-01")
  expect start_of_last(1, date("2024-02-28")) == date("2024-01-01")
  expect start_of_last(1, date("2024-02-29")) == date("2024-02-01")
}

test "the last months can be found at either end of the calendar" {
  expect start_of_last(1200, date("9999-12-31")) == date("9900-01-01")
  expect start_of_last(1200, date(each("0000-01-01", "0099-12-30", "0099-12-31"))) == first_day
  expect start_of_last(1200, date("0100-01-31")) == date("0000-02-01")
}

test "a limit, and a missing start, reach back before 1900" with scenarios {
  with_tool(() => {
    posting = """
      \{"title": "Archivist", "as_of": "1900-12-31",
        "experience": \{"months": 24, "within_months": 1200}}
      """

    jo = application("Jo", [
      `{"title": "Scribe", "end": "1900-06", "hours_per_week": 40}`,
      job_entry("Copyist", "1900-07", "present"),
    ])

    expect output_for(posting, jo) == """
      Jo, for Archivist: needs clarification
        Experience: needs clarification, 6 of 24 months, 18 missing
          Within the last 1200 months: from 1801-01-01
          6 months from job 2, Copyist
        Ask about job 1, Scribe: When exactly did it start?
      """
  })
}
