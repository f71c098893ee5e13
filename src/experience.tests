// How many months a history of jobs earns.
import server/scenarios
import ./commands { application, job_entry, output_for, with_tool }

test "overlapping jobs and overtime are capped at the posting's own full time" with scenarios {
  with_tool(() => {
    posting = """
      \{"title": "Clerk", "as_of": "2026-12-31", "full_time_hours": 37.5,
        "experience": \{"months": 24}}
      """

    ava = application("Ava", [
      job_entry("Cashier", "2024-01", "2024-12", 18.75),
      job_entry("Stocker", "2024-07", "2025-06", 30),
      job_entry("Lead", "2025-07", "2026-04", 60),
    ])

    expect output_for(posting, ava) == """
      Ava, for Clerk: unmet
        Experience: unmet, 23.8 of 24 months, 0.2 missing
          6 months from job 1, Cashier
          7.8 months from job 2, Stocker
          10 months from job 3, Lead
      """
  })
}

test "work from January 31 passes a month only on February's last day" with scenarios {
  with_tool(() => {
    posting = `{"title": "Usher", "as_of": "2026-12-31", "experience": {"months": 1}}`
    fay = application("Fay", [job_entry("Temp", "2025-01-31", "2025-02-27")])
    expect output_for(posting, fay) == """
      Fay, for Usher: unmet
        Experience: unmet, 0.9 of 1 month, 0.1 missing
          0.9 months from job 1, Temp
      """

    gus = application("Gus", [job_entry("Temp", "2025-01-31", "2025-02-28")])
    expect output_for(posting, gus) == """
      Gus, for Usher: met
        Experience: met, 1.03 of 1 month
          1.03 months from job 1, Temp
      """
  })
}
