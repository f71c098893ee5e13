import server/scenarios
import ./commands { application, job_entry, output_for, with_tool }
import ./names { Name }
import ./samples { accountant, date }

// A date that's "" wasn't given.
fn clerk(start: Str, end: Str) -> Job { Job { ..accountant(start, end), employer: Name("Acme") } }

fn pairs(history: [Job]) -> List<(Int, Int)> {
  find(history, date("2026-06-15")).map(found => (Int(found.job), Int(found.of)))
}

test "one shared day makes a repeat, unless it's after the posting's date" {
  expect pairs([clerk("2020-01", "2020-06"), clerk("2020-06-30", "2020-12")]) == [(1, 0)]
  expect pairs([clerk("2020-01", "2020-06"), clerk("2020-07-01", "2020-12")]) == []
  expect pairs([clerk("2020-01", "2030-01"), clerk("2026-06-15", "present")]) == [(1, 0)]
  expect pairs([clerk("2020-01", "2030-01"), clerk("2026-06-16", "2030-01")]) == []
}

test "a repeat names the first earlier entry of its own job that it shares a day with" {
  year = clerk("2020-01", "2020-12")
  others = [Job { ..year, title: "Cashier" }, clerk("2019-01", "2019-12")]
  expect pairs(others + [clerk("2020-07", "2020-12"), clerk("2020-01", "2020-06"), year])
    == [(4, 2)]
}

test "an entry with no employer repeats nothing" {
  expect pairs([accountant("2020-01", "2020-12"), accountant("2020-01", "2020-12")]) == []
}

test "a vague entry is a repeat only on a day that it certainly covers" {
  long = clerk("2010-01", "present")
  (start, end) = each(("2020", "2020"), ("2020-01", ""), ("", "present"), ("2021-01", "2020-01"))
  expect pairs([long, clerk(start, end)]) == []
  expect pairs([long, clerk("2020", "2021")]) == [(1, 0)]
}

test "an entry is a repeat whatever its hours and duties" {
  year = clerk("2020-01", "2020-12")
  other =
    each(Job { ..year, hours_per_week: none, duties: none }, Job { ..year, hours_per_week: 0 })
  expect pairs([year, other]) == [(1, 0)] and pairs([other, year]) == [(1, 0)]
}

test "entries of one job keep their own hours and duties, and a vague one isn't reported"
    with scenarios {
  with_tool(() => {
    posting = """
      \{"title": "Registrar", "as_of": "2026-12-31", "experience": \{"months": 12,
        "duties": ["records"], "including": [\{"months": 6, "duties": ["supervising"]}]}}
      """

    hal = application("Hal", [
      job_entry("Clerk", "2025-01", "2025-12", 10, "Acme", ["records"]),
      job_entry("Clerk", "2025-01", "2025-12", 30, "Acme", ["records", "supervising"]),
    ])

    expect output_for(posting, hal) == """
      Hal, for Registrar: unmet
        Experience in records: unmet, 9 of 12 months, 3 missing
          3 months from job 1, Clerk
          6 months from job 2, Clerk
        Of that, experience in supervising: met, 9 of 6 months
          9 months from job 2, Clerk
        Job 2, Clerk, repeats job 1: shared days count once
      """

    ida = application("Ida", [
      job_entry("Clerk", "2025-01", "2025-12", 20, "Acme", ["records", "supervising"]),
      job_entry("Clerk", "2025", "2025", 20, "Acme", ["records", "supervising"]),
    ])

    expect output_for(posting, ida) == """
      Ida, for Registrar: unmet
        Experience in records: unmet, 6 of 12 months, 6 missing
          6 months from job 1, Clerk
        Of that, experience in supervising: met, 6 of 6 months
          6 months from job 1, Clerk
      """
  })
}
