import ./names { Name }
import ./samples { accountant, date }

// A date that's "" wasn't given.
fn clerk(start: Str, end: Str) -> Job { Job { ..accountant(start, end), employer: Name("Acme") } }

fn pairs(history: [Job]) -> List<(Int, Int)> {
  find(history, date("2026-06-15")).map(found => (Int(found.job), Int(found.of)))
}

test "one shared day makes a repeat, unless it's after the posting's date" {
  expect pairs([clerk("2020-01", "2020-06"), clerk("2020-06-30", "2020-12")]) == [(1, 0)]
  expect pairs([clerk("2020-01", "2020-06"), clerk("2020-07-01", "2020-12")]) == []
  expect pairs([clerk("2020-01", "2030-01"), clerk("2026-06-15", "present")]) == [(1, 0)]
  expect pairs([clerk("2020-01", "2030-01"), clerk("2026-06-16", "2030-01")]) == []
}

test "a repeat names the first earlier entry of its own job that it shares a day with" {
  year = clerk("2020-01", "2020-12")
  others = [Job { ..year, title: "Cashier" }, clerk("2019-01", "2019-12")]
  expect pairs(others + [clerk("2020-07", "2020-12"), clerk("2020-01", "2020-06"), year])
    == [(4, 2)]
}

test "an entry with no employer repeats nothing" {
  expect pairs([accountant("2020-01", "2020-12"), accountant("2020-01", "2020-12")]) == []
}

test "a vague entry is a repeat only on a day that it certainly covers" {
  long = clerk("2010-01", "present")
  (start, end) = each(("2020", "2020"), ("2020-01", ""), ("", "present"), ("2021-01", "2020-01"))
  expect pairs([long, clerk(start, end)]) == []
  expect pairs([long, clerk("2020", "2021")]) == [(1, 0)]
}

test "an entry is a repeat whatever its hours and duties" {
  year = clerk("2020-01", "2020-12")
  other =
    each(Job { ..year, hours_per_week: none, duties: none }, Job { ..year, hours_per_week: 0 })
  expect pairs([year, other]) == [(1, 0)] and pairs([other, year]) == [(1, 0)]
}
