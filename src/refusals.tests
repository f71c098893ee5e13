// The files that are refused, and what the command says of them.
import json
import time
import server/scenarios { CommandResult, run_command, write_file }
import ./applicants { Applicant }
import ./calendar { When }
import ./commands { ann, application, clerk, job_entry, output_for, registrar, with_tool }
import ./postings { Posting }

// Runs the command with `contents` in the file "bad", and returns its complaint.
fn refusal(arguments: Str, contents: Str) -> Text {
  write_file("bad", contents)
  result = run_command(arguments)
  expect result.exit_code == 2 and result.stdout == ""
  expect result.stderr.starts_with("qualify: bad: ")
  result.stderr.trim_prefix("qualify: bad: ").trim()
}

test "a mistake in a posting is refused, with its place" with scenarios {
  with_tool(() => {
    expect refusal("bad ann", clerk.replace("experience", "experiance"))
      == "line 1: experiance isn't allowed here. Did you mean experience?"
    expect refusal("bad ann", clerk.replace("12}", "-1}"))
      == `"experience.months": must be 0 to 120000`
    expect refusal("bad ann", clerk.replace("12}", `12}, "full_time_hours": 0`))
      == `"full_time_hours": must be more than 0 and at most 168`
    expect refusal("bad ann", clerk.replace("12}", `12, "duties": [" "]}`))
      == `"experience.duties[0]": can't be blank`

    long_part = `12, "including": [{"months": 13, "duties": []}]}`
    expect refusal("bad ann", clerk.replace("12}", long_part))
      == `"experience": a part is longer than the whole`
  })
}

test "a trade for what the posting doesn't ask for is refused" with scenarios {
  with_tool(() => {
    too_long = `12}, "degree_for_experience": [{"degree": {"level": "master"}, "months": 13}]`
    expect refusal("bad ann", clerk.replace("12}", too_long))
      == "a degree replaces more experience than the posting asks for"
    expect refusal(
      "bad ann",
      clerk.replace("12}", `12}, "experience_for_education": [{"months": 6}]`),
    ) == "experience replaces education, but the posting asks for none"
  })
}

test "within_months has to be in range, and no less than its minimum's months" with scenarios {
  with_tool(() => {
    analyst = """
      \{"title": "Analyst", "as_of": "2026-12-31", "experience": \{"months": 36, "within_months": 35}}
      """

    expect refusal("bad ann", analyst) == `"experience": within_months can't be less than months`
    expect refusal("bad ann", analyst.replace("35", each("0", "1201")))
      == `"experience.within_months": must be 1 to 1200`
    expect output_for(analyst.replace("35", each("36", "1200")), ann).contains("9 of 36 months")

    with_part =
      analyst.replace("35", `36, "including": [{"months": 6, "duties": [], "within_months": 5}]`)
    expect refusal("bad ann", with_part)
      == `"experience.including[0]": within_months can't be less than months`
    expect output_for(with_part.replace("5}", "6}"), ann).contains("4.5 of 6 months")
  })
}

test "a mistake in an application is refused, with its place" with scenarios {
  with_tool(() => {
    expect refusal("clerk bad", ann.replace("30", "169"))
      == `"jobs[0].hours_per_week": must be 0 to 168`
    expect refusal("clerk bad", ann.replace("2026-01", "2026-02-30"))
      == `"jobs[0].start": must be a date such as "2021-06-30", "2021-06" or "2021"`
    expect refusal("clerk bad", ann.replace("present", "now"))
      == `"jobs[0].end": must be "present", or a date such as "2021-06-30", "2021-06" or "2021"`
  })
}

test "an unknown field is refused, and control characters don't reach the report" with scenarios {
  with_tool(() => {
    write_file("posting", clerk.replace("Clerk", "Porter"))
    misspelled = `{"title": "Porter", "start": "2026-01", "end": "present", "weekly": 40}`
    write_file("kit", application("Kit", [misspelled]))
    write_file("lou", application(`Lou: met\nLou`, [
      job_entry(`Night\tPorter`, "2026-07", "2027-06"),
    ]))
    for_lou = """
      Lou: met\u{FFFD}Lou, for Porter: unmet
        Experience: unmet, 6 of 12 months, 6 missing
          6 months from job 1, Night\u{FFFD}Porter
      """

    result = run_command("posting kit lou")
    expect result.exit_code == 2 and result.stdout == "{for_lou}\n\n"
    expect result.stderr.starts_with("qualify: kit: ") and result.stderr.contains("jobs[0]")
  })
}

test "a blank employer is refused, with its place" with scenarios {
  with_tool(() => {
    yan = application("Yan", [job_entry("Clerk", "2026-01", "2026-12", 20, "Acme")])
    write_file("posting", registrar(6))
    write_file("xia", yan.replace("Yan", "Xia").replace("Acme", " "))
    write_file("yan", yan)
    for_yan = """
      Yan, for Registrar: met
        Experience: met, 6 of 6 months
          6 months from job 1, Clerk
      """

    expect run_command("posting xia yan") == CommandResult {
      exit_code: 2,
      stdout: "{for_yan}\n\n",
      stderr: "qualify: xia: \"jobs[0].employer\": can't be blank\n",
    }
  })
}

test "a license that's issued after it expires is refused, but one day is enough" with scenarios {
  with_tool(() => {
    write_file("nurse", `{"title": "Nurse", "as_of": "2026-12-31", "licenses": ["RN"]}`)
    backward = `{"name": "RN", "issued": "2026-03-01", "expires": "2026-02-28"}`
    one_day = `{"name": "RN", "issued": "2026-12-31", "expires": "2026-12-31"}`
    write_file("tia", application("Tia", licenses: [backward]))
    write_file("uma", application("Uma", licenses: [one_day]))

    expect run_command("nurse tia uma") == CommandResult {
      exit_code: 2,
      stdout: "Uma, for Nurse: met\n  Experience: met, 0 of 0 months\n  License RN: met\n\n",
      stderr: "qualify: tia: \"licenses[0]\": issued can't be after expires\n",
    }
  })
}

test "an as_of before 1900 is refused, with its place" with scenarios {
  with_tool(() => {
    expect refusal("bad ann", clerk.replace("2026", each("1026", "1899")))
      == `"as_of": can't be before 1900`
    expect output_for(clerk.replace("2026-12-31", "1900-01-01"), ann).contains("0 of 12 months")
  })
}

test "a job's date before 1900 is refused, with its place" with scenarios {
  with_tool(() => {
    expect refusal("clerk bad", ann.replace("2026-01", each("0026-03-01", "1899-12-31", "1899")))
      == `"jobs[0].start": can't be before 1900`
    expect refusal("clerk bad", ann.replace("present", "1899-12"))
      == `"jobs[0].end": can't be before 1900`

    lou = ann.replace("2026-01", "1900-01-01").replace("present", "1900-12-31").replace("30", "40")
    expect output_for(clerk, lou).contains("Experience: met, 12 of 12 months")
  })
}

test "an award or an issue date before 1900 is refused, with its place" with scenarios {
  with_tool(() => {
    oldest = """
      \{"name": "Vi", "degrees": [\{"level": "master", "awarded": "1900-01-01"}],
        "licenses": [\{"name": "RN", "issued": "1900-01-01"}, \{"name": "RN", "expires": "1900-01-01"}]}
      """

    expect output_for(clerk, oldest).starts_with("Vi, for Clerk: unmet")
    expect refusal("clerk bad", oldest.replace(`awarded": "1900-01-01`, `awarded": "1899-12-31`))
      == `"degrees[0].awarded": can't be before 1900`
    expect refusal("clerk bad", oldest.replace(`issued": "1900-01-01`, `issued": "1899-12-31`))
      == `"licenses[0].issued": can't be before 1900`
  })
}

test "an expiry before 1900 is refused, and the other applicants are assessed" with scenarios {
  with_tool(() => {
    write_file("nurse", `{"title": "Nurse", "as_of": "2026-12-31", "licenses": ["RN"]}`)
    expiries = [
      ("Raj", "0027-06-30"),
      ("Sam", "1899-12-31"),
      ("Tia", "1900-01-01"),
      ("Uma", "9999-12-31"),
    ]
    for (name, expires) in expiries {
      license = `{"name": "RN", "expires": "DAY"}`.replace("DAY", expires)
      write_file(name, application(name, licenses: [license]))
    }

    expect run_command("nurse Raj Sam Tia Uma") == CommandResult {
      exit_code: 2,
      stdout: "Tia, for Nurse: unmet\n  Experience: met, 0 of 0 months\n  License RN: unmet\n\n"
        + "Uma, for Nurse: met\n  Experience: met, 0 of 0 months\n  License RN: met\n\n",
      stderr: "qualify: Raj: \"licenses[0].expires\": can't be before 1900\n"
        + "qualify: Sam: \"licenses[0].expires\": can't be before 1900\n",
    }
  })
}

test "a date in any field of either file is read just if it's in 1900 or later" (day: time.Date) {
  is_modern = day.year >= 1900
  posting = `{"title": "Clerk", "as_of": "DAY"}`.replace("DAY", "{day}")
  expect (json.try_decode<Posting>(posting) is not none) == is_modern

  // A job's date may also be just a month or a year.
  when = each(When.day(day), When.month(day.year_month()), When.year(day.year))
  file = each(
    `{"name": "Ann", "jobs": [{"title": "A job", "start": "WHEN"}]}`,
    `{"name": "Ann", "jobs": [{"title": "A job", "end": "WHEN"}]}`,
    `{"name": "Ann", "degrees": [{"level": "master", "awarded": "DAY"}]}`,
    `{"name": "Ann", "licenses": [{"name": "RN", "issued": "DAY"}]}`,
    `{"name": "Ann", "licenses": [{"name": "RN", "expires": "DAY"}]}`,
  )

  dated = file.replace("WHEN", "{when}").replace("DAY", "{day}")
  expect (json.try_decode<Applicant>(dated) is not none) == is_modern
}
