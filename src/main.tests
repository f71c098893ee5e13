// The command's arguments, output and exit codes. refusals.tests has the files that it refuses.
import server/scenarios { CommandResult, run_command, start_command }
import ./commands { application, clerk, output_for, with_tool }

test "an assessment is printed in words, and ends with a blank line" with scenarios {
  with_tool(() => {
    expected = """
      Ann, for Clerk: unmet
        Experience: unmet, 9 of 12 months, 3 missing
          9 months from job 1, Typist
      """

    expect run_command("clerk ann") == CommandResult { stdout: "{expected}\n\n" }
  })
}

test "with --json, an assessment is one line of JSON" with scenarios {
  with_tool(() => {
    expected = [
      `{"applicant":"Ann","verdict":"unmet","months_missing":3.00,`,
      `"experience":{"verdict":"unmet","required":12.00,"credited":9.00,"missing":3.00,`,
      `"jobs":[{"job":0,"title":"Typist","months":9.00}]},"including":[],"licenses_missing":[],`,
      `"closest_route":0,"routes":[{"route":{"needs":{},"added_months":0,"replaced_months":0},`,
      `"verdict":"unmet","experience":"unmet","months_missing":3.00,"degrees":"met",`,
      `"degrees_missing":0,"degrees_used":{}}],"questions":[]}`,
    ]

    expect run_command("--json clerk ann") == CommandResult { stdout: expected.join("") + "\n" }
  })
}

test "a bad file doesn't stop the other applicants" with scenarios {
  with_tool(() => {
    expect run_command("clerk ann x ann") == CommandResult {
      exit_code: 2,
      stdout: run_command("clerk ann").stdout.repeat(2),
      stderr: "qualify: x: no such file or folder\n",
    }
  })
}

test "an empty list is the same as one that's left out" with scenarios {
  with_tool(() => {
    expect output_for(clerk, `{"name": "Max", "jobs": [], "degrees": [], "licenses": []}`)
      == output_for(clerk, application("Max"))
  })
}

test "the command needs a posting and an applicant" with scenarios {
  with_tool(() => {
    expect run_command("clerk").exit_code == 2
    expect run_command("--help").stdout.contains("usage")
  })
}

test "output of any kind that's lost is reported" with scenarios {
  with_tool(() => {
    process =
      start_command(each("clerk ann", "--json clerk ann", "--help", "-h", "clerk ann --help"))
    process.close_output()
    expect process.wait_for_exit(1m) == 3
  })
}
