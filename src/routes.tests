// The trades between education and experience.
import server/scenarios
import ./commands { application, job_entry, output_for, with_tool }

test "with --json, a trade that replaces no months is still a route" with scenarios {
  with_tool(() => {
    posting = """
      \{"title": "Supervisor", "as_of": "2026-12-31", "licenses": ["CPR"],
        "experience": \{"months": 24, "including": [\{"months": 24, "duties": ["supervising"]}]},
        "degree_for_experience": [\{"degree": \{"level": "master"}, "months": 12}]}
      """

    lead = job_entry("Lead", "2026-01", "present", duties: ["supervising"])
    cal = application("Cal", [lead], [`{"level": "master"}`])
    expected = [
      `{"applicant":"Cal","verdict":"unmet","months_missing":12.00,`,
      `"experience":{"verdict":"unmet","required":24.00,"credited":12.00,"missing":12.00,`,
      `"jobs":[{"job":0,"title":"Lead","months":12.00}]},"including":[{"verdict":"unmet",`,
      `"required":24.00,"credited":12.00,"missing":12.00,"jobs":[{"job":0,"title":"Lead",`,
      `"months":12.00}]}],"licenses_missing":["CPR"],"closest_route":0,`,
      `"routes":[{"route":{"needs":{},"added_months":0,"replaced_months":0},"verdict":"unmet",`,
      `"experience":"unmet","months_missing":12.00,"degrees":"met","degrees_missing":0,`,
      `"degrees_used":{}},{"route":{"needs":{"for_experience":{"level":"master",`,
      `"subjects":[]}},"added_months":0,"replaced_months":0},"verdict":"unmet",`,
      `"experience":"unmet","months_missing":12.00,"degrees":"met","degrees_missing":0,`,
      `"degrees_used":{"for_experience":0}}],"questions":[]}`,
    ]

    expect output_for(posting, cal, "--json") == expected.join("")
  })
}
