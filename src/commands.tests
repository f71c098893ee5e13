// Helpers for the tests that run the real command, on a simulated machine.
import server/scenarios { run_command, write_file }
import ./credit { WeeklyHours }
import ./main

pub const clerk = `{"title": "Clerk", "as_of": "2026-12-31", "experience": {"months": 12}}`

pub const ann = """
  \{"name": "Ann", "jobs": [
    \{"title": "Typist", "start": "2026-01", "end": "present", "hours_per_week": 30}
  ]}
  """

// The scene starts with `clerk` and `ann` in files of those names.
pub fn with_tool(scene: fn()) {
  scenarios.run(main.main, autostart: false, files: [("clerk", clerk), ("ann", ann)], scene)
}

// Runs the command on one applicant, and returns what it prints, less the line breaks at the end.
pub fn output_for(posting: Str, applicant: Str, options: Str = "") -> Text {
  write_file("posting", posting)
  write_file("applicant", applicant)
  result = run_command("{options} posting applicant")
  expect result.exit_code == 0 and result.stderr == ""
  result.stdout.trim_end()
}

// A posting that asks only for months of work.
pub fn registrar(months: Int) -> Text {
  """
    \{"title": "Registrar", "as_of": "2026-12-31", "experience": \{"months": {months}}}
    """
}

// Each item is a JSON object. A list that's empty is left out of the file.
pub fn application(
  name: Str,
  jobs: [Text] = [],
  degrees: [Str] = [],
  licenses: [Str] = [],
) -> Text {
  var fields: List<Text> = ["\"name\": \"{name}\""]
  if not jobs.is_empty() { fields.push("\"jobs\": [{jobs.join(", ")}]") }
  if not degrees.is_empty() { fields.push("\"degrees\": [{degrees.join(", ")}]") }
  if not licenses.is_empty() { fields.push("\"licenses\": [{licenses.join(", ")}]") }
  "\{{fields.join(", ")}}"
}

// A job as a JSON object. An end or an employer that's "" is left out, and so is an empty `duties`.
pub fn job_entry(
  title: Str,
  start: Str,
  end: Str,
  hours: WeeklyHours = 40,
  employer: Str = "",
  duties: [Str] = [],
) -> Text {
  var fields = "\"title\": \"{title}\", \"start\": \"{start}\""
  fields.add(", \"hours_per_week\": {hours.text().without_trailing_zeros()}")
  if end != "" { fields.add(", \"end\": \"{end}\"") }
  if employer != "" { fields.add(", \"employer\": \"{employer}\"") }
  if not duties.is_empty() { fields.add(", \"duties\": [\"{duties.join("\", \"")}\"]") }
  "\{{fields}}"
}

// Asks for any bachelor's and 36 months, and a bachelor's in accounting replaces 12 of them.
pub const accounting_trade = """
  \{"title": "Accountant", "as_of": "2026-12-31", "education": \{"level": "bachelor"},
    "experience": \{"months": 36, "duties": ["accounting"]}, "degree_for_experience": [
      \{"degree": \{"level": "bachelor", "subjects": ["accounting"]}, "months": 12}
    ]}
  """

// Enough for `accounting_trade`, but only with the trade.
pub const two_years = [job_entry("Accountant", "2025-01", "2026-12", duties: ["accounting"])]

pub const accounting_2024 =
  `{"level": "bachelor", "subject": "accounting", "awarded": "2024-05-18"}`

pub const undated_accounting = `{"level": "bachelor", "subject": "accounting"}`
pub const undated_finance = `{"level": "bachelor", "subject": "finance"}`
pub const undated_law = `{"level": "bachelor", "subject": "law"}`
