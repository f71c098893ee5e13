// Reads a posting and some applicants from JSON files, and prints each applicant's assessment.
import cli
import io
import json { Json }
import system
import ./applicants { Applicant }
import ./postings { Posting }
import ./qualifications
import ./report

// Checks applicants against a job's minimum qualifications.
data Options {
  json: Bool,  // print one line of JSON for each applicant
  posting: cli.File,
  applicants: Files,
}

type Files = List<cli.File> where it.size > 0

Options is cli.Cli { posting as "POSTING", applicants as "APPLICANT" }

const bad_input: u8 = 2
const lost_output: u8 = 3

type Unreadable { message: Text }

// Unknown fields are refused, since a misspelled minimum would otherwise let everyone through.
fn load<T: Json + Owned>(file: cli.File) -> T {
  contents = io.read(file.path()) catch e { fail Unreadable { message: e.unquoted() } }
  json.decode_strict<T>(contents) catch e { fail Unreadable { message: "{file.path()}: {e}" } }
}

fn report_error(exit_code: u8, message: Str) -> u8 {
  io.report(exit_code, "qualify: {system.unquoted_line(message)}")
}

fn report_lost_output(e: io.Error) -> u8 {
  report_error(lost_output, "the output is incomplete: {e.text()}")
}

// std/cli would print the help itself, but it has its own exit codes for output that's lost.
fn print_help(lines: [LogLine]) -> u8 {
  io.write_stdout(lines.map(line => "{line}\n").join("")) catch e { return report_lost_output(e) }
  0
}

pub fn main() -> u8 {
  options = cli.read<Options>("qualify", prints_help: false) catch e {
    return if e.reason == :help { print_help(e.help) } else { cli.report(e) }
  }

  posting = load<Posting>(options.posting) catch e { return report_error(bad_input, e.message) }

  // One applicant's bad file doesn't hold up the others.
  var exit_code: u8 = 0
  for file in options.applicants {
    applicant = load<Applicant>(file) catch e {
      exit_code = report_error(bad_input, e.message)
      continue
    }

    assessment = qualifications.assess(posting, applicant)
    output = if options.json {
      json.encode(assessment)
    } else {
      report.text(posting, applicant, assessment)
    }

    io.write_stdout("{output}\n") catch e { return report_lost_output(e) }
  }

  exit_code
}
