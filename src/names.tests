// Which labels match.
import server/scenarios
import ./commands { output_for, with_tool }
import ./degrees { Degree, DegreeRule }
import ./postings { Experience, Posting }
import ./samples { assess_degrees, assess_jobs, job, outcome, senior, senior_with_trades }

type Look = space | nothing | something

// How a character looks to someone who reads a label, going by its Unicode category.
fn look(char: Char) -> Look {
  match unicode.category(char) {
    :space_separator | :line_separator | :paragraph_separator => :space
    :control => if char is '\t'..='\r' | '\u{85}' { :space } else { :nothing }
    else => if unicode.is_default_ignorable(char) { :nothing } else { :something }
  }
}

const two_words = Name("tax law")
const one_word = Name("taxlaw")

// To Unicode, the last two apostrophes are other codes for U+0060 and U+00B4.
const apostrophes = "'‘’\u{60}\u{B4}\u{2BB}\u{2BC}\u{201B}\u{2032}\u{FF07}\u{1FEF}\u{1FFD}"
const hyphens = "-\u{2010}\u{2011}\u{2012}\u{2013}\u{2014}\u{2015}\u{2212}\u{FE58}\u{FE63}\u{FF0D}"
const with_apostrophe = Name("tax'law")
const with_hyphen = Name("tax-law")

fn counts_as_it_looks(char: Char) -> Bool {
  seen = look(char)
  joined = [Name("tax{char}law"), Name("{char}tax{char}{char}law{char}")]
  joined.all(name => is_same(name, two_words) == (seen == :space))
    and joined.all(name => is_same(name, one_word) == (seen == :nothing))
    and is_same(joined[0], with_apostrophe) == apostrophes.contains("{char}")
    and is_same(joined[0], with_hyphen) == hyphens.contains("{char}")
    and is_same(Name("tax {char} law"), two_words) == (seen != :something)
    and (Name.read(" {char}") is none) == (seen != :something)
}

test "every character counts in a label as it looks: a space, nothing, an apostrophe, a hyphen or itself" {
  set_time_limit(120s)
  var wrong = List<Int>()
  for code in 0..=0x10FFFF {
    char = Char.of(u32(code)) else continue
    if unicode.category(char) is :unassigned | :private_use { continue }  // These have no look.
    if not counts_as_it_looks(char) { wrong.push(code) }
  }

  expect wrong == []
}

test "every character matches its other cases, and its parts if they're typed separately" {
  set_time_limit(120s)
  var wrong = List<Int>()
  for code in 0..=0x10FFFF {
    char = Char.of(u32(code)) else continue
    typed = "{char}"
    forms = [unicode.upper(typed), unicode.lower(typed), unicode.nfd(typed)]
    if forms.any(form => form != typed and key_of(form) != key_of(typed)) { wrong.push(code) }
  }

  expect wrong == []
}

// The last two are how İ decomposes, and how it's put in lower case outside Turkey.
const letters_i: List<Text> = ["I", "i", "İ", "ı", "I\u{307}", "i\u{307}"]

test "in any label, I, i, İ and ı are one letter" (before: Text, after: Text) {
  expect is_same(Name("{before}{each(letters_i)}{after}"), Name("{before}i{after}"))
}

test "any accent but the dot of an i still counts, and is the same on every i" {
  for code in 0x300..=0x36F {
    accent = Char.of(u32(code)) else panic("it isn't a surrogate")
    if look(accent) == :nothing { continue }
    expect letters_i.all(letter => is_same(Name("{letter}{accent}"), Name("i{accent}")))
    expect is_same(Name("i{accent}"), Name("i")) == (accent == '\u{307}')
    expect not is_same(Name("iz{accent}"), Name("iz"))
  }
}

type Hyphen = Int where 0 <= it < 11
type Apostrophe = Int where 0 <= it < 12

test "in any label, the kind of apostrophe or hyphen changes only how it prints" (
  before: Text,
  after: Text,
  apostrophe: Apostrophe,
  hyphen: Hyphen,
) {
  typed = "{before}{apostrophes.char_list()[apostrophe]}{after}{hyphens.char_list()[hyphen]}"
  expect is_same(Name(typed), Name("{before}'{after}-"))
  expect "{Name(typed)}" == typed
}

expect not is_same(Name("C"), Name("C#"))

test "a label that was pasted with odd spacing is still the same label" {
  pasted = each("tax\u{A0}law", "tax  law", "tax\nlaw", "tax \u{200B} law", "tax law\u{7F}")
  posting = Posting { ..senior, experience: Experience { months: 12, duties: [Name("tax law")] } }
  expect outcome(assess_jobs([job("2020-01", "2020-12", [pasted])], posting)) == (:met, 0)

  twice = of(["tax law", pasted]).map(subject => Degree { level: :master, subject })
  any_subject = Posting { ..senior_with_trades, education: DegreeRule { level: :bachelor } }
  expect outcome(assess_degrees(twice, 4, any_subject)) == (:unmet, 12)
}

test "a curly apostrophe or a no-break hyphen matches the plain one" with scenarios {
  with_tool(() => {
    technician = """
      \{"title": "Mobile Technician", "as_of": "2026-12-31",
        "experience": \{"months": 12, "duties": ["x-ray"]}, "licenses": ["driver's license"]}
      """

    eli = """
      \{"name": "Eli", "licenses": [\{"name": "Driver\u{2019}s License"}], "jobs": [
        \{"title": "Technician", "start": "2025-01", "end": "2025-12", "hours_per_week": 40,
          "duties": ["X\u{2011}ray"]},
        \{"title": "Aide", "start": "2026-01", "end": "2026-12", "hours_per_week": 40,
          "duties": ["x ray"]}
      ]}
      """

    expect output_for(technician, eli) == """
      Eli, for Mobile Technician: met
        Experience in x-ray: met, 12 of 12 months
          12 months from job 1, Technician
        License driver's license: met
      """
  })
}

test "Turkish labels match in either case, as do more apostrophes and hyphens" with scenarios {
  with_tool(() => {
    posting = """
      \{"title": "Nurse", "as_of": "2026-12-31", "experience": \{"months": 24, "duties": ["Hemşirelik"]},
        "licenses": ["Driver's license", "RN-BC"]}
      """

    pia = """
      \{"name": "Pia", "jobs": [
        \{"title": "Bakıcı", "employer": "İstanbul Üniversitesi", "start": "2024-01", "end": "present",
          "hours_per_week": 20, "duties": ["HEMŞİRELİK"]},
        \{"title": "BAKICI", "employer": "İSTANBUL ÜNİVERSİTESİ", "start": "2024-01", "end": "present",
          "hours_per_week": 20, "duties": ["HEMŞİRELİK"]}],
        "licenses": [\{"name": "Driver\u{2BC}s license"}, \{"name": "RN\u{2212}BC"}]}
      """

    expect output_for(posting, pia) == """
      Pia, for Nurse: unmet
        Experience in Hemşirelik: unmet, 18 of 24 months, 6 missing
          18 months from job 1, Bakıcı
        License Driver's license: met
        License RN-BC: met
        Job 2, BAKICI, repeats job 1: shared days count once
      """

    // The first job's duty lacks a cedilla, and that still counts.
    quin = """
      \{"name": "Quin", "jobs": [
        \{"title": "Aide", "start": "2022-01", "end": "2023-12", "hours_per_week": 40,
          "duties": ["Hemsirelik"]},
        \{"title": "Nurse", "start": "2025-01", "end": "present", "hours_per_week": 40,
          "duties": ["HEMŞİRELİK"]}],
        "licenses": [\{"name": "DRIVER\u{B4}S LICENSE"}, \{"name": "rn\u{FF0D}bc"}]}
      """

    expect output_for(posting, quin) == """
      Quin, for Nurse: met
        Experience in Hemşirelik: met, 24 of 24 months
          24 months from job 2, Nurse
        License Driver's license: met
        License RN-BC: met
      """
  })
}
