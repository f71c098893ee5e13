type Look = space | nothing | something

// How a character looks to someone who reads a label, going by its Unicode category.
fn look(char: Char) -> Look {
  match unicode.category(char) {
    :space_separator | :line_separator | :paragraph_separator => :space
    :control => if char is '\t'..='\r' | '\u{85}' { :space } else { :nothing }
    else => if unicode.is_default_ignorable(char) { :nothing } else { :something }
  }
}

const two_words = Name("tax law")
const one_word = Name("taxlaw")

const apostrophes = "'‘’"
const hyphens = "-\u{2010}\u{2011}\u{2012}\u{2013}\u{2014}\u{2015}"
const with_apostrophe = Name("tax'law")
const with_hyphen = Name("tax-law")

fn counts_as_it_looks(char: Char) -> Bool {
  seen = look(char)
  joined = [Name("tax{char}law"), Name("{char}tax{char}{char}law{char}")]
  joined.all(name => is_same(name, two_words) == (seen == :space))
    and joined.all(name => is_same(name, one_word) == (seen == :nothing))
    and is_same(joined[0], with_apostrophe) == apostrophes.contains("{char}")
    and is_same(joined[0], with_hyphen) == hyphens.contains("{char}")
    and is_same(Name("tax {char} law"), two_words) == (seen != :something)
    and (Name.read(" {char}") is none) == (seen != :something)
}

test "every character counts in a label as it looks: a space, nothing, an apostrophe, a hyphen or itself" {
  set_time_limit(120s)
  var wrong = List<Int>()
  for code in 0..=0x10FFFF {
    char = Char.of(u32(code)) else continue
    if unicode.category(char) is :unassigned | :private_use { continue }  // These have no look.
    if not counts_as_it_looks(char) { wrong.push(code) }
  }

  expect wrong == []
}

type Hyphen = Int where 0 <= it < 7
type Apostrophe = Int where 0 <= it < 3

test "in any label, the kind of apostrophe or hyphen changes only how it prints" (
  before: Text,
  after: Text,
  apostrophe: Apostrophe,
  hyphen: Hyphen,
) {
  typed = "{before}{apostrophes.char_list()[apostrophe]}{after}{hyphens.char_list()[hyphen]}"
  expect is_same(Name(typed), Name("{before}'{after}-"))
  expect "{Name(typed)}" == typed
}

expect not is_same(Name("C"), Name("C#"))
