type Look = space | nothing | something

// How a character looks to someone who reads a label, going by its Unicode category.
fn look(char: Char) -> Look {
  match unicode.category(char) {
    :space_separator | :line_separator | :paragraph_separator => :space
    :control => if char is '\t'..='\r' | '\u{85}' { :space } else { :nothing }
    else => if unicode.is_default_ignorable(char) { :nothing } else { :something }
  }
}

const two_words = Name("tax law")
const one_word = Name("taxlaw")

// To Unicode, the last two apostrophes are other codes for U+0060 and U+00B4.
const apostrophes = "'‘’\u{60}\u{B4}\u{2BB}\u{2BC}\u{201B}\u{2032}\u{FF07}\u{1FEF}\u{1FFD}"
const hyphens = "-\u{2010}\u{2011}\u{2012}\u{2013}\u{2014}\u{2015}\u{2212}\u{FE58}\u{FE63}\u{FF0D}"
const with_apostrophe = Name("tax'law")
const with_hyphen = Name("tax-law")

fn counts_as_it_looks(char: Char) -> Bool {
  seen = look(char)
  joined = [Name("tax{char}law"), Name("{char}tax{char}{char}law{char}")]
  joined.all(name => is_same(name, two_words) == (seen == :space))
    and joined.all(name => is_same(name, one_word) == (seen == :nothing))
    and is_same(joined[0], with_apostrophe) == apostrophes.contains("{char}")
    and is_same(joined[0], with_hyphen) == hyphens.contains("{char}")
    and is_same(Name("tax {char} law"), two_words) == (seen != :something)
    and (Name.read(" {char}") is none) == (seen != :something)
}

test "every character counts in a label as it looks: a space, nothing, an apostrophe, a hyphen or itself" {
  set_time_limit(120s)
  var wrong = List<Int>()
  for code in 0..=0x10FFFF {
    char = Char.of(u32(code)) else continue
    if unicode.category(char) is :unassigned | :private_use { continue }  // These have no look.
    if not counts_as_it_looks(char) { wrong.push(code) }
  }

  expect wrong == []
}

test "every character matches its other cases, and its parts if they're typed separately" {
  set_time_limit(120s)
  var wrong = List<Int>()
  for code in 0..=0x10FFFF {
    char = Char.of(u32(code)) else continue
    typed = "{char}"
    forms = [unicode.upper(typed), unicode.lower(typed), unicode.nfd(typed)]
    if forms.any(form => form != typed and key_of(form) != key_of(typed)) { wrong.push(code) }
  }

  expect wrong == []
}

// The last two are how İ decomposes, and how it's put in lower case outside Turkey.
const letters_i: List<Text> = ["I", "i", "İ", "ı", "I\u{307}", "i\u{307}"]

test "in any label, I, i, İ and ı are one letter" (before: Text, after: Text) {
  expect is_same(Name("{before}{each(letters_i)}{after}"), Name("{before}i{after}"))
}

test "any accent but the dot of an i still counts, and is the same on every i" {
  for code in 0x300..=0x36F {
    accent = Char.of(u32(code)) else panic("it isn't a surrogate")
    if look(accent) == :nothing { continue }
    expect letters_i.all(letter => is_same(Name("{letter}{accent}"), Name("i{accent}")))
    expect is_same(Name("i{accent}"), Name("i")) == (accent == '\u{307}')
    expect not is_same(Name("iz{accent}"), Name("iz"))
  }
}

type Hyphen = Int where 0 <= it < 11
type Apostrophe = Int where 0 <= it < 12

test "in any label, the kind of apostrophe or hyphen changes only how it prints" (
  before: Text,
  after: Text,
  apostrophe: Apostrophe,
  hyphen: Hyphen,
) {
  typed = "{before}{apostrophes.char_list()[apostrophe]}{after}{hyphens.char_list()[hyphen]}"
  expect is_same(Name(typed), Name("{before}'{after}-"))
  expect "{Name(typed)}" == typed
}

expect not is_same(Name("C"), Name("C#"))
