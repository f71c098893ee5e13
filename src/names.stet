// Matches the labels that people type: duties, subjects, licenses, employers and job titles.
// A `Name` is a label that isn't blank. A title may be blank, so it's matched by `key_of` alone.
import unicode

// `key` is worked out once, since a name is compared many times.
pub type Name { typed: Text, pub readonly key: Text }

pub fn Name.new(typed: Str) -> Name {
  require not visible(typed).is_blank()

  Name { typed, key: key_of(typed) }
}

// Two texts are the same label if their keys are equal. All blank texts have one key.
pub fn key_of(text: Str) -> Text {
  // With the case folded and the accents split off, İ is an i and then a dot, however it was typed.
  letters = unicode.nfd(unicode.name_key(visible(text)))
  var key = "", is_on_i = false
  for char in letters.chars {
    if unicode.category(char) != :nonspacing_mark { is_on_i = plain(char) == 'i' }
    if not (is_on_i and char == dot_above) { key.push_char(plain(char)) }
  }

  key
}

const dot_above: Char = '\u{307}'

// The words that a reader sees, with one space between them. Pasted text often has a no-break
// space, a line break or a character that nobody can see. If those counted, a duty could go
// unmatched, and one degree that's listed twice could pass for two.
fn visible(text: Str) -> Text {
  var kept = ""
  for char in text.chars {
    if not is_invisible(char) { kept.push_char(char) }
  }

  unicode.words(kept).join(" ")
}

fn is_invisible(char: Char) -> Bool {
  unicode.is_default_ignorable(char) or (unicode.category(char) == :control and not char.is_space())
}

// Phones and word processors put curly apostrophes and longer dashes in place of the typed ones,
// and other keyboards have their own. The capital of a dotless ı is a plain I.
table plain(char: Char) -> Char {
  '\u{2018}' or '\u{2019}' or '\u{201B}' or '\u{2032}' or '\u{FF07}' => '\''
  '\u{60}' or '\u{B4}' or '\u{2BB}' or '\u{2BC}' => '\''
  '\u{2010}'..='\u{2015}' => '-'
  '\u{2212}' or '\u{FE58}' or '\u{FE63}' or '\u{FF0D}' => '-'
  'ı'                     => 'i'
  else                    => char
}

pub Name is Shown {
  fn text(self) -> Text { @typed }
}

pub Name is FromText {
  misfit = "can't be blank"

  fn read(text: Str) -> Name? {
    if visible(text).is_blank() { none } else { Name(text) }
  }
}

pub fn of(texts: [Str]) -> List<Name> { texts.map(text => Name(text)) }

pub fn is_same(a: Name, b: Name) -> Bool { a.key == b.key }

// A posting that lists no names accepts anything.
pub fn accepts(wanted: [Name], name: Name) -> Bool {
  wanted.is_empty() or wanted.any(each => is_same(each, name))
}

// Whether two different names can be found, so that each list accepts one of them.
pub fn accept_different(first: [Name], second: [Name]) -> Bool {
  claim result == any a: Name, b: Name {
    accepts(first, a) and accepts(second, b) and not is_same(a, b)
  }

  // A list that accepts anything accepts these two, and no name is the same as both.
  spec x = Name { typed: "x", key: "x" }
  spec y = Name { typed: "y", key: "y" }
  prove not is_same(x, y)
  prove every name in first + second { not is_same(name, x) or not is_same(name, y) }

  first.is_empty() or second.is_empty() or first.any(a => second.any(b => not is_same(a, b)))
}

expect accepts(of(["Auditing", "tax"]), Name(" AUDITING "))
expect accepts([], Name("baking"))
expect not accepts(of(["auditing"]), Name("audit"))
expect accepts(of(["résumé writing"]), Name("RE\u{301}SUMÉ WRIT\u{AD}ING\u{A0}\u{200E}"))
expect not accepts(of(["résumé"]), Name("resume"))

test "a name with nothing to see is blank" {
  expect Name.read(each("", " ", "\u{A0}", "\u{200B}", "\u{AD} \u{200E}")) is none
}
