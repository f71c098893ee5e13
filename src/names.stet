// The names of duties, subjects and licenses, which people type in any case.
import unicode

// `key` is worked out once, since a name is compared many times.
pub type Name { typed: Text, key: Text }

pub fn Name.new(typed: Str) -> Name {
  require not typed.is_blank()

  Name { typed, key: unicode.name_key(typed) }
}

pub Name is Shown {
  fn text(self) -> Text { @typed }
}

pub Name is FromText {
  misfit = "can't be blank"

  fn read(text: Str) -> Name? {
    if text.is_blank() { none } else { Name(text) }
  }
}

pub fn of(texts: [Str]) -> List<Name> { texts.map(text => Name(text)) }

pub fn is_same(a: Name, b: Name) -> Bool { a.key == b.key }

// A posting that lists no names accepts anything.
pub fn accepts(wanted: [Name], name: Name) -> Bool {
  wanted.is_empty() or wanted.any(each => is_same(each, name))
}

expect accepts(of(["Auditing", "tax"]), Name(" AUDITING "))
expect accepts([], Name("baking"))
expect not accepts(of(["auditing"]), Name("audit"))
