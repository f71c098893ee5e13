// The names of duties, subjects and licenses, which people type in any case.
import unicode

pub type Name = Text where not it.is_blank(), "can't be blank"

pub fn is_same(a: Str, b: Str) -> Bool { unicode.name_key(a) == unicode.name_key(b) }

// A posting that lists no names accepts anything.
pub fn accepts(wanted: [Name], name: Str) -> Bool {
  wanted.is_empty() or wanted.any(each => is_same(each, name))
}

expect accepts(["Auditing", "tax"], " AUDITING ")
expect accepts([], "baking")
expect not accepts(["auditing"], "audit")
