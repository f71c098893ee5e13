// Licenses and certificates, which no trade can replace.
import time
import ./calendar { StatedDate }
import ./names { Name }

// `issued` and `expires` are the first and the last day on which it's valid. With no issue date
// it's taken to be held, and with no expiry it doesn't expire.
pub data License { name: Name, issued: StatedDate? = none, expires: StatedDate? = none }
  where not (issued is some(first) and expires is some(last) and last < first),
    "issued can't be after expires"

// Whether it has this name and had been issued by `as_of`, even if it has expired since.
pub fn License.was_held_as(self, wanted: Name, as_of: time.Date) -> Bool {
  names.is_same(@name, wanted) and not (@issued is some(day) and day > as_of)
}

pub fn License.serves_as(self, wanted: Name, as_of: time.Date) -> Bool {
  @was_held_as(wanted, as_of) and not (@expires is some(last_day) and last_day < as_of)
}

pub fn missing(wanted: [Name], held: [License], as_of: time.Date) -> List<Name> {
  wanted.filter(name => not held.any(license => license.serves_as(name, as_of)))
}

// Whether these are the `vague` licenses, with some missing expiries supplied as `as_of` or later,
// and some missing issue dates as `as_of` or earlier.
pub spec fn is_filled_in(exact: [License], vague: [License], as_of: time.Date) -> Bool {
  exact.size == vague.size and every at in 0..vague.size { exact[at].fills_in(vague[at], as_of) }
}

spec fn License.fills_in(self, vague: License, as_of: time.Date) -> Bool {
  has_new_issue = vague.issued is none and @issued is some(day) and day <= as_of
  has_new_expiry = vague.expires is none and @expires is some(last_day) and as_of <= last_day
  @name == vague.name
    and (@issued == vague.issued or has_new_issue)
    and (@expires == vague.expires or has_new_expiry)
}
