// Licenses and certificates, which no trade can replace.
import time
import ./names { Name }

// `expires` is the last day on which it's valid. With none, it doesn't expire.
pub data License { name: Name, expires: time.Date? = none }

pub fn License.serves_as(self, wanted: Name, as_of: time.Date) -> Bool {
  names.is_same(@name, wanted) and not (@expires is some(last_day) and last_day < as_of)
}

pub fn missing(wanted: [Name], held: [License], as_of: time.Date) -> List<Name> {
  wanted.filter(name => not held.any(license => license.serves_as(name, as_of)))
}

// Whether these are the `vague` licenses, with some missing expiries supplied as `as_of` or later.
pub spec fn is_filled_in(exact: [License], vague: [License], as_of: time.Date) -> Bool {
  exact.size == vague.size and every at in 0..vague.size { exact[at].fills_in(vague[at], as_of) }
}

spec fn License.fills_in(self, vague: License, as_of: time.Date) -> Bool {
  is_newly_dated = vague.expires is none and @expires is some(last_day) and as_of <= last_day
  @name == vague.name and (@expires == vague.expires or is_newly_dated)
}

test "a license is valid through the day that it expires" {
  today = time.Date { year: 2026, month: 6, day: 15 }
  lapsed = License { name: Name("CPA"), expires: today.plus_days(-1) }
  expect missing([Name("CPA"), Name("CIA")], [lapsed, License { name: Name("cia") }], today)
    == [Name("CPA")]
  expect missing([Name("CPA")], [lapsed, License { name: Name("CPA"), expires: today }], today)
    .is_empty()
}
