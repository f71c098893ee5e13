const closing = time.Date { year: 2026, month: 6, day: 15 }
const in_law = DegreeRule { level: :bachelor, subjects: [Name("law")] }
const bachelor_of_law = Degree { level: :bachelor, subject: Name("Law") }
const master_of_law = Degree { level: :master, subject: Name("Law") }
const two_needs = Needs { for_education: DegreeRule { level: :bachelor }, for_experience: in_law }

test "a degree fits at its own level and below, in a listed subject" {
  expect each(bachelor_of_law, master_of_law).fits(in_law, closing, :strict)
  expect not Degree { level: :associate, subject: Name("law") }.fits(in_law, closing, :generous)
  expect not Degree { level: :doctorate, subject: Name("art") }.fits(in_law, closing, :generous)
}

test "a degree counts from the day that it's awarded" {
  expect Degree { ..master_of_law, awarded: closing }.fits(in_law, closing, :strict)
  expect not Degree { ..master_of_law, awarded: closing.plus_days(1) }.fits(
    in_law, closing, :generous,
  )
}

test "a missing subject is in doubt only where the subject matters" {
  vague = Degree { level: :bachelor }
  expect vague.fits(DegreeRule { level: :bachelor }, closing, :strict)
  expect not vague.fits(in_law, closing, :strict)
  expect vague.fits(in_law, closing, :generous)
}

test "no needs take no degrees" { expect assign([], Needs {}, closing, :strict) == Uses {} }

test "one degree can't fill two needs, even if it's listed twice" {
  reading = each(Reading.all)
  expect assign([master_of_law], two_needs, closing, reading) is none
  expect assign([Degree { level: :master }], two_needs, closing, reading) is none

  again = Degree { ..master_of_law, subject: Name(" LAW"), awarded: closing }
  expect assign([master_of_law, again], two_needs, closing, reading) is none
}

test "an entry with no subject may be a repeat of another at its level" {
  held = [Degree { level: :master }, master_of_law]
  expect assign(held, two_needs, closing, :strict) is none
  expect assign(held, two_needs, closing, :generous) == Uses { for_education: 0, for_experience: 1 }
}

test "the only degree that can be traded isn't spent on the education minimum" {
  held = [master_of_law, Degree { level: :bachelor, subject: Name("art") }]
  expect assign(held, two_needs, closing, :strict) == Uses { for_education: 1, for_experience: 0 }
}

test "an invisible character doesn't make a second degree of one" {
  again = Degree { level: :master, subject: Name(each("law\u{200B}", "\u{FEFF} Law", "l\u{AD}aw")) }
  expect assign([master_of_law, again], two_needs, closing, each(Reading.all)) is none
}

test "either entry of a double major fills a need, but the pair doesn't fill both" {
  held =
    names.of(["art", "law"]).map(subject => Degree { level: :master, subject, awarded: closing })
  in_art = DegreeRule { level: :bachelor, subjects: [Name("art")] }
  reading = each(Reading.all)
  expect assign(held, Needs { for_education: in_art }, closing, reading)
    == Uses { for_education: 0 }
  expect assign(held, Needs { for_experience: in_law }, closing, reading)
    == Uses { for_experience: 1 }
  expect assign(held, two_needs, closing, reading) is none
}

test "degrees at two levels may share an award date" {
  held = [bachelor_of_law, master_of_law].map(degree => Degree { ..degree, awarded: closing })
  expect assign(held, two_needs, closing, :strict) == Uses { for_education: 0, for_experience: 1 }
}

test "undated entries leave no doubt if there's only one day that they could be from" {
  held = [Degree { level: :master }, master_of_law]
  expect assign(held, two_needs, first_day, :generous) is none
  expect assign(held, two_needs, time.Date { ..first_day, day: 2 }, :generous) is not none
}
