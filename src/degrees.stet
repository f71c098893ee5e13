// Degrees, and which of them goes to which use.
import time
import ./calendar { StatedDate, first_stated_day }
import ./jobs { Reading }
import ./names { Name }

part lemmas/degrees

// `rank` puts them in order from lowest to highest.
pub table Level | rank: Int | words: Str {
  high_school   | 0         | "a high school diploma"
  associate     | 1         | "an associate's degree"
  bachelor      | 2         | "a bachelor's degree"
  master        | 3         | "a master's degree"
  doctorate     | 4         | "a doctorate"
}

// A degree with no date is taken to be in hand, unless another entry at its level isn't awarded
// yet. Either way, it may be the same one as another entry.
pub data Degree { level: Level, subject: Name? = none, awarded: StatedDate? = none }

// Asks for this level or a higher one, in any of `subjects`, or in any subject if it's empty.
pub data DegreeRule { level: Level, subjects: List<Name> = [] }

// What a route asks for. A rule that's none needs no degree.
pub data Needs { for_education: DegreeRule? = none, for_experience: DegreeRule? = none }

// The degrees that fill those needs, as positions in the applicant's list, from 0.
pub data Uses { for_education: Size? = none, for_experience: Size? = none }

// Whether it isn't awarded until after `as_of`.
pub fn Degree.is_pending(self, as_of: time.Date) -> Bool { @awarded is some(day) and day > as_of }

// The levels at which some entry isn't awarded yet.
pub fn pending_levels(held: [Degree], as_of: time.Date) -> List<Level> {
  claim every level: Level { result.has(level) == is_pending_at(level, held, as_of) }

  var levels = List<Level>()
  for degree in held {
    if degree.is_pending(as_of) { levels.push_unique(degree.level) }
  }

  levels
}

// An undated entry could be a pending one that's listed again, whatever their subjects.
pub fn Degree.may_be_pending(self, pending: [Level]) -> Bool {
  @awarded is none and pending.has(@level)
}

// It judges this entry by itself. One that may be pending fits, but fills no need for certain.
pub fn Degree.fits(self, rule: DegreeRule, as_of: time.Date, reading: Reading) -> Bool {
  spec is_in_hand = if @awarded is some(day) { day <= as_of } else { true }
  spec is_listed = match @subject {
    some(subject) => any listed in rule.subjects { names.is_same(listed, subject) }
    none => reading == :generous
  }

  claim result
    == (Int(@level) >= Int(rule.level) and is_in_hand and (rule.subjects.is_empty() or is_listed))

  if @level.rank < rule.level.rank or @is_pending(as_of) { return false }
  if @subject is some(subject) { return names.accepts(rule.subjects, subject) }
  rule.subjects.is_empty() or reading == :generous
}

// Entries at one level are one degree if they share a subject or an award date, so that listing it
// twice, or once for each major, gains nothing.
pub fn Degree.differs_from(self, other: Degree, reading: Reading) -> Bool {
  spec shares_subject = @subject is some(a) and other.subject is some(b) and names.is_same(a, b)
  spec shares_date = @awarded is not none and @awarded == other.awarded
  spec has_gap = any entry in [self, other] { entry.subject is none or entry.awarded is none }
  spec may_be_repeat = reading == :strict and has_gap
  claim result == not (@level == other.level and (shares_subject or shares_date or may_be_repeat))

  if @level != other.level { return true }

  dates_differ = match (@awarded, other.awarded) {
    (some(a), some(b)) => a != b
    else => reading == :generous
  }

  if not dates_differ { return false }
  if @subject is some(a) and other.subject is some(b) { return not names.is_same(a, b) }
  reading == :generous
}

// The subjects that this entry could be in while it fits the rule. An empty list means any.
fn Degree.subjects_for(self, rule: DegreeRule?) -> List<Name> {
  if @subject is some(subject) { [subject] } else { rule?.subjects else [] }
}

// Whether two entries can be different degrees while they fill the two needs. If both needs take
// only the same subject, an entry that gives none could fit only by repeating the other.
fn Needs.can_tell_apart(self, for_education: Degree, for_experience: Degree) -> Bool {
  // It never rules out two degrees that certainly differ.
  claim if for_education.differs_from(for_experience, :strict) { result }

  if for_education.level != for_experience.level { return true }

  names.accept_different(
    for_education.subjects_for(@for_education),
    for_experience.subjects_for(@for_experience),
  )
}

// Tries every pairing, since the first degree that fits one need may be the only one for the other.
pub fn assign(held: [Degree], needs: Needs, as_of: time.Date, reading: Reading) -> Uses? {
  claim if result is some(uses) { is_valid(uses, held, needs, as_of, reading) }
  claim (result is not none) == can_fill(held, needs, as_of, reading)

  substitutes = candidates(held, needs.for_experience, as_of, reading)
  for for_education in candidates(held, needs.for_education, as_of, reading) {
    if substitutes.find_where(other => are_separate(held, for_education, other, needs, reading))
        is some(at) {
      return Uses { for_education, for_experience: substitutes[at] }
    }
  }

  none
}

// How many more degrees the needs would take, even on the generous reading.
pub fn count_missing(held: [Degree], needs: Needs, as_of: time.Date) -> Int {
  claim result == shortfall(held, needs, as_of)

  if assign(held, needs, as_of, :generous) is not none { return 0 }

  rules = needs.rules()
  has_one = rules.any(rule => held.any(degree => degree.fits(rule, as_of, :generous)))
  proof if needs.for_education is some(rule) { one_need_takes_one_degree(held, rule, as_of) }
  proof if needs.for_experience is some(rule) { one_need_takes_one_degree(held, rule, as_of) }
  prove is_valid(Uses {}, held, Needs {}, as_of, :generous)
  if has_one { rules.size - 1 } else { rules.size }
}

pub fn Needs.rules(self) -> List<DegreeRule> {
  claim match (@for_education, @for_experience) {
    (some(first), some(second)) => result == [first, second]
    (some(only), none) | (none, some(only)) => result == [only]
    (none, none) => result.is_empty()
  }

  [@for_education, @for_experience].filter_map(rule => rule)
}

// The ways to fill one need. If there's no rule, the one way is to use no degree.
pub fn candidates(
  held: [Degree],
  rule: DegreeRule?,
  as_of: time.Date,
  reading: Reading,
) -> List<Size?> {
  claim every used: Size? { result.has(used) == fills(held, used, rule, as_of, reading) }

  wanted = rule else return [none]
  pending = pending_levels(held, as_of)
  var found = List<Size?>()
  for at, degree in held {
    if reading == :strict and degree.may_be_pending(pending) { continue }
    if degree.fits(wanted, as_of, reading) { found.push(at) }
  }

  found
}

// Whether the entries that go to the two needs are two degrees, or one need uses none.
pub fn are_separate(
  held: [Degree],
  first: Size?,
  second: Size?,
  needs: Needs,
  reading: Reading,
) -> Bool {
  (some(a), some(b)) = (first, second) else return true
  a != b and held[a].differs_from(held[b], reading) and needs.can_tell_apart(held[a], held[b])
}

// The rest of this file defines the terms that the claims about degrees are written in.

spec fn is_pending_at(level: Level, held: [Degree], as_of: time.Date) -> Bool {
  any degree in held { degree.level == level and degree.is_pending(as_of) }
}

// Whether `used` is a degree that fits the rule, or is none where there's no rule.
spec fn fills(
  held: [Degree],
  used: Size?,
  rule: DegreeRule?,
  as_of: time.Date,
  reading: Reading,
) -> Bool {
  wanted = rule else return used is none
  at = used else return false
  degree = held.get(at) else return false
  is_in_doubt = degree.awarded is none and is_pending_at(degree.level, held, as_of)
  degree.fits(wanted, as_of, reading) and not (reading == :strict and is_in_doubt)
}

pub spec fn is_valid(
  uses: Uses,
  held: [Degree],
  needs: Needs,
  as_of: time.Date,
  reading: Reading,
) -> Bool {
  fills(held, uses.for_education, needs.for_education, as_of, reading)
    and fills(held, uses.for_experience, needs.for_experience, as_of, reading)
    and if uses.for_education is some(a) and uses.for_experience is some(b) {
      a != b and held[a].differs_from(held[b], reading) and needs.can_tell_apart(held[a], held[b])
    } else {
      true
    }
}

pub spec fn can_fill(held: [Degree], needs: Needs, as_of: time.Date, reading: Reading) -> Bool {
  any uses: Uses { is_valid(uses, held, needs, as_of, reading) }
}

// The fewest needs that would have to be dropped before these degrees could fill the rest.
pub spec fn shortfall(held: [Degree], needs: Needs, as_of: time.Date) -> Int {
  if can_fill(held, needs, as_of, :generous) { return 0 }

  lacks_one = can_fill(held, Needs { ..needs, for_education: none }, as_of, :generous)
    or can_fill(held, Needs { ..needs, for_experience: none }, as_of, :generous)
  if lacks_one { 1 } else { 2 }
}

// Whether this is `vague` with some of its gaps filled in, by a subject or a date through `as_of`.
pub spec fn Degree.fills_in(self, vague: Degree, as_of: time.Date) -> Bool {
  is_newly_dated = vague.awarded is none and @awarded is some(day) and day <= as_of
  @level == vague.level
    and (@awarded == vague.awarded or is_newly_dated)
    and (vague.subject is none or @subject == vague.subject)
}

pub spec fn is_filled_in(exact: [Degree], vague: [Degree], as_of: time.Date) -> Bool {
  exact.size == vague.size and every at in 0..vague.size { exact[at].fills_in(vague[at], as_of) }
}

// Two entries at one level take two award dates, and none is accepted before 1900.
pub spec fn has_days_for(uses: Uses, held: [Degree], as_of: time.Date) -> Bool {
  first_stated_day < as_of or not share_a_level(uses, held)
}

spec fn share_a_level(uses: Uses, held: [Degree]) -> Bool {
  uses.for_education is some(first)
    and uses.for_experience is some(second)
    and held.get(first)?.level == held.get(second)?.level
}
