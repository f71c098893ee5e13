// The steps that the proofs about degrees take. Nothing here runs.
part of degrees

proof fn one_need_takes_one_degree(held: [Degree], rule: DegreeRule, as_of: time.Date) {
  spec has_one = any at: Size { fills(held, at, rule, as_of, :generous) }
  claim can_fill(held, Needs { for_education: rule }, as_of, :generous) == has_one
  claim can_fill(held, Needs { for_experience: rule }, as_of, :generous) == has_one

  prove every at: Size {
    is_valid(Uses { for_education: at }, held, Needs { for_education: rule }, as_of, :generous)
      == fills(held, at, rule, as_of, :generous)
  }

  prove every at: Size {
    is_valid(Uses { for_experience: at }, held, Needs { for_experience: rule }, as_of, :generous)
      == fills(held, at, rule, as_of, :generous)
  }
}

// Filling in degrees takes away no certain way to fill the needs, and adds no possible one.
pub proof fn filling_in_narrows(exact: [Degree], vague: [Degree], needs: Needs, as_of: time.Date) {
  require is_filled_in(exact, vague, as_of)
  claim if can_fill(vague, needs, as_of, :strict) { can_fill(exact, needs, as_of, :strict) }
  claim if can_fill(exact, needs, as_of, :generous) { can_fill(vague, needs, as_of, :generous) }
}

// Degrees that fill the needs still do when another is added, though a pending one may leave a
// doubt.
pub proof fn more_degrees_still_fill(
  held: [Degree],
  added: Size,
  needs: Needs,
  as_of: time.Date,
  reading: Reading,
) {
  require added < held.size <= Size.max_items()
  require reading == :generous or not held[added].is_pending(as_of)

  spec fewer = held.without(added)
  claim if can_fill(fewer, needs, as_of, reading) { can_fill(held, needs, as_of, reading) }

  prove every uses: Uses {
    if is_valid(uses, fewer, needs, as_of, reading) { can_fill(held, needs, as_of, reading) }
  } by {
    spec moved = Uses {
      for_education: after_insert(uses.for_education, added),
      for_experience: after_insert(uses.for_experience, added),
    }

    prove is_valid(moved, held, needs, as_of, reading)
  }
}

spec fn after_insert(used: Size?, added: Size) -> Size? {
  if used is some(at) and at >= added { Size.of(at + 1) } else { used }
}

// Degrees that might fill the needs would certainly fill them, given the right answers.
pub proof fn some_answers_would_do(uses: Uses, held: [Degree], needs: Needs, as_of: StatedDate) {
  require held.size <= Size.max_items(), is_valid(uses, held, needs, as_of, :generous)
  require has_days_for(uses, held, as_of)
  claim any exact: List<Degree> {
    is_filled_in(exact, held, as_of) and is_valid(uses, exact, needs, as_of, :strict)
  }

  // Any subjects that the rules accept will do, so long as entries at one level get different ones.
  prove every a: Name, b: Name {
    if are_good_answers(a, b, uses, held, needs) {
      any exact: List<Degree> {
        is_filled_in(exact, held, as_of) and is_valid(uses, exact, needs, as_of, :strict)
      }
    }
  } by {
    good_answers_confirm(a, b, uses, held, needs, as_of)
  }
}

spec fn subjects_of(held: [Degree], used: Size?, rule: DegreeRule?) -> [Name] {
  if used is some(at) and at < held.size { held[at].subjects_for(rule) } else { [] }
}

spec fn are_good_answers(a: Name, b: Name, uses: Uses, held: [Degree], needs: Needs) -> Bool {
  names.accepts(subjects_of(held, uses.for_education, needs.for_education), a)
    and names.accepts(subjects_of(held, uses.for_experience, needs.for_experience), b)
    and not (share_a_level(uses, held) and names.is_same(a, b))
}

proof fn good_answers_confirm(
  a: Name,
  b: Name,
  uses: Uses,
  held: [Degree],
  needs: Needs,
  as_of: StatedDate,
) {
  require held.size <= Size.max_items(), is_valid(uses, held, needs, as_of, :generous)
  require are_good_answers(a, b, uses, held, needs), has_days_for(uses, held, as_of)
  claim any exact: List<Degree> {
    is_filled_in(exact, held, as_of) and is_valid(uses, exact, needs, as_of, :strict)
  }

  // An undated entry gets any day through `as_of` that the other one doesn't have.
  spec first_date = day_other_than(date_of(held, uses.for_experience), as_of)
  spec halfway = with_answers(held, uses.for_education, a, first_date)
  spec second_date = day_other_than(date_of(halfway, uses.for_education), as_of)
  spec answered = with_answers(halfway, uses.for_experience, b, second_date)
  prove is_filled_in(answered, held, as_of)
  prove is_valid(uses, answered, needs, as_of, :strict)  // So it's the list that the claim needs.
}

spec fn date_of(held: [Degree], used: Size?) -> time.Date? { held.get(try used)?.awarded }

spec fn day_other_than(taken: time.Date?, as_of: time.Date) -> time.Date {
  if taken == as_of { first_stated_day } else { as_of }
}

spec fn with_answers(held: [Degree], used: Size?, subject: Name, day: time.Date) -> [Degree] {
  at = used else return held
  degree = held.get(at) else return held
  held.with_item_at(at, Degree {
    ..degree,
    subject: degree.subject else subject,
    awarded: degree.awarded else StatedDate.of(day),
  })
}
