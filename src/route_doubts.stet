// Why a degree's missing subject or date could decide a route, for the questions.
import time
import ./degrees { Degree, DegreeRule, Level, Needs }
import ./routes { Attempt }

// A route that isn't ruled out, and whose degrees aren't certain.
pub type RouteDoubt {
  needs: Needs,
  as_of: time.Date,
  pending: List<Level>,     // The levels at which some entry isn't awarded yet.
  is_trade_needless: Bool,  // The certain work is enough for this route with no degree traded.

  // The needs that no degree certainly fills. They're looked for only if some level is pending.
  unsettled: List<DegreeRule>,
}

pub fn find(open_routes: [Attempt], held: [Degree], as_of: time.Date) -> List<RouteDoubt> {
  pending = degrees.pending_levels(held, as_of)
  var found = List<RouteDoubt>()
  for tried in open_routes {
    if tried.degrees == :met { continue }

    needs = tried.route.needs
    untraded = Needs { for_education: needs.for_education }
    is_trade_needless =
      open_routes.any(other => other.route.needs == untraded and other.experience == :met)
    unsettled = if pending.is_empty() {
      List<DegreeRule>()
    } else {
      unsettled_rules(held, needs, as_of)
    }

    found.push(RouteDoubt { needs, as_of, pending, is_trade_needless, unsettled })
  }

  found
}

fn unsettled_rules(held: [Degree], needs: Needs, as_of: time.Date) -> List<DegreeRule> {
  var found = List<DegreeRule>()
  if needs.for_education is some(rule) and not is_settled(held, rule, needs.for_experience, as_of) {
    found.push(rule)
  }

  if needs.for_experience is some(rule) and not is_settled(held, rule, needs.for_education, as_of) {
    found.push(rule)
  }

  found
}

// Whether some degree certainly fills one need, whichever degree goes to the route's other need.
fn is_settled(
  held: [Degree],
  rule: DegreeRule?,
  other_rule: DegreeRule?,
  as_of: time.Date,
) -> Bool {
  certain = degrees.candidates(held, rule, as_of, :strict)
  degrees.candidates(held, other_rule, as_of, :generous)
    .all(spent => certain.any(used => is_certainly_left(held, used, spent)))
}

// Whether `used` is still there to use, once `spent` has gone to the other need.
fn is_certainly_left(held: [Degree], used: Size?, spent: Size?) -> Bool {
  (some(a), some(b)) = (used, spent) else return true
  held[a].differs_from(held[b], :strict)
}

// Whether this entry fills a need only if it's in the right subject.
pub fn RouteDoubt.could_reject_subject(self, degree: Degree) -> Bool {
  @needs.rules().any(rule => {
    degree.fits(rule, @as_of, :generous) and not degree.fits(rule, @as_of, :strict)
  })
}

// Whether `held[at]` could be one of the route's two degrees, unless it shares a subject with
// another entry.
pub fn RouteDoubt.could_repeat_by_subject(self, held: [Degree], at: Size) -> Bool {
  degree = held[at]
  rules = @needs.rules()
  if rules.size < 2 or not rules.any(rule => degree.fits(rule, @as_of, :generous)) { return false }

  for other, entry in held {
    if other != at and takes_subject_to_tell(degree, entry, @as_of) { return true }
  }

  false
}

// Entries at one level need their subjects to tell them apart, with one exception. An undated entry
// is told from a pending one by its date, which `could_be_pending` asks for.
fn takes_subject_to_tell(degree: Degree, other: Degree, as_of: time.Date) -> Bool {
  is_told_by_date = degree.awarded is none and other.is_pending(as_of)
  degree.level == other.level and not is_told_by_date
}

// Whether this entry may not be awarded yet, and could fill a need that no other certainly does.
pub fn RouteDoubt.could_be_pending(self, degree: Degree) -> Bool {
  degree.may_be_pending(@pending) and @unsettled.any(rule => degree.fits(rule, @as_of, :generous))
}

// Whether `held[at]` and another entry at its level could be the route's two degrees, unless they
// share an award date. A second degree is no use if the work is already enough.
pub fn RouteDoubt.could_repeat_by_date(self, held: [Degree], at: Size) -> Bool {
  if @is_trade_needless { return false }

  for other, entry in held {
    if entry.level != held[at].level { continue }
    if @might_use(held, at, other) or @might_use(held, other, at) { return true }
  }

  false
}

// Whether the route has two needs, and the entries at these positions might fill them.
fn RouteDoubt.might_use(self, held: [Degree], for_education: Size, for_experience: Size) -> Bool {
  @needs.for_education is some(education)
    and @needs.for_experience is some(experience)
    and held[for_education].fits(education, @as_of, :generous)
    and held[for_experience].fits(experience, @as_of, :generous)
    and degrees.are_separate(held, for_education, for_experience, @needs, :generous)
}
