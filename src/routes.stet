// The ways to qualify that a posting's trades allow.
import ./credit { Months }
import ./degrees { Needs, Uses }
import ./postings { DegreeTrade, ExperienceTrade, Posting, WholeMonths }
import ./verdicts { Verdict }

// One way to meet the education minimum, with at most one degree in place of experience.
pub data Route {
  needs: Needs,
  added_months: WholeMonths = 0,  // Worked in place of education.
  // Replaced by a degree, which may be less than its trade offers.
  replaced_months: WholeMonths = 0,
}

// Months that stand in for education come on top of the minimum, so that none is used twice.
pub fn Route.months(self, posting: Posting) -> Int {
  posting.experience.months + @added_months - @replaced_months
}

// How the applicant does on one route. It leaves out the minimums that are the same on all of them.
pub data Attempt {
  route: Route,
  verdict: Verdict,
  experience: Verdict,
  months_missing: Months,
  degrees: Verdict,
  degrees_missing: Int,
  degrees_used: Uses?,  // If `degrees` needs clarification, these are the ones that might do.
}

// Whether the posting offers this route's way to meet the education minimum, and its trade if any.
pub spec fn is_permitted(route: Route, posting: Posting) -> Bool {
  is_as_stated = route.needs.for_education == posting.education and route.added_months == 0
  is_by_work = any trade in posting.experience_for_education {
    route.needs.for_education == trade.degree and route.added_months == trade.months
  }

  trades_nothing = route.needs.for_experience is none and route.replaced_months == 0
  trades_degree = any trade in posting.degree_for_experience {
    route.needs.for_experience == trade.degree
      and is_replaced(route.replaced_months, trade, posting)
  }

  (is_as_stated or is_by_work) and (trades_nothing or trades_degree)
}

// Whether `months` is as many of the trade's months as leave room in the total for each part.
spec fn is_replaced(months: Int, trade: DegreeTrade, posting: Posting) -> Bool {
  left = posting.experience.months - months
  parts = posting.experience.including
  months <= trade.months
    and parts.all(part => part.months <= left)
    and (months == trade.months or parts.any(part => part.months == left))
}

// Lists every route. The first is the minimums as stated, with no trade.
pub fn permitted(posting: Posting) -> List<Route> {
  claim every route: Route { result.has(route) == is_permitted(route, posting) }
  claim result.size > 0

  as_stated = Route { needs: Needs { for_education: posting.education } }
  untraded = [as_stated] + posting.experience_for_education.map(in_place_of_education)
  replaceable = posting.experience.replaceable_months()
  var found = copy untraded
  for route in untraded {
    found += posting.degree_for_experience.map(trade => route.with_trade(trade, replaceable))
  }

  prove every route in untraded {
    every trade in posting.degree_for_experience { found.has(route.with_trade(trade, replaceable)) }
  }

  found
}

fn in_place_of_education(trade: ExperienceTrade) -> Route {
  Route { needs: Needs { for_education: trade.degree }, added_months: trade.months }
}

fn Route.with_trade(self, trade: DegreeTrade, replaceable: WholeMonths) -> Route {
  Route {
    ..self,
    needs: Needs { ..@needs, for_experience: trade.degree },
    replaced_months: min(trade.months, replaceable),
  }
}
