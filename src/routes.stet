// The ways to qualify that a posting's trades allow.
import ./degrees { Needs }
import ./postings { DegreeTrade, ExperienceTrade, Posting, WholeMonths }

// One way to meet the education minimum, with at most one degree in place of experience.
pub data Route {
  needs: Needs,
  added_months: WholeMonths = 0,     // Worked in place of education.
  replaced_months: WholeMonths = 0,  // Replaced by a degree.
}

// Months that stand in for education come on top of the minimum, so that none is used twice.
pub fn Route.months(self, posting: Posting) -> Int {
  posting.experience.months + @added_months - @replaced_months
}

// Lists every route. The first is the minimums as stated, with no trade.
pub fn permitted(posting: Posting) -> List<Route> {
  as_stated = Route { needs: Needs { for_education: posting.education } }
  untraded = [as_stated] + posting.experience_for_education.map(in_place_of_education)
  untraded + untraded.flat_map(
    route => posting.degree_for_experience.map(trade => route.with_trade(trade))
  )
}

fn in_place_of_education(trade: ExperienceTrade) -> Route {
  Route { needs: Needs { for_education: trade.degree }, added_months: trade.months }
}

fn Route.with_trade(self, trade: DegreeTrade) -> Route {
  Route {
    ..self,
    needs: Needs { ..@needs, for_experience: trade.degree },
    replaced_months: trade.months,
  }
}
