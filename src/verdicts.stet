// The three answers, for a whole posting or for one of its minimums.

// `rank` puts them in order from worst to best.
pub table Verdict     | rank: Int | words: Str {
  unmet               | 0         | "unmet"
  needs_clarification | 1         | "needs clarification"
  met                 | 2         | "met"
}

// Decides from whether a minimum holds on the strict reading, and on the generous one.
pub fn decide(is_certain: Bool, is_possible: Bool) -> Verdict {
  if is_certain { :met } else if is_possible { :needs_clarification } else { :unmet }
}

// The verdict on several minimums that all have to be met.
pub fn worst(verdicts: [Verdict]) -> Verdict {
  decide(verdicts.all(each => each == :met), verdicts.all(each => each != :unmet))
}

expect worst([]) == :met
expect worst([:met, :needs_clarification]) == :needs_clarification
expect worst([:needs_clarification, :unmet, :met]) == :unmet
