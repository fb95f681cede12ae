// Decides which policy to recommend.
import ./circle { Percent }
import ./outcome { Evenings, Outcome }

// This compares whole numbers, so 69.99% never passes for 70%.
pub fn meets(evenings: Evenings, minimum: Percent) -> Bool {
  i128(evenings.outings) * 100 >= i128(evenings.wishes) * minimum
}

pub fn serves_everyone(outcome: Outcome, minimum: Percent) -> Bool {
  outcome.kinds.all(kind => meets(kind.evenings, minimum))
}

// The claims are worded apart from the code above, so that one slip can't change both.
spec fn leaves_a_kind_out(outcome: Outcome, minimum: Int) -> Bool {
  any kind in outcome.kinds { 100 * kind.evenings.outings < minimum * kind.evenings.wishes }
}

spec fn evenings_enjoyed(outcome: Outcome) -> Int {
  outcome.kinds.sum(kind => kind.evenings.outings)
}

// Returns the position of the policy to recommend. Of several that tie, it's the first.
pub fn recommend(outcomes: [Outcome], minimum: Percent) -> Size? {
  claim if result is some(best) {
    best < outcomes.size and not leaves_a_kind_out(outcomes[best], minimum)
  }

  // If any policy serves every kind, one is recommended, and none of them gives more evenings out.
  claim every other in outcomes {
    leaves_a_kind_out(other, minimum)
      or (result is some(best) and evenings_enjoyed(other) <= evenings_enjoyed(outcomes[best]))
  }

  // Unless the minimum is 0, no kind that wants to go out is told to accept never going.
  claim if result is some(best) and minimum > 0 {
    every kind in outcomes[best].kinds {
      if kind.evenings.wishes > 0 { kind.evenings.outings > 0 }
    }
  }

  var best: Size? = none
  for index, outcome in outcomes {
    if not serves_everyone(outcome, minimum) { continue }
    if best is some(leader) and outcomes[leader].outings() >= outcome.outings() { continue }
    best = index
  }

  best
}

// Returns the policy whose worst-served kind does best, which is what to show if none is good
// enough.
pub fn fairest(outcomes: [Outcome]) -> Size {
  require not outcomes.is_empty()

  var best: Size = 0
  for index, outcome in outcomes {
    if outcomes[best].lowest_rate().is_below(outcome.lowest_rate()) { best = index }
  }

  best
}
