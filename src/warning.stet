// Finds what a recommended policy's averages hide. It's only asked once the policy is chosen.
import ./circle { Percent }
import ./outcome { Rate, YearOutcome }
import ./verdict

// The tokens held over all trials, as the last year begins and as it ends.
pub data Drift { from: Int, to: Int }

// Returns the last year's change in the supply, if it's more than 5%.
pub fn last_drift(starting_supply: Int, years: [YearOutcome]) -> Drift? {
  require not years.is_empty()

  spec supplies = [starting_supply] + years.map(year => year.supply)
  spec earlier = supplies[years.size - 1]
  spec last = supplies[years.size]
  claim (result is none) == (95 * earlier <= 100 * last <= 105 * earlier)
  claim if result is some(drift) { drift.from == earlier and drift.to == last }

  from = if years.size == 1 { starting_supply } else { years[years.size - 2].supply }
  to = years[years.size - 1].supply
  if (to - from).abs() * 20 > from { Drift { from, to } } else { none }
}

// Returns the position of the worst of these years, if it's below the minimum.
pub fn bad_year(rates: [Rate], minimum: Percent) -> Size? {
  require not rates.is_empty()
  claim if result is some(year) {
    is_first_worst(rates, year) and falls_short(rates[year], minimum)
  }

  // No year that falls short goes without a warning.
  claim if result is none {
    every rate in rates { not falls_short(rate, minimum) }
  }

  worst = worst_year(rates)
  if verdict.meets(rates[worst], minimum) { none } else { worst }
}

spec fn falls_short(rate: Rate, minimum: Int) -> Bool { 100 * rate.outings < minimum * rate.wishes }

spec fn is_first_worst(rates: [Rate], worst: Int) -> Bool {
  0 <= worst < rates.size
    and (every other in rates { not other.is_less_than(rates[worst]) })
    and (every earlier in rates[..worst] { rates[worst].is_less_than(earlier) })
}

fn worst_year(rates: [Rate]) -> Size {
  require not rates.is_empty()
  claim is_first_worst(rates, result)

  var worst: Size = 0
  for index, rate in rates {
    invariant every other in rates[..index] { not other.is_less_than(rates[worst]) }

    // Only a lower rate takes over, so the earliest wins a tie.
    invariant every earlier in rates[..worst] { rates[worst].is_less_than(earlier) }

    if rate.is_below(rates[worst]) { worst = index }
  }

  worst
}
