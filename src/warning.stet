// Finds what a recommended policy's averages hide. It's only asked once the policy is chosen.
import ./outcome { YearOutcome }

// The tokens held over all trials, as the last year begins and as it ends.
pub data Drift { from: Int, to: Int }

// Returns the last year's change in the supply, if it's more than 5%.
pub fn last_drift(starting_supply: Int, years: [YearOutcome]) -> Drift? {
  require not years.is_empty()

  spec supplies = [starting_supply] + years.map(year => year.supply)
  spec earlier = supplies[years.size - 1]
  spec last = supplies[years.size]
  claim (result is none) == (95 * earlier <= 100 * last <= 105 * earlier)
  claim if result is some(drift) { drift.from == earlier and drift.to == last }

  from = if years.size == 1 { starting_supply } else { years[years.size - 2].supply }
  to = years[years.size - 1].supply
  if (to - from).abs() * 20 > from { Drift { from, to } } else { none }
}
