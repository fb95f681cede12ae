// How long and how often a study plays each policy, and with what luck.
import ./circle { weeks_per_year }

const max_years = 1000
pub const max_weeks = max_years * weeks_per_year

// Within these limits, the largest circle's totals fit in an Int.
pub type Years = Int where 1 <= it <= max_years
pub type Trials = Int where 1 <= it <= 1_000_000

pub data Experiment { years: Years, trials: Trials, seed: Int }
