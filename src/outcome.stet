// What a policy led to, added up over trials.
import ./books { Ledger }
import ./policy { Policy }

// A wish becomes a request unless the family hoards, and a request becomes an outing if it's
// matched.
pub data Evenings { wishes: Int = 0, requests: Int = 0, outings: Int = 0, sits: Int = 0 }

pub fn Evenings.add(edit self, other: Evenings) {
  @wishes += other.wishes
  @requests += other.requests
  @outings += other.outings
  @sits += other.sits
}

// The success rate, as a fraction. Families that never wished to go out have missed nothing.
pub data Rate { outings: Int = 0, wishes: Int = 0 } where 0 <= outings <= wishes

// What the claims mean by a lower rate: a/b is less than c/d, where 0/0 counts as 1/1.
pub spec fn Rate.is_less_than(self, other: Rate) -> Bool {
  (a, b) = if @wishes == 0 { (1, 1) } else { (@outings, @wishes) }
  (c, d) = if other.wishes == 0 { (1, 1) } else { (other.outings, other.wishes) }
  a * d < c * b
}

pub fn Evenings.rate(self) -> Rate { Rate { outings: @outings, wishes: @wishes } }

pub fn Rate.add(edit self, other: Rate) {
  self = Rate { outings: @outings + other.outings, wishes: @wishes + other.wishes }
}

pub fn Rate.is_below(self, other: Rate) -> Bool {
  claim result == @is_less_than(other)

  if other.wishes == 0 { return @outings < @wishes }
  i128(@outings) * other.wishes < i128(other.outings) * @wishes
}

pub data KindOutcome { evenings: Evenings = Evenings {}, worst_trial: Rate = Rate {} }

pub fn KindOutcome.add_trial(edit self, rate: Rate) {
  if rate.is_below(@worst_trial) { @worst_trial = rate }
}

// `supply` is the number of tokens at the year's end.
pub data YearOutcome { evenings: Evenings = Evenings {}, supply: Int = 0 }

pub data Outcome {
  policy: Policy,
  kinds: List<KindOutcome>,
  years: List<YearOutcome>,
  ledger: Ledger = Ledger {},
}

pub fn Outcome.empty(policy: Policy, kinds: Size, years: Size) -> Outcome {
  Outcome {
    policy,
    kinds: List.filled(kinds, KindOutcome {}),
    years: List.filled(years, YearOutcome {}),
  }
}

// Adds the same policy's outcome in other trials.
pub fn Outcome.add(edit self, other: Outcome) {
  require other.policy == @policy

  for index, edit kind in @kinds {
    kind.evenings.add(other.kinds[index].evenings)
    kind.add_trial(other.kinds[index].worst_trial)
  }

  for index, edit year in @years {
    year.evenings.add(other.years[index].evenings)
    year.supply += other.years[index].supply
  }

  @ledger.add(other.ledger)
}

pub fn Outcome.final_supply(self) -> Int { @years[@years.size - 1].supply }

// All that's needed to compare a policy with others. The report shows only one Outcome in full.
pub data Summary { policy: Policy, kinds: List<Rate>, requests: Int = 0, final_supply: Int = 0 }

// The two have the same evenings out and wishes, for each kind.
pub spec fn Outcome.has_rates_of(self, summary: Summary) -> Bool {
  @kinds.size == summary.kinds.size and every index, rate in summary.kinds {
    @kinds[index].evenings.outings == rate.outings and @kinds[index].evenings.wishes == rate.wishes
  }
}

pub fn Outcome.summary(self) -> Summary {
  claim result.policy == @policy, @has_rates_of(result)

  Summary {
    policy: @policy,
    kinds: @kinds.map(kind => kind.evenings.rate()),
    requests: @kinds.sum(kind => kind.evenings.requests),
    final_supply: @final_supply(),
  }
}

pub fn Summary.outings(self) -> Int { @kinds.sum(kind => kind.outings) }

// Returns the success rate of all the families together.
pub fn Summary.rate(self) -> Rate {
  Rate { outings: @outings(), wishes: @kinds.sum(kind => kind.wishes) }
}

// Returns the success rate of the kind that does worst.
pub fn Summary.lowest_rate(self) -> Rate {
  claim @kinds.has(result) or result == Rate {}
  claim every kind in @kinds { not kind.is_less_than(result) }

  var lowest = Rate {}
  for kind in @kinds {
    if kind.is_below(lowest) { lowest = kind }
  }

  lowest
}
