// The reference that the tests compare both simulations with. It's slow and obvious: it plays one
// trial of one policy at a time, and pairs each parent with a sitter. It rolls in the same order,
// so the totals have to match exactly.
import random
import ./circle { Kind, Weekday }
import ./outcome { KindOutcome, Outcome, Rate, YearOutcome }
import ./policy { Policy }

type Die { a: Int, b: Int, c: Int, counter: Int }

fn Die.new(seed: Int, trial: Int) -> Die {
  var stream = random.stream(seed, trial)
  parts = [0, 16, 32, 48]
  bits = stream.next()
  [a, b, c, counter] = parts.map(shift => Int((bits >> shift) % 65_536)) else panic("four parts")
  Die { a, b, c, counter }
}

fn Die.roll(edit self) -> Int {
  roll = (@a + @b + @counter) % 65_536
  self = Die {
    a: @b ^ (@b / 32),
    b: @c * 9 % 65_536,
    c: (@c * 64 + @c / 1024 + roll) % 65_536,
    counter: @counter + 1,
  }

  roll
}

fn Die.below(edit self, n: Int) -> Int { @roll() * n / 65_536 }

type Family { kind: Int, tokens: Int }
type Entrant { family: Int, ticket: Int }

fn pick(entrants: [Entrant], count: Int) -> List<Int> {
  var picked = List<Int>()
  for index, entrant in entrants {
    if entrant.ticket * (entrants.size - index) < (count - picked.size) * 65_536 {
      picked.push(entrant.family)
    }
  }

  expect picked.size == count
  picked
}

type Trial { kinds: List<Kind>, families: List<Family>, die: Die, outcome: Outcome }

// Moves the one-off a token at a time.
fn Trial.add_running_family(edit self, kind: Int, today: Int) {
  policy = @outcome.policy
  var tokens = today
  @outcome.ledger.opening += today
  while tokens - today < policy.one_off and tokens < (policy.cap else 65_535) {
    tokens += 1
    @outcome.ledger.granted += 1
  }

  while tokens - today > policy.one_off and tokens > 0 {
    tokens -= 1
    @outcome.ledger.dues += 1
  }

  @families.push(Family { kind, tokens })
}

fn Trial.play_evening(edit self, year: Int, day: Weekday) {
  var asking = List<Entrant>(), offering = List<Entrant>()
  for index, family in @families {
    kind = @kinds[family.kind]
    if not kind.free_evenings.has(day) { continue }
    wants_out = @die.below(100) < kind.wish_percent
    can_spare = family.tokens > @die.below(kind.reserve)
    can_sit = @die.below(100) < kind.sit_percent
    wants_more = Int(kind.plenty) - family.tokens > @die.below(kind.plenty - kind.reserve)
    is_capped = @outcome.policy.cap is some(cap) and family.tokens >= cap
    entrant = Entrant { family: index, ticket: @die.roll() }
    if wants_out {
      @outcome.kinds[family.kind].evenings.wishes += 1
      @outcome.years[year].evenings.wishes += 1
    }

    if wants_out and can_spare {
      asking.push(entrant)
      @outcome.kinds[family.kind].evenings.requests += 1
      @outcome.years[year].evenings.requests += 1
    } else if can_sit and wants_more and not is_capped {
      offering.push(entrant)
    }
  }

  matches = min(asking.size, offering.size)
  parents = pick(asking, matches)
  for index, sitter in pick(offering, matches) {
    expect not parents.has(sitter)
    parent = parents[index]
    @families[parent].tokens -= 1
    @families[sitter].tokens += 1
    @outcome.kinds[@families[parent].kind].evenings.outings += 1
    @outcome.kinds[@families[sitter].kind].evenings.sits += 1
    @outcome.years[year].evenings.outings += 1
    @outcome.years[year].evenings.sits += 1
  }
}

fn Trial.end_week(edit self, week: Int) {
  policy = @outcome.policy
  due = Int(policy.dues) * (week + 1) / 52 - Int(policy.dues) * week / 52
  for edit family in @families {
    paid = min(due, family.tokens)
    family.tokens -= paid
    @outcome.ledger.dues += paid
    stays_years = @kinds[family.kind].stays_years else continue
    is_last_year = @die.below(stays_years) == 0
    is_last_week = @die.below(52) == 0
    if is_last_year and is_last_week {
      @outcome.ledger.departed += family.tokens
      @outcome.ledger.granted += policy.grant
      family.tokens = policy.grant
    }
  }
}

fn share(rate: Rate) -> F64 {
  if rate.wishes == 0 { 1.0 } else { F64(rate.outings) / F64(rate.wishes) }
}

pub fn simulate(kinds: [Kind], policy: Policy, years: Int, trials: Int, seed: Int) -> Outcome {
  var outcome = Outcome {
    policy,
    kinds: List.filled(kinds.size, KindOutcome {}),
    years: List.filled(years, YearOutcome {}),
  }

  for number in 0..trials {
    var trial = Trial { kinds, families: [], die: Die(seed, number), outcome }
    for index, kind in kinds {
      if kind.balances is some(balances) {
        for today in balances { trial.add_running_family(index, today) }
      } else {
        trial.families.grow_by(kind.families, Family { kind: index, tokens: policy.grant })
        trial.outcome.ledger.granted += kind.families * policy.grant
      }
    }

    for year in 0..years {
      for week in 0..52 {
        for day in Weekday.all { trial.play_evening(year, day) }
        trial.end_week(week)
      }

      trial.outcome.years[year].supply += trial.families.sum(family => family.tokens)
    }

    for index, edit kind in trial.outcome.kinds {
      before = outcome.kinds[index].evenings
      rate = Rate {
        outings: kind.evenings.outings - before.outings,
        wishes: kind.evenings.wishes - before.wishes,
      }

      if share(rate) < share(kind.worst_trial) { kind.worst_trial = rate }
    }

    outcome = trial.outcome
  }

  outcome
}
