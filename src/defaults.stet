// The one-offs, grants, dues and caps to try when the organizer gives no list of them.
import ./circle { Circle, Tokens }
import ./lists { is_growing, is_rising, is_tightening }
import ./policy { OneOff }

// It's made from the whole circle, and keeps only the active kinds, so no list can count a dormant
// one.
pub type Defaults { active: Circle }

pub fn Defaults.new(circle: Circle) -> Defaults { Defaults { active: circle.active() } }

// Circles that differ only in their dormant kinds have the same defaults.
pub proof fn only_active_kinds_count(one: Circle, other: Circle) {
  claim if Defaults(one) returns ones and Defaults(other) returns others {
    if one.active() == other.active() { ones == others }
  }
}

pub fn Defaults.grants(self) -> List<Tokens> {
  claim is_rising(result)
  claim if @active.tests_the_grant() {
    every grant: Tokens {
      if 1 <= grant <= min(@active.highest_plenty(), 100) { result.has(grant) }
    }
  } else {
    result == [1]
  }

  if @active.tests_the_grant() { grants_up_to(@active.highest_plenty()) } else { [1] }
}

// From 100, grants rise by a tenth each time, which keeps them few at any scale, but can step over
// the best one. With the highest plenty or more, nobody would sit.
fn grants_up_to(highest_plenty: Int) -> List<Tokens> {
  claim is_rising(result)
  claim every grant: Tokens {
    if 1 <= grant <= min(highest_plenty, 100) { result.has(grant) }
  }

  var grants = List<Tokens>(), grant = 1
  while grant <= highest_plenty {
    grants.push(Tokens(grant))
    grant += if grant < 100 { 1 } else { grant / 10 }
  }

  grants
}

// The dues, and the levels of the one-offs, are multiples of this.
fn step_of(plenty: Int) -> Int { plenty.ceil_div(20) }

pub fn Defaults.dues(self) -> List<Tokens> {
  claim is_rising(result)

  median = @active.median_plenty()
  [0, 1, 2, 4].map(steps => Tokens(steps * step_of(median)))
}

// A cap of the highest plenty or more would stop nobody.
pub fn Defaults.caps(self) -> List<Tokens?> {
  claim is_tightening(result)

  median = @active.median_plenty()
  highest = @active.highest_plenty()
  var caps: List<Tokens?> = [none]
  for quarters in [5, 4, 3] {
    cap = (Int(median) * quarters).ceil_div(4)
    if cap < highest { _ = caps.push_unique(Tokens(cap)) }
  }

  caps
}

// It's a positive multiple of a twentieth of this plenty, rounded up, and no more than the plenty.
spec fn is_level_of(level: Int, plenty: Int) -> Bool {
  1 <= level <= plenty and level % ((plenty + 19) / 20) == 0
}

spec fn is_level(level: Int, median: Int, average: Int) -> Bool {
  is_level_of(level, median) or is_level_of(level, average)
}

// A family pays at most what it has.
spec fn left_after(levy: Int, balances: [Tokens]) -> Int {
  balances.sum(balance => balance - min(levy, balance))
}

spec fn is_smallest_levy(levy: Int, balances: [Tokens], limit: Int) -> Bool {
  levy >= 0
    and left_after(levy, balances) <= limit
    and every smaller in 0..levy { left_after(smaller, balances) > limit }
}

// Comparing whole supplies keeps the averages exact.
pub fn Defaults.one_offs(self) -> List<OneOff> {
  claim is_growing(result)

  // A top-up is a level that the average shortfall has room for, and a levy is the smallest that
  // brings the average balance down to a level.
  spec median = @active.median_plenty()
  spec average = @active.average_plenty()
  claim every one_off: OneOff {
    result.has(one_off)
      == if not @active.is_running() {
        one_off == 0
      } else if one_off > 0 {
        is_level(one_off, median, average) and one_off * @active.families() <= @active.shortfall()
      } else {
        one_off == 0 or any level: Tokens {
          is_level(level, median, average)
            and is_smallest_levy(0 - one_off, @active.balances(), level * @active.families())
        }
      }
  }

  if not @active.is_running() { return [0] }

  families = @active.families()
  shortfall = @active.shortfall()
  balances = @active.balances()
  levels = levels_up_to(@active.median_plenty()) + levels_up_to(@active.average_plenty())
  top_ups = levels.filter(level => level * families <= shortfall)
  levies = levels.map(level => smallest_levy(balances, level * families))
  lists.merge_one_offs([Tokens(0)][..] + top_ups, levies)
}

fn levels_up_to(plenty: Int) -> List<Tokens> {
  require 1 <= plenty <= Tokens.max_value()
  claim every level: Tokens { result.has(level) == is_level_of(level, plenty) }

  step = step_of(plenty)
  var levels = List<Tokens>()
  for tokens in 1..plenty + 1 {
    invariant every level: Tokens {
      levels.has(level) == (level < tokens and is_level_of(level, plenty))
    }

    if tokens % step == 0 { levels.push(Tokens(tokens)) }
  }

  levels
}

// Returns the smallest levy that leaves the families with no more than `limit` tokens in all.
fn smallest_levy(balances: [Tokens], limit: Int) -> Tokens {
  require limit >= 0
  claim is_smallest_levy(result, balances, limit)

  var low: Tokens = 0, high = Tokens.max_value()
  while low < high {
    // `high` is always enough.
    invariant low <= high, left_after(high, balances) <= limit

    // A smaller levy never leaves less, so one that's too small rules out all those below it.
    invariant every smaller in 0..low { left_after(smaller, balances) > limit }

    levy = low + (high - low) / 2
    left = balances.sum(balance => max(Int(balance) - levy, 0))
    if left <= limit { high = levy } else { low = levy + 1 }
  }

  low
}
