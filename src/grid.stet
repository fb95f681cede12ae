// The policies to compare, which are the combinations of some one-offs, grants, dues and caps.
import ./circle { Circle, Tokens }
import ./lists { Amounts, Caps, is_growing, is_listed, is_rising, is_tightening, merge_one_offs }
import ./policy { OneOff, Policy }
import ./refusal { NotRunning, TooLarge }

const max_combinations = 1_000_000

// Returns every combination whose grant fits under its cap. A list that isn't given is scaled to
// the active families' habits. Ties go to the first policy, so the simplest come first.
pub fn policies(
  circle: Circle,
  grants: Amounts?,
  dues: Amounts?,
  caps: Caps?,
  top_ups: Amounts? = none,
  levies: Amounts? = none,
) -> List<Policy> {
  claim if succeeds { policy.are_in_order(result) and result.size <= 1_000_000 }

  // Each list is the one that was given, or else a default that depends only on the active kinds.
  // Every combination whose grant fits is tried, and nothing else is.
  spec traders = circle.active()
  spec one_off_list = one_offs(traders, top_ups, levies)
  spec grant_list = grants?.tokens else default_grants(traders)
  spec dues_list = dues?.tokens else default_dues(traders.median_plenty())
  spec cap_list = caps?.caps else default_caps(traders.median_plenty(), traders.highest_plenty())
  claim if succeeds {
    every one: Policy {
      result.has(one)
        == (one_off_list.has(one.one_off) and is_among(one, grant_list, dues_list, cap_list))
    }
  }

  spec is_misplaced = not circle.is_running() and (top_ups is not none or levies is not none)
  spec count = one_off_list.size * grant_list.size * dues_list.size * cap_list.size
  claim if is_misplaced {
    fails NotRunning
  } else if count > 1_000_000 {
    fails TooLarge
  } else {
    succeeds
  }

  // A new circle never has a one-off.
  claim if succeeds and not circle.is_running() {
    every one in result { one.one_off == 0 }
  }

  // Without a list of grants, a good one up to 100 can't be missed. Each that's within some active
  // kind's plenty is tried with all the one-offs, dues and caps that any other is, if it fits under
  // the cap. That's needless if no active family can get the grant.
  claim if succeeds and grants is none and traders.tests_the_grant() {
    every tried in result {
      every one: Policy {
        if one.one_off == tried.one_off
            and one.dues == tried.dues
            and one.cap == tried.cap
            and 1 <= one.grant <= 100
            and any kind in traders.kinds { one.grant <= kind.plenty } {
          result.has(one)
        }
      }
    }
  }

  if not circle.is_running() and (top_ups is not none or levies is not none) { fail NotRunning {} }

  active = circle.active()
  typical = active.median_plenty()
  highest = active.highest_plenty()
  all_one_offs = one_offs(active, top_ups, levies)
  all_grants = grants?.tokens else default_grants(active)
  all_dues = dues?.tokens else default_dues(typical)
  all_caps = caps?.caps else default_caps(typical, highest)

  combinations = i128(all_one_offs.size) * all_grants.size * all_dues.size * all_caps.size
  if combinations > max_combinations {
    fail TooLarge { combinations, limit: max_combinations, has_one_offs: circle.is_running() }
  }

  combine(all_one_offs, all_grants, all_dues, all_caps)
}

spec fn is_among(one: Policy, grants: [Tokens], dues: [Tokens], caps: [Tokens?]) -> Bool {
  grants.has(one.grant) and dues.has(one.dues) and caps.has(one.cap)
}

fn combine(one_offs: [OneOff], grants: [Tokens], dues: [Tokens], caps: [Tokens?]) -> List<Policy> {
  proved require is_growing(one_offs), is_rising(grants), is_rising(dues), is_tightening(caps)

  // A grid that's too large is never built, even to be refused.
  spec count = one_offs.size * grants.size * dues.size * caps.size
  proved require count <= 1_000_000
  claim policy.are_in_order(result), result.size <= count

  // Each combination whose grant fits is tried, and nothing else is.
  claim every one: Policy {
    result.has(one) == (one_offs.has(one.one_off) and is_among(one, grants, dues, caps))
  }

  var combinations = List<Policy>()
  for done, one_off in one_offs {
    invariant policy.are_in_order(combinations)
    invariant every one: Policy {
      combinations.has(one)
        == (one_offs[..done].has(one.one_off) and is_among(one, grants, dues, caps))
    }

    combinations.append(combine_with(one_off, grants, dues, caps))
  }

  combinations
}

fn combine_with(
  one_off: OneOff,
  grants: [Tokens],
  dues: [Tokens],
  caps: [Tokens?],
) -> List<Policy> {
  proved require is_rising(grants), is_rising(dues), is_tightening(caps)
  claim policy.are_in_order(result), result.size <= grants.size * dues.size * caps.size
  claim every one: Policy {
    result.has(one) == (one.one_off == one_off and is_among(one, grants, dues, caps))
  }

  var combinations = List<Policy>()
  for d, yearly in dues {
    invariant combinations.size <= d * caps.size * grants.size
    invariant every one: Policy {
      combinations.has(one) == (one.one_off == one_off and is_among(one, grants, dues[..d], caps))
    }

    spec lower_dues = combinations
    for c, cap in caps {
      invariant combinations.size <= lower_dues.size + c * grants.size
      invariant every one: Policy {
        combinations.has(one)
          == (lower_dues.has(one)
            or (one.one_off == one_off and is_among(one, grants, [yearly], caps[..c])))
      }

      spec looser_caps = combinations
      for g, grant in grants {
        invariant every one: Policy {
          combinations.has(one)
            == (looser_caps.has(one)
              or (one.one_off == one_off and is_among(one, grants[..g], [yearly], [cap])))
        }

        invariant every made in combinations {
          made.dues < yearly
            or (made.dues == yearly
              and (policy.is_looser(made.cap, cap)
                or (made.cap == cap and (g == grants.size or made.grant < grants[g]))))
        }

        if cap is some(limit) and grant > limit { continue }
        combinations.push(Policy { one_off, grant, dues: yearly, cap })
      }
    }
  }

  combinations
}

fn one_offs(circle: Circle, top_ups: Amounts?, levies: Amounts?) -> List<OneOff> {
  claim is_growing(result)
  claim every one_off: OneOff {
    result.has(one_off)
      == if top_ups is not none or levies is not none {
        is_listed(one_off, top_ups?.tokens else [])
          or is_listed(0 - one_off, levies?.tokens else [])
      } else if circle.is_running() {
        default_one_offs(circle).has(one_off)
      } else {
        one_off == 0
      }
  }

  if top_ups is none and levies is none {
    if not circle.is_running() { return [0] }
    return default_one_offs(circle)
  }

  merge_one_offs(top_ups?.tokens else [], levies?.tokens else [])
}

// It's a positive multiple of a twentieth of this plenty, rounded up, and no more than the plenty.
spec fn is_level_of(level: Int, plenty: Int) -> Bool {
  1 <= level <= plenty and level % ((plenty + 19) / 20) == 0
}

spec fn is_level(level: Int, median: Int, average: Int) -> Bool {
  is_level_of(level, median) or is_level_of(level, average)
}

// A family pays at most what it has.
spec fn left_after(levy: Int, balances: [Tokens]) -> Int {
  balances.sum(balance => balance - min(levy, balance))
}

spec fn is_smallest_levy(levy: Int, balances: [Tokens], limit: Int) -> Bool {
  levy >= 0
    and left_after(levy, balances) <= limit
    and every smaller in 0..levy { left_after(smaller, balances) > limit }
}

// Comparing whole supplies keeps the averages exact.
fn default_one_offs(circle: Circle) -> List<OneOff> {
  claim is_growing(result)

  // A top-up is a level that the average shortfall has room for, and a levy is the smallest that
  // brings the average balance down to a level.
  spec median = circle.median_plenty()
  spec average = circle.average_plenty()
  claim every one_off: OneOff {
    result.has(one_off)
      == if one_off > 0 {
        is_level(one_off, median, average) and one_off * circle.families() <= circle.shortfall()
      } else {
        one_off == 0 or any level: Tokens {
          is_level(level, median, average)
            and is_smallest_levy(0 - one_off, circle.balances(), level * circle.families())
        }
      }
  }

  families = circle.families()
  shortfall = circle.shortfall()
  balances = circle.balances()
  levels = levels_up_to(circle.median_plenty()) + levels_up_to(circle.average_plenty())
  top_ups = levels.filter(level => level * families <= shortfall)
  levies = levels.map(level => smallest_levy(balances, level * families))
  merge_one_offs([Tokens(0)][..] + top_ups, levies)
}

fn levels_up_to(plenty: Int) -> List<Tokens> {
  require 1 <= plenty <= Tokens.max_value()
  claim every level: Tokens { result.has(level) == is_level_of(level, plenty) }

  step = default_step(plenty)
  var levels = List<Tokens>()
  for tokens in 1..plenty + 1 {
    invariant every level: Tokens {
      levels.has(level) == (level < tokens and is_level_of(level, plenty))
    }

    if tokens % step == 0 { levels.push(Tokens(tokens)) }
  }

  levels
}

// Returns the smallest levy that leaves the families with no more than `limit` tokens in all.
fn smallest_levy(balances: [Tokens], limit: Int) -> Tokens {
  require limit >= 0
  claim is_smallest_levy(result, balances, limit)

  var low: Tokens = 0, high = Tokens.max_value()
  while low < high {
    invariant low <= high, left_after(high, balances) <= limit

    // A smaller levy never leaves less, so one that's too small rules out all those below it.
    invariant every smaller in 0..low { left_after(smaller, balances) > limit }

    levy = low + (high - low) / 2
    left = balances.sum(balance => max(Int(balance) - levy, 0))
    if left <= limit { high = levy } else { low = levy + 1 }
  }

  low
}

// The default dues, and the levels of the default one-offs, are multiples of this.
fn default_step(typical_plenty: Int) -> Int { typical_plenty.ceil_div(20) }

fn default_grants(circle: Circle) -> List<Tokens> {
  claim is_rising(result)
  claim if circle.tests_the_grant() {
    every grant: Tokens {
      if 1 <= grant <= min(circle.highest_plenty(), 100) { result.has(grant) }
    }
  } else {
    result == [1]
  }

  if circle.tests_the_grant() { grants_up_to(circle.highest_plenty()) } else { [1] }
}

// From 100, grants rise by a tenth each time, which keeps them few at any scale, but can step over
// the best one. With the highest plenty or more, nobody would sit.
fn grants_up_to(highest_plenty: Int) -> List<Tokens> {
  claim is_rising(result)
  claim every grant: Tokens {
    if 1 <= grant <= min(highest_plenty, 100) { result.has(grant) }
  }

  var grants = List<Tokens>(), grant = 1
  while grant <= highest_plenty {
    grants.push(Tokens(grant))
    grant += if grant < 100 { 1 } else { grant / 10 }
  }

  grants
}

fn default_dues(typical_plenty: Int) -> List<Tokens> {
  require typical_plenty >= 1
  claim is_rising(result)

  [0, 1, 2, 4].map(steps => Tokens(steps * default_step(typical_plenty)))
}

// A cap of the highest plenty or more would stop nobody.
fn default_caps(typical_plenty: Int, highest_plenty: Int) -> List<Tokens?> {
  require typical_plenty >= 1
  claim is_tightening(result)

  var caps: List<Tokens?> = [none]
  for quarters in [5, 4, 3] {
    cap = (typical_plenty * quarters).ceil_div(4)
    if cap < highest_plenty { _ = caps.push_unique(Tokens(cap)) }
  }

  caps
}
