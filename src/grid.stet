// The policies to compare, which are the combinations of some one-offs, grants, dues and caps.
import ./circle { Circle, Tokens }
import ./defaults { Defaults }
import ./lists { GivenLists, is_growing, is_rising, is_tightening }
import ./policy { OneOff, Policy }
import ./refusal { NotRunning, TooLarge }

const max_combinations = 1_000_000

// Returns every combination whose grant fits under its cap. Ties go to the first policy, so the
// simplest come first.
pub fn policies(circle: Circle, given: GivenLists) -> List<Policy> {
  claim if succeeds { policy.are_in_order(result) and result.size <= 1_000_000 }

  // Each list is the one that was given, or else a default that depends only on the active kinds.
  // Every combination whose grant fits is tried, and nothing else is.
  spec one_off_list = given.one_offs() else Defaults(circle).one_offs()
  spec grant_list = given.grants?.tokens else Defaults(circle).grants()
  spec dues_list = given.dues?.tokens else Defaults(circle).dues()
  spec cap_list = given.caps?.caps else Defaults(circle).caps()
  claim if succeeds {
    every one: Policy {
      result.has(one)
        == (one_off_list.has(one.one_off) and is_among(one, grant_list, dues_list, cap_list))
    }
  }

  spec is_misplaced =
    not circle.is_running() and (given.top_ups is not none or given.levies is not none)
  spec count = one_off_list.size * grant_list.size * dues_list.size * cap_list.size
  claim if is_misplaced {
    fails NotRunning
  } else if count > 1_000_000 {
    fails TooLarge
  } else {
    succeeds
  }

  // A new circle never has a one-off.
  claim if succeeds and not circle.is_running() {
    every one in result { one.one_off == 0 }
  }

  // Without a list of grants, a good one up to 100 can't be missed. Each that's within some active
  // kind's plenty is tried with all the one-offs, dues and caps that any other is, if it fits under
  // the cap. That's needless if no active family can get the grant.
  claim if succeeds and given.grants is none and circle.active().tests_the_grant() {
    every tried in result {
      every one: Policy {
        if one.one_off == tried.one_off
            and one.dues == tried.dues
            and one.cap == tried.cap
            and 1 <= one.grant <= 100
            and any kind in circle.active().kinds { one.grant <= kind.plenty } {
          result.has(one)
        }
      }
    }
  }

  if not circle.is_running() and given.has_one_offs() { fail NotRunning {} }

  defaults = Defaults(circle)
  one_offs = given.one_offs() else defaults.one_offs()
  grants = given.grants?.tokens else defaults.grants()
  dues = given.dues?.tokens else defaults.dues()
  caps = given.caps?.caps else defaults.caps()

  combinations = i128(one_offs.size) * grants.size * dues.size * caps.size
  if combinations > max_combinations {
    fail TooLarge { combinations, limit: max_combinations, has_one_offs: circle.is_running() }
  }

  combine(one_offs, grants, dues, caps)
}

spec fn is_among(one: Policy, grants: [Tokens], dues: [Tokens], caps: [Tokens?]) -> Bool {
  grants.has(one.grant) and dues.has(one.dues) and caps.has(one.cap)
}

fn combine(one_offs: [OneOff], grants: [Tokens], dues: [Tokens], caps: [Tokens?]) -> List<Policy> {
  proved require is_growing(one_offs), is_rising(grants), is_rising(dues), is_tightening(caps)

  // A grid that's too large is never built, even to be refused.
  spec count = one_offs.size * grants.size * dues.size * caps.size
  proved require count <= 1_000_000
  claim policy.are_in_order(result), result.size <= count

  // Each combination whose grant fits is tried, and nothing else is.
  claim every one: Policy {
    result.has(one) == (one_offs.has(one.one_off) and is_among(one, grants, dues, caps))
  }

  var combinations = List<Policy>()
  for done, one_off in one_offs {
    invariant policy.are_in_order(combinations)
    invariant every one: Policy {
      combinations.has(one)
        == (one_offs[..done].has(one.one_off) and is_among(one, grants, dues, caps))
    }

    combinations.append(combine_with(one_off, grants, dues, caps))
  }

  combinations
}

fn combine_with(
  one_off: OneOff,
  grants: [Tokens],
  dues: [Tokens],
  caps: [Tokens?],
) -> List<Policy> {
  proved require is_rising(grants), is_rising(dues), is_tightening(caps)
  claim policy.are_in_order(result), result.size <= grants.size * dues.size * caps.size
  claim every one: Policy {
    result.has(one) == (one.one_off == one_off and is_among(one, grants, dues, caps))
  }

  var combinations = List<Policy>()
  for d, yearly in dues {
    invariant combinations.size <= d * caps.size * grants.size
    invariant every one: Policy {
      combinations.has(one) == (one.one_off == one_off and is_among(one, grants, dues[..d], caps))
    }

    spec lower_dues = combinations
    for c, cap in caps {
      invariant combinations.size <= lower_dues.size + c * grants.size
      invariant every one: Policy {
        combinations.has(one)
          == (lower_dues.has(one)
            or (one.one_off == one_off and is_among(one, grants, [yearly], caps[..c])))
      }

      spec looser_caps = combinations
      for g, grant in grants {
        invariant every one: Policy {
          combinations.has(one)
            == (looser_caps.has(one)
              or (one.one_off == one_off and is_among(one, grants[..g], [yearly], [cap])))
        }

        invariant every made in combinations {
          made.dues < yearly
            or (made.dues == yearly
              and (policy.is_looser(made.cap, cap)
                or (made.cap == cap and (g == grants.size or made.grant < grants[g]))))
        }

        if cap is some(limit) and grant > limit { continue }
        combinations.push(Policy { one_off, grant, dues: yearly, cap })
      }
    }
  }

  combinations
}
