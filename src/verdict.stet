// Decides which policy to recommend.
import ./circle { Percent }
import ./outcome { Rate, Summary }
import ./policy { Policy }

// Why the report features the policy that it does.
pub type Reason =
  | best                       // It's the usual pick.
  | plain_instead_of(Summary)  // It's plain, and nearly as good as this usual pick.
  | closest                    // No policy serves every kind, so none is recommended.

// This compares whole numbers, so 69.99% never passes for 70%.
pub fn meets(rate: Rate, minimum: Percent) -> Bool {
  i128(rate.outings) * 100 >= i128(rate.wishes) * minimum
}

pub fn serves_everyone(summary: Summary, minimum: Percent) -> Bool {
  summary.kinds.all(kind => meets(kind, minimum))
}

// The claims are worded apart from the code above, so that one slip can't change both.
spec fn leaves_a_kind_out(summary: Summary, minimum: Int) -> Bool {
  any kind in summary.kinds { 100 * kind.outings < minimum * kind.wishes }
}

spec fn evenings_enjoyed(summary: Summary) -> Int { summary.kinds.sum(kind => kind.outings) }

// The whole rule for the usual pick. This policy serves every kind, and any other that does has
// fewer evenings out, or has as many and loses the tie.
spec fn is_best(summaries: [Summary], best: Summary, minimum: Int) -> Bool {
  not leaves_a_kind_out(best, minimum) and every other in summaries {
    other == best
      or leaves_a_kind_out(other, minimum)
      or evenings_enjoyed(other) < evenings_enjoyed(best)
      or (evenings_enjoyed(other) == evenings_enjoyed(best)
        and best.policy.is_simpler_than(other.policy))
  }
}

// The whole rule for the policy that's shown instead. None serves every kind, and under any other
// the worst-served kind does worse, or does as well and the policy loses the tie.
spec fn is_closest(summaries: [Summary], closest: Summary, minimum: Int) -> Bool {
  every other in summaries {
    leaves_a_kind_out(other, minimum)
      and (other == closest
        or other.lowest_rate().is_less_than(closest.lowest_rate())
        or (not closest.lowest_rate().is_less_than(other.lowest_rate())
          and closest.policy.is_simpler_than(other.policy)))
  }
}

// This policy is plain and serves every kind. Any other such policy has fewer evenings out, or has
// as many and a higher grant.
spec fn is_best_plain(summaries: [Summary], best: Summary, minimum: Int) -> Bool {
  is_plain_and_fair(best, minimum) and every other in summaries {
    other == best
      or not is_plain_and_fair(other, minimum)
      or evenings_enjoyed(other) < evenings_enjoyed(best)
      or (evenings_enjoyed(other) == evenings_enjoyed(best)
        and best.policy.grant < other.policy.grant)
  }
}

spec fn is_plain_and_fair(summary: Summary, minimum: Int) -> Bool {
  not is_a_bother(summary.policy) and not leaves_a_kind_out(summary, minimum)
}

spec fn is_a_bother(policy: Policy) -> Bool {
  policy.one_off != 0 or policy.dues > 0 or policy.cap is not none
}

spec fn could_replace(plain: Summary, usual: Summary, minimum: Int, allowance: Percent?) -> Bool {
  allowance is some(percent)
    and is_a_bother(usual.policy)
    and is_plain_and_fair(plain, minimum)
    and 100 * (evenings_enjoyed(usual) - evenings_enjoyed(plain))
      <= percent * evenings_enjoyed(usual)
}

// The whole rule for which policy is featured, and why.
pub spec fn is_right_choice(
  summaries: [Summary],
  featured: Summary,
  reason: Reason,
  minimum: Int,
  allowance: Percent?,
) -> Bool {
  match reason {
    :best => is_best(summaries, featured, minimum)
      and every other in summaries { not could_replace(other, featured, minimum, allowance) }
    :plain_instead_of(usual) => summaries.has(usual)
      and is_best(summaries, usual, minimum)
      and is_best_plain(summaries, featured, minimum)
      and could_replace(featured, usual, minimum, allowance)
    :closest => is_closest(summaries, featured, minimum)
  }
}

// Returns the position of the policy to feature, and why. `allowance` is the percentage of the
// usual pick's evenings out that the organizer will give up for a plain policy, if they prefer one.
pub fn choose(summaries: [Summary], minimum: Percent, allowance: Percent?) -> (Size, Reason) {
  require not summaries.is_empty()

  // A tie goes to the first policy, so the simplest have to come first.
  proved require every j in 0..summaries.size {
    every i in 0..j { summaries[i].policy.is_simpler_than(summaries[j].policy) }
  }

  claim result.0 < summaries.size
  spec chosen = summaries[result.0]
  claim is_right_choice(summaries, chosen, result.1, minimum, allowance)

  // Whatever the organizer prefers, a recommendation leaves no kind out.
  claim result.1 is :closest or not leaves_a_kind_out(chosen, minimum)

  // It costs no more than was allowed, next to any policy that could have been recommended.
  claim every other in summaries {
    leaves_a_kind_out(other, minimum)
      or (result.1 is not :closest
        and 100 * evenings_enjoyed(chosen) >= (100 - (allowance else 0)) * evenings_enjoyed(other))
  }

  usual = recommend(summaries, minimum) else return (fairest(summaries), :closest)
  if allowance is some(percent)
      and plain_instead(summaries, minimum, summaries[usual], percent) is some(plain) {
    return (plain, :plain_instead_of(summaries[usual]))
  }

  (usual, :best)
}

// Returns the position of the usual pick. Of several that tie, it's the first.
fn recommend(summaries: [Summary], minimum: Percent) -> Size? {
  claim if result is some(best) {
    best < summaries.size and not leaves_a_kind_out(summaries[best], minimum)
  }

  // If any policy serves every kind, one is recommended, and none of them gives more evenings out.
  claim every other in summaries {
    leaves_a_kind_out(other, minimum)
      or (result is some(best) and evenings_enjoyed(other) <= evenings_enjoyed(summaries[best]))
  }

  // No earlier policy ties with it.
  claim if result is some(best) {
    every earlier in summaries[..best] {
      leaves_a_kind_out(earlier, minimum)
        or evenings_enjoyed(earlier) < evenings_enjoyed(summaries[best])
    }
  }

  // Unless the minimum is 0, no kind that wants to go out is told to accept never going.
  claim if result is some(best) and minimum > 0 {
    every kind in summaries[best].kinds {
      if kind.wishes > 0 { kind.outings > 0 }
    }
  }

  var best: Size? = none
  for index, summary in summaries {
    if not serves_everyone(summary, minimum) { continue }
    if best is some(leader) and summaries[leader].outings() >= summary.outings() { continue }
    best = index
  }

  best
}

// Returns the position of the plain policy to recommend in place of the usual pick, if there's one.
fn plain_instead(
  summaries: [Summary],
  minimum: Percent,
  usual: Summary,
  allowance: Percent,
) -> Size? {
  if usual.policy.is_plain() { return none }
  plain = try best_plain(summaries, minimum)
  if i128(summaries[plain].outings()) * 100 < i128(usual.outings()) * (100 - allowance) {
    return none
  }

  plain
}

// Being plain doesn't excuse leaving a kind out. Of several that tie, this returns the first.
fn best_plain(summaries: [Summary], minimum: Percent) -> Size? {
  claim if result is some(best) {
    best < summaries.size and is_plain_and_fair(summaries[best], minimum)
  }

  claim every index, other in summaries {
    not is_plain_and_fair(other, minimum)
      or (result is some(best)
        and (evenings_enjoyed(other) < evenings_enjoyed(summaries[best])
          or (evenings_enjoyed(other) == evenings_enjoyed(summaries[best]) and best <= index)))
  }

  var best: Size? = none
  for index, summary in summaries {
    if not summary.policy.is_plain() or not serves_everyone(summary, minimum) { continue }
    if best is some(leader) and summaries[leader].outings() >= summary.outings() { continue }
    best = index
  }

  best
}

// Returns whether the policy at this position is the first of those whose worst-served kind does
// best.
spec fn is_fairest(summaries: [Summary], best: Int) -> Bool {
  0 <= best < summaries.size
    and (every other in summaries {
      not summaries[best].lowest_rate().is_less_than(other.lowest_rate())
    })
    and (every earlier in summaries[..best] {
      earlier.lowest_rate().is_less_than(summaries[best].lowest_rate())
    })
}

// Returns the policy whose worst-served kind does best, which is what to show if none is good
// enough.
fn fairest(summaries: [Summary]) -> Size {
  require not summaries.is_empty()
  claim is_fairest(summaries, result)

  var best: Size = 0
  for index, summary in summaries {
    invariant every other in summaries[..index] {
      not summaries[best].lowest_rate().is_less_than(other.lowest_rate())
    }

    invariant every earlier in summaries[..best] {
      earlier.lowest_rate().is_less_than(summaries[best].lowest_rate())
    }

    if summaries[best].lowest_rate().is_below(summary.lowest_rate()) { best = index }
  }

  best
}
