// Decides which policy to feature: the usual pick, a plain one in its place, or the closest.
import ./circle { Percent }
import ./outcome { Rate, Summary }
import ./policy { Policy }

// Why the report features the policy that it does.
pub type Reason =
  | usual_pick                 // Of those that serve every kind, it has the most evenings out.
  | plain_instead_of(Summary)  // It's plain, and nearly as good as this usual pick.
  | closest                    // No policy serves every kind, so none is recommended.

// The policies that a search is among.
type Among = all_policies | plain_policies

// This compares whole numbers, so 69.99% never passes for 70%.
pub fn meets(rate: Rate, minimum: Percent) -> Bool {
  i128(rate.outings) * 100 >= i128(rate.wishes) * minimum
}

fn serves_every_kind(summary: Summary, minimum: Percent) -> Bool {
  summary.kinds.all(kind => meets(kind, minimum))
}

// The claims are worded apart from the code above, so that one slip can't change both.
spec fn leaves_a_kind_out(summary: Summary, minimum: Int) -> Bool {
  any kind in summary.kinds { 100 * kind.outings < minimum * kind.wishes }
}

spec fn evenings_out(summary: Summary) -> Int { summary.kinds.sum(kind => kind.outings) }

spec fn counts_as_plain(policy: Policy) -> Bool {
  not (policy.one_off != 0 or policy.dues > 0 or policy.cap is not none)
}

// Being plain doesn't excuse leaving a kind out.
spec fn is_candidate(summary: Summary, minimum: Int, among: Among) -> Bool {
  not leaves_a_kind_out(summary, minimum)
    and (among == :all_policies or counts_as_plain(summary.policy))
}

// The whole rule for the usual pick. This policy serves every kind, and any other that does has
// fewer evenings out, or has as many and loses the tie.
spec fn is_usual_pick(summaries: [Summary], pick: Summary, minimum: Int) -> Bool {
  not leaves_a_kind_out(pick, minimum) and every other in summaries {
    other == pick
      or leaves_a_kind_out(other, minimum)
      or evenings_out(other) < evenings_out(pick)
      or (evenings_out(other) == evenings_out(pick) and pick.policy.is_simpler_than(other.policy))
  }
}

// The whole rule for the closest policy. None serves every kind, and under any other the
// worst-served kind does worse, or does as well and the policy loses the tie.
spec fn is_closest(summaries: [Summary], shown: Summary, minimum: Int) -> Bool {
  every other in summaries {
    leaves_a_kind_out(other, minimum)
      and (other == shown
        or other.lowest_rate().is_less_than(shown.lowest_rate())
        or (not shown.lowest_rate().is_less_than(other.lowest_rate())
          and shown.policy.is_simpler_than(other.policy)))
  }
}

// This policy is plain and serves every kind. Any other such policy has fewer evenings out, or has
// as many and a higher grant.
spec fn is_best_plain(summaries: [Summary], best: Summary, minimum: Int) -> Bool {
  is_candidate(best, minimum, :plain_policies) and every other in summaries {
    other == best
      or not is_candidate(other, minimum, :plain_policies)
      or evenings_out(other) < evenings_out(best)
      or (evenings_out(other) == evenings_out(best) and best.policy.grant < other.policy.grant)
  }
}

spec fn could_replace(plain: Summary, usual: Summary, minimum: Int, allowance: Percent?) -> Bool {
  allowance is some(percent)
    and not counts_as_plain(usual.policy)
    and is_candidate(plain, minimum, :plain_policies)
    and 100 * (evenings_out(usual) - evenings_out(plain)) <= percent * evenings_out(usual)
}

// The whole rule for which policy is featured, and why.
pub spec fn is_right_choice(
  summaries: [Summary],
  featured: Summary,
  reason: Reason,
  minimum: Int,
  allowance: Percent?,
) -> Bool {
  match reason {
    :usual_pick => is_usual_pick(summaries, featured, minimum)
      and every other in summaries { not could_replace(other, featured, minimum, allowance) }
    :plain_instead_of(usual) => summaries.has(usual)
      and is_usual_pick(summaries, usual, minimum)
      and is_best_plain(summaries, featured, minimum)
      and could_replace(featured, usual, minimum, allowance)
    :closest => is_closest(summaries, featured, minimum)
  }
}

// Returns the position of the policy to feature, and why. `allowance` is the percentage of the
// usual pick's evenings out that the organizer will give up for a plain policy, if they prefer one.
pub fn choose(summaries: [Summary], minimum: Percent, allowance: Percent?) -> (Size, Reason) {
  require not summaries.is_empty()

  // A tie goes to the first policy, so the simplest have to come first.
  proved require every j in 0..summaries.size {
    every i in 0..j { summaries[i].policy.is_simpler_than(summaries[j].policy) }
  }

  claim result.0 < summaries.size
  spec chosen = summaries[result.0]
  claim is_right_choice(summaries, chosen, result.1, minimum, allowance)

  // Whatever the organizer prefers, a recommendation leaves no kind out.
  claim result.1 is :closest or not leaves_a_kind_out(chosen, minimum)

  // It costs no more than was allowed, next to any policy that could have been recommended.
  claim every other in summaries {
    leaves_a_kind_out(other, minimum)
      or (result.1 is not :closest
        and 100 * evenings_out(chosen) >= (100 - (allowance else 0)) * evenings_out(other))
  }

  usual = usual_pick(summaries, minimum) else return (closest(summaries), :closest)
  if allowance is some(percent)
      and plain_instead(summaries, minimum, summaries[usual], percent) is some(plain) {
    return (plain, :plain_instead_of(summaries[usual]))
  }

  (usual, :usual_pick)
}

// Returns the position of the usual pick, if any policy serves every kind.
fn usual_pick(summaries: [Summary], minimum: Percent) -> Size? {
  most_evenings_out(summaries, minimum, :all_policies)
}

// Of these policies that serve every kind, returns the position of the one with the most evenings
// out. Of several that tie, it's the first.
fn most_evenings_out(summaries: [Summary], minimum: Percent, among: Among) -> Size? {
  claim if result is some(found) {
    found < summaries.size and is_candidate(summaries[found], minimum, among)
  }

  // If there's any candidate, one is found. None has more evenings out, and no earlier one ties.
  claim every index, other in summaries {
    not is_candidate(other, minimum, among)
      or (result is some(found)
        and (evenings_out(other) < evenings_out(summaries[found])
          or (evenings_out(other) == evenings_out(summaries[found]) and found <= index)))
  }

  var leader: Size? = none
  for index, summary in summaries {
    if among == :plain_policies and not summary.policy.is_plain() { continue }
    if not serves_every_kind(summary, minimum) { continue }
    if leader is some(at) and summaries[at].outings() >= summary.outings() { continue }
    leader = index
  }

  leader
}

// Returns the position of the plain policy to recommend in place of the usual pick, if there's one.
fn plain_instead(
  summaries: [Summary],
  minimum: Percent,
  usual: Summary,
  allowance: Percent,
) -> Size? {
  if usual.policy.is_plain() { return none }
  plain = try most_evenings_out(summaries, minimum, :plain_policies)
  if i128(summaries[plain].outings()) * 100 < i128(usual.outings()) * (100 - allowance) {
    return none
  }

  plain
}

// Returns whether the policy at this position is the first of those whose worst-served kind does
// best.
spec fn is_first_closest(summaries: [Summary], leader: Int) -> Bool {
  0 <= leader < summaries.size
    and (every other in summaries {
      not summaries[leader].lowest_rate().is_less_than(other.lowest_rate())
    })
    and (every earlier in summaries[..leader] {
      earlier.lowest_rate().is_less_than(summaries[leader].lowest_rate())
    })
}

// Returns the position of the policy whose worst-served kind does best.
fn closest(summaries: [Summary]) -> Size {
  require not summaries.is_empty()
  claim is_first_closest(summaries, result)

  var leader: Size = 0
  for index, summary in summaries {
    invariant every other in summaries[..index] {
      not summaries[leader].lowest_rate().is_less_than(other.lowest_rate())
    }

    invariant every earlier in summaries[..leader] {
      earlier.lowest_rate().is_less_than(summaries[leader].lowest_rate())
    }

    if summaries[leader].lowest_rate().is_below(summary.lowest_rate()) { leader = index }
  }

  leader
}
