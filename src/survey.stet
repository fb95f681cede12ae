// Summarizes every policy with as little work as it can, and gives the details of one on request.
import ./circle { Circle, Tokens, have_at_most }
import ./experiment { Experiment }
import ./outcome { Outcome, Summary }
import ./policy { Policy }
import ./simulation
import ./sweep

pub type Survey {
  pub readonly summaries: List<Summary>,  // One for each policy, in order.
  circle: Circle,
  experiment: Experiment,
  outcomes: List<Outcome>,  // One for each policy that was played in full.
}
  // After a sweep, each summary has the model's totals for the policy that it names, cap and all.
  claim if @outcomes.is_empty() {
    every summary in @summaries { sweep.is_summary(summary, @circle.kinds, @experiment) }
  }

  // Otherwise, it has the rates of that policy's outcome, or of one that only lacks an idle cap.
  claim every summary in @summaries {
    (@outcomes.is_empty()
        or any outcome in @outcomes { is_played_as(@circle, summary.policy, outcome.policy) })
      and every outcome in @outcomes {
        if is_played_as(@circle, summary.policy, outcome.policy) { outcome.has_rates_of(summary) }
      }
  }

spec fn is_played_as(circle: Circle, policy: Policy, played: Policy) -> Bool {
  played.one_off == policy.one_off
    and played.grant == policy.grant
    and played.dues == policy.dues
    and played.cap == if has_cap_in_reach(circle, policy) { policy.cap } else { none }
}

// The cap could stop a sitter, or cut a top-up short.
spec fn has_cap_in_reach(circle: Circle, policy: Policy) -> Bool {
  policy.cap is some(cap)
    and ((any kind in circle.kinds { cap < kind.plenty })
      or (policy.one_off > 0
        and (policy.one_off > cap or not have_at_most(circle.kinds, cap - policy.one_off))))
}

pub fn run(circle: Circle, policies: [Policy], experiment: Experiment) -> Survey {
  claim result.circle == circle, result.experiment == experiment
  claim result.summaries.size == policies.size,
    every index, summary in result.summaries { summary.policy == policies[index] }

  (distinct, played_as) = merge(circle, policies)
  var outcomes = List<Outcome>()
  played = if sweep.fits(circle, distinct) and sweep.is_quicker(circle, distinct) {
    sweep.run(circle, distinct, experiment)
  } else {
    outcomes = simulation.run(circle, distinct, experiment)
    outcomes.map(outcome => outcome.summary())
  }

  summaries = List.filled_by(policies.size, index => {
    Summary { ..played[played_as[index]], policy: policies[index] }
  })

  prove every index, summary in summaries {
    not outcomes.is_empty() or sweep.is_summary(summary, circle.kinds, experiment)
  } by {
    if summary.policy != distinct[played_as[index]] {
      sweep.a_high_cap_is_no_cap(circle.kinds, experiment, summary.policy)
    }
  }

  Survey { summaries, circle, experiment, outcomes }
}

// Returns the policies that have to be played, and where each of the given ones is among them.
fn merge(circle: Circle, policies: [Policy]) -> (List<Policy>, List<Size>) {
  claim every j in 0..result.0.size {
    every i in 0..j { result.0[i] != result.0[j] }
  }

  claim result.1.size == policies.size,
    every index, at in result.1 {
      at < result.0.size and is_played_as(circle, policies[index], result.0[at])
    }

  highest_plenty = circle.highest_plenty()
  highest_balance = circle.highest_balance()
  var positions = Map<Policy, Size>(), played_as = List<Size>()
  for done, policy in policies {
    invariant every at, entry in positions.entry_list() { entry.value == at }
    invariant played_as.size == done,
      every index, at in played_as {
        at < positions.size
          and positions.entry_list()[at].key
            == simplified(policies[index], highest_plenty, highest_balance)
      }

    played = simplified(policy, highest_plenty, highest_balance)
    played_as.push(positions.get_or_insert(played, positions.size))
  }

  (positions.keys(), played_as)
}

// Drops a cap that changes nothing. No family sits once it has plenty, but a top-up can go higher.
fn simplified(policy: Policy, highest_plenty: Tokens, highest_balance: Tokens) -> Policy {
  if policy.ceiling() < highest_plenty { return policy }
  if policy.one_off > 0 and policy.ceiling() < Int(highest_balance) + policy.one_off {
    return policy
  }

  Policy { ..policy, cap: none }
}

// Returns the outcome of the policy at this position. After a sweep, that means playing it again.
pub fn Survey.outcome(self, index: Size) -> Outcome {
  claim result.policy == @summaries[index].policy, result.has_rates_of(@summaries[index])

  policy = @summaries[index].policy
  played = simplified(policy, @circle.highest_plenty(), @circle.highest_balance())
  if @outcomes.first_where(other => other.policy == played) is some(outcome) {
    return Outcome { ..outcome, policy }
  }

  outcome = simulation.run(@circle, [policy], @experiment)[0]
  if outcome.summary() != @summaries[index] { panic("the two simulations disagree") }
  outcome
}
