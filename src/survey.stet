// Summarizes every policy with as little work as it can, and gives the details of one on request.
import ./circle { Circle, Tokens }
import ./outcome { Outcome, Summary }
import ./policy { Policy }
import ./simulation { Experiment }
import ./sweep

pub type Survey {
  pub readonly summaries: List<Summary>,  // One for each policy, in order.
  circle: Circle,
  experiment: Experiment,
  outcomes: List<Outcome>,  // One for each policy that was played in full.
}

pub fn run(circle: Circle, policies: [Policy], experiment: Experiment) -> Survey {
  highest_plenty = circle.highest_plenty()
  var positions = Map<Policy, Size>()
  played_as = policies.map(policy => {
    positions.get_or_insert(simplified(policy, highest_plenty), positions.size)
  })

  distinct = positions.keys()
  var outcomes = List<Outcome>()
  played = if sweep.fits(circle, distinct) and sweep.is_quicker(circle, distinct) {
    sweep.run(circle, distinct, experiment)
  } else {
    outcomes = simulation.run(circle, distinct, experiment)
    outcomes.map(outcome => outcome.summary())
  }

  summaries = List.filled_by(policies.size, index => {
    Summary { ..played[played_as[index]], policy: policies[index] }
  })

  Survey { summaries, circle, experiment, outcomes }
}

// Drops a cap that stops nobody, since no family sits once it has plenty.
fn simplified(policy: Policy, highest_plenty: Tokens) -> Policy {
  if policy.ceiling() >= highest_plenty { Policy { ..policy, cap: none } } else { policy }
}

// Returns the outcome of the policy at this position. After a sweep, that means playing it again.
pub fn Survey.outcome(self, index: Size) -> Outcome {
  policy = @summaries[index].policy
  played = simplified(policy, @circle.highest_plenty())
  if @outcomes.first_where(other => other.policy == played) is some(outcome) {
    return Outcome { ..outcome, policy }
  }

  outcome = simulation.run(@circle, [policy], @experiment)[0]
  if outcome.summary() != @summaries[index] { panic("the two simulations disagree") }
  outcome
}
