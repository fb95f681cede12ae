// Summarizes every policy with as little work as it can, and gives the details of one on request.
import ./circle { Circle, Tokens }
import ./outcome { Outcome, Summary }
import ./policy { Policy }
import ./simulation { Experiment }

pub type Survey {
  pub readonly summaries: List<Summary>,  // One for each policy, in order.
  highest_plenty: Tokens,
  outcomes: List<Outcome>,  // One for each policy that was played.
}

pub fn run(circle: Circle, policies: [Policy], experiment: Experiment) -> Survey {
  highest_plenty = circle.highest_plenty()
  var positions = Map<Policy, Size>()
  played_as = policies.map(policy => {
    positions.get_or_insert(simplified(policy, highest_plenty), positions.size)
  })

  outcomes = simulation.run(circle, positions.keys(), experiment)
  summaries = List.filled_by(policies.size, index => {
    Summary { ..outcomes[played_as[index]].summary(), policy: policies[index] }
  })

  Survey { summaries, highest_plenty, outcomes }
}

// Drops a cap that stops nobody, since no family sits once it has plenty.
fn simplified(policy: Policy, highest_plenty: Tokens) -> Policy {
  if policy.ceiling() >= highest_plenty { Policy { ..policy, cap: none } } else { policy }
}

// Returns the outcome of the policy at this position.
pub fn Survey.outcome(self, index: Size) -> Outcome {
  policy = @summaries[index].policy
  played = simplified(policy, @highest_plenty)
  outcome = @outcomes.first_where(other => other.policy == played) else panic("it was played")
  Outcome { ..outcome, policy }
}
