// The report's sentences, which give the advice and the warnings.
part of report

fn Study.conclusion(self, featured: Outcome, reason: Reason) -> Text {
  rate = featured.summary().rate()
  outings = @per_year(rate.outings, @circle.families())
  success = success_text(rate)
  enjoyed = "A family enjoys {outings} evenings out a year, which is {success} of its wishes.\n"
  goal = "every kind of family {@minimum}% of its wishes"
  var advice = match reason {
    :usual_pick | :plain_instead_of(_) =>
      "Recommended: {@describe(featured.policy)}.\n{enjoyed}This gives {goal} or more.\n"
    :closest => "No recommendation: none of these policies gives {goal}.\n"
      + "The closest is {@describe(featured.policy)}.\n{enjoyed}"
  }

  starting_supply = featured.policy.first_supply(@circle.kinds)
  if @stage().has_tokens_today {
    today = @circle.tokens_today().with_noun("token", "tokens")
    start = starting_supply.with_commas()
    advice.add("The circle holds {today} today, and would start with {start}.\n")
  }

  advice.add(@warnings(featured, starting_supply, is_recommended: reason is not :closest))
  if reason is :plain_instead_of(usual) {
    usual_outings = @per_year(usual.outings(), @circle.families())
    advice.add("Without --prefer-plain, it would be {@describe(usual.policy)},")
    advice.add(" with {usual_outings} evenings out a year.\n")
  }

  advice
}

// `starting_supply` is that of one trial.
fn Study.warnings(self, featured: Outcome, starting_supply: Int, is_recommended: Bool) -> Text {
  var lines = ""
  if is_recommended
      and warning.last_drift(starting_supply * @experiment.trials, featured.years) is some(drift) {
    lines.add("The supply hasn't settled: tokens per family go from {@per_family(drift.from)}")
    lines.add(" to {@per_family(drift.to)} in the last year. Try more --years.\n")
  }

  if not @circle.tests_the_grant() {
    lines.add("No active kind has stays_years, so the newcomer's grant wasn't put to the test.\n")
  }

  rates = featured.years.map(year => year.evenings.rate())
  if is_recommended and warning.bad_year(rates, @minimum) is some(year) {
    success = success_text(rates[year])
    lines.add("In year {year + 1}, the circle as a whole gets only {success} of its wishes.\n")
  }

  lines
}

// A grant that wasn't put to the test is no part of the advice.
fn Study.describe(self, policy: Policy) -> Text {
  stage = @stage()
  advised = stage.parts.filter(part => part != :grant or @circle.tests_the_grant())
  var phrases = advised.map(part => part.describe(policy, stage))
  last = phrases.pop() else panic("every stage has dues and a cap")
  "{phrases.join(", ")} and {last}"
}

fn Part.describe(self, policy: Policy, stage: Stage) -> Text {
  match self {
    :one_off => describe_one_off(policy.one_off)
    :grant => "{stage.grant_name} of {Int(policy.grant).with_noun("token", "tokens")}"
    :dues if policy.dues == 0 => "no dues"
    :dues => "dues of {Int(policy.dues).with_commas()} a year"
    :cap => if policy.cap is some(limit) { "a cap of {Int(limit).with_commas()}" } else { "no cap" }
  }
}

fn describe_one_off(one_off: OneOff) -> Text {
  if one_off == 0 { return "no top-up or levy" }
  size = Int(one_off).abs().with_commas()
  if one_off > 0 { "a top-up of {size} now" } else { "a levy of {size} now" }
}
