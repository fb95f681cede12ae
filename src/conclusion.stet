// The report's sentences, which give the advice and the warnings.
part of report

fn Study.conclusion(self, featured: Outcome, reason: Reason) -> Text {
  rate = featured.summary().rate()
  outings = @per_year(rate.outings, @circle.families())
  success = success_text(rate)
  enjoyed = "A family enjoys {outings} evenings out a year, which is {success} of its wishes.\n"
  goal = "every kind of family {@minimum}% of its wishes"
  var advice = match reason {
    :usual_pick | :plain_instead_of(_) =>
      "Recommended: {@describe(featured.policy)}.\n{enjoyed}This gives {goal} or more.\n"
    :closest => "No recommendation: none of these policies gives {goal}.\n"
      + "The closest is {@describe(featured.policy)}.\n{enjoyed}"
  }

  if @circle.is_running() {
    today = @circle.tokens_today().with_noun("token", "tokens")
    start = featured.policy.first_supply(@circle.kinds).with_commas()
    advice.add("The circle holds {today} today, and would start with {start}.\n")
  }

  advice.add(@warnings(featured, is_recommended: reason is not :closest))
  if reason is :plain_instead_of(usual) {
    usual_outings = @per_year(usual.outings(), @circle.families())
    advice.add("Without --prefer-plain, it would be {@describe(usual.policy)},")
    advice.add(" with {usual_outings} evenings out a year.\n")
  }

  advice
}

fn Study.warnings(self, featured: Outcome, is_recommended: Bool) -> Text {
  var lines = ""
  starting_supply = featured.policy.first_supply(@circle.kinds) * @experiment.trials
  if is_recommended and warning.last_drift(starting_supply, featured.years) is some(drift) {
    lines.add("The supply hasn't settled: tokens per family go from {@per_family(drift.from)}")
    lines.add(" to {@per_family(drift.to)} in the last year. Try more --years.\n")
  }

  if not @circle.tests_the_grant() {
    lines.add("No active kind has stays_years, so the newcomer's grant wasn't put to the test.\n")
  }

  rates = featured.years.map(year => year.evenings.rate())
  if is_recommended and warning.bad_year(rates, @minimum) is some(year) {
    success = success_text(rates[year])
    lines.add("In year {year + 1}, the circle as a whole gets only {success} of its wishes.\n")
  }

  lines
}

fn Study.describe(self, policy: Policy) -> Text {
  grant = Int(policy.grant).with_noun("token", "tokens")
  dues = if policy.dues == 0 {
    "no dues"
  } else {
    "dues of {Int(policy.dues).with_commas()} a year"
  }

  cap = if policy.cap is some(limit) { "a cap of {Int(limit).with_commas()}" } else { "no cap" }
  if not @circle.is_running() { return "a grant of {grant}, {dues} and {cap}" }
  one_off = describe_one_off(policy.one_off)
  if @circle.tests_the_grant() {
    "{one_off}, a newcomer's grant of {grant}, {dues} and {cap}"
  } else {
    "{one_off}, {dues} and {cap}"
  }
}

fn describe_one_off(one_off: OneOff) -> Text {
  if one_off == 0 { return "no top-up or levy" }
  size = Int(one_off).abs().with_commas()
  if one_off > 0 { "a top-up of {size} now" } else { "a levy of {size} now" }
}
