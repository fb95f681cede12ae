// Words and tables for the organizer.
import unicode { Align }
import ./circle { Circle, Percent }
import ./outcome { Outcome, Rate, Summary }
import ./policy { OneOff, Policy }
import ./simulation { Experiment }
import ./verdict { Reason }
import ./warning

pub data Study {
  circle: Circle,
  experiment: Experiment,
  minimum: Percent,
  allowance: Percent?,
  summaries: [Summary],
}

// `featured` is the outcome of the recommended policy, or of the closest if none is recommended.
pub fn write(study: Study, featured: Outcome, reason: Reason, lists_all: Bool) -> Text {
  // The policy that the report names is the right one, with the rates that it was judged on.
  proved require any summary in study.summaries {
    summary.policy == featured.policy
      and featured.has_rates_of(summary)
      and verdict.is_right_choice(study.summaries, summary, reason, study.minimum, study.allowance)
  }

  var sections: List<Text> = [
    study.introduction(),
    study.conclusion(featured, reason),
    study.kinds_section(featured),
    study.supply_section(featured),
  ]
  if lists_all {
    sections.push(study.comparison("Every policy", study.summaries, featured.policy))
  } else {
    sections.append(study.one_change_at_a_time(featured.policy))
  }

  sections.join("\n")
}

fn Study.introduction(self) -> Text {
  families = @circle.families().with_noun("family", "families")
  years = @experiment.years.with_noun("year", "years")
  trials = @experiment.trials.with_noun("trial", "trials")
  policies = @summaries.size.with_noun("policy", "policies")
  "{families} over {years}: {policies}, with {trials} each (seed {@experiment.seed}).\n"
}

fn Study.conclusion(self, featured: Outcome, reason: Reason) -> Text {
  rate = featured.summary().rate()
  outings = @per_year(rate.outings, @circle.families())
  success = success_text(rate)
  enjoyed = "A family enjoys {outings} evenings out a year, which is {success} of its wishes.\n"
  goal = "every kind of family {@minimum}% of its wishes"
  var advice = match reason {
    :usual_pick | :plain_instead_of(_) =>
      "Recommended: {@describe(featured.policy)}.\n{enjoyed}This gives {goal} or more.\n"
    :closest => "No recommendation: none of these policies gives {goal}.\n"
      + "The closest is {@describe(featured.policy)}.\n{enjoyed}"
  }

  if @circle.is_running() {
    today = @circle.tokens_today().with_noun("token", "tokens")
    start = featured.policy.first_supply(@circle.kinds).with_commas()
    advice.add("The circle holds {today} today, and would start with {start}.\n")
  }

  advice.add(@warnings(featured, is_recommended: reason is not :closest))
  if reason is :plain_instead_of(usual) {
    usual_outings = @per_year(usual.outings(), @circle.families())
    advice.add("Without --prefer-plain, it would be {@describe(usual.policy)},")
    advice.add(" with {usual_outings} evenings out a year.\n")
  }

  advice
}

fn Study.warnings(self, featured: Outcome, is_recommended: Bool) -> Text {
  var lines = ""
  starting_supply = featured.policy.first_supply(@circle.kinds) * @experiment.trials
  if is_recommended and warning.last_drift(starting_supply, featured.years) is some(drift) {
    lines.add("The supply hasn't settled: tokens per family go from {@per_family(drift.from)}")
    lines.add(" to {@per_family(drift.to)} in the last year. Try more --years.\n")
  }

  if not @circle.tests_the_grant() {
    lines.add("No active kind has stays_years, so the newcomer's grant wasn't put to the test.\n")
  }

  rates = featured.years.map(year => year.evenings.rate())
  if is_recommended and warning.bad_year(rates, @minimum) is some(year) {
    success = success_text(rates[year])
    lines.add("In year {year + 1}, the circle as a whole gets only {success} of its wishes.\n")
  }

  lines
}

fn Study.describe(self, policy: Policy) -> Text {
  grant = Int(policy.grant).with_noun("token", "tokens")
  dues = if policy.dues == 0 {
    "no dues"
  } else {
    "dues of {Int(policy.dues).with_commas()} a year"
  }

  cap = if policy.cap is some(limit) { "a cap of {Int(limit).with_commas()}" } else { "no cap" }
  if not @circle.is_running() { return "a grant of {grant}, {dues} and {cap}" }
  one_off = describe_one_off(policy.one_off)
  if @circle.tests_the_grant() {
    "{one_off}, a newcomer's grant of {grant}, {dues} and {cap}"
  } else {
    "{one_off}, {dues} and {cap}"
  }
}

fn describe_one_off(one_off: OneOff) -> Text {
  if one_off == 0 { return "no top-up or levy" }
  size = Int(one_off).abs().with_commas()
  if one_off > 0 { "a top-up of {size} now" } else { "a levy of {size} now" }
}

fn Study.kinds_section(self, featured: Outcome) -> Text {
  var rows: List<List<Text>> = [
    ["Kind", "Families", "Wished", "Sits", "Out", "Success", "Hoarded", "No sitter", "Worst trial"],
  ]
  for index, kind in @circle.kinds {
    evenings = featured.kinds[index].evenings
    var row: List<Text> = [kind.name, "{kind.families}"]
    row.push(@per_year(evenings.wishes, kind.families))
    row.push(@per_year(evenings.sits, kind.families))
    row.append(@evenings_cells(evenings.rate(), evenings.requests, kind.families))
    row.push(success_text(featured.kinds[index].worst_trial))
    if not verdict.meets(evenings.rate(), @minimum) { row.push("left out") }
    rows.push(row)
  }

  "How each kind fares, in evenings per family per year\n"
    + unicode.format_table(rows, [Align.left][..] + List.filled(8, Align.right))
}

// Returns the columns Out, Success, Hoarded and No sitter.
fn Study.evenings_cells(self, rate: Rate, requests: Int, families: Int) -> List<Text> {
  [
    @per_year(rate.outings, families),
    success_text(rate),
    share_text(rate.wishes - requests, rate.wishes),
    share_text(requests - rate.outings, rate.wishes),
  ]
}

// A policy's parts, in the order of their tables.
table Part | title: Str {
  one_off  | "Other one-offs"
  grant    | "Other grants"
  dues     | "Other dues"
  cap      | "Other caps"
}

fn Part.is_only_change(self, featured: Policy, other: Policy) -> Bool {
  (self == :one_off or other.one_off == featured.one_off)
    and (self == :grant or other.grant == featured.grant)
    and (self == :dues or other.dues == featured.dues)
    and (self == :cap or other.cap == featured.cap)
}

// Compares the featured policy with those that differ from it in just one way.
fn Study.one_change_at_a_time(self, featured: Policy) -> List<Text> {
  var sections = List<Text>()
  for part in Part.all {
    others = @summaries.filter(other => part.is_only_change(featured, other.policy))
    if others.size > 1 { sections.push(@comparison(part.title, others, featured)) }
  }

  sections
}

fn Study.comparison(self, title: Str, summaries: [Summary], featured: Policy) -> Text {
  is_running = @circle.is_running()
  var headings: List<Text> = [
    "", "Grant", "Dues", "Cap", "Tokens", "Out", "Success", "Hoarded", "No sitter", "Left out",
  ]
  if is_running { headings.insert(1, "One-off") }
  alignments = List.filled(headings.size - 1, Align.right)

  // The sort is stable, so the policies of each one-off stay in the order of a tie.
  var order = List.filled_by(summaries.size, index => index)
  order.sort_by_int(index => summaries[index].policy.one_off)

  var rows: List<List<Text>> = [headings]
  for index in order {
    compared = summaries[index]
    Policy { one_off, grant, dues, cap } = compared.policy
    marker = if compared.policy == featured { ">" } else { "" }
    var row: List<Text> = [marker, "{grant}", "{dues}", policy.cap_text(cap)]
    if is_running {
      row.insert(1, if one_off > 0 { "+{one_off}" } else { "{one_off}" })
    }

    row.push(@per_family(compared.final_supply))
    row.append(@evenings_cells(compared.rate(), compared.requests, @circle.families()))
    if @left_out(compared) is some(names) { row.push(names) }
    rows.push(row)
  }

  "{title}\n" + unicode.format_table(rows, alignments)
}

// Names the kinds that miss the minimum, if any do.
fn Study.left_out(self, compared: Summary) -> Text? {
  var names = List<Str>()
  for index, kind in @circle.kinds {
    if not verdict.meets(compared.kinds[index], @minimum) { names.push(kind.name) }
  }

  if names.is_empty() { return none }
  if names.size == @circle.kinds.size { "every kind" } else { names.join(", ") }
}

// An average over the years can hide a supply that's draining away or piling up, so this shows
// each.
fn Study.supply_section(self, featured: Outcome) -> Text {
  var rows: List<List<Text>> = [["Year", "Tokens", "Success"]]
  for index, year in featured.years {
    rows.push(["{index + 1}", @per_family(year.supply), success_text(year.evenings.rate())])
  }

  ledger = featured.ledger
  held = featured.final_supply()
  opening = if @circle.is_running() { "{ledger.opening.with_commas()} opening + " } else { "" }
  "Year by year, with the tokens per family at each year's end\n"
    + unicode.format_table(rows, List.filled(3, Align.right))
    + "Over all trials: {opening}{ledger.granted.with_commas()} granted"
    + " - {ledger.dues.with_commas()} in dues - {ledger.departed.with_commas()} departed"
    + " = {held.with_commas()} held.\n"
}

fn Study.per_year(self, total: Int, families: Int) -> Text {
  (F64(total) / F64(families * @experiment.trials * @experiment.years)).to_fixed(1)
}

fn Study.per_family(self, total: Int) -> Text {
  (F64(total) / F64(@circle.families() * @experiment.trials)).to_fixed(1)
}

// This rounds down, so that a rate that misses the minimum never looks as if it met it.
fn success_text(rate: Rate) -> Text {
  if rate.wishes == 0 { return "100.0%" }
  tenths = Int(i128(rate.outings) * 1000 / rate.wishes)
  "{tenths / 10}.{tenths % 10}%"
}

fn share_text(count: Int, wishes: Int) -> Text {
  if wishes == 0 { "0.0%" } else { "{(100.0 * F64(count) / F64(wishes)).to_fixed(1)}%" }
}
