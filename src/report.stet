// Words and tables for the organizer.
import unicode { Align }
import ./circle { Circle, Percent }
import ./outcome { Evenings, Outcome, Rate }
import ./policy { Policy }
import ./simulation { Experiment }
import ./verdict

pub data Study { circle: Circle, experiment: Experiment, minimum: Percent, outcomes: List<Outcome> }
  where not outcomes.is_empty()

// `recommended` is a position in the study's outcomes. If it's none, the fairest policy is shown.
pub fn write(study: Study, recommended: Size?) -> Text {
  featured = study.outcomes[recommended else verdict.fairest(study.outcomes)]
  sections: List<Text> = [
    study.introduction(),
    study.conclusion(featured, recommended is not none),
    study.kinds_section(featured),
    study.supply_section(featured),
  ]
  sections.join("\n")
}

fn Study.introduction(self) -> Text {
  families = @circle.families().with_noun("family", "families")
  years = @experiment.years.with_noun("year", "years")
  trials = @experiment.trials.with_noun("trial", "trials")
  policies = @outcomes.size.with_noun("policy", "policies")
  "{families} over {years}: {policies}, with {trials} each (seed {@experiment.seed}).\n"
}

fn Study.conclusion(self, featured: Outcome, is_recommended: Bool) -> Text {
  evenings = featured.evenings()
  outings = @per_year(evenings.outings, @circle.families())
  success = success_text(evenings.rate())
  enjoyed = "A family enjoys {outings} evenings out a year, which is {success} of its wishes.\n"
  goal = "every kind of family {@minimum}% of its wishes"
  if is_recommended {
    "Recommended: {describe(featured.policy)}.\n{enjoyed}This gives {goal} or more.\n"
  } else {
    "No recommendation: none of these policies gives {goal}.\n"
      + "The closest is {describe(featured.policy)}.\n{enjoyed}"
  }
}

fn describe(policy: Policy) -> Text {
  grant = Int(policy.grant).with_noun("token", "tokens")
  dues = if policy.dues == 0 { "no dues" } else { "dues of {policy.dues} a year" }
  cap = if policy.cap is some(limit) { "a cap of {limit}" } else { "no cap" }
  "a grant of {grant}, {dues} and {cap}"
}

fn Study.kinds_section(self, featured: Outcome) -> Text {
  var rows: List<List<Text>> = [
    ["Kind", "Families", "Wished", "Sat", "Out", "Success", "Hoarded", "No sitter", "Worst trial"],
  ]
  for index, kind in @circle.kinds {
    evenings = featured.kinds[index].evenings
    var row: List<Text> = [kind.name, "{kind.families}"]
    row.push(@per_year(evenings.wishes, kind.families))
    row.push(@per_year(evenings.sits, kind.families))
    row.append(@evenings_cells(evenings, kind.families))
    row.push(success_text(featured.kinds[index].worst_trial))
    if not verdict.meets(evenings, @minimum) { row.push("left out") }
    rows.push(row)
  }

  "How each kind fares, in evenings per family per year\n"
    + unicode.format_table(rows, [Align.left][..] + List.filled(8, Align.right))
}

// Returns the columns Out, Success, Hoarded and No sitter.
fn Study.evenings_cells(self, evenings: Evenings, families: Int) -> List<Text> {
  [
    @per_year(evenings.outings, families),
    success_text(evenings.rate()),
    share_text(evenings.wishes - evenings.requests, evenings.wishes),
    share_text(evenings.requests - evenings.outings, evenings.wishes),
  ]
}

// An average over the years can hide a supply that's draining away or piling up, so this shows
// each.
fn Study.supply_section(self, featured: Outcome) -> Text {
  var rows: List<List<Text>> = [["Year", "Tokens", "Success"]]
  for index, year in featured.years {
    rows.push(["{index + 1}", @per_family(year.supply), success_text(year.evenings.rate())])
  }

  ledger = featured.ledger
  held = featured.years[@experiment.years - 1].supply
  "Year by year, with the tokens per family at each year's end\n"
    + unicode.format_table(rows, List.filled(3, Align.right))
    + "Over all trials: {ledger.granted.with_commas()} granted - {ledger.dues.with_commas()} in dues"
    + " - {ledger.departed.with_commas()} departed = {held.with_commas()} held.\n"
}

fn Study.per_year(self, total: Int, families: Int) -> Text {
  (F64(total) / F64(families * @experiment.trials * @experiment.years)).to_fixed(1)
}

fn Study.per_family(self, total: Int) -> Text {
  (F64(total) / F64(@circle.families() * @experiment.trials)).to_fixed(1)
}

// This rounds down, so that a rate that misses the minimum never looks as if it met it.
fn success_text(rate: Rate) -> Text {
  if rate.wishes == 0 { return "100.0%" }
  tenths = Int(i128(rate.outings) * 1000 / rate.wishes)
  "{tenths / 10}.{tenths % 10}%"
}

fn share_text(count: Int, wishes: Int) -> Text {
  if wishes == 0 { "0.0%" } else { "{(100.0 * F64(count) / F64(wishes)).to_fixed(1)}%" }
}
