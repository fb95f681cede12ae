// The report for the organizer: its sections in order, and what they share. Its sentences are in
// conclusion.stet, and its tables are in tables.stet.
part conclusion, tables

import unicode { Align }
import ./circle { Circle, Percent }
import ./experiment { Experiment }
import ./outcome { Outcome, Rate, Summary }
import ./policy { OneOff, Policy }
import ./verdict { Reason }
import ./warning

pub data Study {
  circle: Circle,
  experiment: Experiment,
  minimum: Percent,
  allowance: Percent?,
  summaries: [Summary],
}

// A policy's parts, in the order that the report gives them.
table Part | heading: Str | title: Str {
  one_off  | "One-off"    | "Other one-offs"
  grant    | "Grant"      | "Other grants"
  dues     | "Dues"       | "Other dues"
  cap      | "Cap"        | "Other caps"
}

// All that the report says differently of a new circle and a running one.
table Stage | parts: [Part]                   | grant_name: Str      | has_tokens_today: Bool {
  new       | [:grant, :dues, :cap]           | "a grant"            | false
  running   | [:one_off, :grant, :dues, :cap] | "a newcomer's grant" | true
}

fn Study.stage(self) -> Stage {
  if @circle.is_running() { :running } else { :new }
}

// `featured` is the outcome of the recommended policy, or of the closest if none is recommended.
pub fn write(study: Study, featured: Outcome, reason: Reason, lists_all: Bool) -> Text {
  // The policy that the report names is the right one, with the rates that it was judged on.
  proved require any summary in study.summaries {
    summary.policy == featured.policy
      and featured.has_rates_of(summary)
      and verdict.is_right_choice(study.summaries, summary, reason, study.minimum, study.allowance)
  }

  var sections: List<Text> = [
    study.introduction(),
    study.conclusion(featured, reason),
    study.kinds_section(featured),
    study.supply_section(featured),
  ]
  if lists_all {
    sections.push(study.comparison("Every policy", study.summaries, featured.policy))
  } else {
    sections.append(study.one_change_at_a_time(featured.policy))
  }

  sections.join("\n")
}

fn Study.introduction(self) -> Text {
  families = @circle.families().with_noun("family", "families")
  years = @experiment.years.with_noun("year", "years")
  trials = @experiment.trials.with_noun("trial", "trials")
  policies = @summaries.size.with_noun("policy", "policies")
  "{families} over {years}: {policies}, with {trials} each (seed {@experiment.seed}).\n"
}

fn Study.per_year(self, total: Int, families: Int) -> Text {
  (F64(total) / F64(families * @experiment.trials * @experiment.years)).to_fixed(1)
}

fn Study.per_family(self, total: Int) -> Text {
  (F64(total) / F64(@circle.families() * @experiment.trials)).to_fixed(1)
}

// This rounds down, so that a rate that misses the minimum never looks as if it met it.
fn success_text(rate: Rate) -> Text {
  if rate.wishes == 0 { return "100.0%" }
  tenths = Int(i128(rate.outings) * 1000 / rate.wishes)
  "{tenths / 10}.{tenths % 10}%"
}
