// The command: it reads a circle's description, tries each policy on it, and prints a report.
import cli
import io
import ./circle { Circle, Percent }
import ./experiment { Experiment, Trials, Years }
import ./grid
import ./lists { Amounts, Caps, GivenLists }
import ./report { Study }
import ./survey
import ./verdict

// Finds how many tokens keep a babysitting circle willing both to sit and to go out.
// A LIST looks like 2,5-8,12. One that's left out is mostly scaled to the families' plenty.
data Options {
  file: cli.FileOrDash,  // the circle's families, in JSON, or - for standard input
  top_ups: Amounts?,     // for a running circle, the one-off gifts to each family to try
  levies: Amounts?,      // for a running circle, the one-off levies on each family to try
  // the starting grants to try, which in a running circle go only to newcomers
  grants: Amounts?,
  dues: Amounts?,             // the yearly dues to try
  caps: Caps?,                // the balance caps to try, which may include none
  min_success: Percent = 70,  // the percentage of its wishes that every kind must get
  // the percentage of evenings out to give up for a policy with no one-off, no dues and no cap
  prefer_plain: Percent?,
  years: Years = 5,  // how far ahead to look
  trials: Trials = 256,  // how many versions of those years to play
  seed: Int = 1,  // another seed gives other luck
  all: Bool,  // list every policy, and not just those one change away from the featured one
}

Options is cli.Cli {
  file as "CIRCLE"
  top_ups as "--top-ups LIST"
  levies as "--levies LIST"
  grants as "--grants LIST"
  dues as "--dues LIST"
  caps as "--caps LIST"
}

const exit_no_recommendation: u8 = 1
const exit_bad_input: u8 = 2
const exit_lost_output: u8 = 3

fn read_circle(file: cli.FileOrDash) -> Circle {
  circle.parse(io.reader_or_stdin(file.path()).read_all())
}

fn main() -> u8 {
  // The survey is of the whole grid for the lists that were given, with the years, trials and seed
  // that were asked for.
  claim before survey.run(surveyed_circle, surveyed_policies, surveyed_experiment) {
    any cli.read<Options>(_, _, _, _, _) returned asked {
      surveyed_experiment.years == asked.years
        and surveyed_experiment.trials == asked.trials
        and surveyed_experiment.seed == asked.seed
        and grid.policies(surveyed_circle, GivenLists {
          top_ups: asked.top_ups,
          levies: asked.levies,
          grants: asked.grants,
          dues: asked.dues,
          caps: asked.caps,
        }) returned surveyed_policies
    }
  }

  // No survey is of more policies than README.md allows.
  claim before survey.run(_, surveyed_policies, _) { surveyed_policies.size <= 1_000_000 }

  // The report is about the survey's summaries, for the circle and the experiment that it names.
  claim before report.write(study, _, _, _) {
    any survey.run(surveyed_circle, _, surveyed_experiment) returned surveyed {
      surveyed.summaries == study.summaries
        and surveyed_circle == study.circle
        and surveyed_experiment == study.experiment
    }
  }

  // It uses the minimum and the allowance for a plain policy that were asked for.
  claim before report.write(study, _, _, _) {
    any cli.read<Options>(_, _, _, _, _) returned asked {
      asked.min_success == study.minimum and asked.prefer_plain == study.allowance
    }
  }

  options = cli.read<Options>("sitters") catch e { return cli.report(e) }
  described = read_circle(options.file) catch e { return io.report(exit_bad_input, "sitters: {e}") }
  given = GivenLists {
    top_ups: options.top_ups,
    levies: options.levies,
    grants: options.grants,
    dues: options.dues,
    caps: options.caps,
  }

  policies = grid.policies(described, given) catch e {
    return io.report(exit_bad_input, "sitters: {e}")
  }

  if policies.is_empty() {
    return io.report(exit_bad_input, "sitters: every grant is above every cap")
  }

  experiment = Experiment { years: options.years, trials: options.trials, seed: options.seed }
  surveyed = survey.run(described, policies, experiment)
  summaries = surveyed.summaries
  minimum = options.min_success
  allowance = options.prefer_plain
  (chosen, reason) = verdict.choose(summaries, minimum, allowance)
  featured = surveyed.outcome(chosen)
  study = Study { circle: described, experiment, minimum, allowance, summaries }
  io.write_stdout(report.write(study, featured, reason, options.all)) catch e {
    return io.report(exit_lost_output, "sitters: the report is incomplete: {e}")
  }

  if reason is :closest { exit_no_recommendation } else { 0 }
}
