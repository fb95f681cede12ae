// The sweep. It summarizes many policies for a small circle, with a policy in each lane and a trial
// on each core. The totals are exactly those of simulation.stet.
import parallel
import ./circle { Circle, Kind, Tokens, weeks_per_year }
import ./diary { Diary }
import ./dice { Dice }
import ./experiment { Experiment, max_weeks }
import ./lanewise { PolicyLane }
import ./layout { Layout, Rules, panel_size }
import ./model { Measure, Week }
import ./outcome { Summary }
import ./panel { Panel }
import ./policy { Policy }
import ./totals { Totals }

// Returns whether a byte can hold every balance, and every count of families.
pub fn fits(circle: Circle, policies: [Policy]) -> Bool {
  claim if result {
    every policy in policies { layout.opens_in_bytes(circle.kinds, policy) }
  }

  highest_balance = circle.highest_balance()
  diary.fits(circle) and policies.all(policy => layout.fits(policy, highest_balance))
}

// A panel takes as long empty as full. By measurement, that's as long as simulation.stet takes for
// 24 policies, and for 60 more times the chance that a free family is an asker or a sitter.
pub fn is_quicker(circle: Circle, policies: [Policy]) -> Bool {
  require fits(circle, policies)

  var moods = 0, cost = 0
  for kind in circle.kinds {
    weekly = kind.families * kind.free_days()
    moods += weekly
    cost += weekly * (24 + 60 * (kind.wish_percent + kind.sit_percent) / 100)
  }

  Layout(policies).panels.size * cost < policies.size * moods
}

// Each part has sums of its own, so there are few. Cores that run out of batches join in on the
// parts of another's.
const parts_per_pass = 4
const parts_per_batch = 8

// The panels of a pass share the drawing of the luck. This bounds the memory of their sums.
const max_panels_per_pass = 8

// Returns the dice at the start of each week, for one vector of trials.
fn week_starts(kinds: [Kind], experiment: Experiment, batch: Size) -> List<Dice> {
  claim result.size == experiment.years * weeks_per_year

  diary.week_starts(
    Dice(experiment.seed, batch * dice.lanes),
    kinds,
    experiment.years * weeks_per_year,
  )
}

// A claim may only call code that always returns, and to a claim this is none if it doesn't.
fn known_starts(kinds: [Kind], experiment: Experiment, batch: Size) -> List<Dice>? {
  week_starts(kinds, experiment, batch)
}

// A trial's luck. No policy has a say in it.
pub spec fn luck_of(kinds: [Kind], experiment: Experiment, trial: Int) -> [Week] {
  opaque

  claim every tokens: Tokens {
    if circle.have_plenty_with(kinds, tokens) { model.is_plenty(tokens, result) }
  }

  if not (0 <= trial < experiment.trials and kinds.size <= 255) { return [] }
  if known_starts(kinds, experiment, trial / dice.lanes) returns some(starts)
      and starts.size <= max_weeks {
    return diary.weeks_of(kinds, starts, trial % dice.lanes)
  }

  []
}

// What the model gives for a policy, added up over these trials.
pub spec fn total(
  kinds: [Kind],
  experiment: Experiment,
  policy: Policy,
  measure: Measure,
  from: Int,
  to: Int,
) -> Int {
  range_list(from, to)
    .sum(trial => model.play(kinds, policy, luck_of(kinds, experiment, trial)).get(measure))
}

// The summary has the model's totals for the policy that it names.
pub spec fn is_summary(summary: Summary, kinds: [Kind], experiment: Experiment) -> Bool {
  summary.kinds.size == kinds.size
    and (every kind, rate in summary.kinds {
      rate.outings == total(kinds, experiment, summary.policy, :outings(kind), 0, experiment.trials)
    })
    and summary.requests
      == total(kinds, experiment, summary.policy, :requests, 0, experiment.trials)
    and summary.final_supply
      == total(kinds, experiment, summary.policy, :supply, 0, experiment.trials)
}

// A cap of the highest plenty or more changes no total, unless it limits a top-up.
pub proof fn a_high_cap_is_no_cap(kinds: [Kind], experiment: Experiment, policy: Policy) {
  require circle.have_plenty_with(kinds, policy.ceiling()), policy.cuts_no_top_up(kinds)

  spec uncapped = Policy { ..policy, cap: none }
  claim every measure: Measure {
    total(kinds, experiment, policy, measure, 0, experiment.trials)
      == total(kinds, experiment, uncapped, measure, 0, experiment.trials)
  }

  prove every trial in 0..experiment.trials {
    model.play(kinds, policy, luck_of(kinds, experiment, trial))
      == model.play(kinds, uncapped, luck_of(kinds, experiment, trial))
  } by {
    model.a_high_cap_is_no_cap(kinds, policy, luck_of(kinds, experiment, trial))
  }
}

// Returns a summary for each policy, in order.
pub fn run(circle: Circle, policies: [Policy], experiment: Experiment) -> List<Summary> {
  require fits(circle, policies)
  claim result.size == policies.size,
    every index, summary in result {
      summary.policy == policies[index] and is_summary(summary, circle.kinds, experiment)
    }

  Layout { panels, positions } = Layout(policies)
  passes = List.filled_by(panels.size.ceil_div(max_panels_per_pass), number => {
    first = number * max_panels_per_pass
    Pass {
      kinds: circle.kinds,
      rules: panels[first..min(first + max_panels_per_pass, panels.size)],
      experiment,
    }.run()
  })

  List.filled_by(policies.size, index => {
    panel_index = positions[index] / panel_size
    sums = passes[panel_index / max_panels_per_pass]
    totals.summary(
      sums,
      policies[index],
      panel_index % max_panels_per_pass,
      positions[index] % panel_size,
    )
  })
}

// Some panels that are played together.
data Pass { kinds: [Kind], rules: [Rules], experiment: Experiment }

// This count is the model's total over these trials, for any policy that its lane has.
spec fn Pass.is_total(
  self,
  count: Int,
  rules: Rules,
  measure: Measure,
  lane: PolicyLane,
  from: Int,
  to: Int,
) -> Bool {
  every policy: Policy {
    if rules.plays(@kinds, policy, lane) {
      count == total(@kinds, @experiment, policy, measure, from, to)
    }
  }
}

// A batch's sums are u32s, and a pass's are Ints. This lets one claim read either.
trait Count { as_int(self) -> Int }

u32 is Count {
  fn as_int(self) -> Int { self }
}

Int is Count {
  fn as_int(self) -> Int { self }
}

spec fn Pass.has_totals<N: Addable + Count>(self, sums: Totals<N>, from: Int, to: Int) -> Bool {
  sums.has_shape(@kinds.size, @rules.size) and every index, rules in @rules {
    every measure: Measure {
      every lane: PolicyLane {
        @is_total(sums.get(index, measure, lane).as_int(), rules, measure, lane, from, to)
      }
    }
  }
}

spec fn Pass.first_trial(self, batch: Int) -> Int { min(batch * dice.lanes, @experiment.trials) }

// The parts are added up one after another, since a proof can't follow `parallel.fold`.
fn Pass.run(self) -> Totals<Int> {
  claim @has_totals(result, 0, @experiment.trials)

  batches = @experiment.trials.ceil_div(dice.lanes)
  parts = parallel.filled_by(parts_per_pass, part => {
    @run_batches(batches * part / parts_per_pass, batches * (part + 1) / parts_per_pass)
  })

  var sums = Totals<Int>(@kinds.size, @rules.size)
  for part, later in parts {
    invariant @has_totals(sums, 0, @first_trial(batches * part / parts_per_pass))

    sums.add(later)
  }

  sums
}

fn Pass.run_batches(self, from: Size, to: Size) -> Totals<Int> {
  require from <= to <= @experiment.trials.ceil_div(dice.lanes)
  claim @has_totals(result, @first_trial(from), @first_trial(to))

  var sums = Totals<Int>(@kinds.size, @rules.size)
  for batch in from..to {
    invariant @has_totals(sums, @first_trial(from), @first_trial(batch))

    sums.add(totals.widened(@run_batch(batch)))
  }

  sums
}

// Runs the trials whose dice share a vector. A u32 has room for 32 of the longest trials.
fn Pass.run_batch(self, batch: Size) -> Totals<u32> {
  require batch * dice.lanes < @experiment.trials
  claim @has_totals(result, @first_trial(batch), @first_trial(batch + 1))

  first = batch * dice.lanes
  trials = min(dice.lanes, @experiment.trials - first)
  starts = week_starts(@kinds, @experiment, batch)
  parts = parallel.filled_by(parts_per_batch, part => {
    @run_trials(
      starts,
      first + trials * part / parts_per_batch,
      first + trials * (part + 1) / parts_per_batch,
    )
  })

  var sums = Totals<u32>(@kinds.size, @rules.size)
  for part, later in parts {
    invariant @has_totals(sums, first, first + trials * part / parts_per_batch)

    sums.add(later)
  }

  sums
}

fn Pass.run_trials(self, starts: [Dice], from: Size, to: Size) -> Totals<u32> {
  require from <= to <= @experiment.trials, @kinds.size <= 255
  require starts.size == @experiment.years * weeks_per_year
  spec has_these_dice = every trial in from..to {
    known_starts(@kinds, @experiment, trial / dice.lanes) returns some(known) and known == starts
  }

  claim if has_these_dice { @has_totals(result, from, to) }

  var sums = Totals<u32>(@kinds.size, @rules.size)
  for trial in from..to {
    invariant sums.has_shape(@kinds.size, @rules.size)
    invariant if has_these_dice { @has_totals(sums, from, trial) }

    (panels, wishes) = run_trial(@kinds, @rules, starts, trial % dice.lanes)
    spec weeks = diary.weeks_of(@kinds, starts, trial % dice.lanes)
    prove if has_these_dice { luck_of(@kinds, @experiment, trial) == weeks }
    prove every index, played in panels { played.has_counts(@kinds, @rules[index], weeks) } by {
      played.is_complete(@kinds, @rules[index], weeks)
    }

    totals.add_trial(edit sums, panels, wishes)
  }

  sums
}

// Returns the panels at the trial's end, and each kind's wishes.
fn run_trial(
  kinds: [Kind],
  rules: [Rules],
  starts: [Dice],
  trial_lane: Size,
) -> (List<Panel>, List<Int>) {
  require starts.size <= max_weeks, kinds.size <= 255
  claim diary.weeks_of(kinds, starts, trial_lane).size == starts.size
  claim result.0.size == rules.size,
    every index, played in result.0 {
      played.has_played(kinds, rules[index], diary.weeks_of(kinds, starts, trial_lane))
    }

  var luck = Diary(kinds), panels = rules.map(panel_rules => Panel(kinds, panel_rules))
  for first in 0..starts.size by dice.lanes {
    spec weeks = diary.weeks_of(kinds, starts[..first], trial_lane)

    invariant luck.has_drawn(kinds, starts[..first], trial_lane),
      weeks.size == first,
      panels.size == rules.size
    invariant every index, each_panel in panels {
      each_panel.has_played(kinds, rules[index], weeks)
    }

    luck.draw_from(kinds, starts, first, trial_lane)
    spec more = weeks + luck.first_weeks(luck.weeks)
    for index, edit each_panel in panels {
      invariant every other, played in panels {
        played.has_played(kinds, rules[other], if other < index { more } else { weeks })
      }

      each_panel.play(rules[index], luck, proof_only(kinds), proof_only(weeks))
    }
  }

  (panels, luck.wishes)
}
