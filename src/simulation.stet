// The general simulation. It plays out the years ahead under each policy, with a trial in each lane
// and a batch on each core.
import parallel
import ./books { Books }
import ./circle { Circle, Kind, Weekday, weeks_per_year }
import ./dice { Dice, lanes }
import ./evening { Counts }
import ./experiment { Experiment, Years }
import ./luck { Departure, Mood }
import ./outcome { Evenings, Outcome, Rate }
import ./policy { Policy }

// Drawing an evening's luck costs several times as much as playing it, so policies share the draw.
const max_policies_per_batch = 32

// A batch has totals for each kind under each of its policies, so this bounds its memory.
const max_groups_per_batch = 4096

const max_parts = 16

// Returns an outcome for each policy, in order.
pub fn run(circle: Circle, policies: [Policy], experiment: Experiment) -> List<Outcome> {
  claim are_outcomes_of(result, policies)

  batch_size = (max_groups_per_batch / circle.kinds.size).clamp(1, max_policies_per_batch)
  by_batch = parallel.filled_by(policies.size.ceil_div(batch_size), number => {
    first = number * batch_size
    run_trials(circle.kinds, policies[first..min(first + batch_size, policies.size)], experiment)
  })

  var outcomes = List<Outcome>()
  for number, batch in take by_batch {
    invariant are_outcomes_of(outcomes, policies[..min(number * batch_size, policies.size)])

    outcomes.append(batch)
  }

  outcomes
}

pub spec fn are_outcomes_of(outcomes: [Outcome], policies: [Policy]) -> Bool {
  outcomes.size == policies.size
    and every index, outcome in outcomes { outcome.policy == policies[index] }
}

fn run_trials(kinds: [Kind], policies: [Policy], experiment: Experiment) -> List<Outcome> {
  claim are_outcomes_of(result, policies)

  batches = experiment.trials.ceil_div(lanes)
  count = min(batches, max_parts)
  var parts = parallel.filled_by(count, part => {
    run_batches(kinds, policies, experiment, batches * part / count, batches * (part + 1) / count)
  })

  var sums = parts.remove(0)
  for later in parts { add_all(edit sums, later) }

  sums
}

fn run_batches(
  kinds: [Kind],
  policies: [Policy],
  experiment: Experiment,
  from: Size,
  to: Size,
) -> List<Outcome> {
  claim are_outcomes_of(result, policies)

  var sums = policies.map(policy => Outcome.empty(policy, kinds.size, experiment.years))
  for batch in from..to {
    add_all(edit sums, run_batch(kinds, policies, experiment, batch * lanes))
  }

  sums
}

fn add_all(edit sums: [Outcome], others: [Outcome]) {
  claim every index, sum in sums { sum.policy == (old sums)[index].policy }

  for index, edit sum in sums { sum.add(others[index]) }
}

// Runs one vector of trials. Any lanes past the last trial are played too, but aren't counted.
fn run_batch(
  kinds: [Kind],
  policies: [Policy],
  experiment: Experiment,
  first_trial: Size,
) -> List<Outcome> {
  trials = min(lanes, experiment.trials - first_trial)
  var dice = Dice(experiment.seed, first_trial)
  var runs = policies.map(policy => Run(kinds, policy, experiment.years))
  for year in 0..experiment.years {
    wishes = play_year(kinds, edit dice, edit runs)
    for edit each_run in runs { each_run.close_year(year, wishes, trials) }
  }

  var outcomes = List<Outcome>()
  for each_run in take runs { outcomes.push(each_run.finish(trials)) }
  outcomes
}

spec fn have_played(runs: [Run], kinds: [Kind], evenings: Int) -> Bool {
  every each_run in runs {
    each_run.books.is_for(kinds) and each_run.books.evenings == evenings
  }
}

// Returns how many evenings out each kind wished for, which is the same under every policy.
simd fn play_year(kinds: [Kind], edit dice: Dice, edit runs: [Run]) -> List<Counts> {
  proved require have_played(runs, kinds, 0)
  claim have_played(runs, kinds, 7 * weeks_per_year)

  var wishes = List.filled(kinds.size, [u32(0); lanes])
  var moods = List.filled(kinds.size, List<Mood>()), departures = List<Departure>()
  for week in 0..weeks_per_year {
    for days, day in Weekday.all {
      invariant have_played(runs, kinds, 7 * week + days)

      for index, kind in kinds {
        tonight = luck.draw_moods(edit dice, kind, day, edit moods[index])
        edit so_far = wishes[index]
        for k in 0..lanes { so_far[k] += u32(tonight[k]) }
      }

      for edit each_run in runs { each_run.books.play_evening(moods) }
    }

    luck.draw_departures(edit dice, kinds, edit departures)
    for edit each_run in runs {
      each_run.books.collect_dues(week)
      for departure in departures { each_run.books.replace_family(departure) }
    }
  }

  wishes
}

// One policy's progress through a vector of trials. `rates` has each kind's rate in each trial.
type Run { books: Books, outcome: Outcome, rates: List<[Rate; lanes]> }
  claim @books.policy == @outcome.policy

fn Run.new(kinds: [Kind], policy: Policy, years: Years) -> Run {
  Run {
    books: Books(kinds, policy),
    outcome: Outcome.empty(policy, kinds.size, years),
    rates: List.filled(kinds.size, [Rate {}; lanes]),
  }
}

fn Run.close_year(edit self, year: Size, wishes: [Counts], trials: Size) {
  claim @books.has_same_families(old @books), @books.evenings == 0

  for kind, tally in @books.close_year() {
    for k in 0..trials {
      evenings = Evenings {
        wishes: wishes[kind][k],
        requests: tally.requests[k],
        outings: tally.outings[k],
        sits: tally.sits[k],
      }

      @outcome.kinds[kind].evenings.add(evenings)
      @outcome.years[year].evenings.add(evenings)
      @rates[kind][k].add(evenings.rate())
    }
  }

  for k in 0..trials { @outcome.years[year].supply += @books.ledger(k).supply() }
}

fn Run.finish(take self, trials: Size) -> Outcome {
  for k in 0..trials {
    @outcome.ledger.add(@books.ledger(k))
    for index, edit kind in @outcome.kinds { kind.add_trial(@rates[index][k]) }
  }

  @outcome
}
