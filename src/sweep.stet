// Summarizes many policies for a small circle, with a policy in each lane and a trial on each core.
// The totals are exactly those of simulation.stet.
import parallel
import ./circle { Circle, Kind, weeks_per_year }
import ./diary { Diary }
import ./dice { Dice }
import ./layout { Layout, Rules, panel_size }
import ./outcome { Rate, Summary }
import ./panel { Panel }
import ./policy { Policy }
import ./simulation { Experiment }

// Returns whether a byte can hold every balance, and every count of families.
pub fn fits(circle: Circle, policies: [Policy]) -> Bool {
  diary.fits(circle) and policies.all(layout.fits)
}

const parts_per_fold = 16
const parts_per_batch = 8

// Returns a summary for each policy, in order.
pub fn run(circle: Circle, policies: [Policy], experiment: Experiment) -> List<Summary> {
  require fits(circle, policies)

  kinds = circle.kinds
  Layout { panels: rules, positions } = Layout(policies)
  totals = parallel.fold(
    experiment.trials.ceil_div(dice.lanes),
    parts_per_fold,
    Totals(kinds.size, rules.size),
    (edit sums, index) => sums.add(run_batch(kinds, rules, experiment, index * dice.lanes)),
    (edit sums, take later) => sums.add(later),
  )

  List.filled_by(policies.size, index => Summary {
    policy: policies[index],
    kinds: List.filled_by(kinds.size, kind => Rate {
      outings: totals.outings[kind][positions[index]],
      wishes: totals.wishes[kind],
    }),
    requests: totals.requests[positions[index]],
    final_supply: totals.supply[positions[index]],
  })
}

// Runs the trials whose dice share a vector. Cores that have no batch left join in on these.
fn run_batch(kinds: [Kind], rules: [Rules], experiment: Experiment, first_trial: Size) -> Totals {
  weeks = experiment.years * weeks_per_year
  starts = diary.week_starts(Dice(experiment.seed, first_trial), kinds, weeks)
  parallel.fold(
    min(dice.lanes, experiment.trials - first_trial),
    parts_per_batch,
    Totals(kinds.size, rules.size),
    (edit sums, lane) => run_trial(kinds, rules, starts, lane, edit sums),
    (edit sums, take later) => sums.add(later),
  )
}

fn run_trial(kinds: [Kind], rules: [Rules], starts: [Dice], lane: Size, edit totals: Totals) {
  var luck = Diary(kinds), panels = rules.map(panel_rules => Panel(kinds, panel_rules))
  for some_starts in starts.chunks(dice.lanes) {
    luck.draw(kinds, some_starts, lane)
    for index, edit each_panel in panels { each_panel.play(rules[index], luck) }
  }

  add_all(edit totals.wishes, luck.wishes)
  for index, each_panel in panels { totals.add_panel(index, each_panel) }
}

// Sums over trials. Wishes are by kind, outings by kind and then lane, and the rest by lane.
type Totals { wishes: List<Int>, outings: List<List<Int>>, requests: List<Int>, supply: List<Int> }

fn Totals.new(kinds: Size, panels: Size) -> Totals {
  zeros = List.filled(panels * panel_size, 0)
  Totals {
    wishes: List.filled(kinds, 0),
    outings: List.filled(kinds, zeros),
    requests: zeros,
    supply: zeros,
  }
}

fn Totals.add(edit self, other: Totals) {
  add_all(edit @wishes, other.wishes)
  for kind, edit outings in @outings { add_all(edit outings, other.outings[kind]) }
  add_all(edit @requests, other.requests)
  add_all(edit @supply, other.supply)
}

fn add_all(edit sums: [Int], others: [Int]) {
  for index, edit sum in sums { sum += others[index] }
}

fn Totals.add_panel(edit self, index: Size, added: Panel) {
  for kind, edit outings in @outings { add_counts(edit outings, index, added.outings[kind]) }
  add_counts(edit @requests, index, added.requests)
  add_counts(edit @supply, index, added.supply)
}

fn add_counts(edit sums: [Int], panel_index: Size, counts: panel.Counts) {
  for k, edit sum in sums.chunk(panel_index, panel_size) { sum += counts[k] }
}
