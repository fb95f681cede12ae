// Summarizes many policies for a small circle, with a policy in each lane and a trial on each core.
// The totals are exactly those of simulation.stet.
import parallel
import ./circle { Circle, Kind, weeks_per_year }
import ./diary { Diary }
import ./dice { Dice }
import ./layout { Layout, Rules, panel_size }
import ./model { Week }
import ./outcome { Rate, Summary }
import ./panel { Panel }
import ./policy { Policy }
import ./simulation { Experiment }

// Returns whether a byte can hold every balance, and every count of families.
pub fn fits(circle: Circle, policies: [Policy]) -> Bool {
  diary.fits(circle) and policies.all(layout.fits)
}

// A panel takes as long empty as full. By measurement, that's as long as simulation.stet takes for
// 24 policies, and for 60 more times the chance that a free family is an asker or a sitter.
pub fn is_quicker(circle: Circle, policies: [Policy]) -> Bool {
  require fits(circle, policies)

  var moods = 0, cost = 0
  for kind in circle.kinds {
    weekly = kind.families * kind.free_days()
    moods += weekly
    cost += weekly * (24 + 60 * Int(kind.wish_percent + kind.sit_percent) / 100)
  }

  Layout(policies).panels.size * cost < policies.size * moods
}

// Each part has sums of its own, so there are few. Cores that run out of batches join in on the
// parts of another's.
const parts_per_fold = 4
const parts_per_batch = 8

// The panels of a pass share the drawing of the luck. This bounds the memory of their sums.
const max_panels_per_pass = 8

// Returns a summary for each policy, in order.
pub fn run(circle: Circle, policies: [Policy], experiment: Experiment) -> List<Summary> {
  require fits(circle, policies)

  kinds = circle.kinds
  Layout { panels, positions } = Layout(policies)
  passes = panels.chunks(max_panels_per_pass).map(rules => run_pass(kinds, rules, experiment))
  List.filled_by(policies.size, index => {
    panel_index = positions[index] / panel_size
    totals = passes[panel_index / max_panels_per_pass]
    counts = totals.panels[panel_index % max_panels_per_pass]
    k = positions[index] % panel_size
    Summary {
      policy: policies[index],
      kinds: List.filled_by(kinds.size, kind => Rate {
        outings: counts.outings[kind][k],
        wishes: totals.wishes[kind],
      }),
      requests: counts.requests[k],
      final_supply: counts.supply[k],
    }
  })
}

fn run_pass(kinds: [Kind], rules: [Rules], experiment: Experiment) -> Totals<Int> {
  parallel.fold(
    experiment.trials.ceil_div(dice.lanes),
    parts_per_fold,
    Totals<Int>(kinds.size, rules.size),
    (edit sums, index) => {
      sums.add(widened(run_batch(kinds, rules, experiment, index * dice.lanes)))
    },
    (edit sums, take later) => sums.add(later),
  )
}

// Runs the trials whose dice share a vector. A u32 has room for 32 of the longest trials.
fn run_batch(
  kinds: [Kind],
  rules: [Rules],
  experiment: Experiment,
  first_trial: Size,
) -> Totals<u32> {
  weeks = experiment.years * weeks_per_year
  starts = diary.week_starts(Dice(experiment.seed, first_trial), kinds, weeks)
  parallel.fold(
    min(dice.lanes, experiment.trials - first_trial),
    parts_per_batch,
    Totals<u32>(kinds.size, rules.size),
    (edit sums, lane) => run_trial(kinds, rules, starts, lane, edit sums),
    (edit sums, take later) => sums.add(later),
  )
}

fn run_trial(kinds: [Kind], rules: [Rules], starts: [Dice], lane: Size, edit totals: Totals<u32>) {
  require starts.size <= panel.max_weeks

  var luck = Diary(kinds), panels = rules.map(panel_rules => Panel(kinds, panel_rules))
  spec var weeks: List<Week> = []
  for first in 0..starts.size by dice.lanes {
    invariant weeks.size == first, panels.size == rules.size
    invariant every index, each_panel in panels {
      each_panel.has_played(kinds, rules[index], weeks)
    }

    luck.draw(kinds, starts[first..min(first + dice.lanes, starts.size)], lane)
    spec more = weeks + luck.first_weeks(luck.weeks)
    for index, edit each_panel in panels {
      invariant panels.size == rules.size
      invariant every other, played in panels {
        played.has_played(kinds, rules[other], if other < index { more } else { weeks })
      }

      each_panel.play(rules[index], luck, proof_only(kinds), proof_only(weeks))
    }

    spec weeks = more
  }

  add_all(edit totals.wishes, luck.wishes)
  for index, played in panels {
    totals.panels[index].add(played.outings, played.requests, played.supply)
  }
}

// Sums over trials. `wishes` and `outings` are by kind.
type Totals<N> { wishes: List<Int>, panels: List<PanelTotals<N>> }

type PanelTotals<N> {
  outings: List<[N; panel_size]>,
  requests: [N; panel_size],
  supply: [N; panel_size],
}

fn Totals.new<N: Addable>(kinds: Size, panels: Size) -> Totals<N> {
  zeros: [N; panel_size] = [0; panel_size]
  empty = PanelTotals { outings: List.filled(kinds, zeros), requests: zeros, supply: zeros }
  Totals { wishes: List.filled(kinds, 0), panels: List.filled(panels, empty) }
}

fn Totals.add<N: Addable>(edit self, other: Totals<N>) {
  add_all(edit @wishes, other.wishes)
  for index, added in other.panels {
    @panels[index].add(added.outings, added.requests, added.supply)
  }
}

fn PanelTotals.add<N: Addable>(edit self, outings: [[N; panel_size]], requests: [N], supply: [N]) {
  for kind, edit sums in @outings { add_all(edit sums, outings[kind]) }
  add_all(edit @requests, requests)
  add_all(edit @supply, supply)
}

fn add_all<N: Addable>(edit sums: [N], others: [N]) {
  for index, edit sum in sums { sum += others[index] }
}

fn widened(totals: Totals<u32>) -> Totals<Int> {
  panels = totals.panels.map(narrow => PanelTotals {
    outings: narrow.outings.map(counts => as_ints(counts)),
    requests: as_ints(narrow.requests),
    supply: as_ints(narrow.supply),
  })

  Totals { wishes: totals.wishes, panels }
}

fn as_ints(counts: panel.Counts) -> [Int; panel_size] {
  var wide = [0; panel_size]
  for k, count in counts { wide[k] = count }
  wide
}
