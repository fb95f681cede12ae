import ./circle { Kind }
import ./outcome { Evenings, YearOutcome }
import ./samples { wrens }

const leaving = Kind { ..wrens, reserve: 0, plenty: 9, stays_years: 1 }
const grant_of_10 = Policy { grant: 10, dues: 0, cap: none }

// One for each way that a policy can come to be featured.
fn reasons() -> List<Reason> {
  [:usual_pick, :plain_instead_of(Summary { policy: grant_of_10, kinds: [] }), :closest]
}

// Returns the conclusion's lines that begin this way, in a study of 5 trials with a minimum of 50%.
fn lines_about(
  start: Str,
  kind: Kind,
  policy: Policy,
  years: [YearOutcome],
  reason: Reason,
) -> List<Text> {
  study = Study {
    circle: Circle { kinds: [kind] },
    experiment: Experiment { years: years.size, trials: 5, seed: 1 },
    minimum: 50,
    allowance: none,
    summaries: [],
  }

  featured = Outcome { ..Outcome.empty(policy, 1, years.size), years: copy years }
  conclusion = study.conclusion(featured, reason)
  conclusion.lines().filter(line => line.starts_with(start)).map(line => "{line}")
}

// Two families in five trials have a tenth of the supply each.
fn drift_warnings(earlier: Int, last: Int, reason: Reason) -> List<Text> {
  if reason is :closest or 95 * earlier <= 100 * last <= 105 * earlier { return [] }
  change = "from {earlier / 10}.{earlier % 10} to {last / 10}.{last % 10}"
  ["The supply hasn't settled: tokens per family go {change} in the last year. Try more --years."]
}

test "a recommendation is warned of just if its last year moves the supply by over 5%" {
  reason = each(reasons())
  before = each([], [0], [900, 3])
  earlier = each(0, 1, 19, 20, 21, 100, 139)
  for last in 0..=150 {
    years = (before + [earlier, last]).map(supply => YearOutcome { supply })
    expect lines_about("The supply", leaving, grant_of_10, years, reason)
      == drift_warnings(earlier, last, reason)
  }
}

test "a one-year study is compared with its starting supply, after any one-off" {
  reason = each(reasons())
  running = Kind { ..leaving, balances: [1, 19] }
  (kind, policy, start) = each(
    (leaving, grant_of_10, 20),
    (leaving, Policy { ..grant_of_10, grant: 0 }, 0),
    (running, Policy { ..grant_of_10, grant: 3 }, 20),
    (running, Policy { ..grant_of_10, one_off: 4 }, 28),
    (running, Policy { ..grant_of_10, one_off: 4, cap: 20 }, 25),
    (running, Policy { ..grant_of_10, one_off: -4 }, 15),
  )
  for supply in 0..=150 {
    expect lines_about("The supply", kind, policy, [YearOutcome { supply }], reason)
      == drift_warnings(5 * start, supply, reason)
  }
}

// Rates that print the same don't always tie, so `place` ranks them from the best to the worst.
table Sample    | outings: Int | wishes: Int | place: Int | is_too_low: Bool | shown: Str {
  no_wishes     | 0            | 0           | 1          | false            | "100.0%"
  perfect       | 7            | 7           | 1          | false            | "100.0%"
  half          | 1            | 2           | 2          | false            | "50.0%"
  nearly_half   | 99_999       | 200_000     | 3          | true             | "49.9%"
  a_little_less | 49_999       | 100_000     | 4          | true             | "49.9%"
  third         | 1            | 3           | 5          | true             | "33.3%"
  busy_third    | 200          | 600         | 5          | true             | "33.3%"
  seized_up     | 0            | 1           | 6          | true             | "0.0%"
}

test "a recommendation's first worst year is named just if it's below the minimum" {
  reason = each(reasons())
  samples = List.filled_by(each(1..4), _ => each(Sample.all))
  years = samples.map(sample => YearOutcome {
    evenings: Evenings { wishes: sample.wishes, requests: sample.wishes, outings: sample.outings },
  })

  var worst = 0
  for index, sample in samples {
    if sample.place > samples[worst].place { worst = index }
  }

  var expected = List<Text>()
  if reason is not :closest and samples[worst].is_too_low {
    shown = samples[worst].shown
    expected.push("In year {worst + 1}, the circle as a whole gets only {shown} of its wishes.")
  }

  expect lines_about("In year", leaving, grant_of_10, years, reason) == expected
}

test "the warnings come in order, before the line about --prefer-plain" {
  staying = Kind { ..leaving, stays_years: none, balances: [1, 19] }
  years = [YearOutcome { evenings: Evenings { wishes: 4, requests: 1, outings: 1 }, supply: 10 }]
  expect lines_about("", staying, grant_of_10, years, reasons()[1])[4..] == [
    "The supply hasn't settled: tokens per family go from 10.0 to 1.0 in the last year. Try more --years.",
    "No active kind has stays_years, so the newcomer's grant wasn't put to the test.",
    "In year 1, the circle as a whole gets only 25.0% of its wishes.",
    "Without --prefer-plain, it would be no top-up or levy, no dues and no cap, with 0.0 evenings out a year.",
  ]
}
