import random
import ./circle { Tokens, Weekday }
import ./reference
import ./samples { owls }
import ./simulation

const maple_street: [u8] = embed "../examples/maple-street.json"

// Checks every `step`th policy against the reference.
fn expect_reference_summaries(
  kinds: [Kind],
  policies: [Policy],
  experiment: Experiment,
  step: Size,
) {
  Experiment { years, trials, seed } = experiment
  summaries = run(Circle { kinds }, policies, experiment)
  expect summaries.map(summary => summary.policy) == policies
  for index in 0..policies.size by step {
    expect summaries[index]
      == reference.simulate(kinds, policies[index], years, trials, seed).summary()
  }
}

test "the example matches the reference, with more policies than a panel holds" {
  policies = List.filled_by(330, n => {
    Policy { grant: u16(n % 15 + 1), dues: u16(n / 15 % 7), cap: u16(15 + n / 105 * 5) }
  })

  experiment = Experiment { years: 2, trials: 1, seed: 1 }
  expect_reference_summaries(circle.parse(maple_street).kinds, policies, experiment, 29)
}

test "the totals match the reference's, over a full vector of trials and part of another" {
  policies = [Policy { grant: 4, dues: 0, cap: none }, Policy { grant: 5, dues: 3, cap: 7 }]
  expect_reference_summaries([owls], policies, Experiment { years: 1, trials: 35, seed: 1 }, 1)
}

test "the totals match the reference's, with more policies than a pass holds" {
  policies = List.filled_by(2600, n => Policy { grant: u16(n % 10), dues: u16(n / 10), cap: none })
  expect_reference_summaries([owls], policies, Experiment { years: 1, trials: 1, seed: 2 }, 23)
}

test "the totals match the reference's, when families and tokens fill a byte" {
  kind = Kind {
    ..owls,
    families: 255,
    wish_percent: each(u16(50), 100),
    sit_percent: 100,
    reserve: 254,
    plenty: 255,
  }

  policies = [
    Policy { grant: 255, dues: 65_535, cap: none },
    Policy { grant: 255, dues: 52, cap: 256 },
    Policy { grant: 254, dues: 0, cap: 255 },
    Policy { grant: 128, dues: 0, cap: 129 },
  ]
  expect_reference_summaries([kind], policies, Experiment { years: 1, trials: 1, seed: 3 }, 1)
}

// Favors both ends of the range.
fn any_up_to(edit rng: random.Rng, most: Int) -> u16 {
  u16(rng.between(-most / 4 - 1, most + most / 4 + 1).clamp(0, most))
}

test "the totals match the reference's, for generated circles and policies" (
  seed: Int,
  is_rich: Bool,
) {
  var rng = random.new(seed)
  most_tokens = if is_rich { 255 } else { 8 }
  kinds = List.filled_by(rng.between(1, 4), index => {
    reserve = any_up_to(edit rng, most_tokens - 1)
    free_evenings = List.filled_by(rng.below(4), _ => Weekday.all[rng.between(4, 6)])
    most_percent = if free_evenings.is_empty() { 0 } else { 100 }
    Kind {
      name: "Kind {index}",
      families: rng.between(1, 5),
      free_evenings,
      wish_percent: any_up_to(edit rng, most_percent),
      sit_percent: any_up_to(edit rng, most_percent),
      reserve,
      plenty: reserve + 1 + any_up_to(edit rng, most_tokens - reserve - 1),
      stays_years: if rng.below(2) == 0 { 1 } else { none },
    }
  })

  policies = List.filled_by(3, _ => {
    grant = any_up_to(edit rng, most_tokens)
    cap: Tokens? = if rng.below(3) == 0 { none } else { grant + any_up_to(edit rng, 4) }
    Policy { grant, dues: any_up_to(edit rng, most_tokens), cap }
  })

  expect_reference_summaries(kinds, policies, Experiment { years: 1, trials: 2, seed }, 1)
}

// A run only compares the featured policy, and the tests above only sample a full panel.
test "every policy in a full panel has the general simulation's totals" (seed: Int) {
  var rng = random.new(seed)
  others = Kind { ..owls, name: "Others", wish_percent: any_up_to(edit rng, 100), plenty: 12 }
  circle = Circle { kinds: [owls, others] }
  policies = List.filled_by(330, _ => {
    grant = any_up_to(edit rng, 12)
    cap: Tokens? = if rng.below(4) == 0 { none } else { grant + any_up_to(edit rng, 3) }
    Policy { grant, dues: any_up_to(edit rng, 60), cap }
  })

  experiment = Experiment { years: 1, trials: 2, seed }
  expect run(circle, policies, experiment)
    == simulation.run(circle, policies, experiment).map(outcome => outcome.summary())
}

test "every policy of a running circle has the general simulation's totals" (
  seed: Int,
  is_rich: Bool,
) {
  var rng = random.new(seed)
  most = if is_rich { 255 } else { 14 }
  kinds = [owls, Kind { ..owls, name: "Others", plenty: u16(most) }].map(kind => Kind {
    ..kind,
    balances: List.filled_by(3, _ => any_up_to(edit rng, most)),
  })

  circle = Circle { kinds }
  drawn = List.filled_by(400, _ => {
    grant = any_up_to(edit rng, most / 2)
    cap: Tokens? = if rng.below(4) == 0 { none } else { grant + any_up_to(edit rng, most) }
    one_off = i32(rng.between(-1, 1) * any_up_to(edit rng, most + most / 2))
    Policy { one_off, grant, dues: any_up_to(edit rng, 20), cap }
  })

  policies = drawn.filter(policy => fits(circle, [policy]))
  experiment = Experiment { years: 1, trials: 2, seed }
  expect run(circle, policies, experiment)
    == simulation.run(circle, policies, experiment).map(outcome => outcome.summary())
}

test "a running circle is swept just if each balance fits a byte, before and after the one-off" {
  circle = Circle { kinds: [Kind { ..owls, balances: [0, 250, 7] }] }
  uncapped = Policy { grant: 4, dues: 0, cap: none }
  policies = [
    Policy { ..uncapped, one_off: 5 },
    Policy { ..uncapped, one_off: -65_535 },
    Policy { ..uncapped, one_off: 65_535, cap: 255 },
    Policy { ..uncapped, one_off: 256, cap: 8 },
  ]
  expect fits(circle, policies)
  expect_reference_summaries(circle.kinds, policies, Experiment { years: 1, trials: 2, seed: 1 }, 1)

  expect not fits(circle, [Policy { ..uncapped, one_off: 6 }])
  expect not fits(circle, [Policy { ..uncapped, one_off: 6, cap: 256 }])
  expect not fits(Circle { kinds: [Kind { ..owls, balances: [0, 256, 7] }] }, [policies[1]])
}

test "with every balance equal to the grant, a sweep has a new circle's totals" (
  grant: u8,
  seed: Int,
) {
  kind = Kind { ..owls, reserve: 100, plenty: 255 }
  running = Kind { ..kind, balances: List.filled(kind.families, Tokens(grant)) }
  policies = [
    Policy { grant, dues: 0, cap: none },
    Policy { grant, dues: 9, cap: Tokens(grant) + 2 },
  ]
  experiment = Experiment { years: 1, trials: 2, seed }
  expect run(Circle { kinds: [running] }, policies, experiment)
    == run(Circle { kinds: [kind] }, policies, experiment)
}

test "a sweep is chosen for many policies, and the busier the families the more it needs" {
  policies = List.filled_by(200, n => Policy { grant: u16(n), dues: 0, cap: none })
  quiet = Circle { kinds: [Kind { ..owls, wish_percent: 10, sit_percent: 30 }] }
  busy = Circle { kinds: [Kind { ..owls, wish_percent: 100, sit_percent: 100 }] }
  expect not is_quicker(quiet, policies[..20])
  expect is_quicker(quiet, policies[..100]) and not is_quicker(busy, policies[..100])
  expect is_quicker(busy, policies)
}
