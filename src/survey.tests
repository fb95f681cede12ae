import sim
import tasks
import ./circle { Kind }
import ./reference
import ./samples { larks, owls }

// These have plenty before the owls do.
const modest = Kind { ..larks, plenty: 6 }

test "caps on either side of the highest plenty have the reference's outcomes" {
  caps: List<Tokens?> = [10, 9, 8, 6, none]
  policies = caps.map(cap => Policy { grant: 6, dues: 0, cap })
  experiment = Experiment { years: 1, trials: 3, seed: 1 }
  survey = run(Circle { kinds: [owls, modest] }, policies, experiment)
  for index, policy in policies {
    expected = reference.simulate([owls, modest], policy, 1, 3, 1)
    expect survey.summaries[index] == expected.summary()
    expect survey.outcome(index) == expected
  }

  expect survey.summaries[1].kinds != survey.summaries[2].kinds
}

// The highest plenty is 9, and a top-up of 4 would take the richest family to 12.
test "a cap that stops no sitter still limits a top-up" {
  kinds: List<Kind> = [Kind { ..owls, balances: [1, 8, 3] }, Kind { ..modest, balances: [0, 5] }]
  one_off = each(i32(-4), 0, 4)
  caps: List<Tokens?> = [none, 12, 11, 9, 8]
  policies = caps.map(cap => Policy { one_off, grant: 6, dues: 0, cap })
  survey = run(Circle { kinds }, policies, Experiment { years: 1, trials: 3, seed: 1 })
  for index, policy in policies {
    expected = reference.simulate(kinds, policy, 1, 3, 1)
    expect survey.summaries[index] == expected.summary()
    expect survey.outcome(index) == expected
  }

  expect survey.outcomes.size == if one_off > 0 { 4 } else { 2 }
}

test "many policies have the same outcomes, whether or not they fit in bytes" {
  (plenty, highest_grant) = each((255, 255), (256, 255), (255, 256))
  circle = Circle { kinds: [owls, Kind { ..larks, plenty: u16(plenty) }] }
  policies = List.filled_by(200, n => Policy { grant: u16(highest_grant - n), dues: 9, cap: 300 })
  experiment = Experiment { years: 1, trials: 2, seed: 1 }
  survey = run(circle, policies, experiment)
  expected = simulation.run(circle, policies, experiment)
  expect survey.outcomes.is_empty() == (plenty == 255 and highest_grant == 255)
  expect survey.summaries == expected.map(outcome => outcome.summary())
  expect survey.outcome(199) == expected[199]
}

test "a summary that the second simulation doesn't bear out stops the program" {
  policies = List.filled_by(200, n => Policy { grant: u16(n), dues: 0, cap: none })
  var survey = run(Circle { kinds: [owls] }, policies, Experiment { years: 1, trials: 1, seed: 1 })
  survey.summaries[4].kinds[0].outings += 1
  sim.allow_panics(1)
  expect tasks.isolated(() => survey.outcome(4)) fails tasks.StopReport { .. }
}
