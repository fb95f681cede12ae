import ./circle { Kind }
import ./plain

const owls = Kind {
  name: "Owls",
  families: 3,
  free_evenings: [:fri, :sat],
  wish_percent: 40,
  sit_percent: 70,
  reserve: 3,
  plenty: 9,
  stays_years: 2,
}

const larks = Kind {
  name: "Larks",
  families: 2,
  free_evenings: [:sat, :sun],
  wish_percent: 15,
  sit_percent: 90,
  reserve: 0,
  plenty: 6,
}

test "caps on either side of the highest plenty have the plain version's outcomes" {
  caps: List<Tokens?> = [10, 9, 8, 6, none]
  policies = caps.map(cap => Policy { grant: 6, dues: 0, cap })
  experiment = Experiment { years: 1, trials: 3, seed: 1 }
  survey = run(Circle { kinds: [owls, larks] }, policies, experiment)
  for index, policy in policies {
    expected = plain.simulate_plainly([owls, larks], policy, 1, 3, 1)
    expect survey.summaries[index] == expected.summary()
    expect survey.outcome(index) == expected
  }

  expect survey.summaries[1].kinds != survey.summaries[2].kinds
}
