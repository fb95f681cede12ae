import ./circle { Percent, Tokens }
import ./reference
import ./samples { larks, owls }

fn expect_reference_outcomes(kinds: [Kind], policies: [Policy], experiment: Experiment) {
  Experiment { years, trials, seed } = experiment
  expect run(Circle { kinds }, policies, experiment)
    == policies.map(policy => reference.simulate(kinds, policy, years, trials, seed))
}

test "the totals match the reference's, over a full vector and part of another" {
  policies = [Policy { grant: 4, dues: 0, cap: none }, Policy { grant: 5, dues: 3, cap: 7 }]
  expect_reference_outcomes([owls, larks], policies, Experiment { years: 2, trials: 35, seed: 1 })
}

test "the totals match the reference's, with more policies than a batch holds" {
  policies = List.filled_by(35, n => Policy { grant: u16(n % 9), dues: u16(n / 9), cap: none })
  expect_reference_outcomes([owls], policies, Experiment { years: 1, trials: 1, seed: 2 })
}

type FewFamilies = Int where 1 <= it <= 3

data Habits {
  families: FewFamilies,
  is_weekend_free: Bool,
  wish_percent: Percent,
  sit_percent: Percent,
  reserve: Tokens,
  plenty: Tokens,
  leaves: Bool,
} where reserve < plenty

fn Habits.kind(self, name: Str) -> Kind {
  Kind {
    name,
    families: @families,
    free_evenings: if @is_weekend_free { [:fri, :sat] } else { [:fri] },
    wish_percent: @wish_percent,
    sit_percent: @sit_percent,
    reserve: @reserve,
    plenty: @plenty,
    stays_years: if @leaves { 1 } else { none },
  }
}

test "the totals match the reference's, for any habits and policy" (
  first: Habits,
  second: Habits,
  policy: Policy,
  seed: Int,
) {
  kinds = [first.kind("First"), second.kind("Second")]
  expect_reference_outcomes(kinds, [policy], Experiment { years: 1, trials: 2, seed })
}

type Handful = Tokens where it <= 15
type SmallOneOff = i32 where -15 <= it <= 15

test "a running circle's totals match the reference's" (
  today: [Handful; 5],
  one_off: SmallOneOff,
  cap: Handful?,
  seed: Int,
) {
  balances = today.map(balance => Tokens(balance))
  kinds = [
    Kind { ..owls, balances: copy balances[..3] },
    Kind { ..larks, balances: copy balances[3..] },
  ]
  policy = Policy { one_off, grant: min(4, cap else 4), dues: 3, cap }
  expect_reference_outcomes(kinds, [policy], Experiment { years: 1, trials: 2, seed })
}

test "a running circle's totals match the reference's, at the ends of each range" {
  kinds = [
    Kind { ..owls, balances: [0, 65_535, 65_000], reserve: 65_000, plenty: 65_535 },
    Kind { ..larks, balances: [1, 65_534] },
  ]
  policy = Policy {
    one_off: each(i32(-65_535), -1, 1, 65_535),
    grant: 0,
    dues: 0,
    cap: each(none, u16(0), 65_534),
  }

  expect_reference_outcomes(kinds, [policy], Experiment { years: 1, trials: 1, seed: 1 })
}

test "with every balance equal to the grant, every kind fares as in a new circle" (
  grant: Handful,
  dues: Handful,
  room: Handful?,
  seed: Int,
) {
  kinds: List<Kind> = [owls, larks]
  running = kinds.map(kind => Kind { ..kind, balances: List.filled(kind.families, Tokens(grant)) })
  policy = Policy { grant, dues, cap: room.map(more => Tokens(grant + more)) }
  experiment = Experiment { years: 2, trials: 3, seed }
  fresh = run(Circle { kinds }, [policy], experiment)[0]
  resumed = run(Circle { kinds: running }, [policy], experiment)[0]
  expect resumed.kinds == fresh.kinds and resumed.years == fresh.years
}

test "too few tokens mean hoarding, and too many mean no sitters" {
  kinds: List<Kind> = [Kind { ..owls, families: 6 }]
  policies = [0, 1, 4, 8, 9].map(grant => Policy { grant: u16(grant), dues: 0, cap: none })
  outcomes = run(Circle { kinds }, policies, Experiment { years: 1, trials: 32, seed: 1 })
  [broke, scarce, enough, glut, flooded] = outcomes.map(outcome => outcome.kinds[0].evenings) else {
    panic("there's an outcome for each policy")
  }

  expect broke.requests == 0
  expect scarce.requests < scarce.wishes / 2 and scarce.outings < enough.outings * 2 / 3
  expect glut.requests > glut.wishes * 9 / 10 and glut.outings < enough.outings * 2 / 3
  expect flooded.requests == flooded.wishes and flooded.outings == 0
  expect outcomes.all(outcome => outcome.kinds[0].evenings.wishes == broke.wishes)
}
