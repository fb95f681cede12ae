// The kinds of family that several modules' tests use. A test that needs another kind changes one
// of these, and gives it a name of its own.
import ./circle { Circle, Kind, Tokens }

// They both go out and sit, and they come and go.
pub const owls = Kind {
  name: "Owls",
  families: 3,
  free_evenings: [:fri, :sat],
  wish_percent: 40,
  sit_percent: 70,
  reserve: 3,
  plenty: 9,
  stays_years: 2,
}

// They mostly sit, share only Saturdays with the owls, and never hoard or leave.
pub const larks = Kind {
  name: "Larks",
  families: 2,
  free_evenings: [:sat, :sun],
  wish_percent: 15,
  sit_percent: 90,
  reserve: 0,
  plenty: 12,
}

// The least that can trade: two families, on one evening a week.
pub const wrens = Kind {
  name: "Wrens",
  families: 2,
  free_evenings: [:fri],
  wish_percent: 50,
  sit_percent: 50,
  reserve: 4,
  plenty: 10,
}

// Returns wrens that never hoard. Their plenty is what the default lists go by.
pub fn kind_with(plenty: Tokens) -> Kind { Kind { ..wrens, reserve: 0, plenty } }

pub fn circle_with(plenty: Tokens) -> Circle { Circle { kinds: [kind_with(plenty)] } }

pub fn running_with(plenty: Tokens, balances: [Tokens]) -> Circle {
  Circle { kinds: [Kind { ..kind_with(plenty), families: balances.size, balances: copy balances }] }
}
