// The circles that the end-to-end tests study. Each is a Circle, which `run_on` writes as JSON.
import ../circle { Circle, Kind, Tokens }
import ../samples { owls }

pub const maple_street_json: Str = embed "../../examples/maple-street.json"
pub const seized_up_json: Str = embed "../../examples/seized-up.json"
const comfortable_json: Str = embed "../../examples/comfortable.json"

fn example(source: Str) -> Circle {
  circle.parse(source) catch e { panic("an example is bad: {e}") }
}

pub fn maple_street() -> Circle { example(maple_street_json) }

pub fn seized_up() -> Circle { example(seized_up_json) }

// This is the circle that has seized up, with 9 more tokens for each family.
pub fn comfortable() -> Circle { example(comfortable_json) }

// Gives Maple Street's kinds these balances, in order.
pub fn maple_street_with(balances: [List<Tokens>]) -> Circle {
  kinds = maple_street().kinds
  Circle {
    kinds: List.filled_by(kinds.size, index => Kind { ..kinds[index], balances: balances[index] }),
  }
}

// Every Friday, it asks for a sitter if it has a token.
pub const goer = Kind {
  name: "Goer",
  families: 1,
  free_evenings: [:fri],
  wish_percent: 100,
  sit_percent: 0,
  reserve: 0,
  plenty: 1,
}

// Every Friday, it offers to sit unless it has plenty.
pub fn sitter(plenty: Tokens) -> Kind {
  Kind { ..goer, name: "Sitter", wish_percent: 0, sit_percent: 100, reserve: plenty - 1, plenty }
}

// A goer and a sitter leave nothing to chance, so their reports can be worked out by hand.
pub fn pair(sitters_plenty: Tokens = 60) -> Circle {
  Circle { kinds: [goer, sitter(sitters_plenty)] }
}

// For that pair, a grant of 10 runs out in 10 evenings, and one of 50 fills the sitter up in 10.
pub const three_grants = "--grants 10,30,50 --dues 0 --caps none --years 2 --trials 3"

pub fn running_pair(goer_has: Tokens, sitter_has: Tokens) -> Circle {
  Circle {
    kinds: [Kind { ..goer, balances: [goer_has] }, Kind { ..sitter(100), balances: [sitter_has] }],
  }
}

pub const dormant = Kind {
  name: "Dormant",
  families: 2,
  free_evenings: [],
  wish_percent: 0,
  sit_percent: 0,
  reserve: 0,
  plenty: 1,
}

// With a plenty of 5, these have few default policies, which suits a test that runs many studies.
pub const frugal = Kind { ..owls, families: 2, reserve: 2, plenty: 5 }

// Returns a kind with everyday habits, and a family for each balance.
pub fn neighbors(name: Str, balances: [Tokens]) -> Kind {
  Kind {
    name,
    families: balances.size,
    free_evenings: [:fri, :sat],
    wish_percent: 20,
    sit_percent: 60,
    reserve: 4,
    plenty: 14,
    balances: copy balances,
  }
}

// A minority likes to keep many tokens, and nobody leaves.
pub fn spenders_and_savers() -> Circle {
  savers = Kind { ..neighbors("Savers", [28; 10]), reserve: 30, plenty: 50 }
  Circle { kinds: [neighbors("Spenders", [1; 12]), savers] }
}

// Half of the families have every token, and nobody leaves.
pub fn uneven_glut(balance: Tokens) -> Circle {
  Circle { kinds: [neighbors("All", List.filled(10, Tokens(0)) + List.filled(10, balance))] }
}
