// What the sweep has to work out: one policy in one trial, with exact numbers and no lanes. Only
// claims use this.
import ./diary { Entrant }
import ./lottery { Bid }
import ./circle { Kind, weeks_per_year }
import ./policy { Policy }

// A trial's luck is a list of weeks.
pub spec data Week { evenings: List<Lists>, leavers: List<u8> }

// The families that might trade on one evening.
pub spec data Lists { askers: List<Entrant>, sitters: List<Entrant> }

pub spec fn ticket_of(entrant: Entrant) -> u16 { u16(entrant.mood[0] + 256 * entrant.mood[1]) }

pub spec fn is_asking(entrant: Entrant, had: Int) -> Bool { had > entrant.mood[2] }

pub spec fn is_offering(entrant: Entrant, had: Int, cap: Int) -> Bool {
  had < entrant.mood[3] and had < cap
}

// `had` has the balances that the families began the evening with.
pub spec fn asker_bids(had: [Int], askers: [Entrant]) -> [Bid] {
  askers.map(asker => Bid {
    family: asker.family,
    ticket: ticket_of(asker),
    has_entered: is_asking(asker, had.get(asker.family) else 0),
  })
}

pub spec fn sitter_bids(had: [Int], sitters: [Entrant], cap: Int) -> [Bid] {
  sitters.map(sitter => Bid {
    family: sitter.family,
    ticket: ticket_of(sitter),
    has_entered: is_offering(sitter, had.get(sitter.family) else 0, cap),
  })
}

// An evening's two lotteries.
pub spec data Evening { asking: List<Bid>, offering: List<Bid> }

pub spec fn Evening.new(had: [Int], lists: Lists, cap: Int) -> Evening {
  Evening { asking: asker_bids(had, lists.askers), offering: sitter_bids(had, lists.sitters, cap) }
}

pub spec fn Evening.requests(self) -> Int { lottery.entrants(@asking, 0) }

pub spec fn Evening.matches(self) -> Int { min(@requests(), lottery.entrants(@offering, 0)) }

pub spec fn Evening.goes_out(self, family: Int) -> Bool {
  lottery.has_won(@asking, @matches(), family, @asking.size)
}

pub spec fn Evening.sits(self, family: Int) -> Bool {
  lottery.has_won(@offering, @matches(), family, @offering.size)
}

// `roster` has each family's kind.
pub spec fn Evening.outings(self, roster: [u8], kind: Int) -> Int {
  lottery.winners(@asking, @matches(), roster, kind, @asking.size)
}

pub proof fn an_evening_keeps_the_rules(had: [Int], lists: Lists, cap: Int, family: Int) {
  require diary.is_one_evening(lists.askers, lists.sitters), 0 <= family < had.size

  spec evening = Evening.new(had, lists, cap)

  // No family sits and goes out on the same evening.
  claim not (evening.goes_out(family) and evening.sits(family))

  // It has a token to pay with, or room under the cap for the one that it earns.
  claim if evening.goes_out(family) { had[family] >= 1 }
  claim if evening.sits(family) { had[family] + 1 <= cap }

  // Every place in both lotteries is won, so every evening out has a sitter.
  claim lottery.places_left(evening.asking, evening.matches(), lists.askers.size) == 0
  claim lottery.places_left(evening.offering, evening.matches(), lists.sitters.size) == 0

  // No request is refused while a willing sitter is idle.
  claim every i, request in evening.asking {
    every j, offer in evening.offering {
      not request.has_entered
        or not offer.has_entered
        or lottery.wins(evening.asking, evening.matches(), i)
        or lottery.wins(evening.offering, evening.matches(), j)
    }
  }
}

// How things stand under a policy. `balances` is by family, and `outings` is by kind.
pub spec data Account { balances: List<Int>, outings: List<Int>, requests: Int }

// Lists each family's kind.
pub spec fn roster(kinds: [Kind]) -> [u8] {
  claim result.size == kinds.sum(kind => kind.families)

  last = kinds.last() else return []
  roster(kinds[..kinds.size - 1]) + repeated_byte(u8((kinds.size - 1) % 256), last.families)
}

// Lists the balance that each family begins the first evening with.
pub spec fn first_balances(kinds: [Kind], policy: Policy) -> [Int] {
  claim result.size == kinds.sum(kind => kind.families)

  last = kinds.last() else return []
  first_balances(kinds[..kinds.size - 1], policy) + policy.starts(last)
}

pub spec fn Account.after_evening(self, roster: [u8], lists: Lists, cap: Int) -> Account {
  evening = Evening.new(@balances, lists, cap)
  Account {
    balances: range_list(0, @balances.size)
      .map(family => @balances[family] - Int(evening.goes_out(family)) + Int(evening.sits(family))),
    outings: range_list(0, @outings.size)
      .map(kind => @outings[kind] + evening.outings(roster, kind)),
    requests: @requests + evening.requests(),
  }
}

pub spec fn Account.after_evenings(self, roster: [u8], evenings: [Lists], cap: Int) -> Account {
  last = evenings.last() else return self
  @after_evenings(roster, evenings[..evenings.size - 1], cap).after_evening(roster, last, cap)
}

pub spec fn Account.after_dues(self, due: Int) -> Account {
  Account { ..self, balances: @balances.map(had => max(had - due, 0)) }
}

pub spec fn Account.after_departures(self, leavers: [u8], grant: Int) -> Account {
  balances = range_list(0, @balances.size)
    .map(family => if any leaver in leavers { leaver == family } {
      grant
    } else {
      @balances[family]
    })

  Account { ..self, balances }
}

// Returns the account after these weeks.
pub spec fn play(kinds: [Kind], policy: Policy, weeks: [Week]) -> Account {
  week = weeks.last() else return Account {
    balances: first_balances(kinds, policy),
    outings: kinds.map(_ => 0),
    requests: 0,
  }

  play(kinds, policy, weeks[..weeks.size - 1])
    .after_evenings(roster(kinds), week.evenings, policy.ceiling())
    .after_dues(policy.dues_in_week((weeks.size - 1) % weeks_per_year))
    .after_departures(week.leavers, policy.grant)
}

// Returns whether no sitter on these evenings would offer with this many tokens.
pub spec fn none_sit_with(evenings: [Lists], tokens: Int) -> Bool {
  every lists in evenings {
    every sitter in lists.sitters { sitter.mood[3] <= tokens }
  }
}

// Two caps have the same effect if they only differ where nobody would sit anyway.
pub proof fn high_caps_agree(
  account: Account,
  roster: [u8],
  evenings: [Lists],
  cap: Int,
  other: Int,
  plenty: Int,
) {
  require none_sit_with(evenings, plenty), min(cap, plenty) == min(other, plenty)
  claim account.after_evenings(roster, evenings, cap)
    == account.after_evenings(roster, evenings, other)

  if evenings.last() is some(lists) {
    earlier = evenings[..evenings.size - 1]
    high_caps_agree(account, roster, earlier, cap, other, plenty)
    had = account.after_evenings(roster, earlier, cap).balances
    prove sitter_bids(had, lists.sitters, cap) == sitter_bids(had, lists.sitters, other)
  }
}

pub spec fn is_plenty(tokens: Int, weeks: [Week]) -> Bool {
  every week in weeks { none_sit_with(week.evenings, tokens) }
}

proof fn a_high_cap_changes_no_start(kinds: [Kind], policy: Policy) {
  require policy.cuts_no_top_up(kinds)
  claim first_balances(kinds, policy) == first_balances(kinds, Policy { ..policy, cap: none })

  if not kinds.is_empty() { a_high_cap_changes_no_start(kinds[..kinds.size - 1], policy) }
}

// A cap that nobody would sit at, or be topped up past, changes nothing.
pub proof fn a_high_cap_is_no_cap(kinds: [Kind], policy: Policy, weeks: [Week]) {
  require is_plenty(policy.ceiling(), weeks), policy.cuts_no_top_up(kinds)
  claim play(kinds, policy, weeks) == play(kinds, Policy { ..policy, cap: none }, weeks)

  a_high_cap_changes_no_start(kinds, policy)
  if weeks.last() is some(week) {
    earlier = weeks[..weeks.size - 1]
    a_high_cap_is_no_cap(kinds, policy, earlier)
    high_caps_agree(
      play(kinds, policy, earlier),
      roster(kinds),
      week.evenings,
      policy.ceiling(),
      65_535,
      policy.ceiling(),
    )
  }
}

// Each of these kinds has the new circle's number of families, and they all have this balance.
pub spec fn all_hold(running: [Kind], fresh: [Kind], tokens: Int) -> Bool {
  running.size == fresh.size and every index, kind in running {
    kind.families == fresh[index].families
      and fresh[index].balances is none
      and kind.balances is some(balances)
      and every balance in balances { balance == tokens }
  }
}

// With every balance equal to the grant, and no one-off, the same luck gives a new circle's
// account.
pub proof fn a_circle_at_its_grant_is_as_new(
  running: [Kind],
  fresh: [Kind],
  policy: Policy,
  weeks: [Week],
) {
  require all_hold(running, fresh, policy.grant), policy.one_off == 0
  claim play(running, policy, weeks) == play(fresh, policy, weeks)

  starts_as_new(running, fresh, policy)
  if not weeks.is_empty() {
    a_circle_at_its_grant_is_as_new(running, fresh, policy, weeks[..weeks.size - 1])
  }
}

proof fn starts_as_new(running: [Kind], fresh: [Kind], policy: Policy) {
  require all_hold(running, fresh, policy.grant), policy.one_off == 0
  claim roster(running) == roster(fresh)
  claim first_balances(running, policy) == first_balances(fresh, policy)

  if not running.is_empty() {
    starts_as_new(running[..running.size - 1], fresh[..fresh.size - 1], policy)
  }
}

// The numbers that a policy is judged on, and that the report compares.
pub spec type Measure = outings(kind: Size) | requests | supply

pub spec fn Account.get(self, measure: Measure) -> Int {
  match measure {
    :outings(kind) => @outings.get(kind) else 0
    :requests => @requests
    :supply => @balances.sum()
  }
}
