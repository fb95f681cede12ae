// One evening's trading in one trial, with a policy in each byte of a vector. This is the hot loop
// of the sweep. It has the rules and the lottery of evening.stet, but here every lane has the
// same luck, so it only visits the families that might trade.
//
// The claims show that no count here wraps. The wrapping operators only keep guards out of the
// vector loops.
import ./diary { Entrant }
import ./lanewise { PolicyLane, asker_bids, held, is_at_most, lane_at, sitter_bids, tokens }
import ./lottery
import ./model { Evening, Lists, is_asking, is_offering, ticket_of }

pub const lanes = 64

// A lottery's draw takes about nine cycles, and the next has to wait for it. Five rows fill that
// time, and their counts still fit in registers.
pub const rows = 5

pub type Row = [u8; lanes]

// A number for each policy.
pub type Block = [Row; rows]

// A tally has to be emptied before it has seen more than 255 askers.
pub data Tally {
  outings: List<Block>,  // For each kind.
  requests: Block = [[0; lanes]; rows],
  unpaid: Row = [0; lanes],  // It's 0 unless some evening's outings and sits have differed.
}

pub spec fn Tally.is_at_most(self, limit: Int) -> Bool {
  lanewise.is_at_most(@requests, limit)
    and every block in @outings { lanewise.is_at_most(block, limit) }
}

// Matches requests with sitters, and moves one token for each match. `kinds` has each family's
// kind, and `asker_ranks` is scratch space, with a block for each asker.
//
// A family may be in both lists, and has to choose by the balance that it began the evening with.
// So the askers choose first and pay last, and the sitters are settled in between.
pub inline fn play(
  edit balances: [Block],
  kinds: [u8],
  askers: [Entrant],
  sitters: [Entrant],
  caps: Row,
  edit asker_ranks: [Block],
  edit tally: Tally,
) {
  require askers.size <= u8.max_value(), sitters.size <= u8.max_value()
  proved require diary.is_one_evening(askers, sitters),
    tally.is_at_most(u8.max_value() - askers.size)
  spec lists = Lists { askers, sitters }

  // Trading never changes the supply, and every evening out has a sitter.
  claim every lane: PolicyLane { held(balances, lane) == held(old balances, lane) }
  claim tally.unpaid == old tally.unpaid

  // Each lane has the model's evening, from the balances that it began with. A family pays a token
  // if it goes out there, and earns one if it sits, and the tally counts just that.
  claim tally.outings.size == old tally.outings.size
  claim every lane: PolicyLane {
    had = lane.in_each(old balances)
    evening = Evening.new(had, lists, caps[lane.k])
    (every family, has in balances {
      lane.of(has) == had[family] - Int(evening.goes_out(family)) + Int(evening.sits(family))
    })
      and lane.of(tally.requests) == lane.of(old tally.requests) + evening.requests()
      and every kind, block in tally.outings {
        lane.of(block) == lane.of((old tally.outings)[kind]) + evening.outings(kinds, kind)
      }
  }

  requests = rank_askers(balances, askers, edit asker_ranks)
  add_drop(edit tally.requests, requests, [[0; lanes]; rows])
  offers = count_offers(balances, sitters, caps)
  var matches: Block = [[0; lanes]; rows]
  for row in 0..rows {
    invariant every lane: PolicyLane {
      lane.row >= row or lane.of(matches) == min(lane.of(requests), lane.of(offers))
    }

    for k in 0..lanes { matches[row][k] = min(requests[row][k], offers[row][k]) }
  }

  sits_left = pay_sitters(edit balances, sitters, caps, offers, matches)
  outings_left = charge_askers(
    edit balances,
    kinds,
    askers,
    asker_ranks,
    matches,
    edit tally.outings,
    proof_only(old balances),
  )

  // Neither lottery has more places than entrants, so every place is won.
  prove every lane: PolicyLane { lane.of(sits_left) == lane.of(outings_left) == 0 }
  for row in 0..rows {
    prove every k in 0..lanes {
      lane_at(row, k).of(sits_left) == lane_at(row, k).of(outings_left)
    }

    for k in 0..lanes { tally.unpaid[k] |= sits_left[row][k] ^ outings_left[row][k] }
  }
}

// A ticket's rank is the ticket scaled to the number of entrants that are left, counting its
// holder. It wins if that's below the number of places that are left.
inline fn rank(ticket: u16, entrants: u8) -> u8 {
  // Everyone wins while there's a place for each entrant.
  claim result < entrants or result == entrants == 0

  u8((u32(ticket) * u32(entrants)) >> 16)
}

// Vectors can't multiply bytes, but they can look one up among 64 in one instruction. So a ticket
// has a table of its ranks, unless more entrants than this may be left.
const max_in_table = 63

type Ranks { ticket: u16, is_crowded: Bool, by_entrants: Row }
  claim every k in 0..lanes { @by_entrants[k] == @ticket * k / 65_536 }

// The table is made of 16-bit products, of which one half has its ranks in the low byte and the
// other in the high byte. That needs no shuffle.
inline fn Ranks.new(ticket: u16, is_crowded: Bool) -> Ranks {
  claim result.ticket == ticket, result.is_crowded == is_crowded

  var even = [u16(0); lanes / 2], odd = [u16(0); lanes / 2], by_entrants: Row = [0; lanes]
  for k in 0..lanes / 2 { even[k] = u16((u32(2 * k) * u32(ticket)) >> 16) }
  for k in 0..lanes / 2 { odd[k] = u16((u32((2 * k + 1) * 256) * u32(ticket)) >> 16) }
  for k in 0..lanes / 2 {
    by_entrants[2 * k] = u8.wrap(even[k])
    by_entrants[2 * k + 1] = u8.wrap(odd[k] >> 8)
  }

  Ranks { ticket, is_crowded, by_entrants }
}

inline fn Ranks.among(self, entrants: u8) -> u8 {
  claim if @is_crowded or entrants <= max_in_table { result == @ticket * entrants / 65_536 }

  if @is_crowded { rank(@ticket, entrants) } else { @by_entrants[Int(entrants & max_in_table)] }
}

// No number of places is above this.
const never_wins: u8 = u8.max_value()

inline fn asker_rank(asker: Entrant, balance: u8, if_it_asks: u8) -> u8 {
  if asker.asks(balance) { if_it_asks } else { never_wins }
}

inline fn goes_out(its_rank: u8, places: u8) -> Bool { its_rank < places }

inline fn sits(sitter: Entrant, balance: u8, cap: u8, its_rank: u8, places: u8) -> Bool {
  sitter.offers(balance, cap) & (its_rank < places)
}

// One family's evening in one lane, from its mood as luck.stet draws it. Its ranks and the places
// that are left may be anything.
pub proof fn a_turn_keeps_the_rules(
  ticket: u16,
  keeps: u16,
  sits_below: u16,
  family: u8,
  balance: u8,
  cap: u8,
  its_rank: u8,
  its_other_rank: u8,
  outings_left: u8,
  sits_left: u8,
) {
  spec entrant = Entrant(diary.pack_mood(ticket, diary.pack_limits(keeps, sits_below)), family)
  spec is_out = goes_out(asker_rank(entrant, balance, its_rank), outings_left)
  spec is_sitting = sits(entrant, balance, cap, its_other_rank, sits_left)

  // No family sits and goes out on the same evening.
  claim not (is_out and is_sitting)

  // It has a token to pay with, or room under the cap for the one that it earns.
  claim if is_out { balance >= 1 }
  claim if is_sitting { balance + 1 <= cap }

  // It trades exactly when it's willing and wins a place.
  claim is_out == (balance > keeps and its_rank < outings_left)
  claim is_sitting
    == (balance <= keeps and balance < sits_below and balance < cap and its_other_rank < sits_left)
}

spec fn stored_rank(bids: [lottery.Bid], at: Int) -> Int {
  require 0 <= at < bids.size

  if bids[at].has_entered { lottery.rank(bids, at) } else { never_wins }
}

spec fn are_ranked(had: [Block], askers: [Entrant], ranks: [Block], from: Int) -> Bool {
  0 <= from and ranks.size == askers.size and every at in from..askers.size {
    every lane: PolicyLane {
      lane.of(ranks[at]) == stored_rank(asker_bids(had, askers, lane), at)
    }
  }
}

// Writes each asker's rank, and returns the number of requests. Going backward, the count so far is
// the number of entrants that will be left at an asker's turn.
inline fn rank_askers(balances: [Block], askers: [Entrant], edit asker_ranks: [Block]) -> Block {
  require asker_ranks.size == askers.size
  proved require askers.size <= u8.max_value()
  claim every lane: PolicyLane {
    lane.of(result) == lottery.entrants(asker_bids(balances, askers, lane), 0)
  }

  claim are_ranked(balances, askers, asker_ranks, 0)

  var requests: Block = [[0; lanes]; rows]
  crowded = max(askers.size - max_in_table, 0)
  for index in reverse crowded..askers.size {
    invariant every lane: PolicyLane {
      lane.of(requests) == lottery.entrants(asker_bids(balances, askers, lane), index)
    }

    invariant are_ranked(balances, askers, asker_ranks, index)

    rank_asker(balances, askers[index], false, edit requests, edit asker_ranks[index])
  }

  for index in reverse 0..crowded {
    invariant every lane: PolicyLane {
      lane.of(requests) == lottery.entrants(asker_bids(balances, askers, lane), index)
    }

    invariant are_ranked(balances, askers, asker_ranks, index)

    rank_asker(balances, askers[index], true, edit requests, edit asker_ranks[index])
  }

  requests
}

spec fn is_ranked(
  asker: Entrant,
  had: Int,
  before: Block,
  after: Block,
  ranks: Block,
  lane: PolicyLane,
) -> Bool {
  asks = is_asking(asker, had)
  lane.of(after) == lane.of(before) + Int(asks)
    and lane.of(ranks) == if asks { ticket_of(asker) * lane.of(after) / 65_536 } else { never_wins }
}

inline fn rank_asker(
  balances: [Block],
  asker: Entrant,
  is_crowded: Bool,
  edit requests: Block,
  edit its_ranks: Block,
) {
  proved require every lane: PolicyLane {
    lane.of(requests) < if is_crowded { u8.max_value() } else { max_in_table }
  }

  claim every lane: PolicyLane {
    is_ranked(asker, tokens(balances, asker.family, lane), old requests, requests, its_ranks, lane)
  }

  ranks = Ranks(asker.ticket(), is_crowded)
  prove ranks.ticket == ticket_of(asker)
  for row in 0..rows {
    invariant every later in row..rows { requests[later] == (old requests)[later] }
    invariant every lane: PolicyLane {
      lane.row >= row
        or is_ranked(
          asker,
          tokens(balances, asker.family, lane),
          old requests,
          requests,
          its_ranks,
          lane,
        )
    }

    balance = balances[asker.family][row]
    var ranked: Row = [0; lanes]
    spec before = requests
    for k in 0..lanes {
      invariant every j in 0..lanes {
        requests[row][j] == before[row][j] + Int(j < k and is_asking(asker, balance[j]))
      }

      invariant every j in 0..k {
        ranked[j]
          == if is_asking(asker, balance[j]) {
            ranks.ticket * requests[row][j] / 65_536
          } else {
            never_wins
          }
      }

      prove lane_at(row, k).of(before) == before[row][k] == lane_at(row, k).of(old requests)
      requests[row][k] = requests[row][k] +% u8(asker.asks(balance[k]))
      ranked[k] = asker_rank(asker, balance[k], ranks.among(requests[row][k]))
    }

    its_ranks[row] = ranked
  }
}

inline fn count_offers(balances: [Block], sitters: [Entrant], caps: Row) -> Block {
  proved require sitters.size <= u8.max_value()
  claim every lane: PolicyLane {
    lane.of(result) == lottery.entrants(sitter_bids(balances, sitters, caps, lane), 0)
  }

  var offers: Block = [[0; lanes]; rows]
  for index, sitter in sitters {
    invariant every lane: PolicyLane {
      bids = sitter_bids(balances, sitters, caps, lane)
      lane.of(offers) == lottery.entrants(bids, 0) - lottery.entrants(bids, index)
    }

    count_offer(balances[sitter.family], sitter, caps, edit offers)
  }

  offers
}

inline fn count_offer(balances: Block, sitter: Entrant, caps: Row, edit offers: Block) {
  proved require every lane: PolicyLane { lane.of(offers) < u8.max_value() }
  claim every lane: PolicyLane {
    lane.of(offers)
      == lane.of(old offers) + Int(is_offering(sitter, lane.of(balances), caps[lane.k]))
  }

  for row in 0..rows {
    invariant every lane: PolicyLane {
      lane.of(offers)
        == lane.of(old offers)
          + Int(lane.row < row and is_offering(sitter, lane.of(balances), caps[lane.k]))
    }

    balance = balances[row]
    for k in 0..lanes {
      offers[row][k] = offers[row][k] +% u8(sitter.offers(balance[k], caps[k]))
    }
  }
}

// Returns the places that nobody won. There are far more sitters than askers, so their ranks are
// worked out here, since storing them would crowd the balances out of the cache.
inline fn pay_sitters(
  edit balances: [Block],
  sitters: [Entrant],
  caps: Row,
  offers: Block,
  matches: Block,
) -> Block {
  proved require diary.is_rising(sitters)
  proved require every lane: PolicyLane {
    lane.of(offers) == lottery.entrants(sitter_bids(balances, sitters, caps, lane), 0)
  }

  claim are_paid(old balances, balances, sitters, caps, matches, result, sitters.size)

  var entrants = copy offers, places = matches
  crowded = max(sitters.size - max_in_table, 0)
  for index, sitter in sitters[..crowded] {
    invariant every lane: PolicyLane {
      lane.of(entrants) == lottery.entrants(sitter_bids(old balances, sitters, caps, lane), index)
    }

    invariant are_paid(old balances, balances, sitters, caps, matches, places, index)

    pay_sitter(edit balances[sitter.family], sitter, true, caps, edit entrants, edit places)
  }

  for index, sitter in sitters[crowded..] {
    invariant every lane: PolicyLane {
      lane.of(entrants)
        == lottery.entrants(sitter_bids(old balances, sitters, caps, lane), crowded + index)
    }

    invariant are_paid(old balances, balances, sitters, caps, matches, places, crowded + index)

    pay_sitter(edit balances[sitter.family], sitter, false, caps, edit entrants, edit places)
  }

  places
}

// Says how things stand after this many sitters' turns.
spec fn are_paid(
  had: [Block],
  has: [Block],
  sitters: [Entrant],
  caps: Row,
  matches: Block,
  places: Block,
  turns: Int,
) -> Bool {
  0 <= turns <= sitters.size and has.size == had.size and every lane: PolicyLane {
    bids = sitter_bids(had, sitters, caps, lane)
    lane.of(places) == lottery.places_left(bids, lane.of(matches), turns)
      and held(has, lane) + lane.of(places) == held(had, lane) + lane.of(matches)
      and every family in 0..had.size {
        lane.of(has[family])
          == lane.of(had[family]) + Int(lottery.has_won(bids, lane.of(matches), family, turns))
      }
  }
}

inline fn pay_sitter(
  edit balances: Block,
  sitter: Entrant,
  is_crowded: Bool,
  caps: Row,
  edit entrants: Block,
  edit places: Block,
) {
  proved require every lane: PolicyLane {
    lane.of(entrants) >= Int(is_offering(sitter, lane.of(balances), caps[lane.k]))
      and (is_crowded or lane.of(entrants) <= max_in_table)
  }

  claim every lane: PolicyLane {
    offers = is_offering(sitter, lane.of(old balances), caps[lane.k])
    wins = offers and ticket_of(sitter) * lane.of(old entrants) / 65_536 < lane.of(old places)
    lane.of(entrants) == lane.of(old entrants) - Int(offers)
      and lane.of(places) == lane.of(old places) - Int(wins)
      and lane.of(balances) == lane.of(old balances) + Int(wins)
  }

  ranks = Ranks(sitter.ticket(), is_crowded)
  prove ranks.ticket == ticket_of(sitter)
  for row in 0..rows {
    invariant every lane: PolicyLane {
      offers = lane.row < row and is_offering(sitter, lane.of(old balances), caps[lane.k])
      wins = offers and ticket_of(sitter) * lane.of(old entrants) / 65_536 < lane.of(old places)
      lane.of(entrants) == lane.of(old entrants) - Int(offers)
        and lane.of(places) == lane.of(old places) - Int(wins)
        and lane.of(balances) == lane.of(old balances) + Int(wins)
    }

    var balance = balances[row]
    spec entrants_before = entrants
    spec places_before = places
    for k in 0..lanes {
      invariant every j in 0..lanes {
        offers = j < k and is_offering(sitter, balances[row][j], caps[j])
        wins = offers and ranks.ticket * entrants_before[row][j] / 65_536 < places_before[row][j]
        entrants[row][j] == entrants_before[row][j] - Int(offers)
          and places[row][j] == places_before[row][j] - Int(wins)
          and balance[j] == balances[row][j] + Int(wins)
      }

      prove lane_at(row, k).of(old entrants) == entrants[row][k],
        lane_at(row, k).of(old balances) == balance[k]
      left = entrants[row][k]
      wins = sits(sitter, balance[k], caps[k], ranks.among(left), places[row][k])
      entrants[row][k] = less_one_if(sitter.offers(balance[k], caps[k]), left)
      places[row][k] = less_one_if(wins, places[row][k])
      balance[k] = if wins { balance[k] +% 1 } else { balance[k] }
    }

    balances[row] = balance
  }
}

// Returns the places that nobody won. A kind's outings are the places that go while its askers
// pass.
inline fn charge_askers(
  edit balances: [Block],
  kinds: [u8],
  askers: [Entrant],
  asker_ranks: [Block],
  matches: Block,
  edit outings: [Block],
  had: ProofOnly<List<Block>>,
) -> Block {
  require asker_ranks.size == askers.size
  proved require diary.is_rising(askers), are_ranked(had, askers, asker_ranks, 0)
  proved require every family in 0..balances.size {
    every lane: PolicyLane { lane.of(balances[family]) >= tokens(had, family, lane) }
  }

  proved require every block in outings { is_at_most(block, u8.max_value() - askers.size) }
  claim are_charged(had, old balances, balances, askers, matches, result, askers.size)
  claim every kind, block in outings {
    every lane: PolicyLane {
      lane.of(block)
        == lane.of((old outings)[kind]) + lottery.winners(
          asker_bids(had, askers, lane),
          lane.of(matches),
          kinds,
          kind,
          askers.size,
        )
    }
  }

  first = askers.first() else return matches
  var places = matches, kind = kinds[first.family], places_before = matches
  for index, asker in askers {
    invariant are_charged(had, old balances, balances, askers, matches, places, index)
    invariant every lane: PolicyLane { lane.of(places) <= lane.of(places_before) }
    invariant every other, block in outings {
      every lane: PolicyLane {
        lane.of(block) + (if other == kind { lane.of(places_before) - lane.of(places) } else { 0 })
          == lane.of((old outings)[other])
            + lottery.winners(asker_bids(had, askers, lane), lane.of(matches), kinds, other, index)
      }
    }

    if kinds[asker.family] != kind {
      add_drop(edit outings[kind], places_before, places)
      kind = kinds[asker.family]
      places_before = places
    }

    prove every lane: PolicyLane {
      (lane.of(asker_ranks[index]) < lane.of(places))
        == lottery.wins(asker_bids(had, askers, lane), lane.of(matches), index)
    }

    charge_asker(edit balances[asker.family], asker_ranks[index], edit places)
  }

  add_drop(edit outings[kind], places_before, places)
  places
}

// Says how things stand after this many askers' turns. They choose by `had`, and pay from `before`.
spec fn are_charged(
  had: [Block],
  before: [Block],
  has: [Block],
  askers: [Entrant],
  matches: Block,
  places: Block,
  turns: Int,
) -> Bool {
  0 <= turns <= askers.size and has.size == before.size and every lane: PolicyLane {
    bids = asker_bids(had, askers, lane)
    lane.of(places) == lottery.places_left(bids, lane.of(matches), turns)
      and held(has, lane) - lane.of(places) == held(before, lane) - lane.of(matches)
      and every family in 0..before.size {
        lane.of(has[family])
          == lane.of(before[family]) - Int(lottery.has_won(bids, lane.of(matches), family, turns))
      }
  }
}

inline fn charge_asker(edit balances: Block, its_ranks: Block, edit places: Block) {
  proved require every lane: PolicyLane {
    lane.of(its_ranks) >= lane.of(places) or lane.of(balances) > 0
  }

  claim every lane: PolicyLane {
    wins = lane.of(its_ranks) < lane.of(old places)
    lane.of(places) == lane.of(old places) - Int(wins)
      and lane.of(balances) == lane.of(old balances) - Int(wins)
  }

  for row in 0..rows {
    invariant every lane: PolicyLane {
      wins = lane.row < row and lane.of(its_ranks) < lane.of(old places)
      lane.of(places) == lane.of(old places) - Int(wins)
        and lane.of(balances) == lane.of(old balances) - Int(wins)
    }

    ranked = its_ranks[row]
    var balance = balances[row]
    for k in 0..lanes {
      wins = goes_out(ranked[k], places[row][k])
      places[row][k] = less_one_if(wins, places[row][k])
      balance[k] = less_one_if(wins, balance[k])
    }

    balances[row] = balance
  }
}

// Written this way, it's one masked instruction.
inline fn less_one_if(condition: Bool, count: u8) -> u8 {
  if condition { count -% 1 } else { count }
}

inline fn add_drop(edit counts: Block, before: Block, after: Block) {
  proved require every lane: PolicyLane {
    0 <= lane.of(before) - lane.of(after) <= u8.max_value() - lane.of(counts)
  }

  claim every lane: PolicyLane {
    lane.of(counts) == lane.of(old counts) + lane.of(before) - lane.of(after)
  }

  for row in 0..rows {
    invariant every lane: PolicyLane {
      lane.of(counts)
        == lane.of(old counts) + if lane.row < row { lane.of(before) - lane.of(after) } else { 0 }
    }

    var sums = counts[row]
    for k in 0..lanes { sums[k] = sums[k] +% before[row][k] -% after[row][k] }
    counts[row] = sums
  }
}
