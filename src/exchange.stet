// One evening's trading in one trial, with a policy in each byte of a vector. This is the hot loop
// of a large study. It has the rules and the lottery of evening.stet, but here every lane has the
// same luck, so it only visits the families that might trade.
//
// No count here wraps. The wrapping operators only keep guards out of the vector loops.
import ./diary { Entrant }

pub const lanes = 64

// A lottery's draw takes about nine cycles, and the next has to wait for it. Five rows fill that
// time, and their counts still fit in registers.
pub const rows = 5

pub type Row = [u8; lanes]

// A number for each policy.
pub type Block = [Row; rows]

// A tally has to be emptied before it has seen more than 255 askers.
pub data Tally {
  outings: List<Block>,  // For each kind.
  requests: Block = [[0; lanes]; rows],
  unpaid: Row = [0; lanes],  // It's 0 unless some evening's outings and sits have differed.
}

// Matches requests with sitters, and moves one token for each match. `kinds` has each family's
// kind, and `asker_ranks` is scratch space, with a block for each asker.
//
// A family may be in both lists, and has to choose by the balance that it began the evening with.
// So the askers choose first and pay last, and the sitters are settled in between.
pub inline fn play(
  edit balances: [Block],
  kinds: [u8],
  askers: [Entrant],
  sitters: [Entrant],
  caps: Row,
  edit asker_ranks: [Block],
  edit tally: Tally,
) {
  requests = rank_askers(balances, askers, edit asker_ranks)
  add_drop(edit tally.requests, requests, [[0; lanes]; rows])
  offers = count_offers(balances, sitters, caps)
  var matches: Block = [[0; lanes]; rows]
  for row in 0..rows {
    for k in 0..lanes { matches[row][k] = min(requests[row][k], offers[row][k]) }
  }

  sits_left = pay_sitters(edit balances, sitters, caps, offers, matches)
  outings_left =
    charge_askers(edit balances, kinds, askers, asker_ranks, matches, edit tally.outings)
  for row in 0..rows {
    for k in 0..lanes { tally.unpaid[k] |= sits_left[row][k] ^ outings_left[row][k] }
  }
}

// A ticket's rank is the ticket scaled to the number of entrants that are left, counting its
// holder. It wins if that's below the number of places that are left.
inline fn rank(ticket: u16, entrants: u8) -> u8 {
  // Everyone wins while there's a place for each entrant.
  claim result < entrants or result == entrants == 0

  u8((u32(ticket) * u32(entrants)) >> 16)
}

// Vectors can't multiply bytes, but they can look one up among 64 in one instruction. So a ticket
// has a table of its ranks, unless more entrants than this may be left.
const max_in_table = 63

type Ranks { ticket: u16, is_crowded: Bool, by_entrants: Row }

// The table is made of 16-bit products, of which one half has its ranks in the low byte and the
// other in the high byte. That needs no shuffle.
inline fn Ranks.new(ticket: u16, is_crowded: Bool) -> Ranks {
  claim every k in 0..lanes { result.by_entrants[k] == ticket * k / 65_536 }

  var even = [u16(0); lanes / 2], odd = [u16(0); lanes / 2], by_entrants: Row = [0; lanes]
  for k in 0..lanes / 2 { even[k] = u16((u32(2 * k) * u32(ticket)) >> 16) }
  for k in 0..lanes / 2 { odd[k] = u16((u32((2 * k + 1) * 256) * u32(ticket)) >> 16) }
  for k in 0..lanes / 2 {
    by_entrants[2 * k] = u8.wrap(even[k])
    by_entrants[2 * k + 1] = u8.wrap(odd[k] >> 8)
  }

  Ranks { ticket, is_crowded, by_entrants }
}

inline fn Ranks.among(self, entrants: u8) -> u8 {
  if @is_crowded { rank(@ticket, entrants) } else { @by_entrants[Int(entrants & max_in_table)] }
}

// No number of places is above this.
const never_wins: u8 = u8.max_value()

inline fn asker_rank(asker: Entrant, balance: u8, if_it_asks: u8) -> u8 {
  if asker.asks(balance) { if_it_asks } else { never_wins }
}

inline fn goes_out(its_rank: u8, places: u8) -> Bool { its_rank < places }

inline fn sits(sitter: Entrant, balance: u8, cap: u8, its_rank: u8, places: u8) -> Bool {
  sitter.offers(balance, cap) & (its_rank < places)
}

// One family's evening in one lane, from its mood as luck.stet draws it. Its ranks and the places
// that are left may be anything.
pub proof fn a_turn_keeps_the_rules(
  ticket: u16,
  keeps: u16,
  sits_below: u16,
  family: u8,
  balance: u8,
  cap: u8,
  its_rank: u8,
  its_other_rank: u8,
  outings_left: u8,
  sits_left: u8,
) {
  spec entrant = Entrant(diary.pack_mood(ticket, diary.pack_limits(keeps, sits_below)), family)
  spec is_out = goes_out(asker_rank(entrant, balance, its_rank), outings_left)
  spec is_sitting = sits(entrant, balance, cap, its_other_rank, sits_left)

  // No family sits and goes out on the same evening.
  claim not (is_out and is_sitting)

  // It has a token to pay with, or room under the cap for the one that it earns.
  claim if is_out { balance >= 1 }
  claim if is_sitting { balance + 1 <= cap }

  // It trades exactly when it's willing and wins a place.
  claim is_out == (balance > keeps and its_rank < outings_left)
  claim is_sitting
    == (balance <= keeps and balance < sits_below and balance < cap and its_other_rank < sits_left)
}

// Writes each asker's rank, and returns the number of requests. Going backward, the count so far is
// the number of entrants that will be left at an asker's turn.
inline fn rank_askers(balances: [Block], askers: [Entrant], edit asker_ranks: [Block]) -> Block {
  require asker_ranks.size == askers.size

  var requests: Block = [[0; lanes]; rows]
  crowded = max(askers.size - max_in_table, 0)
  for index in reverse crowded..askers.size {
    rank_asker(balances, askers[index], false, edit requests, edit asker_ranks[index])
  }

  for index in reverse 0..crowded {
    rank_asker(balances, askers[index], true, edit requests, edit asker_ranks[index])
  }

  requests
}

inline fn rank_asker(
  balances: [Block],
  asker: Entrant,
  is_crowded: Bool,
  edit requests: Block,
  edit its_ranks: Block,
) {
  ranks = Ranks(asker.ticket(), is_crowded)
  for row in 0..rows {
    balance = balances[asker.family][row]
    var ranked: Row = [0; lanes]
    for k in 0..lanes {
      requests[row][k] = requests[row][k] +% u8(asker.asks(balance[k]))
      ranked[k] = asker_rank(asker, balance[k], ranks.among(requests[row][k]))
    }

    its_ranks[row] = ranked
  }
}

inline fn count_offers(balances: [Block], sitters: [Entrant], caps: Row) -> Block {
  var offers: Block = [[0; lanes]; rows]
  for sitter in sitters {
    for row in 0..rows {
      balance = balances[sitter.family][row]
      for k in 0..lanes {
        offers[row][k] = offers[row][k] +% u8(sitter.offers(balance[k], caps[k]))
      }
    }
  }

  offers
}

// Returns the places that nobody won. There are far more sitters than askers, so their ranks are
// worked out here, since storing them would crowd the balances out of the cache.
inline fn pay_sitters(
  edit balances: [Block],
  sitters: [Entrant],
  caps: Row,
  offers: Block,
  matches: Block,
) -> Block {
  var entrants = copy offers, places = matches
  crowded = max(sitters.size - max_in_table, 0)
  for sitter in sitters[..crowded] {
    pay_sitter(edit balances[sitter.family], sitter, true, caps, edit entrants, edit places)
  }

  for sitter in sitters[crowded..] {
    pay_sitter(edit balances[sitter.family], sitter, false, caps, edit entrants, edit places)
  }

  places
}

inline fn pay_sitter(
  edit balances: Block,
  sitter: Entrant,
  is_crowded: Bool,
  caps: Row,
  edit entrants: Block,
  edit places: Block,
) {
  ranks = Ranks(sitter.ticket(), is_crowded)
  for row in 0..rows {
    var balance = balances[row]
    for k in 0..lanes {
      left = entrants[row][k]
      wins = sits(sitter, balance[k], caps[k], ranks.among(left), places[row][k])
      entrants[row][k] = less_one_if(sitter.offers(balance[k], caps[k]), left)
      places[row][k] = less_one_if(wins, places[row][k])
      balance[k] = if wins { balance[k] +% 1 } else { balance[k] }
    }

    balances[row] = balance
  }
}

// Returns the places that nobody won. A kind's outings are the places that go while its askers
// pass.
inline fn charge_askers(
  edit balances: [Block],
  kinds: [u8],
  askers: [Entrant],
  asker_ranks: [Block],
  matches: Block,
  edit outings: [Block],
) -> Block {
  require asker_ranks.size == askers.size

  first = askers.first() else return matches
  var places = matches, kind = kinds[first.family], places_before = matches
  for index, asker in askers {
    if kinds[asker.family] != kind {
      add_drop(edit outings[kind], places_before, places)
      kind = kinds[asker.family]
      places_before = places
    }

    for row in 0..rows {
      ranked = asker_ranks[index][row]
      var balance = balances[asker.family][row]
      for k in 0..lanes {
        wins = goes_out(ranked[k], places[row][k])
        places[row][k] = less_one_if(wins, places[row][k])
        balance[k] = less_one_if(wins, balance[k])
      }

      balances[asker.family][row] = balance
    }
  }

  add_drop(edit outings[kind], places_before, places)
  places
}

// Written this way, it's one masked instruction.
inline fn less_one_if(condition: Bool, count: u8) -> u8 {
  if condition { count -% 1 } else { count }
}

inline fn add_drop(edit counts: Block, before: Block, after: Block) {
  for row in 0..rows {
    var sums = counts[row]
    for k in 0..lanes { sums[k] = sums[k] +% before[row][k] -% after[row][k] }
    counts[row] = sums
  }
}
