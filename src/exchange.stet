// One evening's trading in one trial, with a policy in each byte of a vector. This is the hot loop
// of a large study. It has the rules of evening.stet, but here every lane has the same luck, so it
// only visits the families that might trade.
//
// No count here wraps. The wrapping operators only keep guards out of the vector loops.
import ./diary { Entrant }

pub const lanes = 64

// A lottery's draw takes about nine cycles, and the next has to wait for it. Five rows fill that
// time, and their counts still fit in registers.
pub const rows = 5

pub type Row = [u8; lanes]

// A number for each policy.
pub type Block = [Row; rows]

// A tally has to be emptied before it has seen more than 255 askers.
pub data Tally {
  outings: List<Block>,  // For each kind.
  requests: Block = [[0; lanes]; rows],
  unpaid: Row = [0; lanes],  // It's 0 unless some evening's outings and sits have differed.
}

// Picks exactly `places` of the entrants as they pass by. Both numbers count down.
type Lottery { entrants: Block, places: Block }

// `rank` is the family's ticket, scaled to the number of entrants that are left.
inline fn Lottery.draw(edit self, row: Size, k: Size, has_entered: Bool, rank: u8) -> Bool {
  require row < rows, k < lanes

  entrants = @entrants[row][k]
  places = @places[row][k]
  wins = has_entered & (rank < places)
  @entrants[row][k] = if has_entered { entrants -% 1 } else { entrants }
  @places[row][k] = if wins { places -% 1 } else { places }
  wins
}

inline fn rank(ticket: u16, entrants: u8) -> u8 { u8((u32(ticket) * u32(entrants)) >> 16) }

// Vectors can't multiply bytes, but they can look one up among 64 in one instruction. So a ticket
// has a table of its ranks, unless 64 or more entrants may be left.
type Ranks { ticket: u16, is_crowded: Bool, by_entrants: Row }

inline fn Ranks.new(ticket: u16, is_crowded: Bool) -> Ranks {
  var by_entrants = [u8(0); lanes]
  for k in 0..lanes { by_entrants[k] = rank(ticket, u8(k)) }
  Ranks { ticket, is_crowded, by_entrants }
}

inline fn Ranks.among(self, entrants: u8) -> u8 {
  if @is_crowded { rank(@ticket, entrants) } else { @by_entrants[Int(entrants & 63)] }
}

inline fn each_turn(entrants: [Entrant], settle: fn(Entrant, Ranks)) {
  crowded = max(entrants.size - 63, 0)
  for entrant in entrants[..crowded] { settle(entrant, Ranks(entrant.ticket(), true)) }
  for entrant in entrants[crowded..] { settle(entrant, Ranks(entrant.ticket(), false)) }
}

inline fn count(
  balances: [Block],
  entrants: [Entrant],
  enters: fn(Entrant, u8, Size) -> Bool,
) -> Block {
  var counts: Block = [[0; lanes]; rows]
  for entrant in entrants {
    for row in 0..rows {
      balance = balances[entrant.family][row]
      for k in 0..lanes {
        counts[row][k] = counts[row][k] +% u8(enters(entrant, balance[k], k))
      }
    }
  }

  counts
}

inline fn add_drop(edit counts: Block, before: Block, after: Block) {
  for row in 0..rows {
    var sums = counts[row]
    for k in 0..lanes { sums[k] = sums[k] +% before[row][k] -% after[row][k] }
    counts[row] = sums
  }
}

// Matches requests with sitters, and moves one token for each match. `kinds` has each family's
// kind. `balances` has a block for each family, and then a spare one for each that's in both lists.
//
// Such a family has to offer or not by the balance that it began the evening with. So its turn as
// an asker leaves the new balance in a spare block, and its turn as a sitter moves that back.
pub inline fn play(
  edit balances: [Block],
  kinds: [u8],
  askers: [Entrant],
  sitters: [Entrant],
  caps: Row,
  edit tally: Tally,
) {
  requests = count(balances, askers, (asker, balance, _) => asker.asks(balance))
  offers = count(balances, sitters, (sitter, balance, k) => sitter.offers(balance, caps[k]))
  var matches: Block = [[0; lanes]; rows]
  for row in 0..rows {
    for k in 0..lanes { matches[row][k] = min(requests[row][k], offers[row][k]) }
  }

  add_drop(edit tally.requests, requests, [[0; lanes]; rows])
  var going_out = Lottery { entrants: requests, places: matches }
  settle_askers(edit balances, kinds, askers, edit going_out, edit tally.outings)
  var sitting = Lottery { entrants: offers, places: matches }
  settle_sitters(edit balances, kinds.size, sitters, caps, edit sitting)
  for row in 0..rows {
    for k in 0..lanes {
      tally.unpaid[k] |= going_out.places[row][k] ^ sitting.places[row][k]
    }
  }
}

inline fn settle_askers(
  edit balances: [Block],
  kinds: [u8],
  askers: [Entrant],
  edit lottery: Lottery,
  edit outings: [Block],
) {
  var spare: Size = kinds.size
  var kind = kinds[(askers.first() else return).family], places_before = lottery.places
  each_turn(askers, (asker, ranks) => {
    if kinds[asker.family] != kind {
      add_drop(edit outings[kind], places_before, lottery.places)
      kind = kinds[asker.family]
      places_before = lottery.places
    }

    target = next_block(asker.family, asker.might_offer(), edit spare)
    for row in 0..rows {
      var balance = balances[asker.family][row]
      for k in 0..lanes {
        goes_out =
          lottery.draw(row, k, asker.asks(balance[k]), ranks.among(lottery.entrants[row][k]))
        balance[k] = if goes_out { balance[k] -% 1 } else { balance[k] }
      }

      balances[target][row] = balance
    }
  })

  add_drop(edit outings[kind], places_before, lottery.places)
}

inline fn settle_sitters(
  edit balances: [Block],
  families: Size,
  sitters: [Entrant],
  caps: Row,
  edit lottery: Lottery,
) {
  var spare: Size = families
  each_turn(sitters, (sitter, ranks) => {
    source = next_block(sitter.family, sitter.might_ask(), edit spare)
    for row in 0..rows {
      had = balances[sitter.family][row]
      var balance = balances[source][row]
      for k in 0..lanes {
        sits = lottery.draw(
          row,
          k,
          sitter.offers(had[k], caps[k]),
          ranks.among(lottery.entrants[row][k]),
        )
        balance[k] = if sits { balance[k] +% 1 } else { balance[k] }
      }

      balances[sitter.family][row] = balance
    }
  })
}

// Returns where a family's balance is kept between its two turns. A branch would be hard to
// predict.
inline fn next_block(family: u8, is_in_both_lists: Bool, edit spare: Size) -> Size {
  block = family + Int(is_in_both_lists) * (spare - family)
  spare += Int(is_in_both_lists)
  block
}
