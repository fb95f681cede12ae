// What a lottery has to do, for one policy in one trial. Only claims use this.

// A family's ticket, and whether its balance lets it enter.
pub spec data Bid { family: u8, ticket: u16, has_entered: Bool }

// Counts the entrants from this position on.
pub spec fn entrants(bids: [Bid], from: Int) -> Int {
  require 0 <= from <= bids.size
  claim 0 <= result <= bids.size - from

  bids[from..].count(bid => bid.has_entered)
}

// A ticket is scaled to the number of entrants that are left, counting its holder.
pub spec fn rank(bids: [Bid], at: Int) -> Int {
  require 0 <= at < bids.size
  claim if bids[at].has_entered { 0 <= result < entrants(bids, at) }

  bids[at].ticket * entrants(bids, at) / 65_536
}

// Returns the places that are left after this many turns.
pub spec fn places_left(bids: [Bid], places: Int, turns: Int) -> Int {
  require 0 <= turns <= bids.size
  claim result <= places

  // With no more places than entrants, every place is won by the end.
  claim if 0 <= places <= entrants(bids, 0) { 0 <= result <= entrants(bids, turns) }

  // With a place for each entrant, that stays so.
  claim if places >= entrants(bids, 0) { result >= entrants(bids, turns) }

  if turns == 0 { return places }
  left = places_left(bids, places, turns - 1)
  if bids[turns - 1].has_entered and rank(bids, turns - 1) < left { left - 1 } else { left }
}

pub spec fn wins(bids: [Bid], places: Int, at: Int) -> Bool {
  require 0 <= at < bids.size

  bids[at].has_entered and rank(bids, at) < places_left(bids, places, at)
}

// Returns whether this family has won a place in the first `turns` turns.
pub spec fn has_won(bids: [Bid], places: Int, family: Int, turns: Int) -> Bool {
  require 0 <= turns <= bids.size

  any at in 0..turns { bids[at].family == family and wins(bids, places, at) }
}

// Counts one kind's winners in those turns. `kinds` has each family's kind.
pub spec fn winners(bids: [Bid], places: Int, kinds: [u8], kind: Int, turns: Int) -> Int {
  require 0 <= turns <= bids.size
  claim 0 <= result <= turns

  if turns == 0 { return 0 }
  is_of_kind = kinds.get(bids[turns - 1].family) is some(its) and its == kind
  winners(bids, places, kinds, kind, turns - 1) + Int(is_of_kind and wins(bids, places, turns - 1))
}
