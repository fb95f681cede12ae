// What one evening of the sweep has to do, a lane at a time. Only claims use this. A lane's evening
// depends on its own balances and cap, and on the luck, but on nothing in another lane.
import ./diary { Entrant }
import ./exchange { Block, Row, lanes, rows }
import ./lottery { Bid }

type RowNumber = Int where 0 <= it < rows
type Column = Int where 0 <= it < lanes

// Where one policy's numbers are.
pub spec data Lane { row: RowNumber, k: Column }

pub spec fn lane_at(row: RowNumber, k: Column) -> Lane { Lane { row, k } }

pub spec fn Lane.of(self, block: Block) -> Int { block[@row][@k] }

// Counts through the rows, one after another.
pub spec fn Lane.position(self) -> Int { @row * lanes + @k }

pub spec fn is_at_most(block: Block, limit: Int) -> Bool {
  every lane: Lane { lane.of(block) <= limit }
}

pub spec fn tokens(balances: [Block], family: Int, lane: Lane) -> Int {
  if 0 <= family < balances.size { lane.of(balances[family]) } else { 0 }
}

pub spec fn held(balances: [Block], lane: Lane) -> Int { balances.sum(block => lane.of(block)) }

pub spec fn ticket_of(entrant: Entrant) -> u16 { u16(entrant.mood[0] + 256 * entrant.mood[1]) }

pub spec fn is_asking(entrant: Entrant, had: Int) -> Bool { had > entrant.mood[2] }

pub spec fn is_offering(entrant: Entrant, had: Int, cap: Int) -> Bool {
  had < entrant.mood[3] and had < cap
}

// `had` has the balances that the families began the evening with.
pub spec fn asker_bids(had: [Block], askers: [Entrant], lane: Lane) -> [Bid] {
  askers.map(asker => Bid {
    family: asker.family,
    ticket: ticket_of(asker),
    has_entered: is_asking(asker, tokens(had, asker.family, lane)),
  })
}

pub spec fn sitter_bids(had: [Block], sitters: [Entrant], caps: Row, lane: Lane) -> [Bid] {
  sitters.map(sitter => Bid {
    family: sitter.family,
    ticket: ticket_of(sitter),
    has_entered: is_offering(sitter, tokens(had, sitter.family, lane), caps[lane.k]),
  })
}

pub spec data Evening { had: List<Block>, askers: List<Entrant>, sitters: List<Entrant>, caps: Row }

pub spec fn Evening.requests(self, lane: Lane) -> Int {
  lottery.entrants(asker_bids(@had, @askers, lane), 0)
}

pub spec fn Evening.offers(self, lane: Lane) -> Int {
  lottery.entrants(sitter_bids(@had, @sitters, @caps, lane), 0)
}

pub spec fn Evening.matches(self, lane: Lane) -> Int { min(@requests(lane), @offers(lane)) }

pub spec fn Evening.goes_out(self, family: Int, lane: Lane) -> Bool {
  lottery.has_won(asker_bids(@had, @askers, lane), @matches(lane), family, @askers.size)
}

pub spec fn Evening.sits(self, family: Int, lane: Lane) -> Bool {
  lottery.has_won(sitter_bids(@had, @sitters, @caps, lane), @matches(lane), family, @sitters.size)
}

// `kinds` has each family's kind.
pub spec fn Evening.outings(self, kinds: [u8], kind: Int, lane: Lane) -> Int {
  lottery.winners(asker_bids(@had, @askers, lane), @matches(lane), kinds, kind, @askers.size)
}
