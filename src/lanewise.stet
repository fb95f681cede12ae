// How claims read one lane of the sweep, so that they can compare it with model.stet.
import ./diary { Entrant }
import ./exchange { Block, Row, lanes, rows }
import ./lottery { Bid }
import ./model

type RowNumber = Int where 0 <= it < rows
type Column = Int where 0 <= it < lanes

// Where one policy's numbers are.
pub spec data PolicyLane { row: RowNumber, k: Column }

pub spec fn lane_at(row: RowNumber, k: Column) -> PolicyLane { PolicyLane { row, k } }

pub spec fn PolicyLane.of(self, block: Block) -> Int { block[@row][@k] }

// Counts through the rows, one after another.
pub spec fn PolicyLane.position(self) -> Int { @row * lanes + @k }

pub spec fn is_at_most(block: Block, limit: Int) -> Bool {
  every lane: PolicyLane { lane.of(block) <= limit }
}

pub spec fn tokens(balances: [Block], family: Int, lane: PolicyLane) -> Int {
  if 0 <= family < balances.size { lane.of(balances[family]) } else { 0 }
}

pub spec fn held(balances: [Block], lane: PolicyLane) -> Int {
  balances.sum(block => lane.of(block))
}

// Returns this lane's number from each block.
pub spec fn PolicyLane.in_each(self, blocks: [Block]) -> [Int] { blocks.map(block => @of(block)) }

pub spec fn asker_bids(had: [Block], askers: [Entrant], lane: PolicyLane) -> [Bid] {
  model.asker_bids(lane.in_each(had), askers)
}

pub spec fn sitter_bids(had: [Block], sitters: [Entrant], caps: Row, lane: PolicyLane) -> [Bid] {
  model.sitter_bids(lane.in_each(had), sitters, caps[lane.k])
}
