// Gives each policy a lane of a panel, and holds their rules as a byte for each lane.
import ./circle { Tokens, weeks_per_year }
import ./exchange { Block, Row, lanes, rows }
import ./policy { Policy }

pub const panel_size = rows * lanes

pub fn fits(policy: Policy) -> Bool { policy.grant <= u8.max_value() }

// What one row of policies collects from each family.
pub data Installment { row: Size, due: Row, highest: u8 }
  where highest > 0, every amount in due { amount <= highest }

// One panel's policies. Those in a column have the same cap, which saves the hot loop a step for
// each row. A lane with no policy never has a token.
pub data Rules { grants: Block, caps: Row, dues_by_week: List<List<Installment>> }

// `positions` has each policy's lane, counting through the rows of each panel in turn.
pub data Layout { panels: List<Rules>, positions: List<Size> }

pub fn Layout.new(policies: [Policy]) -> Layout {
  var by_cap = Map<u8, List<Size>>()
  for index, policy in policies {
    by_cap.get_or_insert(as_byte(policy.ceiling()), []).push(index)
  }

  // Each cap's columns are filled a row at a time. Neighbors in the grid have the same dues, so
  // most rows then have nothing to collect in most weeks.
  var positions = List<Size>.filled(policies.size, 0), columns = 0
  for _, indexes in by_cap {
    width = indexes.size.ceil_div(rows)
    for n, index in indexes {
      column = columns + n % width
      positions[index] = column / lanes * panel_size + n / width * lanes + column % lanes
    }

    columns += width
  }

  var seated = List<Policy?>.filled(columns.ceil_div(lanes) * panel_size, none)
  for index, policy in policies { seated[positions[index]] = policy }
  Layout { panels: seated.chunks(panel_size).map(seats => rules_of(seats)), positions }
}

// No balance is above 255, so a higher cap or due has the same effect as that.
fn as_byte(tokens: Tokens) -> u8 { u8(min(tokens, u8.max_value())) }

fn rules_of(seats: [Policy?]) -> Rules {
  var grants: Block = [[0; lanes]; rows], caps: Row = [0; lanes]
  for position, seat in seats {
    policy = seat else continue
    grants[position / lanes][position % lanes] = u8(policy.grant)
    caps[position % lanes] = as_byte(policy.ceiling())
  }

  Rules {
    grants,
    caps,
    dues_by_week: List.filled_by(weeks_per_year, week => installments(seats, week)),
  }
}

fn installments(seats: [Policy?], week: Size) -> List<Installment> {
  var found = List<Installment>()
  for row, row_seats in seats.chunks(lanes) {
    var due: Row = [0; lanes]
    for k, seat in row_seats {
      if seat is some(policy) { due[k] = as_byte(policy.dues_in_week(week)) }
    }

    if due.max() is some(highest) and highest > 0 { found.push(Installment { row, due, highest }) }
  }

  found
}
