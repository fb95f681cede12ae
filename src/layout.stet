// Gives each policy a lane of a panel, and holds their rules as a byte for each lane.
import ./circle { Kind, Tokens, weeks_per_year }
import ./exchange { Block, Row, lanes, rows }
import ./policy { Policy }
import ./lanewise { PolicyLane, lane_at }

pub const panel_size = rows * lanes

// Returns whether a byte can hold the grant, and each balance before and after the one-off.
pub fn fits(policy: Policy, highest_balance: Tokens) -> Bool {
  max(policy.grant, max(highest_balance, policy.after_one_off(highest_balance))) <= u8.max_value()
}

pub spec fn opens_in_bytes(kinds: [Kind], policy: Policy) -> Bool {
  every kind in kinds {
    if kind.balances is some(balances) {
      every today in balances { policy.opening(today) <= 255 }
    }
  }
}

// What one row of policies collects from each family.
pub data Installment { row: Size, due: Row, highest: u8 }
  where highest > 0, every amount in due { amount <= highest }

// One panel's policies. Those in a column have the same cap, which saves the hot loop a step for
// each row. A lane with no policy is played too, but is never read.
pub data Rules {
  top_ups: Block,
  levies: Block,
  grants: Block,
  caps: Row,
  dues_by_week: List<List<Installment>>,
}

pub spec fn due_in(installments: [Installment], lane: PolicyLane) -> Int {
  installments.sum(owed => if owed.row == lane.row { owed.due[lane.k] } else { 0 })
}

// The lane has this policy's one-off, grant, cap and dues, as far as a byte can hold them.
pub spec fn Rules.has_policy(self, policy: Policy, lane: PolicyLane) -> Bool {
  lane.of(@top_ups) == min(max(policy.one_off, 0), 255)
    and lane.of(@levies) == min(max(0 - policy.one_off, 0), 255)
    and lane.of(@grants) == policy.grant
    and @caps[lane.k] == min(policy.ceiling(), 255)
    and @dues_by_week.size == weeks_per_year
    and every week in 0..weeks_per_year {
      due_in(@dues_by_week[week], lane) == min(policy.dues_in_week(week), 255)
    }
}

// The lane has this policy, and a byte can hold each balance that the policy begins with.
pub spec fn Rules.plays(self, kinds: [Kind], policy: Policy, lane: PolicyLane) -> Bool {
  @has_policy(policy, lane) and opens_in_bytes(kinds, policy)
}

// Returns what a family that has this many tokens today begins with, under each policy.
pub inline fn Rules.after_one_off(self, today: u8) -> Block {
  claim every lane: PolicyLane {
    every policy: Policy {
      if @has_policy(policy, lane) { lane.of(result) == min(policy.opening(today), 255) }
    }
  }

  var balances: Block = [[0; lanes]; rows]
  for row in 0..rows {
    invariant every lane: PolicyLane {
      lane.row >= row
        or lane.of(balances) == opening_byte(
          today,
          @top_ups[lane.row][lane.k],
          @levies[lane.row][lane.k],
          @caps[lane.k],
        )
    }

    var balance: Row = [0; lanes]
    for k in 0..lanes {
      balance[k] = opening_byte(today, @top_ups[row][k], @levies[row][k], @caps[k])
    }

    balances[row] = balance
  }

  balances
}

inline fn opening_byte(today: u8, top_up: u8, levy: u8, cap: u8) -> u8 {
  room = max(cap, today) - today
  today + min(top_up, room) - min(levy, today)
}

// `positions` has each policy's lane, counting through the rows of each panel in turn.
pub data Layout { panels: List<Rules>, positions: List<Size> }

pub spec fn lane_of(position: Size) -> PolicyLane {
  lane_at(position % panel_size / lanes, position % lanes)
}

// Columns are numbered through all the panels.
spec fn column_of(position: Size) -> Int { position / panel_size * lanes + position % lanes }

spec fn cap_of(policy: Policy) -> Int { min(policy.ceiling(), 255) }

pub fn Layout.new(policies: [Policy]) -> Layout {
  claim result.positions.size == policies.size
  claim every index, position in result.positions {
    result.panels.get(position / panel_size) is some(rules)
      and rules.has_policy(policies[index], lane_of(position))
  }

  (positions, columns) = find_seats(policies)
  seated = seat(policies, positions, columns)
  panels = List.filled_by(
    seated.size / panel_size,
    number => rules_of(seated[number * panel_size..(number + 1) * panel_size]),
  )
  Layout { panels, positions }
}

// These two policies don't have the same seat, and only share a column if they have the same cap.
spec fn sit_well(policies: [Policy], positions: [Size], i: Int, j: Int) -> Bool {
  require positions.size == policies.size, 0 <= i < policies.size, 0 <= j < policies.size

  (i == j or positions[i] != positions[j])
    and (column_of(positions[i]) != column_of(positions[j])
      or cap_of(policies[i]) == cap_of(policies[j]))
}

spec fn is_seating(policies: [Policy], positions: [Size], columns: Int) -> Bool {
  positions.size == policies.size and every i in 0..policies.size {
    column_of(positions[i]) < columns
      and every j in 0..policies.size { sit_well(policies, positions, i, j) }
  }
}

// Returns each policy's position, and the number of columns that they take.
fn find_seats(policies: [Policy]) -> (List<Size>, Size) {
  claim is_seating(policies, result.0, result.1)

  var positions = List<Size>.filled(policies.size, 0), columns: Size = 0
  by_cap = group_by_cap(policies)
  for _, indexes in by_cap {
    invariant every i in 0..policies.size {
      _rest.has(u8(cap_of(policies[i])))
        or (column_of(positions[i]) < columns and every j in 0..policies.size {
          _rest.has(u8(cap_of(policies[j]))) or sit_well(policies, positions, i, j)
        })
    }

    columns = fill_columns(indexes, columns, edit positions)
  }

  (positions, columns)
}

spec fn are_grouped(policies: [Policy], by_cap: Map<u8, List<Size>>, done: Int) -> Bool {
  0 <= done <= policies.size
    and (every i in 0..done {
      by_cap.get(u8(cap_of(policies[i]))) is some(indexes) and indexes.has(i)
    })
    and every cap, indexes in by_cap {
      every i in indexes { i < done and cap_of(policies[i]) == cap }
    }
}

fn group_by_cap(policies: [Policy]) -> Map<u8, List<Size>> {
  claim are_grouped(policies, result, policies.size)

  var by_cap = Map<u8, List<Size>>()
  for index, policy in policies {
    invariant are_grouped(policies, by_cap, index)

    by_cap.get_or_insert(as_byte(policy.ceiling()), []).push(index)
  }

  by_cap
}

// Seats these policies in the columns from `first` on, and returns where those end. The columns are
// filled a row at a time. Neighbors in the grid have the same dues, so most rows then have nothing
// to collect in most weeks.
fn fill_columns(indexes: [Size], first: Size, edit positions: [Size]) -> Size {
  claim result >= first
  claim every i in 0..positions.size {
    if indexes.has(i) {
      first <= column_of(positions[i]) < result
    } else {
      positions[i] == (old positions)[i]
    }
  }

  claim every i in indexes {
    i < positions.size and every j in indexes {
      j < positions.size and (i == j or positions[i] != positions[j])
    }
  }

  width = indexes.size.ceil_div(rows)
  for n, index in indexes {
    invariant every i in 0..positions.size {
      if indexes[..n].has(i) {
        first <= column_of(positions[i]) < first + width and turn_of(positions[i], first, width) < n
      } else {
        positions[i] == (old positions)[i]
      }
    }

    invariant every i in indexes[..n] {
      i < positions.size and every j in indexes[..n] {
        j < positions.size and (i == j or positions[i] != positions[j])
      }
    }

    column = first + n % width
    position: Size = column / lanes * panel_size + n / width * lanes + column % lanes
    prove n / width < rows
    positions[index] = position
  }

  first + width
}

// Undoes the numbering in `fill_columns`.
spec fn turn_of(position: Size, first: Int, width: Int) -> Int {
  lane_of(position).row * width + column_of(position) - first
}

spec fn have_one_cap_per_column(seats: [Policy?]) -> Bool {
  every i, one in seats {
    every j, other in seats {
      if i / panel_size == j / panel_size
          and i % lanes == j % lanes
          and one is some(a)
          and other is some(b) {
        cap_of(a) == cap_of(b)
      }
    }
  }
}

fn seat(policies: [Policy], positions: [Size], columns: Size) -> List<Policy?> {
  proved require is_seating(policies, positions, columns)
  claim result.size % panel_size == 0, have_one_cap_per_column(result)
  claim every index, position in positions {
    position < result.size and result[position] == policies[index]
  }

  var seated = List<Policy?>.filled(columns.ceil_div(lanes) * panel_size, none)
  for index, policy in policies {
    invariant every done in 0..index {
      positions[done] < seated.size and seated[positions[done]] == policies[done]
    }

    invariant every at, taken in seated {
      taken is none or any done in 0..index { positions[done] == at }
    }

    seated[positions[index]] = policy
  }

  seated
}

// No balance is above 255, so a higher cap, due or one-off has the same effect as that.
fn as_byte(tokens: Tokens) -> u8 { u8(min(tokens, u8.max_value())) }

fn rules_of(seats: [Policy?]) -> Rules {
  require seats.size == panel_size
  claim if have_one_cap_per_column(seats) {
    every position, taken in seats {
      if taken is some(policy) { result.has_policy(policy, lane_of(position)) }
    }
  }

  var grants: Block = [[0; lanes]; rows], caps: Row = [0; lanes]
  var top_ups: Block = [[0; lanes]; rows], levies: Block = [[0; lanes]; rows]
  for position, taken in seats {
    policy = taken else continue
    top_ups[position / lanes][position % lanes] = as_byte(Tokens(max(policy.one_off, 0)))
    levies[position / lanes][position % lanes] = as_byte(Tokens(max(-policy.one_off, 0)))
    grants[position / lanes][position % lanes] = u8(policy.grant)
    caps[position % lanes] = as_byte(policy.ceiling())
  }

  Rules {
    top_ups,
    levies,
    grants,
    caps,
    dues_by_week: List.filled_by(weeks_per_year, week => installments(seats, week)),
  }
}

spec fn due_from(taken: Policy?, week: Size) -> Int {
  require week < weeks_per_year

  if taken is some(policy) { min(policy.dues_in_week(week), 255) } else { 0 }
}

fn installments(seats: [Policy?], week: Size) -> List<Installment> {
  require seats.size == panel_size, week < weeks_per_year
  claim every lane: PolicyLane {
    due_in(result, lane) == due_from(seats[lane.position()], week)
  }

  var found = List<Installment>()
  for row in 0..rows {
    invariant every lane: PolicyLane {
      due_in(found, lane) == if lane.row < row { due_from(seats[lane.position()], week) } else { 0 }
    }

    var due: Row = [0; lanes]
    for k in 0..lanes {
      if seats[row * lanes + k] is some(policy) { due[k] = as_byte(policy.dues_in_week(week)) }
    }

    if due.max() is some(highest) and highest > 0 { found.push(Installment { row, due, highest }) }
  }

  found
}
