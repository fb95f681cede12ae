// The accounts of many policies in one trial, with a policy in each lane.
import ./circle { Kind, Weekday, weeks_per_year }
import ./diary { Diary }
import ./exchange { Block, Row, Tally, lanes, rows }
import ./layout { Installment, Rules, panel_size }

// A count for each policy. It has room for all the evenings of the longest trial.
pub type Counts = [u32; panel_size]

const zeros: Block = [[0; lanes]; rows]

// The counts are complete at the end of each year.
pub type Panel {
  pub readonly outings: List<Counts>,  // For each kind.
  pub readonly requests: Counts = [0; panel_size],
  pub readonly supply: Counts,  // The grants, less the dues and departures.
  kinds: List<u8>,              // Each family's kind.
  balances: List<Block>,
  asker_ranks: List<Block>,  // Scratch space.
  recent: Tally,
  recent_askers: Size = 0,
  week_of_year: Size = 0,
}

pub fn Panel.new(kinds: [Kind], rules: Rules) -> Panel {
  var family_kinds = List<u8>()
  for index, kind in kinds { family_kinds.grow_by(kind.families, u8(index)) }

  var supply: Counts = [0; panel_size]
  for index, edit granted in supply {
    granted = u32(family_kinds.size * rules.grants[index / lanes][index % lanes])
  }

  // Growing a list would leave each smaller block in memory, while room that's unused costs none.
  var asker_ranks = List<Block>()
  asker_ranks.reserve(family_kinds.size)
  Panel {
    outings: List.filled(kinds.size, [u32(0); panel_size]),
    supply,
    balances: List.filled(family_kinds.size, rules.grants),
    asker_ranks,
    kinds: family_kinds,
    recent: Tally { outings: List.filled(kinds.size, zeros) },
  }
}

// Plays the weeks that are in the diary.
pub fn Panel.play(edit self, rules: Rules, diary: Diary) {
  for week in 0..diary.weeks {
    @play_evenings(rules.caps, diary, week)
    for installment in rules.dues_by_week[@week_of_year] { @collect(installment) }
    for family in diary.leavers(week) { @replace_family(family, rules.grants) }
    @week_of_year = (@week_of_year + 1) % weeks_per_year
    if @week_of_year == 0 { @close_year() }
  }
}

simd fn Panel.play_evenings(edit self, caps: Row, diary: Diary, week: Size) {
  proved require week < diary.weeks

  for day in Weekday.all {
    askers = diary.askers(week, day)
    if @recent_askers + askers.size > u8.max_value() { @empty_tally() }
    @recent_askers += askers.size
    if @asker_ranks.size < askers.size { @asker_ranks.grow_to(askers.size, zeros) }
    sitters = diary.sitters(week, day)
    proof diary.has_evening(week, day)
    exchange.play(
      edit @balances,
      @kinds,
      askers,
      sitters,
      caps,
      edit @asker_ranks[..askers.size],
      edit @recent,
    )
  }
}

simd fn Panel.empty_tally(edit self) {
  for kind, edit outings in @recent.outings { move_counts(edit outings, edit @outings[kind]) }
  move_counts(edit @recent.requests, edit @requests)
  @recent_askers = 0
}

inline fn move_counts(edit from: Block, edit to: Counts) {
  for row in 0..rows {
    counts = from[row]
    for k in 0..lanes { to[row * lanes + k] = to[row * lanes + k] +% u32(counts[k]) }
    from[row] = [0; lanes]
  }
}

// A family that's short pays what it has, and owes nothing.
simd fn Panel.collect(edit self, installment: Installment) {
  Installment { row, due, highest } = installment

  // A byte can hold what this many families pay.
  families_at_once = Int(u8.max_value() / highest)
  for first in 0..@balances.size by families_at_once {
    var collected: Row = [0; lanes]
    for edit block in @balances[first..min(first + families_at_once, @balances.size)] {
      var balance = block[row]
      for k in 0..lanes {
        paid = min(balance[k], due[k])
        balance[k] -= paid
        collected[k] = collected[k] +% paid
      }

      block[row] = balance
    }

    for k in 0..lanes {
      @supply[row * lanes + k] = @supply[row * lanes + k] -% u32(collected[k])
    }
  }
}

// The leaving family's tokens go with it, and the newcomer gets a grant.
simd fn Panel.replace_family(edit self, family: Size, grants: Block) {
  for row in 0..rows {
    balance = @balances[family][row]
    for k in 0..lanes {
      @supply[row * lanes + k] = @supply[row * lanes + k] +% u32(grants[row][k]) -% u32(balance[k])
    }
  }

  @balances[family] = grants
}

// Audits every policy. A report is never made from books that don't balance.
simd fn Panel.close_year(edit self) {
  @empty_tally()
  for row in 0..rows {
    var held = [u16(0); lanes]
    for block in @balances {
      balance = block[row]
      for k in 0..lanes { held[k] = held[k] +% u16(balance[k]) }
    }

    var stray: u32 = 0
    for k in 0..lanes { stray |= u32(held[k]) ^ @supply[row * lanes + k] }
    if stray != 0 { panic("the token supply doesn't reconcile") }
  }

  if @recent.unpaid != [0; lanes] { panic("the evenings out don't match the sits") }
}
