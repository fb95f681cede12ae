// One policy's accounts in each trial: the balances, and a ledger of every change in the supply.
import ./circle { Kind }
import ./dice { Row, lanes }
import ./evening { Counts, Group, Tally }
import ./luck { Departure, Mood }
import ./policy { Policy }

// All the tokens that have entered or left a circle.
pub data Ledger { granted: Int = 0, dues: Int = 0, departed: Int = 0 }

pub fn Ledger.supply(self) -> Int { @granted - @dues - @departed }

pub fn Ledger.add(edit self, other: Ledger) {
  @granted += other.granted
  @dues += other.dues
  @departed += other.departed
}

pub type Books {
  policy: Policy,
  groups: List<Group>,
  granted: [Int; lanes],
  dues: [Int; lanes] = [0; lanes],
  departed: [Int; lanes] = [0; lanes],
}

pub fn Books.new(kinds: [Kind], policy: Policy) -> Books {
  grants: Row = [policy.grant; lanes]
  Books {
    policy,
    groups: kinds.map(kind => Group { balances: List.filled(kind.families, grants) }),
    granted: [kinds.sum(kind => kind.families) * policy.grant; lanes],
  }
}

pub fn Books.ledger(self, lane: Size) -> Ledger {
  Ledger { granted: @granted[lane], dues: @dues[lane], departed: @departed[lane] }
}

pub fn Books.play_evening(edit self, moods: [List<Mood>]) {
  evening.play(edit @groups, moods, @policy.ceiling())
}

// A family that's short pays what it has, and owes nothing.
pub simd fn Books.collect_dues(edit self, week: Size) {
  due = @policy.dues_in_week(week)
  if due == 0 { return }

  var collected: Counts = [0; lanes]
  for edit group in @groups {
    for edit balance in group.balances {
      for k in 0..lanes {
        paid = min(balance[k], due)
        balance[k] -= paid
        collected[k] += u32(paid)
      }
    }
  }

  for k in 0..lanes { @dues[k] += collected[k] }
}

// The leaving family's tokens go with it, and the newcomer gets a grant.
pub fn Books.replace_family(edit self, departure: Departure) {
  edit balance = @groups[departure.kind].balances[departure.family][departure.lane]
  @departed[departure.lane] += balance
  @granted[departure.lane] += @policy.grant
  balance = @policy.grant
}

// Audits every trial, and returns each kind's tally for the year. A report is never made from books
// that don't balance.
pub fn Books.close_year(edit self) -> List<Tally> {
  held = tokens_held(@groups)
  for k in 0..lanes {
    if Int(held[k]) != @ledger(k).supply() { panic("the token supply doesn't reconcile") }
    unpaid = @groups.sum(group => Int(group.tally.outings[k]) - group.tally.sits[k])
    if unpaid != 0 { panic("the evenings out don't match the sits") }
  }

  var tallies = List<Tally>()
  for edit group in @groups { tallies.push(replace(edit group.tally, Tally {})) }
  tallies
}

simd fn tokens_held(groups: [Group]) -> Counts {
  var held: Counts = [0; lanes]
  for group in groups {
    for balance in group.balances {
      for k in 0..lanes { held[k] += u32(balance[k]) }
    }
  }

  held
}
