// One policy's accounts in each trial: the balances, and a ledger of every change in the supply.
import ./circle { Kind, max_families, weeks_per_year }
import ./dice { Row, lanes }
import ./evening { Counts, Group, Tally }
import ./luck { Departure, Mood }
import ./policy { Policy }

// All the tokens that have entered or left a circle.
pub data Ledger { granted: Int = 0, dues: Int = 0, departed: Int = 0 }

pub fn Ledger.supply(self) -> Int { @granted - @dues - @departed }

pub fn Ledger.add(edit self, other: Ledger) {
  @granted += other.granted
  @dues += other.dues
  @departed += other.departed
}

pub type Books {
  policy: Policy,
  groups: List<Group>,
  granted: [Int; lanes],
  dues: [Int; lanes] = [0; lanes],
  departed: [Int; lanes] = [0; lanes],
  pub readonly evenings: ProofOnly<Int> = proof_only(0),  // Those played since the last audit.
}
  claim 0 <= @evenings, every group in @groups { group.tally.is_at_most(@evenings * max_families) }
  claim evening.count_families(@groups) <= max_families

pub spec fn Books.is_for(self, kinds: [Kind]) -> Bool {
  @groups.size == kinds.size
    and every index, kind in kinds { @groups[index].balances.size == kind.families }
}

pub spec fn Books.has_room_for(self, moods: [List<Mood>]) -> Bool {
  evening.are_moods_of(@groups, moods)
}

pub spec fn Books.has_same_families(self, other: Books) -> Bool {
  @groups.size == other.groups.size
    and every index, group in @groups { group.balances.size == other.groups[index].balances.size }
}

pub fn Books.new(kinds: [Kind], policy: Policy) -> Books {
  require kinds.sum(kind => kind.families) <= max_families
  claim result.is_for(kinds), result.evenings == 0

  grants: Row = [policy.grant; lanes]
  Books {
    policy,
    groups: kinds.map(kind => Group { balances: List.filled(kind.families, grants) }),
    granted: [kinds.sum(kind => kind.families) * policy.grant; lanes],
  }
}

pub fn Books.ledger(self, lane: Size) -> Ledger {
  Ledger { granted: @granted[lane], dues: @dues[lane], departed: @departed[lane] }
}

pub fn Books.play_evening(edit self, moods: [List<Mood>]) {
  proved require @has_room_for(moods), @evenings < 7 * weeks_per_year
  claim @has_same_families(old self), @evenings == old @evenings + 1

  evening.play(edit @groups, moods, @policy.ceiling())
  @evenings = proof_only(@evenings + 1)
}

// A family that's short pays what it has, and owes nothing.
pub simd fn Books.collect_dues(edit self, week: Size) {
  claim @has_same_families(old self), @evenings == old @evenings

  due = @policy.dues_in_week(week)
  if due == 0 { return }

  var collected: Counts = [0; lanes]
  for edit group in @groups {
    for edit balance in group.balances {
      for k in 0..lanes {
        paid = min(balance[k], due)
        balance[k] -= paid
        collected[k] += u32(paid)
      }
    }
  }

  for k in 0..lanes { @dues[k] += collected[k] }
}

// The leaving family's tokens go with it, and the newcomer gets a grant.
pub fn Books.replace_family(edit self, departure: Departure) {
  claim @has_same_families(old self), @evenings == old @evenings

  edit balance = @groups[departure.kind].balances[departure.family][departure.lane]
  @departed[departure.lane] += balance
  @granted[departure.lane] += @policy.grant
  balance = @policy.grant
}

// Audits every trial, and returns each kind's tally for the year. A report is never made from books
// that don't balance.
pub fn Books.close_year(edit self) -> List<Tally> {
  claim @has_same_families(old self), @evenings == 0

  held = tokens_held(@groups)
  for k in 0..lanes {
    if Int(held[k]) != @ledger(k).supply() { panic("the token supply doesn't reconcile") }
    unpaid = @groups.sum(group => Int(group.tally.outings[k]) - group.tally.sits[k])
    if unpaid != 0 { panic("the evenings out don't match the sits") }
  }

  var tallies = List<Tally>()
  for edit group in @groups { tallies.push(replace(edit group.tally, Tally {})) }
  @evenings = proof_only(0)
  tallies
}

simd fn tokens_held(groups: [Group]) -> Counts {
  var held: Counts = [0; lanes]
  for group in groups {
    for balance in group.balances {
      for k in 0..lanes { held[k] += u32(balance[k]) }
    }
  }

  held
}
