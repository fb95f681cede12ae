// One policy's accounts in each trial: the balances, and a ledger of every change in the supply.
import ./circle { Kind, Tokens, max_families, weeks_per_year }
import ./dice { Row, lanes }
import ./evening { Counts, Group, Tally }
import ./luck { Departure, Mood }
import ./policy { Policy }

// The tokens that a circle has today, and all that have entered or left it since.
pub data Ledger { opening: Int = 0, granted: Int = 0, dues: Int = 0, departed: Int = 0 }

pub fn Ledger.supply(self) -> Int { @opening + @granted - @dues - @departed }

pub fn Ledger.add(edit self, other: Ledger) {
  @opening += other.opening
  @granted += other.granted
  @dues += other.dues
  @departed += other.departed
}

pub type Books {
  pub readonly policy: Policy,
  groups: List<Group>,
  kinds: ProofOnly<List<Kind>>,
  opening: Int,
  granted: [Int; lanes],
  dues: [Int; lanes],
  departed: [Int; lanes] = [0; lanes],
  pub readonly evenings: ProofOnly<Int> = proof_only(0),  // Those played since the last audit.
}
  claim 0 <= @evenings, every group in @groups { group.tally.is_at_most(@evenings * max_families) }
  claim evening.count_families(@groups) <= max_families

  // In each trial, the balances add up to today's tokens and the grants, less the dues and
  // departures.
  claim @opening == @kinds.sum(kind => kind.tokens_today())
  claim every k in 0..lanes {
    evening.supply(@groups, k) == @opening + @granted[k] - @dues[k] - @departed[k]
  }

  // There's a sit for every evening out.
  claim every k in 0..lanes {
    evening.all_outings(@groups, k) == evening.all_sits(@groups, k)
  }

  // No balance is over the cap, unless it's over it today, and is no higher than it is today.
  claim @groups.size == @kinds.size,
    every index, group in @groups { is_capped(group, @kinds[index], @policy.cap) }

spec fn is_capped(group: Group, kind: Kind, cap: Tokens?) -> Bool {
  group.balances.size == kind.families and every family, balance in group.balances {
    every k in 0..lanes {
      if cap is some(limit) and balance[k] > limit {
        kind.balances is some(today) and balance[k] <= today[family]
      }
    }
  }
}

pub spec fn Books.is_for(self, kinds: [Kind]) -> Bool {
  @groups.size == kinds.size
    and every index, kind in kinds { @groups[index].balances.size == kind.families }
}

pub spec fn Books.has_room_for(self, moods: [List<Mood>]) -> Bool {
  evening.are_moods_of(@groups, moods)
}

pub spec fn Books.has_same_families(self, other: Books) -> Bool {
  @groups.size == other.groups.size
    and every index, group in @groups { group.balances.size == other.groups[index].balances.size }
}

pub fn Books.new(kinds: [Kind], policy: Policy) -> Books {
  require kinds.sum(kind => kind.families) <= max_families
  claim result.is_for(kinds), result.evenings == 0
  claim result.policy == policy, result.kinds == kinds

  // In every trial, a family begins with the grant, or with its balance today after the one-off.
  claim every index, group in result.groups {
    every family, balance in group.balances {
      every k in 0..lanes { balance[k] == policy.starts(kinds[index])[family] }
    }
  }

  // What that adds to today's tokens counts as granted, and what it takes counts as dues.
  spec added = kinds.sum(kind => policy.starts(kind).sum()) - result.opening
  claim every k in 0..lanes {
    result.granted[k] == max(added, 0)
      and result.dues[k] == max(0 - added, 0)
      and result.departed[k] == 0
  }

  opening = kinds.sum(kind => kind.tokens_today())
  change = policy.first_supply(kinds) - opening
  Books {
    policy,
    groups: kinds.map(kind => Group {
      balances: policy.first_balances(kind).map(balance => [balance; lanes]),
    }),
    kinds: proof_only(kinds),
    opening,
    granted: [max(change, 0); lanes],
    dues: [max(-change, 0); lanes],
  }
}

pub fn Books.ledger(self, lane: Size) -> Ledger {
  Ledger {
    opening: @opening,
    granted: @granted[lane],
    dues: @dues[lane],
    departed: @departed[lane],
  }
}

pub fn Books.play_evening(edit self, moods: [List<Mood>]) {
  proved require @has_room_for(moods), @evenings < 7 * weeks_per_year
  claim @has_same_families(old self), @evenings == old @evenings + 1

  // Trading neither makes nor destroys a token.
  claim @granted == old @granted, @dues == old @dues, @departed == old @departed

  // The evening is played by the rules, under this policy's own cap.
  claim every k in 0..lanes {
    evening.keeps_the_rules(old @groups, @groups, moods, @policy.cap else Tokens.max_value(), k)
  }

  evening.play(edit @groups, moods, @policy.ceiling())
  @evenings = proof_only(@evenings + 1)
}

// A family that's short pays what it has, and owes nothing.
pub simd fn Books.collect_dues(edit self, week: Size) {
  claim @has_same_families(old self), @evenings == old @evenings

  // Each family pays the week's share or all that it has, and that leaves the supply as dues.
  claim every kind, group in @groups {
    has_paid((old @groups)[kind], group, @policy.dues_in_week(week))
  }

  claim @granted == old @granted, @departed == old @departed

  due = @policy.dues_in_week(week)
  if due == 0 { return }

  var collected: Counts = [0; lanes]
  for kind, edit group in @groups {
    // Each kind so far has paid.
    invariant every done in 0..kind { has_paid((old @groups)[done], @groups[done], due) }

    // Every token that has left a family is among those collected.
    invariant every k in 0..lanes {
      evening.supply(@groups, k) + collected[k] == evening.supply(old @groups, k)
    }

    collect_from(edit group, due, edit collected)
  }

  for k in 0..lanes { @dues[k] += collected[k] }
}

spec fn has_paid(before: Group, after: Group, due: Int) -> Bool {
  after.tally == before.tally
    and after.balances.size == before.balances.size
    and every family, had in before.balances {
      every k in 0..lanes { after.balances[family][k] == max(had[k] - due, 0) }
    }
}

inline fn collect_from(edit group: Group, due: Tokens, edit collected: Counts) {
  claim has_paid(old group, group, due)
  claim every k in 0..lanes {
    evening.held(group.balances, k) + collected[k]
      == evening.held(old group.balances, k) + old collected[k]
  }

  for edit balance in group.balances { pay_dues(edit balance, due, edit collected) }
}

inline fn pay_dues(edit balance: Row, due: Tokens, edit collected: Counts) {
  claim every k in 0..lanes {
    balance[k] == max(old balance[k] - due, 0)
      and balance[k] + collected[k] == old balance[k] + old collected[k]
  }

  for k in 0..lanes {
    paid = min(balance[k], due)
    balance[k] -= paid
    collected[k] += u32(paid)
  }
}

// The leaving family's tokens go with it, and the newcomer gets a grant.
pub fn Books.replace_family(edit self, departure: Departure) {
  claim @has_same_families(old self), @evenings == old @evenings

  // The ledger records just that, and no other balance changes.
  claim every k in 0..lanes {
    had = (old @groups)[departure.kind].balances[departure.family][k]
    @departed[k] == old @departed[k] + (if k == departure.lane { had } else { 0 })
      and @granted[k] == old @granted[k] + (if k == departure.lane { @policy.grant } else { 0 })
      and @dues[k] == old @dues[k]
  }

  claim every kind, group in @groups {
    every family, has in group.balances {
      every k in 0..lanes {
        is_new = kind == departure.kind and family == departure.family and k == departure.lane
        has[k] == if is_new { @policy.grant } else { (old @groups)[kind].balances[family][k] }
      }
    }
  }

  edit balance = @groups[departure.kind].balances[departure.family][departure.lane]
  @departed[departure.lane] += balance
  @granted[departure.lane] += @policy.grant
  balance = @policy.grant
}

// Audits every trial, and returns each kind's tally for the year. A report is never made from books
// that don't balance.
pub fn Books.close_year(edit self) -> List<Tally> {
  claim @has_same_families(old self), @evenings == 0
  claim @granted == old @granted, @dues == old @dues, @departed == old @departed
  claim result == (old @groups).map(group => group.tally)

  held = tokens_held(@groups)
  for k in 0..lanes {
    if Int(held[k]) != @ledger(k).supply() { panic("the token supply doesn't reconcile") }
    unpaid = @groups.sum(group => Int(group.tally.outings[k]) - group.tally.sits[k])
    if unpaid != 0 { panic("the evenings out don't match the sits") }
  }

  var tallies = List<Tally>()
  for edit group in @groups { tallies.push(replace(edit group.tally, Tally {})) }
  @evenings = proof_only(0)
  tallies
}

simd fn tokens_held(groups: [Group]) -> Counts {
  var held: Counts = [0; lanes]
  for group in groups {
    for balance in group.balances {
      for k in 0..lanes { held[k] += u32(balance[k]) }
    }
  }

  held
}
