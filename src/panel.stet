// The accounts of many policies in one trial, with a policy in each lane.
import ./circle { Kind, Weekday, weeks_per_year }
import ./diary { Diary, Entrant }
import ./exchange { Block, Row, Tally, lanes, rows }
import ./experiment { max_weeks }
import ./layout { Installment, Rules, panel_size }
import ./lanewise { PolicyLane, held, lane_at }
import ./model { Account, Lists, Measure, Week }
import ./policy { Policy }

// A count for each policy. It has room for all the evenings of the longest trial.
pub type Counts = [u32; panel_size]

const zeros: Block = [[0; lanes]; rows]

// The counts are complete at the end of each year.
pub type Panel {
  pub readonly outings: List<Counts>,  // For each kind.
  pub readonly requests: Counts = [0; panel_size],
  pub readonly supply: Counts,  // Today's tokens and the grants, less the dues and departures.
  kinds: List<u8>,              // Each family's kind.
  balances: List<Block>,
  asker_ranks: List<Block>,  // Scratch space.
  recent: Tally,
  recent_askers: Size = 0,
  week_of_year: Size = 0,
  pub readonly evenings: ProofOnly<Int> = proof_only(0),  // Those played so far.
}
  // Under each policy, the balances add up to the supply, and there's a sit for every evening out.
  claim every lane: PolicyLane { held(@balances, lane) == @supply[lane.position()] }
  claim @recent.unpaid == [0; lanes]

  // These limits keep every count from wrapping.
  claim @balances.size <= u8.max_value(), 0 <= @evenings <= 7 * max_weeks
  claim @recent_askers <= u8.max_value(), @recent.is_at_most(@recent_askers)
  claim @outings.size == @recent.outings.size
  claim is_at_most(@requests, @evenings * u8.max_value() - @recent_askers)
  claim every counts in @outings {
    is_at_most(counts, @evenings * u8.max_value() - @recent_askers)
  }

spec fn is_at_most(counts: Counts, limit: Int) -> Bool {
  every lane: PolicyLane { counts[lane.position()] <= limit }
}

// One lane's numbers, including those that are still in the tally.
spec fn Panel.account(self, lane: PolicyLane) -> Account {
  Account {
    balances: lane.in_each(@balances),
    outings: range_list(0, @outings.size)
      .map(kind => @outings[kind][lane.position()] + lane.of(@recent.outings[kind])),
    requests: @requests[lane.position()] + lane.of(@recent.requests),
  }
}

// Each lane holds what the model gives for its policy, after these weeks.
pub spec fn Panel.has_played(self, kinds: [Kind], rules: Rules, weeks: [Week]) -> Bool {
  @kinds == model.roster(kinds)
    and @outings.size == kinds.size
    and @evenings == 7 * weeks.size
    and @week_of_year == weeks.size % weeks_per_year
    and (@week_of_year > 0 or @recent_askers == 0)
    and every lane: PolicyLane {
      every policy: Policy {
        if rules.plays(kinds, policy, lane) { @account(lane) == model.play(kinds, policy, weeks) }
      }
    }
}

// Reads one of the counts that other modules can see.
pub spec fn Panel.get(self, measure: Measure, lane: PolicyLane) -> Int {
  match measure {
    :outings(kind) => if kind < @outings.size { Int(@outings[kind][lane.position()]) } else { 0 }
    :requests => Int(@requests[lane.position()])
    :supply => Int(@supply[lane.position()])
  }
}

pub spec fn Panel.has_counts(self, kinds: [Kind], rules: Rules, weeks: [Week]) -> Bool {
  every lane: PolicyLane {
    every policy: Policy {
      every measure: Measure {
        if rules.plays(kinds, policy, lane) {
          @get(measure, lane) == model.play(kinds, policy, weeks).get(measure)
        }
      }
    }
  }
}

// At a year's end, those counts are the model's.
pub proof fn Panel.is_complete(self, kinds: [Kind], rules: Rules, weeks: [Week]) {
  require @has_played(kinds, rules, weeks), weeks.size % weeks_per_year == 0
  claim @has_counts(kinds, rules, weeks)
}

pub fn Panel.new(kinds: [Kind], rules: Rules) -> Panel {
  require kinds.sum(kind => kind.families) <= u8.max_value()
  claim result.has_played(kinds, rules, [])

  var family_kinds = List<u8>()
  for index, kind in kinds {
    invariant family_kinds == model.roster(kinds[..index])

    family_kinds.grow_by(kind.families, u8(index))
  }

  balances = first_balances(kinds, rules)

  // Growing a list would leave each smaller block in memory, while room that's unused costs none.
  var asker_ranks = List<Block>()
  asker_ranks.reserve(family_kinds.size)
  Panel {
    outings: List.filled(kinds.size, [u32(0); panel_size]),
    supply: supply_of(balances),
    balances,
    asker_ranks,
    kinds: family_kinds,
    recent: Tally { outings: List.filled(kinds.size, zeros) },
  }
}

simd fn first_balances(kinds: [Kind], rules: Rules) -> List<Block> {
  claim result.size == kinds.sum(kind => kind.families)
  claim are_first_balances(result, kinds, rules)

  var balances = List<Block>()
  balances.reserve(kinds.sum(kind => kind.families))
  for index, kind in kinds {
    invariant balances.size == kinds[..index].sum(done => done.families)
    invariant are_first_balances(balances, kinds[..index], rules)

    if kind.balances is some(today) {
      spec earlier = balances
      for done, had in today {
        invariant balances.size == earlier.size + done
        invariant every lane: PolicyLane {
          every policy: Policy {
            if rules.plays(kinds[..index + 1], policy, lane) {
              lane.in_each(balances) == lane.in_each(earlier) + policy.starts(kind)[..done]
            }
          }
        }

        balances.push(rules.after_one_off(u8(had)))
      }
    } else {
      balances.grow_by(kind.families, rules.grants)
    }
  }

  balances
}

spec fn are_first_balances(balances: [Block], kinds: [Kind], rules: Rules) -> Bool {
  every lane: PolicyLane {
    every policy: Policy {
      if rules.plays(kinds, policy, lane) {
        lane.in_each(balances) == model.first_balances(kinds, policy)
      }
    }
  }
}

simd fn supply_of(balances: [Block]) -> Counts {
  proved require balances.size <= u8.max_value()
  claim every lane: PolicyLane { result[lane.position()] == held(balances, lane) }

  var supply: Counts = [0; panel_size]
  for row in 0..rows {
    sums = held_in_row(balances, row)
    for k in 0..lanes { supply[row * lanes + k] = sums[k] }
  }

  supply
}

inline fn held_in_row(balances: [Block], row: Size) -> [u16; lanes] {
  require row < rows
  proved require balances.size <= u8.max_value()
  claim every k in 0..lanes { result[k] == held(balances, lane_at(row, k)) }

  var sums = [u16(0); lanes]
  for families, block in balances {
    // The sums don't wrap, since there are at most 255 families.
    invariant every k in 0..lanes {
      sums[k] == held(balances[..families], lane_at(row, k)) <= 255 * families
    }

    balance = block[row]
    for k in 0..lanes { sums[k] = sums[k] +% u16(balance[k]) }
  }

  sums
}

// Plays the weeks that are in the diary, which come after the `earlier` ones.
pub fn Panel.play(
  edit self,
  rules: Rules,
  diary: Diary,
  kinds: ProofOnly<List<Kind>>,
  earlier: ProofOnly<List<Week>>,
) {
  proved require @has_played(kinds, rules, earlier), earlier.size + diary.weeks <= max_weeks
  claim @has_played(kinds, rules, earlier + diary.first_weeks(diary.weeks))

  for week in 0..diary.weeks {
    invariant @has_played(kinds, rules, earlier + diary.first_weeks(week))

    spec weeks = earlier + diary.first_weeks(week)
    @play_week(rules, diary, week)
    prove earlier + diary.first_weeks(week + 1) == weeks + [diary.week(week)]
  }
}

inline fn Panel.play_week(edit self, rules: Rules, diary: Diary, week: Size) {
  proved require week < diary.weeks, @evenings + 7 <= 7 * max_weeks, @week_of_year < weeks_per_year
  claim @evenings == old @evenings + 7, @week_of_year == (old @week_of_year + 1) % weeks_per_year
  claim @week_of_year > 0 or @recent_askers == 0
  claim every lane: PolicyLane {
    every policy: Policy {
      if rules.has_policy(policy, lane) {
        @account(lane)
          == (old self).account(lane)
            .after_evenings(@kinds, diary.week(week).evenings, policy.ceiling())
            .after_dues(policy.dues_in_week(old @week_of_year))
            .after_departures(diary.week(week).leavers, policy.grant)
      }
    }
  }

  @play_evenings(rules.caps, diary, week)
  prove every lane: PolicyLane {
    every policy: Policy {
      if rules.has_policy(policy, lane) {
        @account(lane) == (old self).account(lane)
          .after_evenings(@kinds, diary.week(week).evenings, policy.ceiling())
      }
    }
  } by {
    model.high_caps_agree(
      (old self).account(lane),
      @kinds,
      diary.week(week).evenings,
      policy.ceiling(),
      rules.caps[lane.k],
      255,
    )
  }

  spec traded = self
  @collect_dues(rules.dues_by_week[@week_of_year])
  prove every lane: PolicyLane {
    every policy: Policy {
      if rules.has_policy(policy, lane) {
        @account(lane) == traded.account(lane).after_dues(policy.dues_in_week(@week_of_year))
      }
    }
  }

  @replace_families(diary.leavers(week), rules.grants)
  @week_of_year = (@week_of_year + 1) % weeks_per_year
  if @week_of_year == 0 { @close_year() }
}

inline fn Panel.collect_dues(edit self, installments: [Installment]) {
  claim every lane: PolicyLane {
    @account(lane) == (old self).account(lane).after_dues(layout.due_in(installments, lane))
  }

  for done, installment in installments {
    invariant @balances.size == old @balances.size,
      every family, has in @balances {
        every lane: PolicyLane {
          lane.of(has)
            == max(lane.of((old @balances)[family]) - layout.due_in(installments[..done], lane), 0)
        }
      }

    @collect(installment)
  }
}

inline fn Panel.replace_families(edit self, leavers: [u8], grants: Block) {
  claim every lane: PolicyLane {
    @account(lane) == (old self).account(lane).after_departures(leavers, lane.of(grants))
  }

  for done, leaver in leavers {
    invariant @balances.size == old @balances.size,
      every family, has in @balances {
        has
          == if any left in leavers[..done] { left == family } {
            grants
          } else {
            (old @balances)[family]
          }
      }

    @replace_family(leaver, grants)
  }
}

simd fn Panel.play_evenings(edit self, caps: Row, diary: Diary, week: Size) {
  proved require week < diary.weeks, @evenings + 7 <= 7 * max_weeks
  spec evenings = diary.week(week).evenings
  claim @evenings == old @evenings + 7
  claim every lane: PolicyLane {
    @account(lane) == (old self).account(lane).after_evenings(@kinds, evenings, caps[lane.k])
  }

  for days, day in Weekday.all {
    invariant @evenings == old @evenings + days
    invariant every lane: PolicyLane {
      @account(lane)
        == (old self).account(lane).after_evenings(@kinds, evenings[..days], caps[lane.k])
    }

    proof diary.has_evening(week, day)
    @play_evening(caps, diary.askers(week, day), diary.sitters(week, day))
  }
}

inline fn Panel.play_evening(edit self, caps: Row, askers: [Entrant], sitters: [Entrant]) {
  require askers.size <= u8.max_value()
  proved require diary.is_one_evening(askers, sitters), @evenings < 7 * max_weeks
  claim @evenings == old @evenings + 1
  claim every lane: PolicyLane {
    @account(lane)
      == (old self).account(lane).after_evening(@kinds, Lists { askers, sitters }, caps[lane.k])
  }

  if @recent_askers + askers.size > u8.max_value() { @empty_tally() }
  @recent_askers += askers.size
  @evenings = proof_only(@evenings + 1)
  if @asker_ranks.size < askers.size { @asker_ranks.grow_to(askers.size, zeros) }
  exchange.play(
    edit @balances,
    @kinds,
    askers,
    sitters,
    caps,
    edit @asker_ranks[..askers.size],
    edit @recent,
  )
}

simd fn Panel.empty_tally(edit self) {
  claim @recent_askers == 0, every lane: PolicyLane { @account(lane) == (old self).account(lane) }

  for kind, edit outings in @recent.outings { move_counts(edit outings, edit @outings[kind]) }

  move_counts(edit @recent.requests, edit @requests)
  @recent_askers = 0
}

spec fn are_moved(old_from: Block, old_to: Counts, from: Block, to: Counts, done: Int) -> Bool {
  every lane: PolicyLane {
    moved = if lane.row < done { lane.of(old_from) } else { 0 }
    lane.of(from) == lane.of(old_from) - moved
      and to[lane.position()] == old_to[lane.position()] + moved
  }
}

inline fn move_counts(edit from: Block, edit to: Counts) {
  proved require is_at_most(to, u32.max_value() - u8.max_value())
  claim are_moved(old from, old to, from, to, rows)

  for row in 0..rows {
    counts = from[row]
    for k in 0..lanes { to[row * lanes + k] = to[row * lanes + k] +% u32(counts[k]) }
    from[row] = [0; lanes]
  }
}

// A family that's short pays what it has, and owes nothing.
simd fn Panel.collect(edit self, installment: Installment) {
  claim have_paid(old @balances, @balances, installment, @balances.size)

  Installment { row, due, highest } = installment

  // A byte can hold what this many families pay.
  families_at_once = Int(u8.max_value() / highest)
  for first in 0..@balances.size by families_at_once {
    invariant have_paid(old @balances, @balances, installment, first)
    invariant every lane: PolicyLane { held(@balances, lane) == @supply[lane.position()] }

    var collected: Row = [0; lanes]
    for family in first..min(first + families_at_once, @balances.size) {
      invariant have_paid(old @balances, @balances, installment, family)
      invariant every k in 0..lanes { collected[k] <= (family - first) * highest }
      invariant every lane: PolicyLane {
        held(@balances, lane) + (if lane.row == row { collected[lane.k] } else { 0 })
          == @supply[lane.position()]
      }

      prove (family - first + 1) * highest <= families_at_once * highest <= u8.max_value()
      pay_dues(edit @balances[family][row], due, edit collected)
    }

    for k in 0..lanes {
      @supply[row * lanes + k] = @supply[row * lanes + k] -% u32(collected[k])
    }
  }
}

// The first `done` families have paid, and no other balance has changed.
spec fn have_paid(had: [Block], has: [Block], installment: Installment, done: Int) -> Bool {
  has.size == had.size and every family in 0..had.size {
    every lane: PolicyLane {
      due = if family < done and lane.row == installment.row { installment.due[lane.k] } else { 0 }
      lane.of(has[family]) == max(lane.of(had[family]) - due, 0)
    }
  }
}

inline fn pay_dues(edit balances: Row, due: Row, edit collected: Row) {
  proved require every k in 0..lanes { collected[k] + due[k] <= u8.max_value() }
  claim every k in 0..lanes {
    paid = min(old balances[k], due[k])
    balances[k] == old balances[k] - paid and collected[k] == old collected[k] + paid
  }

  var balance = copy balances
  for k in 0..lanes {
    paid = min(balance[k], due[k])
    balance[k] -= paid
    collected[k] = collected[k] +% paid
  }

  balances = balance
}

// The leaving family's tokens go with it, and the newcomer gets a grant.
simd fn Panel.replace_family(edit self, family: Size, grants: Block) {
  claim @balances == (old @balances).with_item_at(family, grants)

  for row in 0..rows {
    invariant every lane: PolicyLane {
      @supply[lane.position()]
        == (old @supply)[lane.position()]
          + if lane.row < row {
            lane.of(grants) - lanewise.tokens(@balances, family, lane)
          } else {
            0
          }
    }

    balance = @balances[family][row]

    // The supply can't wrap, since it includes this balance, and is at most 255 full bytes.
    prove every k in 0..lanes { balance[k] <= held(@balances, lane_at(row, k)) <= 255 * 255 }
    for k in 0..lanes {
      @supply[row * lanes + k] = @supply[row * lanes + k] +% u32(grants[row][k]) -% u32(balance[k])
    }
  }

  @balances[family] = grants
}

// Audits every policy. A report is never made from books that don't balance.
simd fn Panel.close_year(edit self) {
  claim @recent_askers == 0, every lane: PolicyLane { @account(lane) == (old self).account(lane) }

  @empty_tally()
  for row in 0..rows {
    sums = held_in_row(@balances, row)
    var stray: u32 = 0
    for k in 0..lanes { stray |= u32(sums[k]) ^ @supply[row * lanes + k] }
    if stray != 0 { panic("the token supply doesn't reconcile") }
  }

  if @recent.unpaid != [0; lanes] { panic("the evenings out don't match the sits") }
}
