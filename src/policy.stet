// The rules that the organizer can choose.
import ./circle { Kind, Tokens, weeks_per_year }

// It's a top-up if it's above 0, and a levy if it's below.
pub type OneOff = i32 where -65_535 <= it <= 65_535

pub data Policy {
  one_off: OneOff = 0,  // What each family of a running circle gets before the first evening.
  grant: Tokens,        // What each family gets when it joins.
  dues: Tokens,         // What each family pays in a year.
  cap: Tokens?,         // A family with this many can't sit.
} where grant <= (cap else Tokens.max_value())

// With no cap, this is a limit that stops nobody, since no family sits once it has plenty.
pub fn Policy.ceiling(self) -> Tokens { @cap else Tokens.max_value() }

// It needs no vote, and nobody to run it. Any cap counts, even one that nobody reaches.
pub fn Policy.is_plain(self) -> Bool { @one_off == 0 and @dues == 0 and @cap is none }

// What the claims mean by the balance that a family of a running circle begins with.
pub spec fn Policy.opening(self, today: Int) -> Int {
  if @one_off < 0 { return today - min(0 - @one_off, today) }
  room = (@cap else 65_535) - today
  if room > 0 { today + min(@one_off, room) } else { today }
}

pub fn Policy.after_one_off(self, today: Tokens) -> Tokens {
  claim result == @opening(today)

  // Only a levy takes a token away, and nothing lifts a balance above the cap.
  claim result >= today + min(@one_off, 0), result <= today + max(@one_off, 0)
  claim if result > today and @cap is some(limit) { result <= limit }

  Tokens((Int(today) + @one_off).clamp(0, max(today, @ceiling())))
}

// The cap has no say in the one-off.
pub spec fn Policy.cuts_no_top_up(self, kinds: [Kind]) -> Bool {
  @one_off <= 0 or circle.have_at_most(kinds, @ceiling() - @one_off)
}

// These are the balances that a kind's families begin the first evening with.
pub spec fn Policy.starts(self, kind: Kind) -> [Int] {
  claim result.size == kind.families

  if kind.balances is some(balances) { return balances.map(today => @opening(today)) }
  range_list(0, kind.families).map(_ => Int(@grant))
}

pub fn Policy.first_balances(self, kind: Kind) -> List<Tokens> {
  claim result.size == kind.families,
    every family, balance in result { balance == @starts(kind)[family] }

  balances = kind.balances else return List.filled(kind.families, @grant)
  balances.map(today => @after_one_off(today))
}

// Returns the tokens that the circle begins the first evening with.
pub fn Policy.first_supply(self, kinds: [Kind]) -> Int {
  claim result == kinds.sum(kind => @starts(kind).sum())

  kinds.sum(kind => @first_balances(kind).sum(balance => Int(balance)))
}

// The tie rule: the smallest one-off comes first, then the lowest dues, then the loosest cap, and
// then the lowest grant.
pub spec fn Policy.is_simpler_than(self, other: Policy) -> Bool {
  if @one_off != other.one_off { return is_gentler(@one_off, other.one_off) }
  if @dues != other.dues { return @dues < other.dues }
  if @cap != other.cap { return is_looser(@cap, other.cap) }
  @grant < other.grant
}

// A top-up comes before a levy of the same size.
pub spec fn is_gentler(one_off: Int, other: Int) -> Bool {
  (size, other_size) = (max(one_off, 0 - one_off), max(other, 0 - other))
  size < other_size or (size == other_size and one_off > other)
}

pub spec fn is_looser(cap: Tokens?, other: Tokens?) -> Bool {
  other is some(tight) and (cap is none or (cap is some(loose) and loose > tight))
}

pub spec fn are_in_order(policies: [Policy]) -> Bool {
  every j in 0..policies.size {
    every i in 0..j { policies[i].is_simpler_than(policies[j]) }
  }
}

// Dues are spread over the year, as evenly as whole tokens allow. Weeks count from 0.
pub fn Policy.dues_in_week(self, week: Size) -> Tokens {
  require week < weeks_per_year

  dues = Int(@dues)
  Tokens(dues * (week + 1) / weeks_per_year - dues * week / weeks_per_year)
}

// The model of the sweep calls `dues_in_week` too, so this says what it has to give.
pub proof fn installments_add_up(policy: Policy) {
  claim range_list(0, weeks_per_year).sum(week => Int(policy.dues_in_week(week))) == policy.dues
  claim every week in 0..weeks_per_year { 0 <= policy.dues_in_week(week) - policy.dues / 52 <= 1 }

  prove every weeks in 0..=weeks_per_year {
    range_list(0, weeks).sum(week => Int(policy.dues_in_week(week))) == policy.dues * weeks / 52
  }
}

pub fn cap_text(cap: Tokens?) -> Text {
  if cap is some(limit) { "{limit}" } else { "none" }
}

test "a top-up stops at the cap, a levy stops at nothing, and a cap takes no token" {
  today: List<Tokens> = [0, 4, 17, 20, 21, 65_534]
  capped = Policy { grant: 1, dues: 0, cap: 20 }
  expect today.map(had => capped.after_one_off(had)) == today
  expect today.map(had => Policy { ..capped, one_off: 5 }.after_one_off(had))
    == [5, 9, 20, 20, 21, 65_534]
  expect today.map(had => Policy { ..capped, one_off: 5, cap: none }.after_one_off(had))
    == [5, 9, 22, 25, 26, 65_535]
  expect today.map(had => Policy { ..capped, one_off: -5 }.after_one_off(had))
    == [0, 0, 12, 15, 16, 65_529]
}

test "a year's installments add up to the dues" (dues: Tokens) {
  policy = Policy { grant: 0, dues, cap: none }
  installments = List.filled_by(weeks_per_year, week => Int(policy.dues_in_week(week)))
  expect installments.sum() == Int(dues)
  expect installments.all(due => 0 <= due - Int(dues) / 52 <= 1)
}
