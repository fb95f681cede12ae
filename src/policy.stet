// The rules that the organizer can choose.
import ./circle { Tokens, weeks_per_year }

pub data Policy {
  grant: Tokens,  // What each family gets when it joins.
  dues: Tokens,   // What each family pays in a year.
  cap: Tokens?,   // A family with this many can't sit.
} where grant <= (cap else Tokens.max_value())

// With no cap, this is a limit that stops nobody, since no family sits once it has plenty.
pub fn Policy.ceiling(self) -> Tokens { @cap else Tokens.max_value() }

// The tie rule: the lowest dues come first, then the loosest cap, and then the lowest grant.
pub spec fn Policy.is_simpler_than(self, other: Policy) -> Bool {
  if @dues != other.dues { return @dues < other.dues }
  if @cap != other.cap { return is_looser(@cap, other.cap) }
  @grant < other.grant
}

pub spec fn is_looser(cap: Tokens?, other: Tokens?) -> Bool {
  other is some(tight) and (cap is none or (cap is some(loose) and loose > tight))
}

pub spec fn are_in_order(policies: [Policy]) -> Bool {
  every j in 0..policies.size {
    every i in 0..j { policies[i].is_simpler_than(policies[j]) }
  }
}

// Dues are spread over the year, as evenly as whole tokens allow. Weeks count from 0.
pub fn Policy.dues_in_week(self, week: Size) -> Tokens {
  require week < weeks_per_year

  dues = Int(@dues)
  Tokens(dues * (week + 1) / weeks_per_year - dues * week / weeks_per_year)
}

// The model of the sweep calls `dues_in_week` too, so this says what it has to give.
pub proof fn installments_add_up(policy: Policy) {
  claim range_list(0, weeks_per_year).sum(week => Int(policy.dues_in_week(week))) == policy.dues
  claim every week in 0..weeks_per_year { 0 <= policy.dues_in_week(week) - policy.dues / 52 <= 1 }

  prove every weeks in 0..=weeks_per_year {
    range_list(0, weeks).sum(week => Int(policy.dues_in_week(week))) == policy.dues * weeks / 52
  }
}

pub fn cap_text(cap: Tokens?) -> Text {
  if cap is some(limit) { "{limit}" } else { "none" }
}

test "a year's installments add up to the dues" (dues: Tokens) {
  policy = Policy { grant: 0, dues, cap: none }
  installments = List.filled_by(weeks_per_year, week => Int(policy.dues_in_week(week)))
  expect installments.sum() == Int(dues)
  expect installments.all(due => 0 <= due - Int(dues) / 52 <= 1)
}
