// The rules that the organizer can choose.
import ./circle { Tokens, weeks_per_year }

pub data Policy {
  grant: Tokens,  // What each family gets when it joins.
  dues: Tokens,   // What each family pays in a year.
  cap: Tokens?,   // A family with this many can't sit.
} where grant <= (cap else Tokens.max_value())

// With no cap, this is a limit that stops nobody, since no family sits once it has plenty.
pub fn Policy.ceiling(self) -> Tokens { @cap else Tokens.max_value() }

// Dues are spread over the year, as evenly as whole tokens allow. Weeks count from 0.
pub fn Policy.dues_in_week(self, week: Size) -> Tokens {
  require week < weeks_per_year

  dues = Int(@dues)
  Tokens(dues * (week + 1) / weeks_per_year - dues * week / weeks_per_year)
}

pub fn cap_text(cap: Tokens?) -> Text {
  if cap is some(limit) { "{limit}" } else { "none" }
}

test "a year's installments add up to the dues" (dues: Tokens) {
  policy = Policy { grant: 0, dues, cap: none }
  installments = List.filled_by(weeks_per_year, week => Int(policy.dues_in_week(week)))
  expect installments.sum() == Int(dues)
  expect installments.all(due => 0 <= due - Int(dues) / 52 <= 1)
}
