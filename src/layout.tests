import random

test "each policy has a lane of its own, with its grant, cap and dues" (
  seed: Int,
  hundreds: u8,
  caps: u8,
) {
  var rng = random.new(seed)
  policies = List.filled_by(Int(hundreds % 8) * 100 + rng.below(10), _ => Policy {
    grant: u16(rng.below(100)),
    dues: u16(rng.below(3) * rng.below(10_000)),
    cap: u16(100 + rng.below(Int(caps) + 1)),
  })

  Layout { panels, positions } = Layout(policies)
  expect Set.of(positions).size == policies.size
  for index, policy in policies {
    rules = panels[positions[index] / panel_size]
    (row, k) = (positions[index] / lanes % rows, positions[index] % lanes)
    expect Int(rules.grants[row][k]) == Int(policy.grant)
    expect Int(rules.caps[k]) == min(Int(policy.ceiling()), 255)
    for week, due_this_week in rules.dues_by_week {
      due = due_this_week.sum(each_row => if each_row.row == row {
        Int(each_row.due[k])
      } else {
        0
      })

      expect due == min(Int(policy.dues_in_week(week)), 255)
    }
  }
}
