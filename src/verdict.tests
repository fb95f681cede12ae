// Each kind is given as (outings, wishes).
fn summary_of(kinds: [(Int, Int)]) -> Summary {
  Summary {
    policy: Policy { grant: 0, dues: 0, cap: none },
    kinds: kinds.map(((outings, wishes)) => Rate { outings, wishes }),
  }
}

test "the most popular policy is passed over if it leaves one kind out" {
  summaries = [
    summary_of([(700, 1000), (9, 10)]),
    summary_of([(990, 1000), (6, 10)]),
    summary_of([(800, 1000), (7, 10)]),
  ]
  expect usual_pick(summaries, 60) == 1
  expect usual_pick(summaries, 70) == 2
  expect usual_pick(summaries, 71) is none
}

test "a rate isn't rounded up to the minimum" {
  expect usual_pick([summary_of([(699_999, 1_000_000)])], 70) is none
  expect usual_pick([summary_of([(700_000, 1_000_000)])], 70) == 0
}

test "a kind that never wishes to go out isn't left out" {
  expect usual_pick([summary_of([(0, 0), (5, 5)])], 100) == 0
}

test "a tie goes to the first policy, and no policies give no recommendation" {
  expect usual_pick([summary_of([(1, 9)]), summary_of([(8, 9)]), summary_of([(8, 9)])], 0) == 1
  expect usual_pick([], 0) is none
}

test "the closest policy does the most for the kind that does worst" {
  summaries = [
    summary_of([(990, 1000), (3, 10), (0, 0)]),
    summary_of([(500, 1000), (6, 10), (0, 0)]),
    summary_of([(400, 1000), (9, 10), (0, 0)]),
  ]
  expect closest(summaries) == 1
}

test "of policies that are as close the first is shown, and no wishes count as full success" {
  expect closest([summary_of([(1, 4)]), summary_of([(2, 4)]), summary_of([(3, 6), (9, 9)])]) == 1
  expect closest([summary_of([(9, 10)]), summary_of([(0, 0)]), summary_of([(5, 5)])]) == 1
  expect closest([summary_of([(5, 5)]), summary_of([(0, 0)])]) == 0
}

test "rates too close for a float to tell apart are still put in order" {
  most = 1 << 60
  expect closest([summary_of([(most - 2, most - 1)]), summary_of([(most - 1, most)])]) == 1
}

fn with_dues(kinds: [(Int, Int)]) -> Summary {
  Summary { ..summary_of(kinds), policy: Policy { grant: 0, dues: 1, cap: none } }
}

test "a plain policy may cost exactly the allowance, and not one evening more" {
  // The second size is too large for a float to be exact, or for an Int to hold 100 times over.
  tenth = each(1, 1 << 59)
  wishes = 10 * tenth
  usual = with_dues([(wishes, wishes)])
  expect plain_instead([summary_of([(9 * tenth, wishes)]), usual], 0, usual, 10) == 0
  expect plain_instead([summary_of([(9 * tenth, wishes)]), usual], 0, usual, 9) is none
  expect plain_instead([summary_of([(9 * tenth - 1, wishes)]), usual], 0, usual, 10) is none
  expect plain_instead([summary_of([(0, wishes)]), usual], 0, usual, 99) is none
  expect plain_instead([summary_of([(0, wishes)]), usual], 0, usual, 100) == 0
}

test "the plain policy with the most evenings out is taken, and the first in a tie" {
  usual = with_dues([(9, 9)])
  summaries = [summary_of([(7, 9)]), summary_of([(8, 9)]), summary_of([(8, 9)]), usual]
  expect plain_instead(summaries, 0, usual, 100) == 1
}

test "a plain policy that leaves a kind out is passed over, whatever the allowance" {
  usual = with_dues([(990, 1000), (10, 10)])
  summaries = [summary_of([(980, 1000), (6, 10)]), summary_of([(893, 1000), (7, 10)]), usual]
  expect plain_instead(summaries, 60, usual, 10) == 0
  expect plain_instead(summaries, 70, usual, 10) == 1
  expect plain_instead(summaries, 70, usual, 9) is none
  expect plain_instead(summaries, 71, usual, 100) is none
}

test "a usual pick that's plain isn't replaced" {
  summaries = [summary_of([(8, 9)]), summary_of([(9, 9)])]
  expect plain_instead(summaries, 0, summaries[1], 100) is none
}

test "a top-up, a levy, dues or any cap stops a policy from being plain" {
  plain = Policy { grant: 0, dues: 0, cap: none }
  policy = each(
    Policy { ..plain, one_off: 1 },
    Policy { ..plain, one_off: -1 },
    Policy { ..plain, dues: 1 },
    Policy { ..plain, cap: 65_535 },
  )
  usual = with_dues([(9, 9)])
  summaries = [Summary { ..summary_of([(8, 9)]), policy }, usual]
  expect plain_instead(summaries, 0, usual, 100) is none
}
