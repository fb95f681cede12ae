import sim
import tasks
import ./samples { wrens }

// The first family asks for a sitter, and the second offers.
const first_goes_out: List<Mood> = [
  Mood { keeps: [0; lanes], sits_below: [0; lanes], ticket: [0; lanes] },
  Mood { keeps: [65_535; lanes], sits_below: [65_535; lanes], ticket: [0; lanes] },
]

fn Books.balances(self, lane: Size) -> List<Int> { @groups[0].balances.map(row => Int(row[lane])) }

test "a family pays only the dues that it can" {
  var books = Books([wrens], Policy { grant: 3, dues: 3 * 52, cap: none })
  books.play_evening([first_goes_out])
  books.collect_dues(0)
  expect books.balances(0) == [0, 1]
  expect books.ledger(0) == Ledger { granted: 6, dues: 5 }
}

test "a departure changes only its own trial" {
  var books = Books([wrens], Policy { grant: 3, dues: 0, cap: none })
  books.play_evening([first_goes_out])
  books.replace_family(Departure { kind: 0, family: 1, lane: 7 })
  expect books.balances(7) == [2, 3]
  expect books.ledger(7) == Ledger { granted: 9, departed: 4 }
  expect books.balances(6) == [2, 4]
  expect books.ledger(6) == Ledger { granted: 6 }
}

test "the cap stops a sitter, and destroys no token" {
  var books = Books([wrens], Policy { grant: 3, dues: 0, cap: 4 })
  for _ in 0..3 { books.play_evening([first_goes_out]) }
  expect books.balances(0) == [2, 4]
  expect books.close_year()
    == [Tally { requests: [3; lanes], outings: [1; lanes], sits: [1; lanes] }]
  expect books.close_year() == [Tally {}]
}

type Week = Int where 0 <= it < 52
type Step = trade | dues(Week) | depart(Bool)

test "the supply reconciles after every step" (policy: Policy, steps: List<Step>) {
  var books = Books([wrens], policy)
  for step in steps {
    match step {
      :trade => books.play_evening([first_goes_out])
      :dues(week) => books.collect_dues(week)
      :depart(second) => books.replace_family(Departure { kind: 0, family: Int(second), lane: 0 })
    }

    ledger = books.ledger(0)
    expect books.balances(0).sum() == ledger.granted - ledger.dues - ledger.departed
    expect books.balances(0).all(balance => balance <= policy.ceiling())
  }
}

test "a top-up counts as granted and a levy as dues, and only a newcomer gets the grant" {
  running = Kind { ..wrens, balances: [2, 9] }
  topped_up = Books([running], Policy { one_off: 3, grant: 1, dues: 0, cap: 10 })
  expect topped_up.balances(5) == [5, 10]
  expect topped_up.ledger(5) == Ledger { opening: 11, granted: 4 }

  var levied = Books([running], Policy { one_off: -3, grant: 1, dues: 0, cap: none })
  expect levied.balances(5) == [0, 6]
  levied.replace_family(Departure { kind: 0, family: 1, lane: 5 })
  expect levied.balances(5) == [0, 1]
  expect levied.ledger(5) == Ledger { opening: 11, granted: 1, dues: 5, departed: 6 }
}

test "a family that's over the cap keeps its tokens, and sits once it's below the cap" {
  var books =
    Books([Kind { ..wrens, balances: [9, 6] }], Policy { one_off: 2, grant: 1, dues: 52, cap: 5 })
  for week, expected in [[9, 6], [8, 5], [6, 5]] {
    books.play_evening([first_goes_out])
    expect books.balances(0) == expected
    books.collect_dues(week)
  }
}

fn audit(take books: Books) { _ = books.close_year() }

test "the audit notices one stray token, or one unpaid evening" {
  var books = Books([wrens], Policy { grant: 3, dues: 0, cap: none })
  if each(true, false) {
    books.groups[0].balances[1][31] += 1
  } else {
    books.groups[0].tally.outings[31] += 1
  }

  sim.allow_panics(1)
  expect tasks.isolated(() => audit(books)) fails tasks.StopReport { .. }
}
