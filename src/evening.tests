import random
import ./dice { Dice }

fn random_row(edit rng: random.Rng, low: Int, high: Int) -> Row {
  var row = [u16(0); lanes]
  for edit n in row { n = u16(rng.between(low, high)) }
  row
}

type GroupSize = Int where 1 <= it <= 6

// Balances and limits are close together, at the bottom or the top of their range.
test "an evening keeps every rule" (seed: Int, shapes: [(GroupSize, Bool); 3], is_rich: Bool) {
  var rng = random.new(seed), before = List<Group>(), moods = List<List<Mood>>()
  low = if is_rich { 65_530 } else { 0 }
  cap = u16(rng.between(low, low + 5))
  for (size, is_free) in shapes {
    before.push(Group { balances: List.filled_by(size, _ => random_row(edit rng, low, low + 5)) })
    moods.push(List.filled_by(if is_free { size } else { 0 }, _ => Mood {
      keeps: random_row(edit rng, low, low + 5),
      sits_below: random_row(edit rng, low, low + 5),
      ticket: random_row(edit rng, 0, 65_535),
    }))
  }

  var after = copy before
  play(edit after, moods, cap)

  for k in 0..lanes {
    var supply_change = 0, refused = 0, idle = 0
    for kind, group in after {
      var requests = 0, paid = 0, earned = 0
      for family, row in group.balances {
        had = Int(before[kind].balances[family][k])
        change = Int(row[k]) - had
        supply_change += change
        mood = moods[kind].get(family)
        if mood is some(m) and had > m.keeps[k] {
          expect change is -1 | 0
          requests += 1
          if change == 0 { refused += 1 } else { paid += 1 }
        } else if mood is some(m) and had < m.sits_below[k] and had < cap {
          expect change is 0 | 1
          if change == 0 { idle += 1 } else { earned += 1 }
        } else {
          expect change == 0
        }
      }

      // A family that both sat and went out would be in the tally, with its balance unchanged.
      expect Int(group.tally.outings[k]) == paid and Int(group.tally.sits[k]) == earned
      expect Int(group.tally.requests[k]) == requests
    }

    expect supply_change == 0
    expect refused == 0 or idle == 0
  }
}

// Eight families are on the longer side, and two on the shorter, so each of the eight should be
// matched on a quarter of 6,400 evenings. That's 1,600, with a standard deviation of 35.
test "a family's place in the list doesn't change its chance" {
  too_many_ask = each(true, false)
  var dice = Dice(1, 0), groups = List.filled(10, Group { balances: [[1000; lanes]] })
  for _ in 0..200 {
    moods = List.filled_by(10, family => {
      keeps: u16 = if (family < 8) == too_many_ask { 0 } else { 65_535 }
      List.filled(1, Mood {
        keeps: [keeps; lanes],
        sits_below: [65_535; lanes],
        ticket: dice.roll(),
      })
    })

    play(edit groups, moods, 65_535)
  }

  for family, group in groups {
    matched = group.balances[0].sum(balance => (Int(balance) - 1000).abs())
    if family < 8 { expect 1480 <= matched <= 1720 } else { expect matched == 6400 }
  }
}
