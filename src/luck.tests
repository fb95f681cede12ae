import ./samples { wrens }

const crowd = Kind { ..wrens, families: 1000, wish_percent: 40, sit_percent: 60 }

// Returns 32,000 moods, and the number of wishes among them.
fn friday(kind: Kind) -> (List<Mood>, Int) {
  var dice = Dice(1, 0), moods = List<Mood>()
  wishes = draw_moods(edit dice, kind, :fri, edit moods)
  (moods, wishes.sum(count => Int(count)))
}

fn percent(count: Int) -> Int { (count + 160) / 320 }

test "hoarding grows evenly as a balance falls below the reserve" {
  (moods, wishes) = friday(crowd)
  expect percent(wishes) == 40
  for (balance, expected) in [(0, 0), (1, 10), (2, 20), (3, 30), (4, 40), (65_535, 40)] {
    asking = moods.sum(mood => mood.keeps.count(keeps => balance > keeps))
    expect (percent(asking) - expected).abs() <= 1
  }
}

test "sitting fades evenly between the reserve and plenty" {
  (moods, _) = friday(crowd)
  for (balance, expected) in [(0, 60), (4, 60), (5, 50), (7, 30), (9, 10), (10, 0)] {
    willing = moods.sum(mood => mood.sits_below.count(limit => balance < limit))
    expect (percent(willing) - expected).abs() <= 1
  }
}

test "0% is never and 100% is always" {
  (eager, wishes) = friday(Kind { ..crowd, wish_percent: 100, sit_percent: 0 })
  expect wishes == 32_000
  expect eager.all(mood => mood.keeps.all(n => n < 4) and mood.sits_below.all(n => n == 0))

  (helpful, no_wishes) = friday(Kind { ..crowd, wish_percent: 0, sit_percent: 100 })
  expect no_wishes == 0
  expect helpful.all(mood => mood.sits_below.all(n => 4 < n <= 10))
}

test "a family that isn't free takes no part" {
  var dice = Dice(1, 0), moods = friday(crowd).0
  expect draw_moods(edit dice, crowd, :mon, edit moods) == [0; lanes]
  expect moods.is_empty()
}

test "families leave as often as their average stay says" {
  var dice = Dice(1, 0), departures = List<Departure>(), left = 0
  for _ in 0..13 {
    draw_departures(edit dice, [crowd, Kind { ..crowd, stays_years: 4 }], edit departures)
    expect departures.all(departure => departure.kind == 1)
    left += departures.size
  }

  // A sixteenth of 32,000 leave in a quarter of a year. The standard deviation is 45.
  expect 1860 <= left <= 2140
}
