const owls = Kind {
  name: "Owls",
  families: 1000,
  free_evenings: [:fri],
  wish_percent: 40,
  sit_percent: 60,
  reserve: 4,
  plenty: 10,
}

// Returns 32,000 moods, and the number of wishes among them.
fn friday(kind: Kind) -> (List<Mood>, Int) {
  var dice = Dice(1, 0), moods = List<Mood>()
  wishes = draw_moods(edit dice, kind, :fri, edit moods)
  (moods, wishes.sum(count => Int(count)))
}

fn percent(count: Int) -> Int { (count + 160) / 320 }

test "hoarding grows evenly as a balance falls below the reserve" {
  (moods, wishes) = friday(owls)
  expect percent(wishes) == 40
  for (balance, expected) in [(0, 0), (1, 10), (2, 20), (3, 30), (4, 40), (65_535, 40)] {
    asking = moods.sum(mood => mood.keeps.count(keeps => balance > keeps))
    expect (percent(asking) - expected).abs() <= 1
  }
}

test "sitting fades evenly between the reserve and plenty" {
  (moods, _) = friday(owls)
  for (balance, expected) in [(0, 60), (4, 60), (5, 50), (7, 30), (9, 10), (10, 0)] {
    willing = moods.sum(mood => mood.sits_below.count(limit => balance < limit))
    expect (percent(willing) - expected).abs() <= 1
  }
}

test "0% is never and 100% is always" {
  (eager, wishes) = friday(Kind { ..owls, wish_percent: 100, sit_percent: 0 })
  expect wishes == 32_000
  expect eager.all(mood => mood.keeps.all(n => n < 4) and mood.sits_below.all(n => n == 0))

  (helpful, no_wishes) = friday(Kind { ..owls, wish_percent: 0, sit_percent: 100 })
  expect no_wishes == 0
  expect helpful.all(mood => mood.sits_below.all(n => 4 < n <= 10))
}

test "a family that isn't free takes no part" {
  var dice = Dice(1, 0), moods = friday(owls).0
  expect draw_moods(edit dice, owls, :mon, edit moods) == [0; lanes]
  expect moods.is_empty()
}

test "families leave as often as their average stay says" {
  var dice = Dice(1, 0), departures = List<Departure>(), left = 0
  for _ in 0..13 {
    draw_departures(edit dice, [owls, Kind { ..owls, stays_years: 4 }], edit departures)
    expect departures.all(departure => departure.kind == 1)
    left += departures.size
  }

  // A sixteenth of 32,000 leave in a quarter of a year. The standard deviation is 45.
  expect 1860 <= left <= 2140
}
