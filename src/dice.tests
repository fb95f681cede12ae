test "a trial has the same rolls whichever lane it's in" (seed: Int, trial: u8) {
  var first = Dice(seed, trial), second = Dice(seed, Int(trial) + 5)
  for _ in 0..10 { expect first.roll()[5..] == second.roll()[..lanes - 5] }
}

test "other seeds and other lanes have other rolls" {
  var first = Dice(1, 0), second = Dice(2, 0)
  rolls = first.roll()
  expect Set.of(rolls[..] + second.roll()).size == 2 * lanes
}

// A mood takes several rolls in a row, so each has to be independent of the last.
test "pairs of rolls are spread evenly" {
  var dice = Dice(1, 0), counts = [0; 100]
  for _ in 0..1000 {
    first = dice.roll()
    second = dice.roll()
    for k in 0..lanes {
      counts[Int(below(first[k], 10) * 10 + below(second[k], 10))] += 1
    }
  }

  // With 99 degrees of freedom, chi-squared is in this range 99.8% of the time.
  expected = 1000 * lanes / 100
  expect 61 <= counts.sum(count => (count - expected).pow(2)) / expected <= 148
}

test "below reaches both ends of its range" (n: u16) {
  expect below(0, n) == 0
  expect Int(below(65_535, n)) == max(Int(n) - 1, 0)
}
