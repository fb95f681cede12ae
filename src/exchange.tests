import random

data Mood { family: u8, ticket: u16, keeps: Int, sits_below: Int }

fn Mood.entrant(self) -> Entrant {
  Entrant(diary.pack_mood(@ticket, diary.pack_limits(u16(@keeps), u16(@sits_below))), @family)
}

fn random_block(edit rng: random.Rng, low: Int) -> Block {
  var block: Block = [[0; lanes]; rows]
  for edit row in block {
    for edit n in row { n = u8(rng.between(low, low + 5)) }
  }

  block
}

// Returns the families that win a lottery for this many places.
fn pick(entrants: [Mood], places: Int) -> List<u8> {
  var picked = List<u8>()
  for index, entrant in entrants {
    if Int(entrant.ticket) * (entrants.size - index) < (places - picked.size) * 65_536 {
      picked.push(entrant.family)
    }
  }

  expect picked.size == places
  picked
}

// Balances and limits are close together, at the bottom or the top of their range. Each family
// might ask with one chance in `ask_odds`, and might offer with one in `offer_odds`.
fn expect_reference_evening(seed: Int, families: Size, low: Int, ask_odds: Int, offer_odds: Int) {
  var rng = random.new(seed)
  moods = List.filled_by(families, family => {
    keeps = if rng.below(ask_odds) == 0 { rng.between(low, low + 4) } else { 65_535 }
    sits_below = if rng.below(offer_odds) == 0 { rng.between(low + 1, low + 5) } else { 0 }
    Mood {
      ticket: u16(rng.between(-9000, 75_000).clamp(0, 65_535)),
      keeps,
      sits_below,
      family: u8(family),
    }
  })

  kinds = List.filled_by(families, family => u8(family * 3 / families))
  caps = random_block(edit rng, low)[0]
  var before = List.filled_by(families, _ => random_block(edit rng, low))
  for edit block in before {
    // Nobody has a token to spare in the first lane, and everybody has in the second.
    (block[0][0], block[0][1]) = (u8(low), u8(low + 5))
  }

  var after = copy before, tally = Tally { outings: List.filled(3, [[u8(0); lanes]; rows]) }
  askers = moods.filter(mood => mood.keeps < 65_535).map(mood => mood.entrant())
  var asker_ranks = List.filled(askers.size, [[u8(0); lanes]; rows])
  play(
    edit after,
    kinds,
    askers,
    moods.filter(mood => mood.sits_below > 0).map(mood => mood.entrant()),
    caps,
    edit asker_ranks,
    edit tally,
  )

  expect tally.unpaid == [0; lanes]
  for row in 0..rows {
    for k in 0..lanes {
      var balances = before.map(block => Int(block[row][k])), outings = [0, 0, 0]
      asking = moods.filter(mood => balances[mood.family] > mood.keeps)
      offering = moods.filter(mood => {
        had = balances[mood.family]
        had <= mood.keeps and had < mood.sits_below and had < caps[k]
      })

      matches = min(asking.size, offering.size)
      for family in pick(asking, matches) {
        balances[family] -= 1
        outings[kinds[family]] += 1
      }

      for family in pick(offering, matches) { balances[family] += 1 }
      expect after.map(block => Int(block[row][k])) == balances
      expect tally.outings.map(block => Int(block[row][k])) == outings
      expect Int(tally.requests[row][k]) == asking.size
    }
  }
}

type FewFamilies = Int where 1 <= it <= 20
type Odds = Int where 1 <= it <= 4

test "each lane has the reference's evening" (
  seed: Int,
  families: FewFamilies,
  is_rich: Bool,
  ask_odds: Odds,
  offer_odds: Odds,
) {
  expect_reference_evening(seed, families, if is_rich { 250 } else { 0 }, ask_odds, offer_odds)
}

test "an evening may have more entrants than a table of ranks" {
  (ask_odds, offer_odds) = each((1, 1), (1, 5), (5, 1))
  expect_reference_evening(1, each(63, 64, 65, 255), 0, ask_odds, offer_odds)
}
