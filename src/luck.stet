// Everything that happens by chance. None of it depends on a balance or a policy, so it's drawn
// once, and then every policy is played against it.
import ./circle { Kind, Tokens, Weekday, weeks_per_year }
import ./dice { Dice, Row, below, lanes }

// No balance is above this, so a family that keeps it asks for no sitter.
const keeps_everything: Tokens = Tokens.max_value()

// How one family feels on one free evening, in each trial, as limits on its balance.
pub data Mood {
  keeps: Row,       // It asks for a sitter if it has more tokens than this.
  sits_below: Row,  // Otherwise, it offers to sit if it has fewer than this.
  ticket: Row,      // Its roll in the lottery, if there are too many requests or too many offers.
}

// Replaces `moods` with one for each family of this kind, or with none if they aren't free on this
// day. Returns how many of them wish to go out in each trial, whether or not they can afford it.
pub simd fn draw_moods(edit dice: Dice, kind: Kind, day: Weekday, edit moods: List<Mood>) -> Row {
  var wishes = [u16(0); lanes]
  moods.clear()
  if not kind.free_evenings.has(day) { return wishes }

  var rolling = dice  // A local copy stays in registers.
  for _ in 0..kind.families {
    wish = rolling.roll()
    thrift = rolling.roll()
    energy = rolling.roll()
    ambition = rolling.roll()
    var mood = Mood { keeps: [0; lanes], sits_below: [0; lanes], ticket: rolling.roll() }
    for k in 0..lanes {
      wants_out = below(wish[k], 100) < kind.wish_percent
      can_sit = below(energy[k], 100) < kind.sit_percent
      enough = kind.plenty - below(ambition[k], kind.plenty - kind.reserve)
      mood.keeps[k] = if wants_out { below(thrift[k], kind.reserve) } else { keeps_everything }
      mood.sits_below[k] = if can_sit { enough } else { 0 }
      wishes[k] += u16(wants_out)
    }

    moods.push(mood)
  }

  dice = rolling
  wishes
}

// A family leaves one trial's circle, and a new family of the same kind takes its place.
pub data Departure { kind: Size, family: Size, lane: Size }

// Replaces `departures` with those of one week.
pub simd fn draw_departures(edit dice: Dice, kinds: [Kind], edit departures: List<Departure>) {
  departures.clear()
  for index, kind in kinds {
    stays_years = kind.stays_years else continue
    for family in 0..kind.families {
      // The chance is too small to take accurately from one 16-bit roll.
      year = dice.roll()
      week = dice.roll()
      var leaving: u32 = 0
      for k in 0..lanes {
        leaves = (below(year[k], stays_years) == 0) & (below(week[k], weeks_per_year) == 0)
        leaving |= if leaves { u32(1) << k } else { 0 }
      }

      while leaving != 0 {
        departures.push(Departure { kind: index, family, lane: leaving.trailing_zeros() })
        leaving &= leaving - 1
      }
    }
  }
}
