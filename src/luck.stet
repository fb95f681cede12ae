// Everything that happens by chance. None of it depends on a balance or a policy, so it's drawn
// once, and then every policy is played against it.
import ./circle { Kind, Tokens, Weekday, weeks_per_year }
import ./dice { Dice, Row, below, lanes }

// No balance is above this, so a family that keeps it asks for no sitter.
const keeps_everything: Tokens = Tokens.max_value()

// How one family feels on one free evening, in each trial, as limits on its balance.
pub data Mood {
  keeps: Row,       // It asks for a sitter if it has more tokens than this.
  sits_below: Row,  // Otherwise, it offers to sit if it has fewer than this.
  ticket: Row,      // Its roll in the lottery, if there are too many requests or too many offers.
}

pub inline fn Mood.wants_out(self, k: Size) -> Bool {
  require k < lanes

  @keeps[k] != keeps_everything
}

const rolls_per_mood = 5

pub inline fn draw_mood(edit dice: Dice, kind: Kind) -> Mood {
  // No family sits once it has plenty.
  claim every k in 0..lanes { result.sits_below[k] <= kind.plenty }

  wish = dice.roll()
  thrift = dice.roll()
  energy = dice.roll()
  ambition = dice.roll()
  var mood = Mood { keeps: [0; lanes], sits_below: [0; lanes], ticket: dice.roll() }
  for k in 0..lanes {
    wants_out = below(wish[k], 100) < u16(kind.wish_percent)
    can_sit = below(energy[k], 100) < u16(kind.sit_percent)
    enough = kind.plenty - below(ambition[k], kind.plenty - kind.reserve)
    mood.keeps[k] = if wants_out { below(thrift[k], kind.reserve) } else { keeps_everything }
    mood.sits_below[k] = if can_sit { enough } else { 0 }
  }

  mood
}

// Replaces `moods` with one for each family of this kind, or with none if they aren't free on this
// day. Returns how many of them wish to go out in each trial, whether or not they can afford it.
pub simd fn draw_moods(edit dice: Dice, kind: Kind, day: Weekday, edit moods: List<Mood>) -> Row {
  claim moods.size <= kind.families
  claim every mood in moods {
    every k in 0..lanes { mood.sits_below[k] <= kind.plenty }
  }

  var wishes = [u16(0); lanes]
  moods.clear()
  if not kind.free_evenings.has(day) { return wishes }

  var rolling = dice  // A local copy stays in registers.
  for _ in 0..kind.families {
    mood = draw_mood(edit rolling, kind)
    for k in 0..lanes { wishes[k] += u16(mood.wants_out(k)) }
    moods.push(mood)
  }

  dice = rolling
  wishes
}

// A family leaves one trial's circle, and a new family of the same kind takes its place.
pub data Departure { kind: Size, family: Size, lane: Size }

const rolls_per_departure = 2

// Replaces `departures` with those of one week.
pub simd fn draw_departures(edit dice: Dice, kinds: [Kind], edit departures: List<Departure>) {
  departures.clear()
  for index, kind in kinds {
    stays_years = kind.stays_years else continue
    for family in 0..kind.families {
      // The chance is too small to take accurately from one 16-bit roll.
      year = dice.roll()
      week = dice.roll()
      var leaving: u32 = 0
      for k in 0..lanes {
        leaves = (below(year[k], u16(stays_years)) == 0) & (below(week[k], weeks_per_year) == 0)
        leaving |= if leaves { u32(1) << k } else { 0 }
      }

      while leaving != 0 {
        departures.push(Departure { kind: index, family, lane: leaving.trailing_zeros() })
        leaving &= leaving - 1
      }
    }
  }
}

// A week takes this many rolls, whatever they come up as.
pub fn rolls_per_week(kinds: [Kind]) -> Size {
  kinds.sum(kind => {
    departures = Int(kind.stays_years is not none)
    kind.families * (kind.free_days() * rolls_per_mood + departures * rolls_per_departure)
  })
}
