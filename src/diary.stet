// One trial's luck for some weeks, as lists of the families that might ask or offer each evening.
// Most families do neither on most evenings, under any policy, and so cost the policies nothing.
//
// A trial's rolls come one after another. To draw them in vectors anyway, each lane is given a
// week, and starts from the dice as they stand when that week begins.
import masks
import ./circle { Circle, Kind, Weekday }
import ./dice { Dice, Row, lanes }
import ./luck { Departure, Mood }

// Returns whether a byte can hold each family's number, and each limit on its balance.
pub fn fits(circle: Circle) -> Bool {
  circle.families() <= u8.max_value() and circle.highest_plenty() <= u8.max_value()
}

// Returns the dice of a vector of trials, as they stand at the start of each week.
pub fn week_starts(take dice: Dice, kinds: [Kind], weeks: Size) -> List<Dice> {
  rolls = luck.rolls_per_week(kinds)
  List.filled_by(weeks, _ => {
    start = dice
    dice.skip(rolls)
    start
  })
}

// A family's mood in one trial. It asks if it has more tokens than `keeps`, and offers if it has
// fewer than `sits_below`, which is low enough that it never does both. Families are numbered
// through the whole circle.
pub data Entrant { ticket: u16, keeps: u8, sits_below: u8, family: u8, kind: u8 }

pub inline fn Entrant.might_ask(self) -> Bool { @keeps < u8.max_value() }
pub inline fn Entrant.might_offer(self) -> Bool { @sits_below > 0 }

// Where an evening's askers and sitters are among the entrants.
data Span { askers: u32 = 0, sitters: u32 = 0, end: u32 = 0 }

const max_families = 256
const row_bits = 16
const word_bits = 64

// The moods of the families that are free on one day of the week. Each has a seat, and a bit in
// `asking` and `offering`.
type Day {
  families: [u8; max_families] = [0; max_families],
  kinds: [u8; max_families] = [0; max_families],
  moods: List<Mood> = [],
  asking: [Row; max_families / row_bits] = [[0; lanes]; max_families / row_bits],
  offering: [Row; max_families / row_bits] = [[0; lanes]; max_families / row_bits],
}

pub type Diary {
  pub readonly wishes: List<Int>,  // Each kind's, over all the weeks that have been drawn.
  pub readonly departures: List<Departure> = [],  // Here a departure's lane is its week.
  entrants: List<Entrant> = [],
  spans: [[Span; 7]; lanes] = [[Span {}; 7]; lanes],
  day: Day = Day {},
}

pub fn Diary.new(circle: Circle) -> Diary {
  require fits(circle)

  Diary { wishes: List.filled(circle.kinds.size, 0) }
}

pub inline fn Diary.askers(self, week: Size, day: Weekday) -> [Entrant] {
  span = @spans[week][Int(day)]
  @entrants[span.askers..span.sitters]
}

pub inline fn Diary.sitters(self, week: Size, day: Weekday) -> [Entrant] {
  span = @spans[week][Int(day)]
  @entrants[span.sitters..span.end]
}

// Replaces the diary's weeks with those that begin at `starts`, for the trial in this lane.
pub fn Diary.draw(edit self, kinds: [Kind], starts: [Dice], lane: Size) {
  require starts.size <= lanes

  var dice = Dice.gather(starts, lane)
  @entrants.clear()
  for day in Weekday.all {
    @day.draw(edit dice, kinds, day, starts.size, edit @wishes)
    for week in 0..starts.size {
      @spans[week][Int(day)] = @day.list_entrants(week, edit @entrants)
    }
  }

  luck.draw_departures(edit dice, kinds, edit @departures)
}

simd fn Day.draw(
  edit self,
  edit dice: Dice,
  kinds: [Kind],
  day: Weekday,
  weeks: Size,
  edit wishes: [Int],
) {
  var rolling = dice, first_family = 0
  @moods.clear()
  @asking.fill([0; lanes])
  @offering.fill([0; lanes])
  for index, kind in kinds {
    families = if kind.free_evenings.has(day) { kind.families } else { 0 }
    var wishing = [u16(0); lanes]
    for family in first_family..first_family + families {
      seat = @moods.size
      bit = u16(1) << (seat % row_bits)
      var mood = luck.draw_mood(edit rolling, kind)
      var asking = @asking[seat / row_bits], offering = @offering[seat / row_bits]
      for k in 0..lanes {
        wants_out = mood.wants_out(k)
        wishing[k] = wishing[k] +% u16(wants_out)
        asking[k] |= if wants_out { bit } else { 0 }
        offering[k] |= if mood.sits_below[k] > 0 { bit } else { 0 }

        // A family that asks doesn't offer.
        mood.sits_below[k] = min(mood.sits_below[k], mood.keeps[k].saturating_add(1))
      }

      @asking[seat / row_bits] = asking
      @offering[seat / row_bits] = offering
      @families[seat] = u8(family)
      @kinds[seat] = u8(index)
      @moods.push(mood)
    }

    wishes[index] += wishing[..weeks].sum(count => Int(count))
    first_family += kind.families
  }

  dice = rolling
}

simd fn Day.list_entrants(self, week: Size, edit entrants: List<Entrant>) -> Span {
  require week < lanes

  askers = u32(entrants.size)
  each_seat(@asking, week, @moods.size, seat => entrants.push(@entrant(seat, week)))
  sitters = u32(entrants.size)
  each_seat(@offering, week, @moods.size, seat => entrants.push(@entrant(seat, week)))
  Span { askers, sitters, end: u32(entrants.size) }
}

inline fn Day.entrant(self, seat: Size, week: Size) -> Entrant {
  mood = @moods[seat]
  Entrant {
    ticket: mood.ticket[week],
    keeps: u8(min(mood.keeps[week], u8.max_value())),
    sits_below: u8(mood.sits_below[week]),
    family: @families[seat],
    kind: @kinds[seat],
  }
}

// Visits the seats whose bit is set in this week's lane.
inline fn each_seat(bits: [Row], week: Size, seats: Size, visit: fn(Size)) {
  for first in 0..seats by word_bits {
    var word: u64 = 0
    for row in 0..word_bits / row_bits {
      word |= u64(bits[first / row_bits + row][week]) << (row * row_bits)
    }

    while word != 0 {
      visit(first + masks.first_set_bit(word))
      word = masks.clear_first_set_bit(word)
    }
  }
}
