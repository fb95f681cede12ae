// One trial's luck for some weeks, as lists of the families that might ask or offer each evening.
// Most families do neither on most evenings, under any policy, and so cost the policies nothing.
//
// A trial's rolls come one after another. To draw them in vectors anyway, each lane is given a
// week, and starts from the dice as they stand when that week begins.
import masks
import ./circle { Circle, Kind, Tokens, Weekday }
import ./dice { Dice, Row, lanes }
import ./luck { Departure }

// Returns whether a byte can hold each family's number, and each limit on its balance.
pub fn fits(circle: Circle) -> Bool {
  circle.families() <= u8.max_value() and circle.highest_plenty() <= u8.max_value()
}

// If no balance is above 255, a higher limit or due has the same effect as 255.
pub inline fn as_byte(tokens: Tokens) -> u8 { u8(min(tokens, u8.max_value())) }

// Returns the dice of a vector of trials, as they stand at the start of each week.
pub fn week_starts(first: Dice, kinds: [Kind], weeks: Size) -> List<Dice> {
  rolls = luck.rolls_per_week(kinds)
  var dice = copy first
  List.filled_by(weeks, _ => {
    start = dice
    dice.skip(rolls)
    start
  })
}

// A family's mood in one trial. `sits_below` is low enough that it never both asks and offers.
// Families are numbered through the whole circle.
pub data Entrant { ticket: u16, keeps: u8, sits_below: u8, family: u8 }

pub inline fn Entrant.asks(self, balance: u8) -> Bool { balance > @keeps }
pub inline fn Entrant.offers(self, balance: u8, cap: u8) -> Bool { balance < min(cap, @sits_below) }
pub inline fn Entrant.might_ask(self) -> Bool { @keeps < u8.max_value() }
pub inline fn Entrant.might_offer(self) -> Bool { @sits_below > 0 }

// Where an evening's askers and sitters are among the entrants.
data Span { askers: u32 = 0, sitters: u32 = 0, end: u32 = 0 }

pub type Diary {
  pub readonly weeks: Size = 0,
  pub readonly wishes: List<Int>,  // Each kind's, over all the weeks that have ever been drawn.
  entrants: List<Entrant> = [],
  spans: [[Span; 7]; lanes] = [[Span {}; 7]; lanes],
  leavers_by_week: List<List<u8>> = List.filled(lanes, List<u8>()),
  day: Day,
  departures: List<Departure> = [],
}

pub fn Diary.new(kinds: [Kind]) -> Diary {
  moods = List.filled(kinds.sum(kind => kind.families), Moods {})
  Diary { wishes: List.filled(kinds.size, 0), day: Day { moods } }
}

pub inline fn Diary.askers(self, week: Size, day: Weekday) -> [Entrant] {
  span = @spans[week][Int(day)]
  @entrants[span.askers..span.sitters]
}

pub inline fn Diary.sitters(self, week: Size, day: Weekday) -> [Entrant] {
  span = @spans[week][Int(day)]
  @entrants[span.sitters..span.end]
}

pub fn Diary.leavers(self, week: Size) -> [u8] { @leavers_by_week[week] }

// Replaces the diary's weeks with those that begin at `starts`, for the trial in this lane.
pub fn Diary.draw(edit self, kinds: [Kind], starts: [Dice], lane: Size) {
  require starts.size <= lanes

  var dice = Dice.gather(starts, lane), listed: Size = 0
  @weeks = starts.size
  for day in Weekday.all {
    @day.draw(edit dice, kinds, day, @weeks, edit @wishes)
    for week in 0..@weeks {
      @entrants.grow_to(listed + 2 * @day.moods.size, Entrant {
        ticket: 0,
        keeps: 0,
        sits_below: 0,
        family: 0,
      })

      sitters = @day.list(@day.asking, week, edit @entrants, listed)
      end = @day.list(@day.offering, week, edit @entrants, sitters)
      @spans[week][Int(day)] = Span { askers: u32(listed), sitters: u32(sitters), end: u32(end) }
      listed = end
    }
  }

  luck.draw_departures(edit dice, kinds, edit @departures)
  for edit leavers in @leavers_by_week { leavers.clear() }
  for departure in @departures {
    family = kinds[..departure.kind].sum(kind => kind.families) + departure.family
    @leavers_by_week[departure.lane].push(u8(family))
  }
}

// A family's moods on one day of the week, with a week in each lane.
data Moods {
  ticket: Row = [0; lanes],
  keeps: [u8; lanes] = [0; lanes],
  sits_below: [u8; lanes] = [0; lanes],
}

const row_bits = 16
const word_bits = 64

// A set of families for each week, as a bit for each family.
type Families = [Row; 256 / row_bits]

const nobody: Families = [[0; lanes]; 256 / row_bits]

// One day of the week. Only the moods of families that are in one of the sets are meaningful.
type Day { moods: List<Moods>, asking: Families = nobody, offering: Families = nobody }

simd fn Day.draw(
  edit self,
  edit dice: Dice,
  kinds: [Kind],
  day: Weekday,
  weeks: Size,
  edit wishes: [Int],
) {
  var rolling = dice, first_family = 0  // A local copy stays in registers.
  @asking = nobody
  @offering = nobody
  for index, kind in kinds {
    families = if kind.free_evenings.has(day) { kind.families } else { 0 }
    var wishing = [u16(0); lanes]
    for family in first_family..first_family + families {
      mood = luck.draw_mood(edit rolling, kind)
      bit = u16(1) << (family % row_bits)
      var asking = @asking[family / row_bits], offering = @offering[family / row_bits]
      var keeps = [u8(0); lanes], sits_below = [u8(0); lanes]
      for k in 0..lanes {
        wishing[k] = wishing[k] +% u16(mood.wants_out(k))
        asking[k] |= if mood.wants_out(k) { bit } else { 0 }
        offering[k] |= if mood.sits_below[k] > 0 { bit } else { 0 }
        keeps[k] = as_byte(mood.keeps[k])
        sits_below[k] = as_byte(min(mood.sits_below[k], u16(keeps[k]) + 1))
      }

      @asking[family / row_bits] = asking
      @offering[family / row_bits] = offering
      @moods[family] = Moods { ticket: mood.ticket, keeps, sits_below }
    }

    wishes[index] += wishing[..weeks].sum(count => Int(count))
    first_family += kind.families
  }

  dice = rolling
}

// Writes one week's members of a set to `entrants`, from `start` on, and returns where they end.
simd fn Day.list(self, set: Families, week: Size, edit entrants: [Entrant], start: Size) -> Size {
  require week < lanes

  var end = start
  for first in 0..@moods.size by word_bits {
    var word: u64 = 0
    for row in 0..word_bits / row_bits {
      word |= u64(set[first / row_bits + row][week]) << (row * row_bits)
    }

    while word != 0 {
      family = first + masks.first_set_bit(word)
      moods = @moods[family]
      entrants[end] = Entrant {
        ticket: moods.ticket[week],
        keeps: moods.keeps[week],
        sits_below: moods.sits_below[week],
        family: u8(family),
      }

      end += 1
      word = masks.clear_first_set_bit(word)
    }
  }

  end
}
