// One trial's luck for some weeks, as lists of the families that might ask or offer each evening.
// Most families do neither on most evenings, under any policy, and so cost the policies nothing.
//
// A trial's rolls come one after another. To draw them in vectors anyway, each lane is given a
// week, and starts from the dice as they stand when that week begins.
import ./circle { Circle, Kind, Tokens, Weekday }
import ./dice { Dice, Row, lanes }
import ./experiment { max_weeks }
import ./luck { Departure }
import ./model { Lists, Week }

// Returns whether a byte can hold each family's number, and each limit on its balance.
pub fn fits(circle: Circle) -> Bool {
  circle.families() <= u8.max_value() and circle.highest_plenty() <= u8.max_value()
}

// Returns the dice of a vector of trials, as they stand at the start of each week.
pub fn week_starts(first: Dice, kinds: [Kind], weeks: Size) -> List<Dice> {
  rolls = luck.rolls_per_week(kinds)
  var dice = copy first
  List.filled_by(weeks, _ => {
    start = dice
    dice.skip(rolls)
    start
  })
}

// A family's mood in one trial, as its ticket's two bytes, `keeps` and `sits_below`. They're one
// array so that they're copied in one move. Families are numbered through the whole circle.
pub data Entrant { mood: [u8; 4], family: u8 }

pub inline fn Entrant.ticket(self) -> u16 { u16(@mood[0]) | (u16(@mood[1]) << 8) }
pub inline fn Entrant.asks(self, balance: u8) -> Bool { balance > @mood[2] }
pub inline fn Entrant.offers(self, balance: u8, cap: u8) -> Bool { balance < min(cap, @mood[3]) }

// Returns the last two bytes of a mood. A family that asks doesn't offer, so this lowers
// `sits_below` until no balance does both.
pub inline fn pack_limits(keeps: Tokens, sits_below: Tokens) -> u16 {
  claim result % 256 == min(keeps, 255), result / 256 == min(sits_below, min(keeps + 1, 255))

  kept = min(keeps, 255)
  kept | (min(min(sits_below, 255), kept + 1) << 8)
}

pub inline fn pack_mood(ticket: u16, limits: u16) -> u32 {
  claim result == ticket + 65_536 * limits

  u32(ticket) | (u32(limits) << 16)
}

pub inline fn Entrant.new(mood: u32, family: u8) -> Entrant {
  Entrant { mood: mood.le_bytes(), family }
}

// The families are in rising order, so none is listed twice.
pub spec fn is_rising(entrants: [Entrant]) -> Bool {
  every j in 0..entrants.size {
    every i in 0..j { entrants[i].family < entrants[j].family }
  }
}

// A family that's in both lists has no balance at which it would both ask and offer.
pub spec fn is_one_evening(askers: [Entrant], sitters: [Entrant]) -> Bool {
  is_rising(askers) and is_rising(sitters) and every asker in askers {
    every sitter in sitters {
      if asker.family == sitter.family { sitter.mood[3] <= asker.mood[2] + 1 }
    }
  }
}

// Where an evening's askers and sitters are among the entrants.
data Span { askers: u32 = 0, sitters: u32 = 0, end: u32 = 0 }

spec fn Span.is_an_evening(self, entrants: [Entrant]) -> Bool {
  @askers <= @sitters <= @end <= entrants.size
    and is_one_evening(entrants[@askers..@sitters], entrants[@sitters..@end])
}

pub type Diary {
  pub readonly weeks: Size = 0,
  pub readonly wishes: List<Int>,  // Each kind's, over all the weeks that have ever been drawn.
  entrants: List<Entrant>,
  spans: [[Span; 7]; lanes] = [[Span {}; 7]; lanes],
  leavers_by_week: List<List<u8>> = List.filled(lanes, List<u8>()),
  day: Day,
  cells: List<Cell>,  // Scratch space, for the entrants of one day of the week.
  departures: List<Departure> = [],
}
  claim @leavers_by_week.size == lanes
  claim @weeks <= lanes,
    every week in 0..@weeks {
      every span in @spans[week] { span.is_an_evening(@entrants) }
    }

// Every evening's lists are fit to be played.
pub proof fn Diary.has_evening(self, week: Size, day: Weekday) {
  require week < @weeks
  claim is_one_evening(@askers(week, day), @sitters(week, day))
}

spec fn Diary.none_sit_with(self, tokens: Int) -> Bool {
  @day.none_sit_with(tokens) and every entrant in @entrants { entrant.mood[3] <= tokens }
}

pub fn Diary.new(kinds: [Kind]) -> Diary {
  require kinds.sum(kind => kind.families) <= u8.max_value()
  claim result.none_sit_with(0)

  octets = kinds.sum(kind => kind.families).ceil_div(octet_size)
  nobody = List.filled(octets, [u16(0); lanes])

  // Growing a list would leave each smaller block in memory, while room that's unused costs none.
  var entrants = List<Entrant>()
  entrants.reserve(2 * lanes * kinds.sum(kind => kind.families * kind.free_days()))
  Diary {
    entrants,
    wishes: List.filled(kinds.size, 0),
    day: Day { asking: nobody, offering: nobody },
    cells: List.filled(2 * octets * octet_size * lanes, u16(0)),
  }
}

pub inline fn Diary.askers(self, week: Size, day: Weekday) -> [Entrant] {
  span = @spans[week][Int(day)]
  @entrants[span.askers..span.sitters]
}

pub inline fn Diary.sitters(self, week: Size, day: Weekday) -> [Entrant] {
  span = @spans[week][Int(day)]
  @entrants[span.sitters..span.end]
}

pub fn Diary.leavers(self, week: Size) -> [u8] { @leavers_by_week[week] }

// One week's luck, as the model takes it.
pub spec fn Diary.week(self, week: Size) -> Week {
  require week < @weeks

  evenings = @spans[week].map(span => Lists {
    askers: @entrants[span.askers..span.sitters],
    sitters: @entrants[span.sitters..span.end],
  })

  Week { evenings, leavers: @leavers_by_week[week] }
}

pub spec fn Diary.first_weeks(self, count: Size) -> [Week] {
  require count <= @weeks

  range_list(0, count).map(week => @week(week))
}

// Replaces the diary's weeks with those that begin at `starts`, for the trial in this lane.
pub simd fn Diary.draw(edit self, kinds: [Kind], starts: [Dice], lane: Size) {
  require starts.size <= lanes
  claim @weeks == starts.size
  claim every tokens: Tokens {
    if circle.have_plenty_with(kinds, tokens) and (old self).none_sit_with(tokens) {
      @none_sit_with(tokens)
    }
  }

  var dice = Dice.gather(starts, lane), listed: Size = 0
  @weeks = starts.size
  for days, day in Weekday.all {
    // Nobody who's listed so far would sit with a balance that's plenty for every kind.
    invariant every tokens: Tokens {
      if circle.have_plenty_with(kinds, tokens) and (old self).none_sit_with(tokens) {
        @day.none_sit_with(tokens) and every entrant in @entrants { entrant.mood[3] <= tokens }
      }
    }

    invariant every week in 0..@weeks {
      every done in 0..days {
        @spans[week][done].end <= listed and @spans[week][done].is_an_evening(@entrants)
      }
    }

    @day.draw(edit dice, kinds, day, @weeks, edit @wishes)
    var found: Size = 0
    spec spans_before = @spans
    for week in 0..@weeks {
      invariant every other in 0..lanes {
        every done in 0..days { @spans[other][done] == spans_before[other][done] }
      }

      invariant every done in 0..week { @spans[done][days].is_found(@cells, listed, found, done) }

      sitters = find_cells(@day.asking, week, edit @cells, found)
      end = find_cells(@day.offering, week, edit @cells, sitters)
      @spans[week][Int(day)] = Span {
        askers: u32(listed + found),
        sitters: u32(listed + sitters),
        end: u32(listed + end),
      }

      found = end
    }

    @entrants.grow_to(listed + found, Entrant(0, 0))
    @day.copy_entrants(@cells[..found], edit @entrants[listed..listed + found])
    listed += found
  }

  luck.draw_departures(edit dice, kinds, edit @departures)
  for edit leavers in @leavers_by_week { leavers.clear() }
  for departure in @departures {
    family = kinds[..departure.kind].sum(kind => kind.families) + departure.family
    @leavers_by_week[departure.lane].push(u8(family))
  }
}

// A claim can't make a call that edits, so it names the luck by these. They're only none for a call
// that doesn't return.
fn blank(kinds: [Kind]) -> Diary? {
  claim if result is some(diary) { diary.none_sit_with(0) }

  Diary(kinds)
}

fn redrawn(diary: Diary, kinds: [Kind], starts: [Dice], lane: Size) -> Diary? {
  claim every tokens: Tokens {
    if circle.have_plenty_with(kinds, tokens)
        and diary.none_sit_with(tokens)
        and result is some(drawn) {
      drawn.none_sit_with(tokens)
    }
  }

  var next = copy diary
  next.draw(kinds, starts, lane)
  next
}

// Returns the diary once it has been drawn for all these weeks, a vector of them at a time.
pub spec fn after(kinds: [Kind], starts: [Dice], lane: Size) -> Diary? {
  require starts.size <= max_weeks, kinds.size <= circle.max_families
  decreases starts.size
  claim every tokens: Tokens {
    if circle.have_plenty_with(kinds, tokens) and result is some(diary) {
      diary.none_sit_with(tokens)
    }
  }

  if starts.is_empty() {
    if blank(kinds) returns some(diary) { return diary }
    return none
  }

  last = (starts.size - 1) / lanes * lanes
  earlier = try after(kinds, starts[..last], lane)
  if redrawn(earlier, kinds, starts[last..], lane) returns some(diary) { return diary }
  none
}

pub spec fn Diary.has_drawn(self, kinds: [Kind], starts: [Dice], lane: Size) -> Bool {
  starts.size <= max_weeks
    and kinds.size <= circle.max_families
    and after(kinds, starts, lane) is some(drawn)
    and identical(drawn, self)
}

// Draws as many weeks as a diary holds, from the one at `first` on.
pub fn Diary.draw_from(edit self, kinds: [Kind], starts: [Dice], first: Size, lane: Size) {
  require first < starts.size <= max_weeks, first % lanes == 0
  proved require @has_drawn(kinds, starts[..first], lane)
  claim @weeks == min(lanes, starts.size - first), @has_drawn(kinds, starts[..first + @weeks], lane)
  claim weeks_of(kinds, starts[..first + @weeks], lane)
    == weeks_of(kinds, starts[..first], lane) + @first_weeks(@weeks)

  end = min(first + lanes, starts.size)
  @draw(kinds, starts[first..end], lane)
}

// Returns all those weeks, which are the trial's luck.
pub spec fn weeks_of(kinds: [Kind], starts: [Dice], lane: Size) -> [Week] {
  require starts.size <= max_weeks, kinds.size <= circle.max_families
  decreases starts.size
  claim every tokens: Tokens {
    if circle.have_plenty_with(kinds, tokens) { model.is_plenty(tokens, result) }
  }

  if starts.is_empty() { return [] }
  diary = after(kinds, starts, lane) else return []
  weeks_of(kinds, starts[..(starts.size - 1) / lanes * lanes], lane)
    + diary.first_weeks(diary.weeks)
}

const max_cells = 256 * lanes

// A family's number times the number of lanes, plus a week.
type Cell = u16

// These cells are all of one week, and their families are in rising order.
spec fn is_one_week(cells: [Cell], start: Int, end: Int, week: Int) -> Bool {
  0 <= start <= end <= cells.size
    and (every i in start..end { cells[i] % lanes == week })
    and every j in start..end {
      every i in start..j { cells[i] < cells[j] }
    }
}

// The span's entrants will be made of these cells, which come after `listed` others.
spec fn Span.is_found(self, cells: [Cell], listed: Int, found: Int, week: Int) -> Bool {
  @end <= listed + found
    and is_one_week(cells, @askers - listed, @sitters - listed, week)
    and is_one_week(cells, @sitters - listed, @end - listed, week)
}

spec fn Day.is_entrant(self, cell: Cell, entrant: Entrant) -> Bool {
  cell < max_cells
    and entrant.family == cell / lanes
    and entrant.mood[2] == kept_of(@moods[cell])
    and entrant.mood[3] == sits_below_of(@moods[cell])
}

spec fn kept_of(mood: u32) -> Int { mood / 65_536 % 256 }
spec fn sits_below_of(mood: u32) -> Int { mood / 16_777_216 }

// An octet has a bit for each of eight families, in a lane for each week, and a list of them is a
// set of families. The lanes are as wide as those of the dice, which keeps the drawing in whole
// vectors.
const octet_size = 8
type Octet = Row

// The moods on one day of the week. Only the cells of families in one of the sets are meaningful.
type Day { moods: [u32; max_cells] = [0; max_cells], asking: List<Octet>, offering: List<Octet> }
  claim @asking.size == @offering.size <= 256 / octet_size
  claim every mood in @moods { sits_below_of(mood) <= kept_of(mood) + 1 }

spec fn Day.none_sit_with(self, tokens: Int) -> Bool {
  every mood in @moods { sits_below_of(mood) <= tokens }
}

// Each mood is as it was, or is one of these kinds' with its limits in order.
spec fn are_redrawn(before: [u32; max_cells], moods: [u32; max_cells], kinds: [Kind]) -> Bool {
  every cell, mood in moods {
    mood == before[cell]
      or (sits_below_of(mood) <= kept_of(mood) + 1
        and any kind in kinds { sits_below_of(mood) <= kind.plenty })
  }
}

simd fn Day.draw(
  edit self,
  edit dice: Dice,
  kinds: [Kind],
  day: Weekday,
  weeks: Size,
  edit wishes: [Int],
) {
  claim are_redrawn(old @moods, @moods, kinds)

  var rolling = dice, first_family = 0  // A local copy stays in registers.
  @asking.fill([0; lanes])
  @offering.fill([0; lanes])
  for index, kind in kinds {
    families = if kind.free_evenings.has(day) { kind.families } else { 0 }
    var wishing = [u16(0); lanes]
    for family in first_family..first_family + families {
      invariant every count in wishing { count <= family - first_family <= circle.max_families }

      mood = luck.draw_mood(edit rolling, kind)
      bit = u16(1) << (family % octet_size)
      var asking = @asking[family / octet_size], offering = @offering[family / octet_size]
      var limits = [u16(0); lanes]
      for k in 0..lanes {
        invariant every j in 0..k { limits[j] / 256 <= min(limits[j] % 256 + 1, kind.plenty) }

        // No count of wishes wraps.
        prove wishing[k] < u16.max_value()
        wishing[k] = wishing[k] +% u16(mood.wants_out(k))
        asking[k] |= if mood.wants_out(k) { bit } else { 0 }
        offering[k] |= if mood.sits_below[k] > 0 { bit } else { 0 }
        limits[k] = pack_limits(mood.keeps[k], mood.sits_below[k])
      }

      @asking[family / octet_size] = asking
      @offering[family / octet_size] = offering
      at = Int(u8(family)) * lanes
      for k in 0..lanes { @moods[at + k] = pack_mood(mood.ticket[k], limits[k]) }
    }

    wishes[index] += wishing[..weeks].sum(count => Int(count))
    first_family += kind.families
  }

  dice = rolling
}

// For each byte of a set, the cells of its members if it's the first octet and the first week.
const cells_by_byte: [[u16; octet_size]; 256] = list_cells_by_byte()

fn list_cells_by_byte() -> [[u16; octet_size]; 256] {
  var by_byte = [[u16(0); octet_size]; 256]
  for byte, edit cells in by_byte {
    var found = 0
    for member in 0..octet_size {
      if (byte >> member) & 1 == 0 { continue }
      cells[found] = u16(member * lanes)
      found += 1
    }
  }

  by_byte
}

fn lists_members_in_order(cells: [u16; octet_size], byte: u8) -> Bool {
  byte.count_ones() <= octet_size and every j in 0..byte.count_ones() {
    cells[j] % lanes == 0
      and cells[j] < octet_size * lanes
      and every i in 0..j { cells[i] < cells[j] }
  }
}

fn is_in_order(by_byte: [[u16; octet_size]; 256]) -> Bool {
  every byte in 0..256 { lists_members_in_order(by_byte[byte], u8(byte)) }
}

// The build works this out, since the prover can't run the table's loops.
const is_table_in_order: Bool = is_in_order(cells_by_byte)

proof fn table_is_in_order(byte: u8) {
  claim lists_members_in_order(cells_by_byte[byte], byte)

  prove is_table_in_order
}

// Writes the cells of one week's members from `start` on, and returns where they end. Who is a
// member can't be predicted, so this has no branch on that. It writes eight cells for each octet,
// and the next octet overwrites those that are too many.
inline fn find_cells(set: [Octet], week: Size, edit cells: [Cell], start: Size) -> Size {
  require week < lanes
  proved require set.size <= 256 / octet_size, start <= cells.size
  claim is_one_week(cells, start, result, week), every i in 0..start { cells[i] == (old cells)[i] }

  var end = start, first = [u16(week); octet_size]
  for number, octet in set {
    invariant every k in 0..octet_size { first[k] == week + number * octet_size * lanes }
    invariant every i in start..end { cells[i] < number * octet_size * lanes }

    members = u8.wrap(octet[week])
    proof table_is_in_order(members)
    var found = cells_by_byte[members]
    for k in 0..octet_size {
      found[k] = found[k] +% first[k]
      first[k] = first[k] +% octet_size * lanes
    }

    prove every k in 0..members.count_ones() {
      found[k] == cells_by_byte[members][k] + week + number * octet_size * lanes
    }

    cells[end..end + octet_size].copy_from(found)
    end += members.count_ones()
  }

  end
}

fn Day.copy_entrants(self, cells: [Cell], edit entrants: [Entrant]) {
  require cells.size == entrants.size
  claim every i, cell in cells { @is_entrant(cell, entrants[i]) }

  for index, cell in cells { entrants[index] = Entrant(@moods[cell], u8(cell / lanes)) }
}
