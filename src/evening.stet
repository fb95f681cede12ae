// One evening's trading. This is the program's hot loop.
//
// Any sitter can sit for any family, so the number of matches is the smaller of the requests and
// the offers. Who is paired with whom changes no balance. It only matters who is left over, and a
// lottery decides that with no branch and no shuffle, so that all lanes keep in step.
import ./circle { Tokens }
import ./dice { Row, below, lanes }
import ./luck { Mood }

// A count for each trial. It has room for a year of the largest circle's evenings.
pub type Counts = [u32; lanes]

pub data Tally {
  requests: Counts = [0; lanes],
  outings: Counts = [0; lanes],
  sits: Counts = [0; lanes],
}

// The families of one kind.
pub data Group { balances: List<Row>, tally: Tally = Tally {} }

data Choice { asks: Bool, offers: Bool }

// Decides what a family wants to do in trial k.
inline fn choose(balance: Tokens, mood: Mood, k: Size, cap: Tokens) -> Choice {
  require k < lanes

  asks = balance > mood.keeps[k]
  Choice { asks, offers: (not asks) & (balance < min(cap, mood.sits_below[k])) }
}

// Picks exactly `places` of the entrants as they pass by, each with the same chance (Knuth's
// selection sampling). Both numbers count down.
type Lottery { entrants: Row, places: Row }

spec fn Lottery.has_room_for_all(self, k: Int) -> Bool {
  0 <= k < lanes and 0 < @entrants[k] <= @places[k]
}

// The counts never wrap, since every entrant was counted first. The wrapping operators here and
// below only keep guards out of the vector loops.
inline fn Lottery.draw(edit self, k: Size, has_entered: Bool, ticket: u16) -> Bool {
  require k < lanes
  claim if result { has_entered and old @places[k] > 0 }
  claim if has_entered and (old self).has_room_for_all(k) { result }

  wins = has_entered & (below(ticket, @entrants[k]) < @places[k])
  @entrants[k] = @entrants[k] -% u16(has_entered)
  @places[k] = @places[k] -% u16(wins)
  wins
}

// Returns the lotteries for going out and for sitting. In each trial, everyone wins one of the two.
inline fn open_lotteries(groups: [Group], moods: [List<Mood>], cap: Tokens) -> (Lottery, Lottery) {
  var requests = [u16(0); lanes], offers = [u16(0); lanes], matches = [u16(0); lanes]
  for kind, group in groups {
    for family, mood in moods[kind] {
      balance = group.balances[family]
      for k in 0..lanes {
        choice = choose(balance[k], mood, k, cap)
        requests[k] = requests[k] +% u16(choice.asks)
        offers[k] = offers[k] +% u16(choice.offers)
      }
    }
  }

  for k in 0..lanes { matches[k] = min(requests[k], offers[k]) }
  (Lottery { entrants: requests, places: matches }, Lottery { entrants: offers, places: matches })
}

data Turn { goes_out: Bool, sits: Bool }

// Settles one family's evening in trial k.
inline fn take_turn(
  edit balance: Tokens,
  mood: Mood,
  k: Size,
  cap: Tokens,
  edit going_out: Lottery,
  edit sitting: Lottery,
) -> Turn {
  require k < lanes

  // No family sits and goes out on the same evening.
  claim not (result.goes_out and result.sits)

  // An evening out costs one token that the family has, and a sit earns one that fits under the
  // cap.
  claim if result.goes_out { balance == old balance - 1 and old balance > mood.keeps[k] }
  claim if result.sits {
    balance == old balance + 1 and balance <= min(cap, mood.sits_below[k])
  }

  claim if not (result.goes_out or result.sits) { balance == old balance }

  // A willing family is never turned away while there's a place for everyone in its lottery.
  claim if old balance > mood.keeps[k] and (old going_out).has_room_for_all(k) { result.goes_out }
  claim if old balance <= mood.keeps[k] and old balance < min(cap, mood.sits_below[k]) {
    if (old sitting).has_room_for_all(k) { result.sits }
  }

  choice = choose(balance, mood, k, cap)
  goes_out = going_out.draw(k, choice.asks, mood.ticket[k])
  sits = sitting.draw(k, choice.offers, mood.ticket[k])
  balance = balance +% u16(sits) -% u16(goes_out)
  Turn { goes_out, sits }
}

inline fn add_drop(edit counts: Counts, before: Row, after: Row) {
  for k in 0..lanes { counts[k] = counts[k] +% u32(before[k] -% after[k]) }
}

spec fn supply(groups: [Group], k: Int) -> Int {
  groups.sum(group => group.balances.sum(balance => Int(balance.get(k) else 0)))
}

// Matches requests with sitters, and moves one token for each match. `moods` has a list for each
// group, with a mood for each of its families, or none if they aren't free.
pub simd fn play(edit groups: [Group], moods: [List<Mood>], cap: Tokens) {
  require groups.size == moods.size

  // Trading never changes the supply.
  tested claim every k in 0..lanes { supply(groups, k) == supply(old groups, k) }

  var (going_out, sitting) = open_lotteries(groups, moods, cap)
  for kind, edit group in groups {
    if moods[kind].is_empty() { continue }
    going_out_before = going_out
    sitting_before = sitting
    for family, mood in moods[kind] {
      var balance = group.balances[family]
      for k in 0..lanes {
        _ = take_turn(edit balance[k], mood, k, cap, edit going_out, edit sitting)
      }

      group.balances[family] = balance
    }

    add_drop(edit group.tally.requests, going_out_before.entrants, going_out.entrants)
    add_drop(edit group.tally.outings, going_out_before.places, going_out.places)
    add_drop(edit group.tally.sits, sitting_before.places, sitting.places)
  }
}
