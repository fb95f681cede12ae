// One evening's trading. This is the general simulation's hot loop.
//
// Any sitter can sit for any family, so the number of matches is the smaller of the requests and
// the offers. Who is paired with whom changes no balance. It only matters who is left over, and a
// lottery decides that with no branch and no shuffle, so that all lanes keep in step.
import ./circle { Tokens, max_families }
import ./dice { TrialLane, Row, below, lanes }
import ./luck { Mood }

// A count for each trial. It has room for a year of the largest circle's evenings.
pub type Counts = [u32; lanes]

pub data Tally {
  requests: Counts = [0; lanes],
  outings: Counts = [0; lanes],
  sits: Counts = [0; lanes],
}

pub spec fn Tally.is_at_most(self, limit: Int) -> Bool {
  every k in 0..lanes {
    @requests[k] <= limit and @outings[k] <= limit and @sits[k] <= limit
  }
}

// The families of one kind.
pub data Group { balances: List<Row>, tally: Tally = Tally {} }

// What the claims mean by a family that asks or offers, from the balance that it began with.
spec fn asks(had: Row, mood: Mood, k: TrialLane) -> Bool { had[k] > mood.keeps[k] }

spec fn offers(had: Row, mood: Mood, cap: Int, k: TrialLane) -> Bool {
  had[k] <= mood.keeps[k] and had[k] < mood.sits_below[k] and had[k] < cap
}

// A cap stops nobody who wouldn't sit at it anyway.
pub proof fn a_high_cap_is_no_cap(had: Row, mood: Mood, cap: Tokens, k: TrialLane) {
  require mood.sits_below[k] <= cap
  claim choose(had[k], mood, k, cap) == choose(had[k], mood, k, Tokens.max_value())
}

// A family that asks may pay one token, and one that offers may earn one. Nobody does both.
spec fn is_fair_turn(had: Row, has: Row, mood: Mood, cap: Int, k: TrialLane) -> Bool {
  has[k] == had[k]
    or (has[k] == had[k] - 1 and asks(had, mood, k))
    or (has[k] == had[k] + 1 and offers(had, mood, cap, k))
}

// These count among a group's first `n` families.
spec fn count_asking(had: [Row], moods: [Mood], k: TrialLane, n: Int) -> Int {
  require 0 <= n <= moods.size <= had.size

  range_list(0, n).count(family => asks(had[family], moods[family], k))
}

spec fn count_offering(had: [Row], moods: [Mood], cap: Int, k: TrialLane, n: Int) -> Int {
  require 0 <= n <= moods.size <= had.size

  range_list(0, n).count(family => offers(had[family], moods[family], cap, k))
}

spec fn count_paying(had: [Row], has: [Row], k: TrialLane, n: Int) -> Int {
  require 0 <= n <= had.size, n <= has.size

  range_list(0, n).count(family => has[family][k] < had[family][k])
}

spec fn count_earning(had: [Row], has: [Row], k: TrialLane, n: Int) -> Int {
  require 0 <= n <= had.size, n <= has.size

  range_list(0, n).count(family => has[family][k] > had[family][k])
}

// Each evening out in the tally is a family that ends a token down, and each sit is one that ends a
// token up. A family that did both would be in the tally with its balance unchanged.
spec fn is_fair_evening(
  before: Group,
  after: Group,
  moods: [Mood],
  cap: Int,
  k: TrialLane,
) -> Bool {
  had = before.balances
  has = after.balances
  free = moods.size
  free <= had.size == has.size
    and (every family in 0..free {
      is_fair_turn(had[family], has[family], moods[family], cap, k)
    })
    and (every family in free..had.size { has[family][k] == had[family][k] })
    and after.tally.requests[k] == before.tally.requests[k] + count_asking(had, moods, k, free)
    and after.tally.outings[k] == before.tally.outings[k] + count_paying(had, has, k, free)
    and after.tally.sits[k] == before.tally.sits[k] + count_earning(had, has, k, free)
}

pub spec fn held(balances: [Row], k: TrialLane) -> Int { balances.sum(balance => Int(balance[k])) }

pub spec fn supply(groups: [Group], k: TrialLane) -> Int {
  groups.sum(group => held(group.balances, k))
}

pub spec fn all_outings(groups: [Group], k: TrialLane) -> Int {
  groups.sum(group => Int(group.tally.outings[k]))
}

pub spec fn all_sits(groups: [Group], k: TrialLane) -> Int {
  groups.sum(group => Int(group.tally.sits[k]))
}

pub spec fn are_moods_of(groups: [Group], moods: [List<Mood>]) -> Bool {
  groups.size == moods.size
    and every kind, group in groups { moods[kind].size <= group.balances.size }
}

// These count among the first `n` groups.
spec fn all_asking(groups: [Group], moods: [List<Mood>], k: TrialLane, n: Int) -> Int {
  require are_moods_of(groups, moods), 0 <= n <= groups.size

  range_list(0, n)
    .sum(kind => count_asking(groups[kind].balances, moods[kind], k, moods[kind].size))
}

spec fn all_offering(groups: [Group], moods: [List<Mood>], cap: Int, k: TrialLane, n: Int) -> Int {
  require are_moods_of(groups, moods), 0 <= n <= groups.size

  range_list(0, n)
    .sum(kind => count_offering(groups[kind].balances, moods[kind], cap, k, moods[kind].size))
}

// All the rules of an evening, in trial k.
pub spec fn keeps_the_rules(
  before: [Group],
  after: [Group],
  moods: [List<Mood>],
  cap: Int,
  k: TrialLane,
) -> Bool {
  if not are_moods_of(before, moods) or after.size != before.size { return false }

  // No family sits and goes out, spends a token that it doesn't have, or earns one over the cap.
  is_fair = every kind, group in after { is_fair_evening(before[kind], group, moods[kind], cap, k) }

  // Every evening out has a sitter, and no request is refused while a willing sitter is idle.
  matches =
    min(all_asking(before, moods, k, moods.size), all_offering(before, moods, cap, k, moods.size))
  is_fair
    and all_outings(after, k) == all_outings(before, k) + matches
    and all_sits(after, k) == all_sits(before, k) + matches
}

pub spec fn count_families(groups: [Group]) -> Int { groups.sum(group => group.balances.size) }

data Choice { asks: Bool, offers: Bool }

// Decides what a family wants to do in trial k.
inline fn choose(balance: Tokens, mood: Mood, k: Size, cap: Tokens) -> Choice {
  require k < lanes

  asks = balance > mood.keeps[k]
  Choice { asks, offers: (not asks) & (balance < min(cap, mood.sits_below[k])) }
}

// Picks exactly `places` of the entrants as they pass by, each with the same chance (Knuth's
// selection sampling). Both numbers count down.
type Lottery { entrants: Row, places: Row }

spec fn Lottery.has_room_for_all(self, k: Int) -> Bool {
  0 <= k < lanes and 0 < @entrants[k] <= @places[k]
}

// The counts never wrap, since every entrant was counted first. The wrapping operators here and
// below only keep guards out of the vector loops.
inline fn Lottery.draw(edit self, k: Size, has_entered: Bool, ticket: u16) -> Bool {
  require k < lanes
  claim if result { has_entered and old @places[k] > 0 }
  claim if has_entered and (old self).has_room_for_all(k) { result }

  wins = has_entered & (below(ticket, @entrants[k]) < @places[k])
  @entrants[k] = @entrants[k] -% u16(has_entered)
  @places[k] = @places[k] -% u16(wins)
  wins
}

// Returns the lotteries for going out and for sitting. In each trial, everyone wins one of the two.
inline fn open_lotteries(groups: [Group], moods: [List<Mood>], cap: Tokens) -> (Lottery, Lottery) {
  proved require are_moods_of(groups, moods), count_families(groups) <= max_families
  claim every k in 0..lanes {
    result.0.entrants[k] == all_asking(groups, moods, k, groups.size)
      and result.1.entrants[k] == all_offering(groups, moods, cap, k, groups.size)
      and result.0.places[k]
        == result.1.places[k]
        == min(result.0.entrants[k], result.1.entrants[k])
  }

  var requests = [u16(0); lanes], offers = [u16(0); lanes], matches = [u16(0); lanes]
  for kind, group in groups {
    invariant every k in 0..lanes {
      requests[k] == all_asking(groups, moods, k, kind)
        and offers[k] == all_offering(groups, moods, cap, k, kind)
    }

    invariant every k in 0..lanes {
      requests[k] <= count_families(groups[..kind]) and offers[k] <= count_families(groups[..kind])
    }

    spec earlier_requests = requests
    spec earlier_offers = offers
    prove count_families(groups[..kind]) + moods[kind].size <= max_families
    for family, mood in moods[kind] {
      invariant every k in 0..lanes {
        requests[k] == earlier_requests[k] + count_asking(group.balances, moods[kind], k, family)
          and offers[k]
            == earlier_offers[k] + count_offering(group.balances, moods[kind], cap, k, family)
      }

      balance = group.balances[family]
      for k in 0..lanes {
        choice = choose(balance[k], mood, k, cap)
        requests[k] = requests[k] +% u16(choice.asks)
        offers[k] = offers[k] +% u16(choice.offers)
      }
    }
  }

  for k in 0..lanes { matches[k] = min(requests[k], offers[k]) }
  (Lottery { entrants: requests, places: matches }, Lottery { entrants: offers, places: matches })
}

data Turn { goes_out: Bool, sits: Bool }

// Settles one family's evening in trial k.
inline fn take_turn(
  edit balance: Tokens,
  mood: Mood,
  k: Size,
  cap: Tokens,
  edit going_out: Lottery,
  edit sitting: Lottery,
) -> Turn {
  require k < lanes

  // No family sits and goes out on the same evening.
  claim not (result.goes_out and result.sits)

  // An evening out costs one token that the family has, and a sit earns one that fits under the
  // cap.
  claim if result.goes_out { balance == old balance - 1 and old balance > mood.keeps[k] }
  claim if result.sits {
    balance == old balance + 1 and balance <= min(cap, mood.sits_below[k])
  }

  claim if not (result.goes_out or result.sits) { balance == old balance }

  // A willing family is never turned away while there's a place for everyone in its lottery.
  claim if old balance > mood.keeps[k] and (old going_out).has_room_for_all(k) { result.goes_out }
  claim if old balance <= mood.keeps[k] and old balance < min(cap, mood.sits_below[k]) {
    if (old sitting).has_room_for_all(k) { result.sits }
  }

  choice = choose(balance, mood, k, cap)
  goes_out = going_out.draw(k, choice.asks, mood.ticket[k])
  sits = sitting.draw(k, choice.offers, mood.ticket[k])
  balance = balance +% u16(sits) -% u16(goes_out)
  Turn { goes_out, sits }
}

spec fn Lottery.is_fillable(self) -> Bool {
  every k in 0..lanes { @places[k] <= @entrants[k] }
}

inline fn settle_family(
  had: Row,
  mood: Mood,
  cap: Tokens,
  edit going_out: Lottery,
  edit sitting: Lottery,
) -> Row {
  proved require going_out.is_fillable(), sitting.is_fillable()
  proved require every k in 0..lanes {
    going_out.entrants[k] >= Int(asks(had, mood, k))
      and sitting.entrants[k] >= Int(offers(had, mood, cap, k))
  }

  claim going_out.is_fillable(), sitting.is_fillable()
  claim every k in 0..lanes {
    is_fair_turn(had, result, mood, cap, k)
      and going_out.entrants[k] == old going_out.entrants[k] - Int(asks(had, mood, k))
      and sitting.entrants[k] == old sitting.entrants[k] - Int(offers(had, mood, cap, k))
      and going_out.places[k] == old going_out.places[k] - Int(result[k] < had[k])
      and sitting.places[k] == old sitting.places[k] - Int(result[k] > had[k])
  }

  var balance = copy had
  for k in 0..lanes {
    _ = take_turn(edit balance[k], mood, k, cap, edit going_out, edit sitting)
  }

  balance
}

inline fn add_drop(edit counts: Counts, before: Row, after: Row) {
  proved require every k in 0..lanes { 0 <= before[k] - after[k] <= u32.max_value() - counts[k] }
  claim every k in 0..lanes { counts[k] == old counts[k] + before[k] - after[k] }

  for k in 0..lanes { counts[k] = counts[k] +% u32(before[k] -% after[k]) }
}

inline fn settle_group(
  edit group: Group,
  moods: [Mood],
  cap: Tokens,
  edit going_out: Lottery,
  edit sitting: Lottery,
) {
  proved require group.tally.is_at_most(u32.max_value() - max_families), moods.size <= max_families
  proved require moods.size <= group.balances.size, going_out.is_fillable(), sitting.is_fillable()
  proved require every k in 0..lanes {
    going_out.entrants[k] >= count_asking(group.balances, moods, k, moods.size)
      and sitting.entrants[k] >= count_offering(group.balances, moods, cap, k, moods.size)
  }

  claim going_out.is_fillable(),
    sitting.is_fillable(),
    group.balances.size == old group.balances.size
  claim every k in 0..lanes { is_fair_evening(old group, group, moods, cap, k) }
  claim every k in 0..lanes {
    going_out.entrants[k]
        == old going_out.entrants[k] - count_asking(old group.balances, moods, k, moods.size)
      and sitting.entrants[k]
        == old sitting.entrants[k] - count_offering(old group.balances, moods, cap, k, moods.size)
  }

  claim every k in 0..lanes {
    outings = old going_out.places[k] - going_out.places[k]
    sits = old sitting.places[k] - sitting.places[k]
    group.tally.outings[k] == old group.tally.outings[k] + outings
      and group.tally.sits[k] == old group.tally.sits[k] + sits
      and held(group.balances, k) == held(old group.balances, k) + sits - outings
  }

  if moods.is_empty() { return }
  going_out_before = going_out
  sitting_before = sitting
  spec had = group.balances
  for family, mood in moods {
    invariant going_out.is_fillable(), sitting.is_fillable(), group.balances.size == had.size
    invariant every later in family..had.size { group.balances[later] == had[later] }
    invariant every k in 0..lanes {
      every done in 0..family {
        is_fair_turn(had[done], group.balances[done], moods[done], cap, k)
      }
    }

    invariant every k in 0..lanes {
      going_out.entrants[k] == going_out_before.entrants[k] - count_asking(had, moods, k, family)
        and sitting.entrants[k]
          == sitting_before.entrants[k] - count_offering(had, moods, cap, k, family)
    }

    invariant every k in 0..lanes {
      going_out.places[k]
          == going_out_before.places[k] - count_paying(had, group.balances, k, family)
        and sitting.places[k]
          == sitting_before.places[k] - count_earning(had, group.balances, k, family)
    }

    invariant every k in 0..lanes {
      held(group.balances, k) + sitting.places[k] - going_out.places[k]
        == held(had, k) + sitting_before.places[k] - going_out_before.places[k]
    }

    group.balances[family] =
      settle_family(group.balances[family], mood, cap, edit going_out, edit sitting)
  }

  add_drop(edit group.tally.requests, going_out_before.entrants, going_out.entrants)
  add_drop(edit group.tally.outings, going_out_before.places, going_out.places)
  add_drop(edit group.tally.sits, sitting_before.places, sitting.places)
}

// Matches requests with sitters, and moves one token for each match. `moods` has a list for each
// group, with a mood for each of its families, or none if they aren't free.
pub simd fn play(edit groups: [Group], moods: [List<Mood>], cap: Tokens) {
  require groups.size == moods.size
  proved require are_moods_of(groups, moods), count_families(groups) <= max_families
  proved require every group in groups { group.tally.is_at_most(u32.max_value() - max_families) }

  // Trading never changes the supply.
  claim every k in 0..lanes { supply(groups, k) == supply(old groups, k) }

  claim every k in 0..lanes { keeps_the_rules(old groups, groups, moods, cap, k) }

  var (going_out, sitting) = open_lotteries(groups, moods, cap)
  spec matches = going_out.places
  for kind, edit group in groups {
    invariant going_out.is_fillable(), sitting.is_fillable()
    invariant every later in kind..groups.size { groups[later] == (old groups)[later] }
    invariant every done in 0..kind {
      every k in 0..lanes {
        is_fair_evening((old groups)[done], groups[done], moods[done], cap, k)
      }
    }

    invariant every k in 0..lanes {
      going_out.entrants[k]
          == all_asking(old groups, moods, k, moods.size) - all_asking(old groups, moods, k, kind)
        and sitting.entrants[k]
          == all_offering(old groups, moods, cap, k, moods.size)
            - all_offering(old groups, moods, cap, k, kind)
    }

    invariant every k in 0..lanes {
      all_outings(groups, k) + going_out.places[k] == all_outings(old groups, k) + matches[k]
        and all_sits(groups, k) + sitting.places[k] == all_sits(old groups, k) + matches[k]
        and supply(groups, k) + sitting.places[k] == supply(old groups, k) + going_out.places[k]
    }

    settle_group(edit group, moods[kind], cap, edit going_out, edit sitting)
  }
}
