// The organizer's description of the circle: its kinds of family, and their habits.
import json { Json }

// A trial has 16 bits of a vector for each balance, and for each count of families.
pub type Tokens = u16
pub const max_families = 65_535

pub const weeks_per_year = 52

pub type Weekday = mon | tue | wed | thu | fri | sat | sun
type Name = Text where not it.is_blank(), "can't be blank"

// These are Ints, since a number that doesn't fit a narrower type is refused with that type's
// range.
pub type Percent = Int where 0 <= it <= 100
type FamilyCount = Int where 1 <= it <= max_families
type StayYears = Int where 1 <= it <= 65_535

pub data Kind {
  name: Name,
  families: FamilyCount,
  free_evenings: List<Weekday>,
  wish_percent: Percent,  // The chance of wishing to go out on a free evening.
  sit_percent: Percent,  // The chance of being up for sitting on one.
  reserve: Tokens,  // With fewer tokens, a family starts to hoard. With more, it sits less.
  plenty: Tokens,  // With this many, it doesn't sit at all.
  stays_years: StayYears? = none,  // The average stay. If it's none, these families never leave.
  balances: List<Tokens>? = none,  // What each family has today, if the circle is already running.
}
  where reserve < plenty, "plenty must be more than reserve",
    // With no free evening, a kind would never wish to go out, and so would always count as served.
    not free_evenings.is_empty() or (wish_percent == 0 and sit_percent == 0),
    "free_evenings can't be empty unless wish_percent and sit_percent are both 0",
    (balances?.size else families) == families, "balances must have one number for each family"

pub fn Kind.is_dormant(self) -> Bool { @wish_percent == 0 and @sit_percent == 0 }

// A day that's listed twice counts once.
pub fn Kind.free_days(self) -> Int { Weekday.all.count(day => @free_evenings.has(day)) }

// A new circle has none until its first grants.
pub fn Kind.tokens_today(self) -> Int {
  if @balances is some(balances) { balances.sum(balance => Int(balance)) } else { 0 }
}

pub data Circle { kinds: List<Kind> }
  where not kinds.is_empty(), "a circle needs at least one kind of family",
    kinds.sum(kind => kind.families) <= max_families, "a circle can have at most 65,535 families",
    have_distinct_names(kinds), "two kinds have the same name"

Circle is Json

fn have_distinct_names(kinds: [Kind]) -> Bool {
  Set.of(kinds.map(kind => kind.name)).size == kinds.size
}

// Holds the position of the first kind that has none, in a circle where another has them.
pub data MissingBalances { kind: Size }

pub MissingBalances is Shown {
  fn text(self) -> LogLine {
    "\"kinds[{@kind}]\": balances must be given for every kind, or for none"
  }
}

// A misspelled field is an error, so that it can't silently take its default.
pub fn parse(source: [u8]) -> Circle {
  claim if succeeds {
    every kind in result.kinds { (kind.balances is not none) == result.is_running() }
  }

  circle = json.decode_strict<Circle>(source)

  // This isn't in Circle's `where`, whose message couldn't name the kind.
  if circle.is_running() and circle.kinds.find_where(kind => kind.balances is none) is some(kind) {
    fail MissingBalances { kind }
  }

  circle
}

pub fn Circle.is_running(self) -> Bool { @kinds.any(kind => kind.balances is not none) }

// Returns the circle without its dormant kinds. If every kind is dormant, all count as active.
pub fn Circle.active(self) -> Circle {
  claim result.kinds == @kinds.filter(kind => counts_as_active(kind, @kinds))

  kinds = @kinds.filter(kind => not kind.is_dormant())
  if kinds.is_empty() { self } else { Circle { kinds } }
}

pub spec fn counts_as_active(kind: Kind, kinds: [Kind]) -> Bool {
  kind.wish_percent + kind.sit_percent > 0
    or every other in kinds { other.wish_percent + other.sit_percent == 0 }
}

// In a running circle, only newcomers get the grant, and one only joins when a family leaves.
pub fn Circle.tests_the_grant(self) -> Bool {
  claim result
    == (not @is_running() or any kind in @kinds {
      counts_as_active(kind, @kinds) and kind.stays_years is not none
    })

  not @is_running() or @active().kinds.any(kind => kind.stays_years is not none)
}

pub fn Circle.families(self) -> Int { @kinds.sum(kind => kind.families) }

pub fn Circle.tokens_today(self) -> Int { @kinds.sum(kind => kind.tokens_today()) }

pub spec fn have_plenty_with(kinds: [Kind], tokens: Int) -> Bool {
  every kind in kinds { kind.plenty <= tokens }
}

pub fn Circle.highest_plenty(self) -> Tokens {
  claim have_plenty_with(@kinds, result), any kind in @kinds { kind.plenty == result }

  @kinds.map(kind => kind.plenty).max() else panic("a circle has a kind")
}

pub spec fn have_at_most(kinds: [Kind], tokens: Int) -> Bool {
  every kind in kinds {
    if kind.balances is some(balances) {
      every balance in balances { balance <= tokens }
    }
  }
}

// Returns the most that any family has today, which is 0 in a new circle.
pub fn Circle.highest_balance(self) -> Tokens {
  claim have_at_most(@kinds, result)
  claim result == 0 or not have_at_most(@kinds, result - 1)

  var highest: Tokens = 0
  for kind in @kinds {
    if kind.balances?.max() is some(balance) { highest = max(highest, balance) }
  }

  highest
}

// Each family counts once. Of two in the middle, this is the higher.
pub fn Circle.median_plenty(self) -> Tokens {
  plenties = @kinds.flat_map(kind => List.filled(kind.families, kind.plenty)).sorted()
  plenties[plenties.size / 2]
}

// Each family counts once, and the average is rounded down.
pub fn Circle.average_plenty(self) -> Int {
  @kinds.sum(kind => kind.families * kind.plenty) / @families()
}

// Returns what each family has today, and nothing for a new circle.
pub fn Circle.balances(self) -> List<Tokens> { @kinds.flat_map(kind => kind.balances else []) }

// Returns the tokens that it would take to bring each family up to its own plenty. One family's
// surplus doesn't make up for another's lack.
pub fn Circle.shortfall(self) -> Int {
  @kinds.sum(kind => (kind.balances else []).sum(balance => max(Int(kind.plenty) - balance, 0)))
}
