// The lists of one-offs, grants, dues and caps: how they're read, and the order that they're in.
// That's the order of a tie, with no repeats.
import ./circle { Tokens }
import ./policy { OneOff }

// The lists that the organizer gave. Any that's none takes its default.
pub data GivenLists {
  top_ups: Amounts? = none,
  levies: Amounts? = none,
  grants: Amounts? = none,
  dues: Amounts? = none,
  caps: Caps? = none,
}

// A list from the command line, such as "2,5-8,12". It's in rising order, with no repeats.
pub type Amounts { pub readonly tokens: List<Tokens> }
  claim is_rising(@tokens)

// The same, but "none" may be among them. The loosest cap comes first.
pub type Caps { pub readonly caps: List<Tokens?> }
  claim is_tightening(@caps)

pub spec fn is_rising(amounts: [Tokens]) -> Bool {
  every j in 0..amounts.size {
    every i in 0..j { amounts[i] < amounts[j] }
  }
}

pub spec fn is_tightening(caps: [Tokens?]) -> Bool {
  every j in 0..caps.size {
    every i in 0..j { policy.is_looser(caps[i], caps[j]) }
  }
}

pub spec fn is_growing(one_offs: [OneOff]) -> Bool {
  every j in 0..one_offs.size {
    every i in 0..j { policy.is_gentler(one_offs[i], one_offs[j]) }
  }
}

fn read_tokens(text: Str) -> Tokens? { Tokens.of(try text.parse_digits(10)) }

fn read_ranges(ranges: [Str]) -> List<Tokens>? {
  claim if result is some(amounts) { is_rising(amounts) }

  var found = Set<Tokens>()
  for range in ranges {
    (first, last) = range.cut('-')
    low = try read_tokens(first)
    high = try read_tokens(last else first)
    if low > high { return none }
    for amount in low..=high { _ = found.add(Tokens(amount)) }
  }

  found.keys().sorted()
}

pub Amounts is Shown {
  fn text(self) -> Text { @tokens.map(amount => "{amount}").join(",") }
}

pub Amounts is FromText {
  misfit = "must be numbers from 0 to 65535, as in 2,5-8,12"
  fn read(text: Str) -> Amounts? { Amounts { tokens: try read_ranges(text.split(',').list()) } }
}

pub Caps is Shown {
  fn text(self) -> Text { @caps.map(cap => policy.cap_text(cap)).join(",") }
}

pub Caps is FromText {
  misfit = "must be none or numbers from 0 to 65535, as in none,10-12,20"
  fn read(text: Str) -> Caps? {
    parts = text.split(',').list()
    var caps = List<Tokens?>()
    if parts.has("none") { caps.push(none) }
    limits = try read_ranges(parts.filter(part => part != "none"))
    for at, cap in reverse limits {
      invariant at == 0 or every earlier in caps { policy.is_looser(earlier, limits[at - 1]) }

      caps.push(cap)
    }

    Caps { caps }
  }
}

pub fn GivenLists.has_one_offs(self) -> Bool { @top_ups is not none or @levies is not none }

// Top-ups and levies make one list, so giving either replaces all the default one-offs.
pub fn GivenLists.one_offs(self) -> List<OneOff>? {
  claim (result is none) == (@top_ups is none and @levies is none)
  claim if result is some(one_offs) {
    is_growing(one_offs) and every one_off: OneOff {
      one_offs.has(one_off)
        == (is_listed(one_off, @top_ups?.tokens else [])
          or is_listed(0 - one_off, @levies?.tokens else []))
    }
  }

  if not @has_one_offs() { return none }
  merge_one_offs(@top_ups?.tokens else [], @levies?.tokens else [])
}

pub fn merge_one_offs(top_ups: [Tokens], levies: [Tokens]) -> List<OneOff> {
  claim is_growing(result)
  claim every one_off: OneOff {
    result.has(one_off) == (is_listed(one_off, top_ups) or is_listed(0 - one_off, levies))
  }

  var found = Set<OneOff>()
  for done, amount in top_ups {
    invariant every one_off: OneOff { found.has(one_off) == is_listed(one_off, top_ups[..done]) }

    _ = found.add(amount)
  }

  for done, amount in levies {
    invariant every one_off: OneOff {
      found.has(one_off) == (is_listed(one_off, top_ups) or is_listed(0 - one_off, levies[..done]))
    }

    _ = found.add(-i32(amount))
  }

  found.keys().sorted_by(one_off => (one_off.abs(), -one_off))
}

spec fn is_listed(amount: Int, list: [Tokens]) -> Bool {
  0 <= amount <= 65_535 and list.has(Tokens(amount))
}
