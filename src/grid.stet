// The policies to compare, which are the combinations of some grants, dues and caps.
import ./circle { Circle, Tokens }
import ./policy { Policy }

// A list from the command line, such as "2,5-8,12". It's in rising order, with no repeats.
pub type Amounts { tokens: List<Tokens> }

// The same, but "none" may be among them. The loosest cap comes first.
pub type Caps { caps: List<Tokens?> }

fn read_tokens(text: Str) -> Tokens? { Tokens.of(try text.parse_digits(10)) }

fn read_ranges(ranges: [Str]) -> List<Tokens>? {
  var found = Set<Tokens>()
  for range in ranges {
    (first, last) = range.cut('-')
    low = try read_tokens(first)
    high = try read_tokens(last else first)
    if low > high { return none }
    for amount in low..=high { _ = found.add(Tokens(amount)) }
  }

  found.keys().sorted()
}

pub Amounts is Shown {
  fn text(self) -> Text { @tokens.map(amount => "{amount}").join(",") }
}

pub Amounts is FromText {
  misfit = "must be numbers from 0 to 65535, as in 2,5-8,12"
  fn read(text: Str) -> Amounts? { Amounts { tokens: try read_ranges(text.split(',').list()) } }
}

pub Caps is Shown {
  fn text(self) -> Text { @caps.map(cap => policy.cap_text(cap)).join(",") }
}

pub Caps is FromText {
  misfit = "must be none or numbers from 0 to 65535, as in none,10-12,20"
  fn read(text: Str) -> Caps? {
    parts = text.split(',').list()
    var caps = List<Tokens?>()
    if parts.has("none") { caps.push(none) }
    for cap in reverse try read_ranges(parts.filter(part => part != "none")) { caps.push(cap) }
    Caps { caps }
  }
}

const default_grant_steps = 30

// Returns every combination whose grant fits under its cap. A list that isn't given is scaled to
// the most tokens that any family wants. Ties go to the first policy, so the simplest come first.
pub fn policies(circle: Circle, grants: Amounts?, dues: Amounts?, caps: Caps?) -> List<Policy> {
  plenty = Int(circle.kinds.map(kind => kind.plenty).max() else panic("a circle has a kind"))
  step = plenty.ceil_div(default_grant_steps)
  all_grants = grants?.tokens else List.filled_by(plenty / step, n => Tokens((n + 1) * step))
  all_dues = dues?.tokens else [0, 1, 2, 4].map(n => Tokens(n * step))
  all_caps = caps?.caps else default_caps(plenty)

  var combinations = List<Policy>()
  for yearly in all_dues {
    for cap in all_caps {
      for grant in all_grants {
        if cap is some(limit) and grant > limit { continue }
        combinations.push(Policy { grant, dues: yearly, cap })
      }
    }
  }

  combinations
}

fn default_caps(plenty: Int) -> List<Tokens?> {
  var caps: List<Tokens?> = [none]
  for sixths in [4, 3, 2] { _ = caps.push_unique(Tokens((plenty * sixths).ceil_div(6))) }
  caps
}
