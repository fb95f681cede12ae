import ./circle { Kind }
import ./samples { wrens }

fn kind_with(plenty: Tokens) -> Kind { Kind { ..wrens, reserve: 0, plenty } }

fn circle_with(plenty: Tokens) -> Circle { Circle { kinds: [kind_with(plenty)] } }

test "the simplest policies come first, and no grant is above its cap" {
  expect policies(circle_with(9), Amounts.read("4,2"), Amounts.read("1"), Caps.read("2,none")) == [
    Policy { grant: 2, dues: 1, cap: none },
    Policy { grant: 4, dues: 1, cap: none },
    Policy { grant: 2, dues: 1, cap: 2 },
  ]
}

test "the defaults follow the size of the families' reserves" {
  defaults = policies(circle_with(60), none, none, none)
  expect Set.of(defaults.map(p => Int(p.grant))).keys() == List.filled_by(60, n => n + 1)
  expect Set.of(defaults.map(p => p.dues)).keys() == [0, 3, 6, 12]
  expect Set.of(defaults.map(p => policy.cap_text(p.cap))).keys() == ["none", "45"]
}

test "the default grants rise by a tenth from 100, and stop at the highest plenty" {
  to_100 = List.filled_by(100, n => Tokens(n + 1))
  expect grants_up_to(1) == [1]
  expect grants_up_to(99) == to_100[..99]
  expect grants_up_to(100) == to_100
  expect grants_up_to(109) == to_100
  expect grants_up_to(110) == to_100 + [110]
  expect grants_up_to(175) == to_100 + [110, 121, 133, 146, 160]
  expect grants_up_to(65_535).size == 168
}

test "one family that never has enough doesn't make the defaults coarse" {
  saint = Kind { ..kind_with(65_535), name: "Saint", families: 1 }
  circle = Circle { kinds: [saint, kind_with(20)] }
  defaults = policies(circle, none, none, none)
  expect defaults.has(Policy { grant: 7, dues: 1, cap: 25 })
}

test "every circle has some default policies, and none twice" (plenty: Tokens) {
  if plenty == 0 { return }  // A kind's plenty is above its reserve.
  defaults = policies(circle_with(plenty), none, none, none)
  expect 1 <= defaults.size <= 168 * 4 * 4
  expect Set.of(defaults).size == defaults.size
}

test "a default cap isn't repeated" { expect default_caps(1, 9) == [none, 2, 1] }

type Few = Int where 1 <= it <= 4
type Plenty = Tokens where it >= 1
type Crowds = List<(Few, Plenty)> where 1 <= it.size <= 4

// The default grants, dues and caps, worked out from the words of README.md and NOTES.md.
fn plain_defaults(crowds: Crowds) -> (List<Int>, List<Int>, List<Int?>) {
  families = crowds.sum(crowd => crowd.0)
  var highest = 0, median = 0
  for (_, plenty) in crowds {
    highest = max(highest, Int(plenty))
    below = crowds.sum(other => if other.1 < plenty { other.0 } else { 0 })
    if 2 * below <= families { median = max(median, Int(plenty)) }
  }

  var grants = List.filled_by(100, n => n + 1), top = 100
  while top <= highest {
    top = top * 11 / 10
    grants.push(top)
  }

  twentieth = (median + 19) / 20
  var caps: List<Int?> = [none]
  for cap in [(5 * median + 3) / 4, median, (3 * median + 3) / 4] {
    if cap < highest and not caps.has(cap) { caps.push(cap) }
  }

  (grants.filter(grant => grant <= highest), [0, twentieth, 2 * twentieth, 4 * twentieth], caps)
}

test "every combination of the given and the default lists is tried, whichever are left out" (
  crowds: Crowds,
) {
  kinds = List.filled_by(crowds.size, index => {
    Kind { ..kind_with(crowds[index].1), name: "Kind {index}", families: crowds[index].0 }
  })

  var (grants, dues, caps) = plain_defaults(crowds)
  (gives_grants, gives_dues, gives_caps) = (each(false, true), each(false, true), each(false, true))
  if gives_grants { grants = [0, 7, 300] }
  if gives_dues { dues = [3, 500] }
  if gives_caps { caps = [200, 7] }

  var expected = List<Policy>()
  for yearly in dues {
    for cap in caps {
      for grant in grants.filter(grant => grant <= (cap else grant)) {
        expected.push(Policy {
          grant: Tokens(grant),
          dues: Tokens(yearly),
          cap: cap.map(c => Tokens(c)),
        })
      }
    }
  }

  expect expected == policies(
    Circle { kinds },
    if gives_grants { Amounts.read("0,7,300") } else { none },
    if gives_dues { Amounts.read("3,500") } else { none },
    if gives_caps { Caps.read("200,7") } else { none },
  )
}

fn running_with(plenty: Tokens, balances: [Tokens]) -> Circle {
  Circle { kinds: [Kind { ..kind_with(plenty), families: balances.size, balances: copy balances }] }
}

test "top-ups and levies make one list, with the smallest first and 0 once" {
  circle = running_with(20, [3, 4])
  expect one_offs(circle, Amounts.read("0,2,65535"), Amounts.read("0-2,65535"))
    == [0, -1, 2, -2, 65_535, -65_535]
  expect one_offs(circle, Amounts.read("5"), none) == [5]
  expect one_offs(circle, none, Amounts.read("5")) == [-5]
  expect one_offs(circle, none, Amounts.read("0")) == [0]
}

test "the default one-offs go by the exact average shortfall and the exact average balance" {
  expect one_offs(running_with(4, [1, 1]), none, none) == [0, 1, 2, 3]
  expect one_offs(running_with(4, [1, 2]), none, none) == [0, 1, -1, 2]
  expect one_offs(running_with(4, [0, 1]), none, none) == [0, 1, 2, 3]
  expect one_offs(running_with(2, [9, 10]), none, none) == [0, -8, -9]
  expect one_offs(running_with(1, [65_535]), none, none) == [0, -65_534]
  expect one_offs(running_with(21, [17, 18]), none, none)
    == [0, 2, -2, -4, -6, -8, -10, -12, -14, -16]
  expect one_offs(running_with(2, [0, 65_535]), none, none) == [0, 1, -65_531, -65_533]
  expect one_offs(running_with(65_535, [0]), none, none)
    == List.filled_by(20, steps => OneOff(steps * 3277))
  expect one_offs(circle_with(4), none, none) == [0]
}

test "each one-off is tried with every grant, dues and cap" {
  circle = running_with(9, [3, 4])
  (grants, caps) = (Amounts.read("4,2"), Caps.read("2,none"))
  others = policies(circle_with(9), grants, none, caps)
  in_order: List<OneOff> = [1, -1, 30]
  expect policies(circle, grants, none, caps, Amounts.read("30,1"), Amounts.read("1"))
    == in_order.flat_map(one_off => others.map(other => Policy { ..other, one_off }))
}

// Most are small, so that the model can try every levy, and so that limits are often met exactly.
type Purse = Tokens where it <= 300
type Purses = List<Purse> where 1 <= it.size <= 4
type Want = Tokens where 1 <= it <= 130
data Group { plenty: Want, balances: Purses }
type Groups = List<Group> where 1 <= it.size <= 4

fn circle_of(groups: Groups) -> Circle {
  Circle {
    kinds: List.filled_by(groups.size, index => {
      balances = groups[index].balances.map(balance => Tokens(balance))
      Kind { ..running_with(groups[index].plenty, balances).kinds[0], name: "Kind {index}" }
    }),
  }
}

// Returns each family's plenty and balance.
fn families_of(groups: Groups) -> List<(Int, Int)> {
  groups.flat_map(group => group.balances.map(balance => (Int(group.plenty), Int(balance))))
}

// The default one-offs, worked out from the words of README.md, in rising order.
fn plain_one_offs(families: [(Int, Int)]) -> List<Int> {
  plenties = families.map(((plenty, _)) => plenty).sorted()
  shortfall =
    families.sum(((plenty, balance)) => if balance < plenty { plenty - balance } else { 0 })
  var found = Set.of([0])
  for top in [plenties[plenties.size / 2], plenties.sum() / plenties.size] {
    step = (top + 19) / 20
    var level = step
    while level <= top {
      if level * families.size <= shortfall { found.add(level) }
      var levy = 0
      while families.sum(((_, balance)) => balance - min(levy, balance)) > level * families.size {
        levy += 1
      }

      found.add(-levy)
      level += step
    }
  }

  found.keys().sorted()
}

test "the default one-offs are those that README.md describes" (groups: Groups) {
  expect one_offs(circle_of(groups), none, none).map(one_off => Int(one_off)).sorted()
    == plain_one_offs(families_of(groups))
}

test "however much one family hoards, the same top-ups are tried" (groups: Groups, hoard: Tokens) {
  var circle = circle_of(groups)
  top_ups = [circle.kinds[0].plenty, max(hoard, circle.kinds[0].plenty)].map(balance => {
    var balances = circle.kinds[0].balances else panic("it's running")
    balances[0] = balance
    kinds = [Kind { ..circle.kinds[0], balances }] + circle.kinds[1..]
    one_offs(Circle { kinds }, none, none).filter(one_off => one_off > 0)
  })

  expect top_ups[0] == top_ups[1]
}

type Fortunes = List<Tokens> where 1 <= it.size <= 6

// With a plenty of 20 or less, the step is 1.
test "however a glut is shared, some levy brings the average to within a token of any target" (
  balances: Fortunes,
) {
  plenty = each(Tokens(1), 14, 20)
  supplies = one_offs(running_with(plenty, balances), none, none)
    .filter(one_off => one_off <= 0)
    .map(one_off => balances.sum(balance => max(Int(balance) + one_off, 0)))
  for target in 1..=min(Int(plenty), balances.sum(balance => Int(balance)) / balances.size) {
    expect supplies.any(supply => (target - 1) * balances.size < supply <= target * balances.size)
  }
}
