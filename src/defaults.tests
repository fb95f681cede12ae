import ./circle { Kind }
import ./samples { circle_with, kind_with, running_with }

test "the default grants rise by a tenth from 100, and stop at the highest plenty" {
  to_100 = List.filled_by(100, n => Tokens(n + 1))
  expect grants_up_to(1) == [1]
  expect grants_up_to(99) == to_100[..99]
  expect grants_up_to(100) == to_100
  expect grants_up_to(109) == to_100
  expect grants_up_to(110) == to_100 + [110]
  expect grants_up_to(175) == to_100 + [110, 121, 133, 146, 160]
  expect grants_up_to(65_535).size == 168
}

test "a default cap isn't repeated" {
  circle = Circle { kinds: [kind_with(1), Kind { ..kind_with(9), name: "Saver", families: 1 }] }
  expect Defaults(circle).caps() == [none, 2, 1]
}

test "the default one-offs go by the exact average shortfall and the exact average balance" {
  expect Defaults(running_with(4, [1, 1])).one_offs() == [0, 1, 2, 3]
  expect Defaults(running_with(4, [1, 2])).one_offs() == [0, 1, -1, 2]
  expect Defaults(running_with(4, [0, 1])).one_offs() == [0, 1, 2, 3]
  expect Defaults(running_with(2, [9, 10])).one_offs() == [0, -8, -9]
  expect Defaults(running_with(1, [65_535])).one_offs() == [0, -65_534]
  expect Defaults(running_with(21, [17, 18])).one_offs()
    == [0, 2, -2, -4, -6, -8, -10, -12, -14, -16]
  expect Defaults(running_with(2, [0, 65_535])).one_offs() == [0, 1, -65_531, -65_533]
  expect Defaults(running_with(65_535, [0])).one_offs()
    == List.filled_by(20, steps => OneOff(steps * 3277))
  expect Defaults(circle_with(4)).one_offs() == [0]
}

// Most are small, so that the model can try every levy, and so that limits are often met exactly.
type Purse = Tokens where it <= 300
type Purses = List<Purse> where 1 <= it.size <= 4
type Want = Tokens where 1 <= it <= 130
data Group { plenty: Want, balances: Purses }
type Groups = List<Group> where 1 <= it.size <= 4

fn circle_of(groups: Groups) -> Circle {
  Circle {
    kinds: List.filled_by(groups.size, index => {
      balances = groups[index].balances.map(balance => Tokens(balance))
      Kind { ..running_with(groups[index].plenty, balances).kinds[0], name: "Kind {index}" }
    }),
  }
}

// Returns each family's plenty and balance.
fn families_of(groups: Groups) -> List<(Int, Int)> {
  groups.flat_map(group => group.balances.map(balance => (Int(group.plenty), Int(balance))))
}

// The default one-offs, worked out from the words of README.md, in rising order.
fn reference_one_offs(families: [(Int, Int)]) -> List<Int> {
  plenties = families.map(((plenty, _)) => plenty).sorted()
  shortfall =
    families.sum(((plenty, balance)) => if balance < plenty { plenty - balance } else { 0 })
  var found = Set.of([0])
  for top in [plenties[plenties.size / 2], plenties.sum() / plenties.size] {
    step = (top + 19) / 20
    var level = step
    while level <= top {
      if level * families.size <= shortfall { found.add(level) }
      var levy = 0
      while families.sum(((_, balance)) => balance - min(levy, balance)) > level * families.size {
        levy += 1
      }

      found.add(-levy)
      level += step
    }
  }

  found.keys().sorted()
}

test "the default one-offs are those that README.md describes" (groups: Groups) {
  expect Defaults(circle_of(groups)).one_offs().map(one_off => Int(one_off)).sorted()
    == reference_one_offs(families_of(groups))
}

test "however much one family hoards, the same top-ups are tried" (groups: Groups, hoard: Tokens) {
  var circle = circle_of(groups)
  top_ups = [circle.kinds[0].plenty, max(hoard, circle.kinds[0].plenty)].map(balance => {
    var balances = circle.kinds[0].balances else panic("it's running")
    balances[0] = balance
    kinds = [Kind { ..circle.kinds[0], balances }] + circle.kinds[1..]
    Defaults(Circle { kinds }).one_offs().filter(one_off => one_off > 0)
  })

  expect top_ups[0] == top_ups[1]
}

type Fortunes = List<Tokens> where 1 <= it.size <= 6

// With a plenty of 20 or less, the step is 1.
test "however a glut is shared, some levy brings the average to within a token of any target" (
  balances: Fortunes,
) {
  plenty = each(Tokens(1), 14, 20)
  supplies = Defaults(running_with(plenty, balances))
    .one_offs()
    .filter(one_off => one_off <= 0)
    .map(one_off => balances.sum(balance => max(Int(balance) + one_off, 0)))
  for target in 1..=min(Int(plenty), balances.sum(balance => Int(balance)) / balances.size) {
    expect supplies.any(supply => (target - 1) * balances.size < supply <= target * balances.size)
  }
}
