import ./circle { Kind }
import ./lists { Amounts, Caps }
import ./samples { circle_with, kind_with, running_with }

test "the simplest policies come first, and no grant is above its cap" {
  given = GivenLists {
    grants: Amounts.read("4,2"),
    dues: Amounts.read("1"),
    caps: Caps.read("2,none"),
  }

  expect policies(circle_with(9), given) == [
    Policy { grant: 2, dues: 1, cap: none },
    Policy { grant: 4, dues: 1, cap: none },
    Policy { grant: 2, dues: 1, cap: 2 },
  ]
}

test "the defaults follow the families' plenty" {
  defaults = policies(circle_with(60), GivenLists {})
  expect Set.of(defaults.map(p => Int(p.grant))).keys() == List.filled_by(60, n => n + 1)
  expect Set.of(defaults.map(p => p.dues)).keys() == [0, 3, 6, 12]
  expect Set.of(defaults.map(p => policy.cap_text(p.cap))).keys() == ["none", "45"]
}

test "one family that never has enough doesn't make the defaults coarse" {
  saint = Kind { ..kind_with(65_535), name: "Saint", families: 1 }
  circle = Circle { kinds: [saint, kind_with(20)] }
  defaults = policies(circle, GivenLists {})
  expect defaults.has(Policy { grant: 7, dues: 1, cap: 25 })
}

test "every circle has some default policies, and none twice" (plenty: Tokens) {
  if plenty == 0 { return }  // A kind's plenty is above its reserve.
  defaults = policies(circle_with(plenty), GivenLists {})
  expect 1 <= defaults.size <= 168 * 4 * 4
  expect Set.of(defaults).size == defaults.size
}

type Few = Int where 1 <= it <= 4
type Plenty = Tokens where it >= 1
type Crowds = List<(Few, Plenty)> where 1 <= it.size <= 4

// The default grants, dues and caps, worked out from the words of README.md.
fn reference_defaults(crowds: Crowds) -> (List<Int>, List<Int>, List<Int?>) {
  families = crowds.sum(crowd => crowd.0)
  var highest = 0, median = 0
  for (_, plenty) in crowds {
    highest = max(highest, Int(plenty))
    below = crowds.sum(other => if other.1 < plenty { other.0 } else { 0 })
    if 2 * below <= families { median = max(median, Int(plenty)) }
  }

  var grants = List.filled_by(100, n => n + 1), top = 100
  while top <= highest {
    top = top * 11 / 10
    grants.push(top)
  }

  twentieth = (median + 19) / 20
  var caps: List<Int?> = [none]
  for cap in [(5 * median + 3) / 4, median, (3 * median + 3) / 4] {
    if cap < highest and not caps.has(cap) { caps.push(cap) }
  }

  (grants.filter(grant => grant <= highest), [0, twentieth, 2 * twentieth, 4 * twentieth], caps)
}

test "every combination of the given and the default lists is tried, whichever are left out" (
  crowds: Crowds,
) {
  kinds = List.filled_by(crowds.size, index => {
    Kind { ..kind_with(crowds[index].1), name: "Kind {index}", families: crowds[index].0 }
  })

  var (grants, dues, caps) = reference_defaults(crowds)
  (gives_grants, gives_dues, gives_caps) = (each(false, true), each(false, true), each(false, true))
  if gives_grants { grants = [0, 7, 300] }
  if gives_dues { dues = [3, 500] }
  if gives_caps { caps = [200, 7] }

  var expected = List<Policy>()
  for yearly in dues {
    for cap in caps {
      for grant in grants.filter(grant => grant <= (cap else grant)) {
        expected.push(Policy {
          grant: Tokens(grant),
          dues: Tokens(yearly),
          cap: cap.map(c => Tokens(c)),
        })
      }
    }
  }

  given = GivenLists {
    grants: if gives_grants { Amounts.read("0,7,300") } else { none },
    dues: if gives_dues { Amounts.read("3,500") } else { none },
    caps: if gives_caps { Caps.read("200,7") } else { none },
  }

  expect policies(Circle { kinds }, given) == expected
}

test "each one-off is tried with every grant, dues and cap" {
  circle = running_with(9, [3, 4])
  given = GivenLists { grants: Amounts.read("4,2"), caps: Caps.read("2,none") }
  with_one_offs = GivenLists { ..given, top_ups: Amounts.read("30,1"), levies: Amounts.read("1") }
  others = policies(circle_with(9), given)
  in_order: List<OneOff> = [1, -1, 30]
  expect policies(circle, with_one_offs)
    == in_order.flat_map(one_off => others.map(other => Policy { ..other, one_off }))
}
