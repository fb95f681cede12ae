// These tests are of reading JSON, so their kinds are text.
const kind_json = `
  {"name": "Owls", "families": 3, "free_evenings": ["fri", "sat"],
   "wish_percent": 20, "sit_percent": 50, "reserve": 4, "plenty": 9}
  `

fn circle_of(kinds: [Str]) -> Text { `{"kinds": [` + kinds.join(",") + "]}" }

fn complaint(source: Str) -> Text {
  _ = parse(source) catch e { return "{e}" }
  "accepted"
}

test "a circle is read with its kinds in order" {
  leaving = kind_json.replace("Owls", "Larks").replace("9}", `9, "stays_years": 4}`)
  circle = parse(circle_of([kind_json, leaving]))
  expect circle.families() == 6
  expect circle.kinds[0] == Kind {
    name: "Owls",
    families: 3,
    free_evenings: [:fri, :sat],
    wish_percent: 20,
    sit_percent: 50,
    reserve: 4,
    plenty: 9,
  }

  expect circle.kinds[1].stays_years == 4
}

fn complaint_with(original: Str, replacement: Str) -> Text {
  complaint(circle_of([kind_json.replace(original, replacement)]))
}

test "a mistake in a kind is named" {
  expect complaint_with("Owls", " ") == `"kinds[0].name": can't be blank`
  expect complaint_with("3", "0") == `"kinds[0].families": must be 1 to 65535`
  expect complaint_with("fri", "friday")
    == `"kinds[0].free_evenings[0]": must be mon, tue, wed, thu, fri, sat or sun`
  expect complaint_with("50", "101") == `"kinds[0].sit_percent": must be 0 to 100`
  expect complaint_with("9", "4") == `"kinds[0]": plenty must be more than reserve`
  expect complaint_with("9", "65536") == `"kinds[0].plenty": must be 0 to 65535`
  expect complaint_with("9}", `9, "stay_years": 4}`)
    == `"kinds[0]": line 2: stay_years isn't allowed here. Did you mean stays_years?`
}

test "a mistake in the whole circle is named" {
  crowd = kind_json.replace("Owls", "Crowd").replace("3", "65533")
  expect complaint(circle_of([])) == "a circle needs at least one kind of family"
  expect complaint(circle_of([kind_json, kind_json])) == "two kinds have the same name"
  expect complaint(circle_of([kind_json, crowd])) == "a circle can have at most 65,535 families"
  expect complaint(circle_of([kind_json, crowd.replace("65533", "65532")])) == "accepted"
}

test "a number that's far out of range is refused with its field's own range" {
  expect complaint_with("20", "-1") == `"kinds[0].wish_percent": must be 0 to 100`
  expect complaint_with("9}", `9, "stays_years": -1}`)
    == `"kinds[0].stays_years": must be 1 to 65535`
}

// Returns the complaint about a kind that has this value in one field.
fn complaint_about(field: Str, value: Str) -> Text {
  var numbers = Map<Text, Text>.of_pairs([
    ("families", "1"),
    ("wish_percent", "0"),
    ("sit_percent", "0"),
    ("reserve", "0"),
    ("plenty", "65535"),
  ])
  numbers[field] = value
  fields = numbers.map((name, number) => "\"{name}\": {number}").join(", ")
  complaint(circle_of([`{"name": "Owls", "free_evenings": ["fri"], ` + fields + "}"]))
}

test "each limit that a refusal names is allowed in that field" {
  field = each("families", "wish_percent", "sit_percent", "reserve", "plenty", "stays_years")
  limits =
    complaint_about(field, each("-1", "65536")).words().filter(word => word.to_int() is not none)
  expect limits.size == 2
  for limit in limits {
    // One field's range can't say how it has to compare with another.
    is_between_fields = (field, limit) == ("reserve", "65535") or (field, limit) == ("plenty", "0")
    expect complaint_about(field, limit)
      == if is_between_fields { `"kinds[0]": plenty must be more than reserve` } else { "accepted" }
  }
}

test "a kind is accepted just if it has an evening for its habits, or has no habits" {
  evenings = each("[]", `["mon"]`, `["sun", "sun"]`)
  (wish_percent, sit_percent) = (each(0, 1, 100), each(0, 1, 100))
  position = each(0..3)
  var kinds = ["Larks", "Wrens"].map(name => kind_json.replace("Owls", name))
  kinds.insert(
    position,
    kind_json
      .replace(`["fri", "sat"]`, evenings)
      .replace(`20, "sit_percent": 50`, "{wish_percent}, \"sit_percent\": {sit_percent}"),
  )

  said = complaint(circle_of(kinds.map(kind => kind[..])))
  if evenings == "[]" and wish_percent + sit_percent > 0 {
    expect said.starts_with("\"kinds[{position}]\": free_evenings ")
  } else {
    expect said == "accepted"
  }
}

fn with_balances(kind: Str, list: Str) -> Text {
  kind.replace("9}", `9, "balances": ` + list + "}")
}

test "a running circle is read with each family's balance in order" {
  circle = parse(circle_of([with_balances(kind_json, "[65535, 0, 7]")]))
  expect circle.is_running() and circle.kinds[0].balances == [65_535, 0, 7]
  expect not parse(circle_of([kind_json])).is_running()
  expect not parse(circle_of([with_balances(kind_json, "null")])).is_running()
}

test "a list of balances needs a whole number of tokens for each family" {
  expect complaint(circle_of([with_balances(kind_json, each("[]", "[1, 2]", "[1, 2, 3, 4]"))]))
    == `"kinds[0]": balances must have one number for each family`
  expect complaint(circle_of([with_balances(kind_json, each("[1, -1, 3]", "[1, 65536, 3]"))]))
    == `"kinds[0].balances[1]": must be 0 to 65535`
  expect complaint(circle_of([with_balances(kind_json, "[1, 2.5, 3]")]))
    .starts_with(`"kinds[0].balances[1]": `)
}

test "either every kind has balances or none does, and the first without is named" {
  are_given = [each(false, true), each(false, true), each(false, true)]
  kinds = List.filled_by(3, index => {
    kind = kind_json.replace("Owls", "Kind {index}")
    if are_given[index] { with_balances(kind, "[1, 2, 3]") } else { kind }
  })

  said = complaint(circle_of(kinds.map(kind => kind[..])))
  if are_given.has(true) and are_given.find(false) is some(position) {
    expect said == "\"kinds[{position}]\": balances must be given for every kind, or for none"
  } else {
    expect said == "accepted"
  }
}
