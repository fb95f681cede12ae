// What's refused with exit code 2: a bad circle, a bad option, or a study that's too large.
// A Circle can't hold a mistake, so a bad one is made from the text of an example.
import server/scenarios { CommandResult, run_command }
import ../main { refusal, run_on, with_tool }
import ./circles { maple_street, maple_street_json, pair, running_pair, seized_up_json }

fn too_large(count: Str) -> CommandResult {
  refusal("the grants, dues and caps make {count} combinations, and the limit is 1,000,000")
}

test "a circle that can't be read is refused" with scenarios {
  with_tool(() => {
    expect run_command("x.json") == refusal(`"x.json": no such file or folder`)
    expect run_command("-", input: maple_street_json.replace("16,", "0,"))
      == refusal(`"kinds[0].families": must be 1 to 65535`)
  })
}

test "a misspelled field is refused, and isn't taken as left out" with scenarios {
  with_tool(() => {
    misspelled = maple_street_json.replace(`14, "stays_years"`, `14, "stay_years"`)
    expect run_command("-", input: misspelled)
      == refusal(`"kinds[1]": line 13: stay_years isn't allowed here. Did you mean stays_years?`)
  })
}

test "a kind whose evenings were left blank is refused" with scenarios {
  with_tool(() => {
    blank = maple_street_json.replace(`["sun", "mon", "tue"]`, "[]")
    expect run_command("- --years 1 --trials 1", input: blank) == refusal(
      `"kinds[3]": free_evenings can't be empty unless wish_percent and sit_percent are both 0`
    )
  })
}

test "a running circle with a list that's missing or too short is refused" with scenarios {
  with_tool(() => {
    expect run_command(
      "-",
      input: seized_up_json.replace(",\n      \"balances\": [0, 3, 2, 1]", ""),
    ) == refusal(`"kinds[3]": balances must be given for every kind, or for none`)
    expect run_command("-", input: seized_up_json.replace("[0, 3, 2, 1]", "[0, 3, 2]"))
      == refusal(`"kinds[3]": balances must have one number for each family`)
  })
}

test "options that make no sense are refused" with scenarios {
  with_tool(() => {
    expect run_on(pair(), "--grants 9 --caps 8") == refusal("every grant is above every cap")
    for option in ["--grants 5-2", "--caps x", "--years 0", "--trials 0", "--min-success 101"] {
      ran = run_on(pair(), option)
      expect ran.exit_code == 2 and ran.stdout == ""
      expect ran.stderr.contains(option.cut(' ').0)
    }
  })
}

test "a negative minimum is refused with the range of a percentage" with scenarios {
  with_tool(() => {
    expect run_on(pair(), "--min-success -1")
      == refusal("--min-success must be 0 to 100 (see --help)")
  })
}

test "--prefer-plain takes only a whole number from 0 to 100" with scenarios {
  with_tool(() => {
    for value in ["101", "-1"] {
      expect run_on(pair(), "--prefer-plain {value}")
        == refusal("--prefer-plain must be 0 to 100 (see --help)")
    }

    for value in ["1.5", "5%", "some", ""] {
      expect run_on(pair(), "--prefer-plain={value}")
        == refusal("--prefer-plain has to be an integer (see --help)")
    }

    bare = run_on(pair(), "--prefer-plain")
    expect bare.exit_code == 2 and bare.stdout == "" and bare.stderr.contains("--prefer-plain")
  })
}

// The options are read before the circle, so only an allowed one gets as far as the missing file.
test "each limit that a refusal names is allowed for that option" with scenarios {
  option = each(
    "--top-ups",
    "--levies",
    "--grants",
    "--dues",
    "--caps",
    "--min-success",
    "--prefer-plain",
    "--years",
    "--trials",
  )
  value = each(-1, 1_000_001)
  with_tool(() => {
    refused = run_command("x.json {option}={value}").stderr
    limits = refused.words().filter_map(word => word.trim_suffix(",").to_int())
    expect limits.size == 2
    for limit in limits {
      expect run_command("x.json {option}={limit}") == refusal(`"x.json": no such file or folder`)
    }
  })
}

test "a new circle can't have a top-up or a levy" with scenarios {
  with_tool(() => {
    for option in ["--top-ups 3", "--levies 3", "--top-ups 0", "--levies 0"] {
      expect run_on(maple_street(), option)
        == refusal("--top-ups and --levies need a running circle, whose kinds have balances")
    }
  })
}

// In each of these, only one combination has a grant that fits under its cap.
test "a study in which no grant fits under a cap is refused" with scenarios {
  with_tool(() => {
    expect run_on(maple_street(), "--grants 9,10 --caps 8")
      == refusal("every grant is above every cap")
  })
}

test "a study of more than 1,000,000 combinations is refused" with scenarios {
  with_tool(() => {
    options = "--dues 0 --years 1 --trials 1"
    expect run_on(pair(), "--grants 100-10000 --caps 0-100 {options}") == too_large("1,000,001")

    // A number that's listed twice counts once.
    at_limit = run_on(pair(), "--grants 999-1998,1000 --caps 0-999,5-9 {options}")
    expect at_limit == run_on(pair(), "--grants 999-1998 --caps 0-999 {options}")
    expect at_limit.exit_code == 1
    expect at_limit.stdout.starts_with("2 families over 1 year: 1 policy, with 1 trial each")
    expect at_limit.stdout.contains(
      "The closest is a grant of 999 tokens, no dues and a cap of 999."
    )
  })
}

test "the largest lists are refused at once, and default lists count too" with scenarios {
  with_tool(() => {
    expect run_on(maple_street(), "--grants 0-65535 --dues 0-65535") == too_large("17,179,869,184")
    expect run_on(maple_street(), "--grants 0-65535 --dues 0-65535 --caps none,0-65535")
      == too_large("281,479,271,677,952")
    expect run_on(maple_street(), "--grants 0-62500") == too_large("1,000,016")
    expect run_on(maple_street(), "--dues 0-8333") == too_large("1,000,080")
    expect run_on(maple_street(), "--caps 0-8333") == too_large("1,000,080")
  })
}

test "one-offs multiply the count, even past what an Int can hold" with scenarios {
  with_tool(() => {
    limit = "combinations, and the limit is 1,000,000"
    expect run_on(
      running_pair(3, 2),
      "--grants 1-100 --dues 0-99 --caps none --top-ups 0-50 --levies 0-50 --years 1 --trials 1",
    ) == refusal("the one-offs, grants, dues and caps make 1,010,000 {limit}")

    // The 23 default one-offs are the multiples of 3 or of 5, from 0 to the average shortfall
    // of 49.
    expect run_on(running_pair(3, 2), "--grants 0-43478 --dues 0 --caps none")
      == refusal("the one-offs, grants, dues and caps make 1,000,017 {limit}")
    all = "0-65535"
    expect run_on(
      running_pair(3, 2),
      "--grants {all} --dues {all} --caps none,{all} --top-ups {all} --levies {all}",
    ) == refusal("the one-offs, grants, dues and caps make 36,893,769,618,100,846,592 {limit}")
  })
}
