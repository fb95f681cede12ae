// These tests run the real main on a simulated machine.
import json
import server/scenarios { CommandResult, run_command }
import ./circle { Kind, Tokens }

const maple_street: Str = embed "../examples/maple-street.json"
const seized_up: Str = embed "../examples/seized-up.json"

// This circle leaves nothing to chance, so its reports can be worked out by hand. Every Friday the
// goer asks if it has a token, and the sitter sits unless it has 60.
const pair = `
  {"kinds": [
    {"name": "Goer", "families": 1, "free_evenings": ["fri"],
     "wish_percent": 100, "sit_percent": 0, "reserve": 0, "plenty": 1},
    {"name": "Sitter", "families": 1, "free_evenings": ["fri"],
     "wish_percent": 0, "sit_percent": 100, "reserve": 59, "plenty": 60}]}
  `

fn running_pair(goer: Int, sitter: Int) -> Text {
  pair
    .replace(`59, "plenty": 60}`, "99, \"plenty\": 100, \"balances\": [{sitter}]}")
    .replace(`"plenty": 1}`, "\"plenty\": 1, \"balances\": [{goer}]}")
}

fn with_tool(scene: fn()) {
  scenarios.run(
    main,
    autostart: false,
    files: [("maple.json", maple_street), ("pair.json", pair)],
    scene,
  )
}

const three_grants = "--grants 10,30,50 --dues 0 --caps none --years 2 --trials 3"

// A grant of 10 runs out after 10 evenings, and one of 50 fills the sitter up after 10.
test "the best grant is recommended" with scenarios {
  with_tool(() => {
    expect run_command("pair.json {three_grants} --min-success 28") == CommandResult {
      stdout: """
        2 families over 2 years: 3 policies, with 3 trials each (seed 1).

        Recommended: a grant of 30 tokens, no dues and no cap.
        A family enjoys 7.5 evenings out a year, which is 28.8% of its wishes.
        This gives every kind of family 28% of its wishes or more.
        In year 2, the circle as a whole gets only 0.0% of its wishes.

        How each kind fares, in evenings per family per year
        Kind    Families  Wished  Sits   Out  Success  Hoarded  No sitter  Worst trial
        Goer           1    52.0   0.0  15.0    28.8%    71.2%       0.0%        28.8%
        Sitter         1     0.0  15.0   0.0   100.0%     0.0%       0.0%       100.0%

        Year by year, with the tokens per family at each year's end
        Year  Tokens  Success
           1    30.0    57.6%
           2    30.0     0.0%
        Over all trials: 180 granted - 0 in dues - 0 departed = 180 held.

        Other grants
           Grant  Dues   Cap  Tokens  Out  Success  Hoarded  No sitter  Left out
              10     0  none    10.0  2.5     9.6%    90.4%       0.0%  Goer
        >     30     0  none    30.0  7.5    28.8%    71.2%       0.0%
              50     0  none    50.0  2.5     9.6%     0.0%      90.4%  Goer

        """,
    }
  })
}

test "nothing is recommended if a kind would be left out" with scenarios {
  with_tool(() => {
    ran = run_command("pair.json {three_grants} --min-success 29")
    expect ran.exit_code == 1
    expect not ran.stdout.contains("Recommended")
    expect ran.stdout.contains("The closest is a grant of 30 tokens, no dues and no cap.")
    expect ran.stdout.contains("28.8%  left out\n")
  })
}

// Of 104 wishes, 66% takes 69 evenings out. The goer needs 69 tokens for that, and with any more
// the sitter fills up too soon.
test "the only grant that's good enough is found without --grants" with scenarios {
  with_tool(() => {
    ran = run_command(
      "- --dues 0 --caps none --years 2 --trials 1 --min-success 66",
      input: pair.replace(`59, "plenty": 60`, `137, "plenty": 138`),
    )
    expect ran.exit_code == 0
    expect ran.stdout.starts_with("""
      2 families over 2 years: 103 policies, with 1 trial each (seed 1).

      Recommended: a grant of 69 tokens, no dues and no cap.
      A family enjoys 17.3 evenings out a year, which is 66.3% of its wishes.
      This gives every kind of family 66% of its wishes or more.
      In year 2, the circle as a whole gets only 32.6% of its wishes.

      """)
  })
}

// Grants of 20 and 40 both give 20 evenings out, and a cap of 60 or more stops nobody. Dues of 1
// are only collected after the year's last evening.
test "a tie goes to the lowest dues, then the loosest cap, then the lowest grant" with scenarios {
  with_tool(() => {
    options = "--grants 40,20 --dues 1,0 --years 1 --trials 1"
    expect run_command("pair.json {options} --caps 60,none,70 --min-success 38").stdout
      .contains("Recommended: a grant of 20 tokens, no dues and no cap.")
    expect run_command("pair.json {options} --caps 60,70 --min-success 38").stdout
      .contains("Recommended: a grant of 20 tokens, no dues and a cap of 70.")
    expect run_command("pair.json {options} --caps 60,70 --min-success 39").stdout
      .contains("The closest is a grant of 20 tokens, no dues and a cap of 70.")
  })
}

const four_policies = "--grants 20 --dues 0,52 --caps none,25 --years 1 --trials 1 --min-success 0"

// With dues of one a week, the goer's 20 tokens last 10 weeks, and the sitter's last 20 more.
test "dues and caps are compared one at a time" with scenarios {
  with_tool(() => {
    expect run_command("pair.json {four_policies}").stdout.cut_text("held.\n\n").1 == """
      Other dues
         Grant  Dues   Cap  Tokens   Out  Success  Hoarded  No sitter  Left out
      >     20     0  none    20.0  10.0    38.4%    61.5%       0.0%
            20    52  none     0.0   5.0    19.2%    80.8%       0.0%

      Other caps
         Grant  Dues   Cap  Tokens   Out  Success  Hoarded  No sitter  Left out
      >     20     0  none    20.0  10.0    38.4%    61.5%       0.0%
            20     0    25    20.0   2.5     9.6%     0.0%      90.4%

      """
  })
}

test "--all lists every policy" with scenarios {
  with_tool(() => {
    expect run_command("pair.json {four_policies} --all").stdout.cut_text("held.\n\n").1 == """
      Every policy
         Grant  Dues   Cap  Tokens   Out  Success  Hoarded  No sitter  Left out
      >     20     0  none    20.0  10.0    38.4%    61.5%       0.0%
            20     0    25    20.0   2.5     9.6%     0.0%      90.4%
            20    52  none     0.0   5.0    19.2%    80.8%       0.0%
            20    52    25     0.0   5.0    19.2%    80.8%       0.0%

      """
  })
}

test "giving the grants leaves all the default dues and caps" with scenarios {
  with_tool(() => {
    report = run_command("maple.json --grants 6-14 --years 1 --trials 2").stdout
    expect report.starts_with("42 families over 1 year: 144 policies, with 2 trials each")
    expect report.cut_text("Other dues\n").1 == """
         Grant  Dues   Cap  Tokens   Out  Success  Hoarded  No sitter  Left out
      >      9     0  none     9.1  24.6    85.7%     8.2%       6.0%
             9     1  none     8.2  24.6    85.7%     8.2%       6.0%
             9     2  none     7.3  24.1    83.9%    10.9%       5.1%  Single parents
             9     4  none     5.6  22.3    77.6%    18.7%       3.7%  Shift workers, Single parents

      Other caps
         Grant  Dues   Cap  Tokens   Out  Success  Hoarded  No sitter  Left out
      >      9     0  none     9.1  24.6    85.7%     8.2%       6.0%
             9     0    25     9.1  24.6    85.6%     8.2%       6.1%
             9     0    20     9.1  24.4    85.1%     6.7%       8.1%
             9     0    15     9.1  23.9    83.2%     4.0%      12.7%

      """
  })
}

test "of an option that's given twice, the last counts" with scenarios {
  with_tool(() => {
    expect run_command("pair.json --grants 1 --years 9 {three_grants}")
      == run_command("pair.json {three_grants}")
  })
}

// Single parents succeed in 74.0% of their wishes, and in 71.1% in their worst trial. The 22.0%
// that they give up to save tokens count as failures.
test "the minimum is judged over all trials, and not in the worst" with scenarios {
  with_tool(() => {
    ran = run_command(
      "maple.json --grants 9 --dues 0 --caps none --years 1 --trials 2 --min-success 74"
    )
    expect ran.exit_code == 0
    expect ran.stdout.contains("74.0%    22.0%       4.0%        71.1%\n")
  })
}

test "the seed decides the report, wherever the circle comes from" with scenarios {
  with_tool(() => {
    options = "--grants 9 --dues 1 --caps 20 --years 1 --trials 2"
    first = run_command("maple.json {options}")
    expect first.stdout.starts_with("42 families over 1 year: 1 policy, with 2 trials each")
    expect run_command("- {options}", input: maple_street) == first
    expect run_command("maple.json {options} --seed 2").stdout.lines()[1..]
      != first.stdout.lines()[1..]
  })
}

fn refusal(message: Str) -> CommandResult {
  CommandResult { exit_code: 2, stderr: "sitters: {message}\n" }
}

test "a circle that can't be read is refused" with scenarios {
  with_tool(() => {
    expect run_command("x.json") == refusal(`"x.json": no such file or folder`)
    expect run_command("-", input: maple_street.replace("16,", "0,"))
      == refusal(`"kinds[0].families": must be 1 to 65535`)
  })
}

test "a kind whose evenings were left blank is refused" with scenarios {
  with_tool(() => {
    blank = maple_street.replace(`["sun", "mon", "tue"]`, "[]")
    expect run_command("- --years 1 --trials 1", input: blank) == refusal(
      `"kinds[3]": free_evenings can't be empty unless wish_percent and sit_percent are both 0`
    )
  })
}

test "a dormant kind is allowed, and counts as served" with scenarios {
  with_tool(() => {
    dormant = `
      {"name": "Dormant", "families": 2, "free_evenings": [],
       "wish_percent": 0, "sit_percent": 0, "reserve": 0, "plenty": 1}
      `
    expect run_command(
      "- --grants 30 --dues 1 --caps none --years 1 --trials 1 --min-success 50",
      input: pair.replace("}]}", "}," + dormant + "]}"),
    )
      == CommandResult {
        stdout: """
          4 families over 1 year: 1 policy, with 1 trial each (seed 1).

          Recommended: a grant of 30 tokens, dues of 1 a year and no cap.
          A family enjoys 7.5 evenings out a year, which is 57.6% of its wishes.
          This gives every kind of family 50% of its wishes or more.

          How each kind fares, in evenings per family per year
          Kind     Families  Wished  Sits   Out  Success  Hoarded  No sitter  Worst trial
          Goer            1    52.0   0.0  30.0    57.6%    42.3%       0.0%        57.6%
          Sitter          1     0.0  30.0   0.0   100.0%     0.0%       0.0%       100.0%
          Dormant         2     0.0   0.0   0.0   100.0%     0.0%       0.0%       100.0%

          Year by year, with the tokens per family at each year's end
          Year  Tokens  Success
             1    29.3    57.6%
          Over all trials: 120 granted - 3 in dues - 0 departed = 117 held.

          """,
      }
  })
}

test "options that make no sense are refused" with scenarios {
  with_tool(() => {
    expect run_command("pair.json --grants 9 --caps 8") == refusal("every grant is above every cap")
    for option in ["--grants 5-2", "--caps x", "--years 0", "--trials 0", "--min-success 101"] {
      ran = run_command("pair.json {option}")
      expect ran.exit_code == 2 and ran.stdout == ""
      expect ran.stderr.contains(option.cut(' ').0)
    }
  })
}

fn too_large(count: Str) -> CommandResult {
  refusal("the grants, dues and caps make {count} combinations, and the limit is 1,000,000")
}

// In each of these, only one combination has a grant that fits under its cap.
test "a study of more than 1,000,000 combinations is refused" with scenarios {
  with_tool(() => {
    options = "--dues 0 --years 1 --trials 1"
    expect run_command("pair.json --grants 100-10000 --caps 0-100 {options}")
      == too_large("1,000,001")

    // A number that's listed twice counts once.
    at_limit = run_command("pair.json --grants 999-1998,1000 --caps 0-999,5-9 {options}")
    expect at_limit == run_command("pair.json --grants 999-1998 --caps 0-999 {options}")
    expect at_limit.exit_code == 1
    expect at_limit.stdout.starts_with("2 families over 1 year: 1 policy, with 1 trial each")
    expect at_limit.stdout.contains(
      "The closest is a grant of 999 tokens, no dues and a cap of 999."
    )
  })
}

test "the largest lists are refused at once, and default lists count too" with scenarios {
  with_tool(() => {
    expect run_command("maple.json --grants 0-65535 --dues 0-65535") == too_large("17,179,869,184")
    expect run_command("maple.json --grants 0-65535 --dues 0-65535 --caps none,0-65535")
      == too_large("281,479,271,677,952")
    expect run_command("maple.json --grants 0-62500") == too_large("1,000,016")
    expect run_command("maple.json --dues 0-8333") == too_large("1,000,080")
    expect run_command("maple.json --caps 0-8333") == too_large("1,000,080")
  })
}

test "one-offs multiply the count, even past what an Int can hold" with scenarios {
  with_tool(() => {
    limit = "combinations, and the limit is 1,000,000"
    expect run_command(
      "- --grants 1-100 --dues 0-99 --caps none --top-ups 0-50 --levies 0-50 --years 1 --trials 1",
      input: running_pair(3, 2),
    ) == refusal("the one-offs, grants, dues and caps make 1,010,000 {limit}")

    // The 23 default one-offs are the multiples of 3 or of 5, from 0 to the average shortfall
    // of 49.
    expect run_command("- --grants 0-43478 --dues 0 --caps none", input: running_pair(3, 2))
      == refusal("the one-offs, grants, dues and caps make 1,000,017 {limit}")
    all = "0-65535"
    expect run_command(
      "- --grants {all} --dues {all} --caps none,{all} --top-ups {all} --levies {all}",
      input: running_pair(3, 2),
    ) == refusal("the one-offs, grants, dues and caps make 36,893,769,618,100,846,592 {limit}")
  })
}

test "a new circle can't have a top-up or a levy" with scenarios {
  with_tool(() => {
    for option in ["--top-ups 3", "--levies 3", "--top-ups 0", "--levies 0"] {
      expect run_command("maple.json {option}")
        == refusal("--top-ups and --levies need a running circle, whose kinds have balances")
    }
  })
}

test "a negative minimum is refused with the range of a percentage" with scenarios {
  with_tool(() => {
    expect run_command("pair.json --min-success -1")
      == refusal("--min-success must be 0 to 100 (see --help)")
  })
}

// The options are read before the circle, so only an allowed one gets as far as the missing file.
test "each limit that a refusal names is allowed for that option" with scenarios {
  option = each(
    "--top-ups",
    "--levies",
    "--grants",
    "--dues",
    "--caps",
    "--min-success",
    "--prefer-plain",
    "--years",
    "--trials",
  )
  value = each(-1, 1_000_001)
  with_tool(() => {
    refused = run_command("x.json {option}={value}").stderr
    limits = refused.words().filter_map(word => word.trim_suffix(",").to_int())
    expect limits.size == 2
    for limit in limits {
      expect run_command("x.json {option}={limit}") == refusal(`"x.json": no such file or folder`)
    }
  })
}

// A cap of 20 cuts a top-up of 30 short, and leaves the sitter no room to earn.
test "a top-up stops at the cap" with scenarios {
  with_tool(() => {
    ran = run_command(
      "- --grants 1 --dues 0 --caps none,20 --top-ups 0,10,30 --years 1 --trials 1 --min-success 50 --all",
      input: running_pair(3, 2),
    )
    expect ran == CommandResult {
      stdout: """
        2 families over 1 year: 6 policies, with 1 trial each (seed 1).

        Recommended: a top-up of 30 now, no dues and no cap.
        A family enjoys 16.5 evenings out a year, which is 63.4% of its wishes.
        This gives every kind of family 50% of its wishes or more.
        The circle holds 5 tokens today, and would start with 65.
        No active kind has stays_years, so the newcomer's grant wasn't put to the test.

        How each kind fares, in evenings per family per year
        Kind    Families  Wished  Sits   Out  Success  Hoarded  No sitter  Worst trial
        Goer           1    52.0   0.0  33.0    63.4%    36.5%       0.0%        63.4%
        Sitter         1     0.0  33.0   0.0   100.0%     0.0%       0.0%       100.0%

        Year by year, with the tokens per family at each year's end
        Year  Tokens  Success
           1    32.5    63.4%
        Over all trials: 5 opening + 60 granted - 0 in dues - 0 departed = 65 held.

        Every policy
           One-off  Grant  Dues   Cap  Tokens   Out  Success  Hoarded  No sitter  Left out
                 0      1     0  none     2.5   1.5     5.7%    94.2%       0.0%  Goer
                 0      1     0    20     2.5   1.5     5.7%    94.2%       0.0%  Goer
               +10      1     0  none    12.5   6.5    25.0%    75.0%       0.0%  Goer
               +10      1     0    20    12.5   4.0    15.3%     0.0%      84.6%  Goer
        >      +30      1     0  none    32.5  16.5    63.4%    36.5%       0.0%
               +30      1     0    20    20.0   0.0     0.0%     0.0%     100.0%  Goer

        """,
    }
  })
}

// Dues bring the sitter below the cap in the 12th week. Neither family has room for a top-up.
test "a family that's over the cap keeps its tokens, and no one-off wins a tie" with scenarios {
  with_tool(() => {
    ran = run_command(
      "- --grants 1 --dues 26 --caps 25 --top-ups 0,5 --levies 35 --years 1 --trials 1",
      input: running_pair(60, 30),
    )
    expect ran == CommandResult {
      exit_code: 1,
      stdout: """
        2 families over 1 year: 3 policies, with 1 trial each (seed 1).

        No recommendation: none of these policies gives every kind of family 70% of its wishes.
        The closest is no top-up or levy, dues of 26 a year and a cap of 25.
        A family enjoys 10.0 evenings out a year, which is 38.4% of its wishes.
        The circle holds 90 tokens today, and would start with 90.
        No active kind has stays_years, so the newcomer's grant wasn't put to the test.

        How each kind fares, in evenings per family per year
        Kind    Families  Wished  Sits   Out  Success  Hoarded  No sitter  Worst trial
        Goer           1    52.0   0.0  20.0    38.4%     0.0%      61.5%        38.4%  left out
        Sitter         1     0.0  20.0   0.0   100.0%     0.0%       0.0%       100.0%

        Year by year, with the tokens per family at each year's end
        Year  Tokens  Success
           1    19.0    38.4%
        Over all trials: 90 opening + 0 granted - 52 in dues - 0 departed = 38 held.

        Other one-offs
           One-off  Grant  Dues  Cap  Tokens   Out  Success  Hoarded  No sitter  Left out
               -35      1    26   25     0.0   8.5    32.6%    67.3%       0.0%  Goer
        >        0      1    26   25    19.0  10.0    38.4%     0.0%      61.5%  Goer
                +5      1    26   25    19.0  10.0    38.4%     0.0%      61.5%  Goer

        """,
    }
  })
}

test "a tie goes to the smallest one-off, and to a top-up before a levy" with scenarios {
  with_tool(() => {
    away = `
      {"name": "Away", "families": 2, "free_evenings": [],
       "wish_percent": 0, "sit_percent": 0, "reserve": 0, "plenty": 1, "balances": [65534, 0]}
      `
    ran = run_command(
      "- --grants 1,2 --dues 0 --caps none --top-ups 2,3 --levies 2,4 --years 1 --trials 1",
      input: running_pair(60, 1).replace("]}]}", "]}," + away + "]}"),
    )
    expect ran == CommandResult {
      stdout: """
        4 families over 1 year: 8 policies, with 1 trial each (seed 1).

        Recommended: a top-up of 2 now, no dues and no cap.
        A family enjoys 13.0 evenings out a year, which is 100.0% of its wishes.
        This gives every kind of family 70% of its wishes or more.
        The circle holds 65,595 tokens today, and would start with 65,602.
        No active kind has stays_years, so the newcomer's grant wasn't put to the test.

        How each kind fares, in evenings per family per year
        Kind    Families  Wished  Sits   Out  Success  Hoarded  No sitter  Worst trial
        Goer           1    52.0   0.0  52.0   100.0%     0.0%       0.0%       100.0%
        Sitter         1     0.0  52.0   0.0   100.0%     0.0%       0.0%       100.0%
        Away           2     0.0   0.0   0.0   100.0%     0.0%       0.0%       100.0%

        Year by year, with the tokens per family at each year's end
        Year   Tokens  Success
           1  16400.5   100.0%
        Over all trials: 65,595 opening + 7 granted - 0 in dues - 0 departed = 65,602 held.

        Other one-offs
           One-off  Grant  Dues   Cap   Tokens   Out  Success  Hoarded  No sitter  Left out
                -4      1     0  none  16396.5  13.0   100.0%     0.0%       0.0%
                -2      1     0  none  16397.5  13.0   100.0%     0.0%       0.0%
        >       +2      1     0  none  16400.5  13.0   100.0%     0.0%       0.0%
                +3      1     0  none  16401.3  13.0   100.0%     0.0%       0.0%

        Other grants
           One-off  Grant  Dues   Cap   Tokens   Out  Success  Hoarded  No sitter  Left out
        >       +2      1     0  none  16400.5  13.0   100.0%     0.0%       0.0%
                +2      2     0  none  16400.5  13.0   100.0%     0.0%       0.0%

        """,
    }
  })
}

test "a levy takes no more than a family has, and the closest policy breaks a tie the same way"
    with scenarios {
  with_tool(() => {
    options = "--grants 1 --dues 0 --caps none --years 1 --trials 2"
    ran = run_command("- {options} --levies 1000,2000", input: running_pair(1, 0))
    expect ran.exit_code == 1
    expect ran.stdout.contains("The closest is a levy of 1,000 now, no dues and no cap.")
    expect ran.stdout.contains("The circle holds 1 token today, and would start with 0.\n")
    expect ran.stdout.contains("2 opening + 0 granted - 2 in dues - 0 departed = 0 held.\n")

    // With one row, there's no table of one-offs.
    expect run_command("- {options} --levies 1", input: running_pair(1, 0)).stdout
      .ends_with("held.\n")
  })
}

test "a circle that has seized up is rescued by a default top-up" with scenarios {
  with_tool(() => {
    ran = run_command("- --years 1 --trials 2", input: seized_up)
    expect ran == CommandResult {
      stdout: """
        42 families over 1 year: 6,840 policies, with 2 trials each (seed 1).

        Recommended: a top-up of 6 now, a newcomer's grant of 16 tokens, no dues and no cap.
        A family enjoys 24.6 evenings out a year, which is 85.6% of its wishes.
        This gives every kind of family 70% of its wishes or more.
        The circle holds 111 tokens today, and would start with 363.
        The supply hasn't settled: tokens per family go from 8.6 to 10.0 in the last year. Try more --years.

        How each kind fares, in evenings per family per year
        Kind            Families  Wished  Sits   Out  Success  Hoarded  No sitter  Worst trial
        Regulars              16    30.8  26.3  27.7    89.9%     3.4%       6.7%        89.3%
        Weekenders            10    37.8  27.1  32.0    84.6%     9.5%       5.8%        83.4%
        Homebodies             8    10.8  24.7   9.8    90.1%     0.6%       9.2%        88.6%
        Shift workers          4    30.9  19.3  24.3    78.5%    13.4%       8.1%        76.6%
        Single parents         4    31.3  16.4  23.6    75.6%    20.4%       4.0%        73.3%

        Year by year, with the tokens per family at each year's end
        Year  Tokens  Success
           1    10.0    85.6%
        Over all trials: 222 opening + 744 granted - 0 in dues - 128 departed = 838 held.

        Other one-offs
           One-off  Grant  Dues   Cap  Tokens   Out  Success  Hoarded  No sitter  Left out
                -3     16     0  none     3.1   6.8    23.5%    76.4%       0.0%  every kind
                -1     16     0  none     4.2  10.7    37.3%    62.6%       0.1%  every kind
                 0     16     0  none     5.0  13.4    46.8%    52.8%       0.4%  Regulars, Weekenders, Shift workers, Single parents
                +1     16     0  none     5.8  16.2    56.5%    42.9%       0.6%  Regulars, Weekenders, Shift workers, Single parents
                +2     16     0  none     6.7  19.0    66.0%    33.0%       1.0%  Regulars, Weekenders, Shift workers, Single parents
                +3     16     0  none     7.5  21.2    73.8%    24.5%       1.7%  Shift workers, Single parents
                +4     16     0  none     8.3  22.8    79.4%    17.7%       2.9%  Single parents
                +5     16     0  none     9.1  23.8    82.9%    12.7%       4.3%
        >       +6     16     0  none    10.0  24.6    85.6%     7.9%       6.5%
                +7     16     0  none    10.8  24.4    85.1%     5.4%       9.5%
                +8     16     0  none    11.7  23.8    83.0%     3.1%      13.9%
                +9     16     0  none    12.5  23.0    80.0%     1.2%      18.7%
               +10     16     0  none    13.3  21.5    74.8%     0.2%      24.9%  Homebodies
               +11     16     0  none    14.1  19.6    68.3%     0.0%      31.6%  Weekenders, Homebodies, Shift workers, Single parents
               +12     16     0  none    14.9  17.3    60.1%     0.0%      39.9%  every kind
               +13     16     0  none    15.8  14.8    51.4%     0.0%      48.6%  every kind
               +14     16     0  none    16.6  11.6    40.5%     0.0%      59.4%  every kind
               +15     16     0  none    17.5   8.6    30.0%     0.0%      70.0%  every kind
               +16     16     0  none    18.3   6.2    21.4%     0.0%      78.5%  every kind

        Other grants
           One-off  Grant  Dues   Cap  Tokens   Out  Success  Hoarded  No sitter  Left out
                +6      1     0  none     7.5  23.4    81.4%    15.1%       3.4%  Single parents
                +6      2     0  none     7.7  23.6    82.2%    14.2%       3.6%  Single parents
                +6      3     0  none     7.9  23.8    82.9%    13.2%       3.9%  Single parents
                +6      4     0  none     8.0  24.0    83.4%    12.6%       3.9%  Single parents
                +6      5     0  none     8.2  24.1    83.9%    11.7%       4.3%  Single parents
                +6      6     0  none     8.4  24.2    84.2%    11.5%       4.3%
                +6      7     0  none     8.5  24.3    84.5%    11.0%       4.5%
                +6      8     0  none     8.7  24.3    84.8%    10.5%       4.6%
                +6      9     0  none     8.8  24.3    84.8%    10.3%       4.9%
                +6     10     0  none     9.0  24.4    85.1%     9.8%       5.1%
                +6     11     0  none     9.2  24.5    85.3%     9.5%       5.1%
                +6     12     0  none     9.3  24.5    85.4%     9.2%       5.3%
                +6     13     0  none     9.5  24.5    85.5%     8.9%       5.5%
                +6     14     0  none     9.7  24.5    85.5%     8.6%       5.9%
                +6     15     0  none     9.8  24.5    85.5%     8.2%       6.3%
        >       +6     16     0  none    10.0  24.6    85.6%     7.9%       6.5%
                +6     17     0  none    10.1  24.6    85.6%     7.6%       6.8%
                +6     18     0  none    10.3  24.5    85.4%     7.4%       7.2%
                +6     19     0  none    10.5  24.5    85.4%     7.1%       7.5%
                +6     20     0  none    10.6  24.5    85.5%     6.8%       7.6%
                +6     21     0  none    10.8  24.6    85.6%     6.7%       7.7%
                +6     22     0  none    10.9  24.5    85.5%     6.6%       7.9%
                +6     23     0  none    11.1  24.5    85.3%     6.7%       7.9%
                +6     24     0  none    11.3  24.5    85.3%     6.8%       7.9%
                +6     25     0  none    11.4  24.5    85.3%     6.7%       8.0%
                +6     26     0  none    11.6  24.5    85.2%     6.6%       8.2%
                +6     27     0  none    11.8  24.4    85.1%     6.5%       8.4%
                +6     28     0  none    11.9  24.4    85.0%     6.2%       8.8%
                +6     29     0  none    12.1  24.4    84.8%     6.2%       8.9%
                +6     30     0  none    12.2  24.3    84.8%     6.1%       9.0%

        Other dues
           One-off  Grant  Dues   Cap  Tokens   Out  Success  Hoarded  No sitter  Left out
        >       +6     16     0  none    10.0  24.6    85.6%     7.9%       6.5%
                +6     16     1  none     9.0  24.6    85.6%     7.9%       6.5%
                +6     16     2  none     8.1  24.3    84.8%     9.9%       5.3%
                +6     16     4  none     6.3  22.8    79.3%    17.3%       3.3%  Shift workers, Single parents

        Other caps
           One-off  Grant  Dues   Cap  Tokens   Out  Success  Hoarded  No sitter  Left out
        >       +6     16     0  none    10.0  24.6    85.6%     7.9%       6.5%
                +6     16     0    25    10.0  24.5    85.5%     7.8%       6.7%
                +6     16     0    20     9.9  24.4    84.8%     6.0%       9.1%

        """,
    }
  })
}

// Gives the example's kinds these lists of balances, in order.
fn maple_street_with(lists: [Str]) -> Text {
  parts = maple_street.split_text(`"stays_years"`)
  var source = "{parts[0]}"
  for index, list in lists {
    source.add("\"balances\": {list}, \"stays_years\"{parts[index + 1]}")
  }

  source
}

test "a flooded circle gets a levy, and --all runs from the largest levy up" with scenarios {
  with_tool(() => {
    flooded = maple_street_with([
      "[15, 10, 13, 19, 4, 32, 19, 23, 19, 24, 18, 24, 24, 23, 17, 27]",
      "[14, 15, 15, 19, 8, 18, 15, 9, 19, 18]",
      "[31, 22, 26, 24, 44, 22, 36, 10]",
      "[13, 17, 11, 5]",
      "[14, 18, 14, 14]",
    ])
    ran = run_command(
      "- --grants 9,10 --dues 0,1 --caps none,15,30 --top-ups 0,5 --levies 0,6-9 --years 2 --trials 3 --all",
      input: flooded,
    )
    expect ran == CommandResult {
      stdout: """
        42 families over 2 years: 72 policies, with 3 trials each (seed 1).

        Recommended: a levy of 7 now, a newcomer's grant of 9 tokens, no dues and no cap.
        A family enjoys 23.1 evenings out a year, which is 79.0% of its wishes.
        This gives every kind of family 70% of its wishes or more.
        The circle holds 782 tokens today, and would start with 493.

        How each kind fares, in evenings per family per year
        Kind            Families  Wished  Sits   Out  Success  Hoarded  No sitter  Worst trial
        Regulars              16    31.8  25.4  26.1    82.2%     1.0%      16.8%        79.2%
        Weekenders            10    38.3  28.5  30.4    79.3%     6.5%      14.2%        78.2%
        Homebodies             8    10.8  13.7   8.8    82.1%     0.8%      17.1%        80.6%
        Shift workers          4    30.7  21.5  21.5    70.1%     9.9%      20.0%        68.9%
        Single parents         4    31.7  20.9  22.7    71.6%    16.4%      12.0%        68.7%

        Year by year, with the tokens per family at each year's end
        Year  Tokens  Success
           1    11.7    80.3%
           2    11.4    77.7%
        Over all trials: 2,346 opening + 486 granted - 867 in dues - 534 departed = 1,431 held.

        Every policy
           One-off  Grant  Dues   Cap  Tokens   Out  Success  Hoarded  No sitter  Left out
                -9      9     0  none    10.2  23.5    80.3%    10.7%       8.9%  Shift workers, Single parents
                -9     10     0  none    10.5  23.6    80.5%     9.8%       9.7%  Shift workers, Single parents
                -9      9     0    30    10.2  23.5    80.3%    10.7%       8.9%  Shift workers, Single parents
                -9     10     0    30    10.5  23.6    80.5%     9.8%       9.7%  Shift workers, Single parents
                -9      9     0    15     9.9  22.6    77.2%     5.0%      17.7%  Shift workers
                -9     10     0    15    10.2  22.4    76.6%     4.5%      18.9%  Shift workers
                -9      9     1  none     8.4  23.3    79.5%    13.2%       7.2%  Shift workers, Single parents
                -9     10     1  none     8.8  23.3    79.8%    12.3%       7.9%  Shift workers, Single parents
                -9      9     1    30     8.4  23.3    79.5%    13.2%       7.2%  Shift workers, Single parents
                -9     10     1    30     8.8  23.3    79.8%    12.3%       7.9%  Shift workers, Single parents
                -9      9     1    15     8.1  22.9    78.3%     6.7%      14.9%  Shift workers
                -9     10     1    15     8.5  22.9    78.2%     6.0%      15.7%  Shift workers
                -8      9     0  none    10.8  23.5    80.3%     7.9%      11.7%  Shift workers
                -8     10     0  none    11.1  23.5    80.3%     7.2%      12.5%  Shift workers
                -8      9     0    30    10.8  23.5    80.3%     7.9%      11.7%  Shift workers
                -8     10     0    30    11.1  23.5    80.3%     7.2%      12.5%  Shift workers
                -8      9     0    15    10.4  21.7    74.2%     2.7%      23.0%  Shift workers
                -8     10     0    15    10.7  21.4    73.2%     2.5%      24.2%  Shift workers
                -8      9     1  none     9.0  23.4    80.0%    10.0%       9.9%  Shift workers, Single parents
                -8     10     1  none     9.4  23.5    80.3%     9.1%      10.5%  Shift workers, Single parents
                -8      9     1    30     9.0  23.4    80.0%    10.0%       9.9%  Shift workers, Single parents
                -8     10     1    30     9.4  23.5    80.3%     9.1%      10.5%  Shift workers, Single parents
                -8      9     1    15     8.6  22.4    76.5%     3.9%      19.5%  Shift workers
                -8     10     1    15     9.0  22.1    75.6%     3.5%      20.8%  Shift workers
        >       -7      9     0  none    11.4  23.1    79.0%     5.2%      15.8%
                -7     10     0  none    11.7  22.9    78.4%     4.8%      16.8%  Shift workers
                -7      9     0    30    11.4  23.1    79.0%     5.2%      15.8%
                -7     10     0    30    11.7  22.9    78.4%     4.8%      16.8%  Shift workers
                -7      9     0    15    11.0  20.2    69.1%     1.6%      29.3%  Homebodies, Shift workers, Single parents
                -7     10     0    15    11.4  19.8    67.7%     1.4%      30.9%  every kind
                -7      9     1  none     9.6  23.3    79.6%     6.9%      13.5%  Shift workers
                -7     10     1  none    10.0  23.2    79.5%     6.1%      14.4%  Shift workers
                -7      9     1    30     9.6  23.3    79.6%     6.9%      13.5%  Shift workers
                -7     10     1    30    10.0  23.2    79.5%     6.1%      14.4%  Shift workers
                -7      9     1    15     9.3  21.1    72.0%     2.2%      25.7%  Shift workers
                -7     10     1    15     9.6  20.7    70.7%     1.9%      27.3%  Homebodies, Shift workers, Single parents
                -6      9     0  none    12.0  22.4    76.7%     3.4%      19.9%  Shift workers
                -6     10     0  none    12.3  22.3    76.1%     2.9%      20.9%  Shift workers
                -6      9     0    30    12.0  22.4    76.7%     3.4%      19.9%  Shift workers
                -6     10     0    30    12.3  22.3    76.1%     2.9%      20.9%  Shift workers
                -6      9     0    15    11.6  18.3    62.5%     0.7%      36.7%  every kind
                -6     10     0    15    11.9  17.8    60.8%     0.6%      38.5%  every kind
                -6      9     1  none    10.2  22.8    77.9%     4.4%      17.6%  Shift workers
                -6     10     1  none    10.5  22.6    77.2%     4.0%      18.8%  Shift workers
                -6      9     1    30    10.2  22.8    77.9%     4.4%      17.6%  Shift workers
                -6     10     1    30    10.5  22.6    77.2%     4.0%      18.8%  Shift workers
                -6      9     1    15     9.8  19.4    66.4%     1.2%      32.4%  every kind
                -6     10     1    15    10.2  19.0    64.8%     1.1%      34.0%  every kind
                 0      9     0  none    15.7  11.1    37.8%     0.0%      62.1%  every kind
                 0     10     0  none    16.1  10.3    35.3%     0.0%      64.6%  every kind
                 0      9     0    30    15.7  11.1    37.8%     0.0%      62.1%  every kind
                 0     10     0    30    16.1  10.3    35.3%     0.0%      64.6%  every kind
                 0      9     0    15    15.4   3.6    12.2%     0.0%      87.8%  every kind
                 0     10     0    15    15.8   3.0    10.3%     0.0%      89.7%  every kind
                 0      9     1  none    13.9  12.5    42.7%     0.0%      57.2%  every kind
                 0     10     1  none    14.3  11.9    40.6%     0.0%      59.3%  every kind
                 0      9     1    30    13.9  12.5    42.7%     0.0%      57.2%  every kind
                 0     10     1    30    14.3  11.9    40.6%     0.0%      59.3%  every kind
                 0      9     1    15    13.6   5.0    17.1%     0.0%      82.8%  every kind
                 0     10     1    15    14.0   4.4    15.0%     0.0%      85.0%  every kind
                +5      9     0  none    19.0   3.5    11.8%     0.0%      88.1%  every kind
                +5     10     0  none    19.3   3.1    10.7%     0.0%      89.2%  every kind
                +5      9     0    30    18.6   3.5    11.9%     0.0%      88.0%  every kind
                +5     10     0    30    19.0   3.2    10.7%     0.0%      89.2%  every kind
                +5      9     0    15    16.1   2.2     7.5%     0.0%      92.5%  every kind
                +5     10     0    15    16.4   1.8     6.1%     0.0%      93.8%  every kind
                +5      9     1  none    17.2   4.3    14.6%     0.0%      85.4%  every kind
                +5     10     1  none    17.6   3.8    13.1%     0.0%      86.9%  every kind
                +5      9     1    30    16.8   4.4    14.9%     0.0%      85.0%  every kind
                +5     10     1    30    17.2   3.9    13.4%     0.0%      86.6%  every kind
                +5      9     1    15    14.3   3.1    10.5%     0.0%      89.5%  every kind
                +5     10     1    15    14.7   2.6     8.9%     0.0%      91.1%  every kind

        """,
    }
  })
}

test "a running circle with a list that's missing or too short is refused" with scenarios {
  with_tool(() => {
    expect run_command("-", input: seized_up.replace(",\n      \"balances\": [0, 3, 2, 1]", ""))
      == refusal(`"kinds[3]": balances must be given for every kind, or for none`)
    expect run_command("-", input: seized_up.replace("[0, 3, 2, 1]", "[0, 3, 2]"))
      == refusal(`"kinds[3]": balances must have one number for each family`)
  })
}

// This is the rescue example, with 9 more tokens for each family.
fn comfortable() -> Text {
  maple_street_with([
    "[12, 14, 10, 14, 12, 12, 16, 12, 12, 13, 14, 12, 13, 10, 11, 11]",
    "[9, 9, 9, 11, 11, 11, 11, 9, 11, 12]",
    "[15, 12, 13, 9, 13, 9, 11, 16]",
    "[9, 12, 11, 10]",
    "[12, 12, 13, 11]",
  ])
}

test "a plain policy that's nearly as good as a levy is featured" with scenarios {
  with_tool(() => {
    lists = "--levies 0,1,2 --grants 7,8,9 --dues 0,1 --caps none,20"
    options = "--years 5 --trials 4 --min-success 65 --prefer-plain 1"
    expect run_command("- {lists} {options}", input: comfortable()) == CommandResult {
      stdout: """
        42 families over 5 years: 36 policies, with 4 trials each (seed 1).

        Recommended: no top-up or levy, a newcomer's grant of 8 tokens, no dues and no cap.
        A family enjoys 23.7 evenings out a year, which is 80.6% of its wishes.
        This gives every kind of family 65% of its wishes or more.
        The circle holds 489 tokens today, and would start with 489.
        Without --prefer-plain, it would be a levy of 1 now, a newcomer's grant of 9 tokens, no dues and no cap, with 23.9 evenings out a year.

        How each kind fares, in evenings per family per year
        Kind            Families  Wished  Sits   Out  Success  Hoarded  No sitter  Worst trial
        Regulars              16    31.7  26.8  27.0    85.2%     2.3%      12.4%        83.0%
        Weekenders            10    38.9  28.8  30.8    79.0%    11.6%       9.4%        77.1%
        Homebodies             8    11.3  14.5   9.6    85.2%     0.1%      14.7%        83.8%
        Shift workers          4    30.3  20.8  22.4    73.6%     7.3%      19.0%        72.6%
        Single parents         4    31.6  20.0  22.3    70.4%    20.7%       8.9%        69.1%

        Year by year, with the tokens per family at each year's end
        Year  Tokens  Success
           1    11.2    82.0%
           2    10.9    79.2%
           3    10.3    82.3%
           4    10.3    79.2%
           5    10.5    80.4%
        Over all trials: 1,956 opening + 1,480 granted - 0 in dues - 1,680 departed = 1,756 held.

        Other one-offs
           One-off  Grant  Dues   Cap  Tokens   Out  Success  Hoarded  No sitter  Left out
                -2      8     0  none     9.8  23.6    80.1%    12.6%       7.2%
                -1      8     0  none    10.1  23.8    80.8%     9.9%       9.3%
        >        0      8     0  none    10.5  23.7    80.6%     7.4%      11.9%

        Other grants
           One-off  Grant  Dues   Cap  Tokens   Out  Success  Hoarded  No sitter  Left out
                 0      7     0  none     9.8  23.6    80.2%     9.3%      10.4%
        >        0      8     0  none    10.5  23.7    80.6%     7.4%      11.9%
                 0      9     0  none    11.1  23.6    80.4%     6.0%      13.6%

        Other dues
           One-off  Grant  Dues   Cap  Tokens   Out  Success  Hoarded  No sitter  Left out
        >        0      8     0  none    10.5  23.7    80.6%     7.4%      11.9%
                 0      8     1  none     7.0  22.3    76.0%    16.5%       7.5%  Single parents

        Other caps
           One-off  Grant  Dues   Cap  Tokens   Out  Success  Hoarded  No sitter  Left out
        >        0      8     0  none    10.5  23.7    80.6%     7.4%      11.9%
                 0      8     0    20    10.0  23.1    78.4%     4.2%      17.3%

        """,
    }
  })
}

test "a new circle can prefer a plain policy to dues" with scenarios {
  with_tool(() => {
    options = "--grants 12,13 --dues 0,1 --caps none,20 --years 3 --trials 3 --min-success 55"
    expect run_command("maple.json {options} --prefer-plain 15") == CommandResult {
      stdout: """
        42 families over 3 years: 8 policies, with 3 trials each (seed 1).

        Recommended: a grant of 12 tokens, no dues and no cap.
        A family enjoys 22.4 evenings out a year, which is 77.0% of its wishes.
        This gives every kind of family 55% of its wishes or more.
        Without --prefer-plain, it would be a grant of 12 tokens, dues of 1 a year and no cap, with 23.1 evenings out a year.

        How each kind fares, in evenings per family per year
        Kind            Families  Wished  Sits   Out  Success  Hoarded  No sitter  Worst trial
        Regulars              16    31.3  24.8  24.7    78.7%     0.2%      21.0%        76.9%
        Weekenders            10    38.6  26.8  30.0    77.7%     3.8%      18.4%        77.6%
        Homebodies             8    10.9  15.5   8.6    78.9%     0.0%      21.0%        77.0%
        Shift workers          4    30.8  18.3  21.7    70.3%     3.8%      25.9%        68.9%
        Single parents         4    31.0  19.8  22.7    73.0%     9.8%      17.2%        70.3%

        Year by year, with the tokens per family at each year's end
        Year  Tokens  Success
           1    12.3    78.9%
           2    12.5    75.1%
           3    12.6    77.0%
        Over all trials: 2,568 granted - 0 in dues - 985 departed = 1,583 held.

        Other grants
           Grant  Dues   Cap  Tokens   Out  Success  Hoarded  No sitter  Left out
        >     12     0  none    12.6  22.4    77.0%     2.7%      20.3%
              13     0  none    13.4  20.9    71.9%     1.2%      26.8%

        Other dues
           Grant  Dues   Cap  Tokens   Out  Success  Hoarded  No sitter  Left out
        >     12     0  none    12.6  22.4    77.0%     2.7%      20.3%
              12     1  none    10.3  23.1    79.2%     4.9%      15.8%

        Other caps
           Grant  Dues   Cap  Tokens   Out  Success  Hoarded  No sitter  Left out
        >     12     0  none    12.6  22.4    77.0%     2.7%      20.3%
              12     0    20    12.3  20.5    70.5%     1.0%      28.4%

        """,
    }
  })
}

const one_year = "--dues 0 --years 1 --trials 1"

// The goer goes out 9 times, or 10 with the top-up.
test "a plain policy can cost exactly N%, and a tie goes to the lowest grant" with scenarios {
  with_tool(() => {
    options = "--top-ups 0,1 --grants 2,5 --caps none {one_year} --min-success 10 --all"
    expect run_command("- {options} --prefer-plain 10", input: running_pair(9, 0))
      == CommandResult {
        stdout: """
          2 families over 1 year: 4 policies, with 1 trial each (seed 1).

          Recommended: no top-up or levy, no dues and no cap.
          A family enjoys 4.5 evenings out a year, which is 17.3% of its wishes.
          This gives every kind of family 10% of its wishes or more.
          The circle holds 9 tokens today, and would start with 9.
          No active kind has stays_years, so the newcomer's grant wasn't put to the test.
          Without --prefer-plain, it would be a top-up of 1 now, no dues and no cap, with 5.0 evenings out a year.

          How each kind fares, in evenings per family per year
          Kind    Families  Wished  Sits  Out  Success  Hoarded  No sitter  Worst trial
          Goer           1    52.0   0.0  9.0    17.3%    82.7%       0.0%        17.3%
          Sitter         1     0.0   9.0  0.0   100.0%     0.0%       0.0%       100.0%

          Year by year, with the tokens per family at each year's end
          Year  Tokens  Success
             1     4.5    17.3%
          Over all trials: 9 opening + 0 granted - 0 in dues - 0 departed = 9 held.

          Every policy
             One-off  Grant  Dues   Cap  Tokens  Out  Success  Hoarded  No sitter  Left out
          >        0      2     0  none     4.5  4.5    17.3%    82.7%       0.0%
                   0      5     0  none     4.5  4.5    17.3%    82.7%       0.0%
                  +1      2     0  none     5.5  5.0    19.2%    80.8%       0.0%
                  +1      5     0  none     5.5  5.0    19.2%    80.8%       0.0%

          """,
      }
  })
}

test "--prefer-plain takes only a whole number from 0 to 100" with scenarios {
  with_tool(() => {
    for value in ["101", "-1"] {
      expect run_command("pair.json --prefer-plain {value}")
        == refusal("--prefer-plain must be 0 to 100 (see --help)")
    }

    for value in ["1.5", "5%", "some", ""] {
      expect run_command("pair.json --prefer-plain={value}")
        == refusal("--prefer-plain has to be an integer (see --help)")
    }

    bare = run_command("pair.json --prefer-plain")
    expect bare.exit_code == 2 and bare.stdout == "" and bare.stderr.contains("--prefer-plain")
  })
}

test "a plain policy that costs over N% isn't recommended" with scenarios {
  with_tool(() => {
    options = "--top-ups 0,1 --grants 2,5 --caps none {one_year} --min-success 10 --all"
    expect run_command("- {options} --prefer-plain 9", input: running_pair(9, 0)) == CommandResult {
      stdout: """
        2 families over 1 year: 4 policies, with 1 trial each (seed 1).

        Recommended: a top-up of 1 now, no dues and no cap.
        A family enjoys 5.0 evenings out a year, which is 19.2% of its wishes.
        This gives every kind of family 10% of its wishes or more.
        The circle holds 9 tokens today, and would start with 11.
        No active kind has stays_years, so the newcomer's grant wasn't put to the test.

        How each kind fares, in evenings per family per year
        Kind    Families  Wished  Sits   Out  Success  Hoarded  No sitter  Worst trial
        Goer           1    52.0   0.0  10.0    19.2%    80.8%       0.0%        19.2%
        Sitter         1     0.0  10.0   0.0   100.0%     0.0%       0.0%       100.0%

        Year by year, with the tokens per family at each year's end
        Year  Tokens  Success
           1     5.5    19.2%
        Over all trials: 9 opening + 2 granted - 0 in dues - 0 departed = 11 held.

        Every policy
           One-off  Grant  Dues   Cap  Tokens  Out  Success  Hoarded  No sitter  Left out
                 0      2     0  none     4.5  4.5    17.3%    82.7%       0.0%
                 0      5     0  none     4.5  4.5    17.3%    82.7%       0.0%
        >       +1      2     0  none     5.5  5.0    19.2%    80.8%       0.0%
                +1      5     0  none     5.5  5.0    19.2%    80.8%       0.0%

        """,
    }
  })
}

test "a circle that has seized up still gets its top-up" with scenarios {
  with_tool(() => {
    lists = "--top-ups 0,7,8 --grants 9,10 --dues 0 --caps none"
    options = "--years 2 --trials 3 --min-success 40 --prefer-plain 10"
    expect run_command("- {lists} {options}", input: seized_up) == CommandResult {
      stdout: """
        42 families over 2 years: 6 policies, with 3 trials each (seed 1).

        Recommended: a top-up of 7 now, a newcomer's grant of 10 tokens, no dues and no cap.
        A family enjoys 24.0 evenings out a year, which is 81.9% of its wishes.
        This gives every kind of family 40% of its wishes or more.
        The circle holds 111 tokens today, and would start with 405.

        How each kind fares, in evenings per family per year
        Kind            Families  Wished  Sits   Out  Success  Hoarded  No sitter  Worst trial
        Regulars              16    31.8  26.6  27.6    86.8%     4.1%       9.0%        86.4%
        Weekenders            10    38.3  28.1  31.0    80.7%    11.3%       7.9%        78.7%
        Homebodies             8    10.8  18.3   9.3    86.8%     0.2%      13.0%        85.3%
        Shift workers          4    30.7  19.6  22.4    72.9%    12.8%      14.3%        70.4%
        Single parents         4    31.7  18.9  22.8    71.7%    22.9%       5.4%        68.7%

        Year by year, with the tokens per family at each year's end
        Year  Tokens  Success
           1     9.9    84.7%
           2    10.3    79.3%
        Over all trials: 333 opening + 1,422 granted - 0 in dues - 458 departed = 1,297 held.

        Other one-offs
           One-off  Grant  Dues   Cap  Tokens   Out  Success  Hoarded  No sitter  Left out
                 0     10     0  none     5.6  12.9    44.2%    55.4%       0.4%  Weekenders, Shift workers, Single parents
        >       +7     10     0  none    10.3  24.0    81.9%     8.9%       9.1%
                +8     10     0  none    10.9  23.8    81.3%     6.0%      12.6%

        Other grants
           One-off  Grant  Dues   Cap  Tokens   Out  Success  Hoarded  No sitter  Left out
                +7      9     0  none    10.0  24.0    81.9%     9.4%       8.6%
        >       +7     10     0  none    10.3  24.0    81.9%     8.9%       9.1%

        """,
    }
  })
}

test "a policy with a cap that nobody reaches isn't plain" with scenarios {
  with_tool(() => {
    options = "--top-ups 0,1 --grants 2 --caps 1000 {one_year} --min-success 10"
    expect run_command("- {options} --prefer-plain 100", input: running_pair(9, 0))
      == CommandResult {
        stdout: """
          2 families over 1 year: 2 policies, with 1 trial each (seed 1).

          Recommended: a top-up of 1 now, no dues and a cap of 1,000.
          A family enjoys 5.0 evenings out a year, which is 19.2% of its wishes.
          This gives every kind of family 10% of its wishes or more.
          The circle holds 9 tokens today, and would start with 11.
          No active kind has stays_years, so the newcomer's grant wasn't put to the test.

          How each kind fares, in evenings per family per year
          Kind    Families  Wished  Sits   Out  Success  Hoarded  No sitter  Worst trial
          Goer           1    52.0   0.0  10.0    19.2%    80.8%       0.0%        19.2%
          Sitter         1     0.0  10.0   0.0   100.0%     0.0%       0.0%       100.0%

          Year by year, with the tokens per family at each year's end
          Year  Tokens  Success
             1     5.5    19.2%
          Over all trials: 9 opening + 2 granted - 0 in dues - 0 departed = 11 held.

          Other one-offs
             One-off  Grant  Dues   Cap  Tokens  Out  Success  Hoarded  No sitter  Left out
                   0      2     0  1000     4.5  4.5    17.3%    82.7%       0.0%
          >       +1      2     0  1000     5.5  5.0    19.2%    80.8%       0.0%

          """,
      }
  })
}

test "with no usual pick, the closest policy is shown even if it isn't plain" with scenarios {
  with_tool(() => {
    options = "--top-ups 0,1 --grants 2 --caps none {one_year}"
    expect run_command("- {options} --prefer-plain 100", input: running_pair(9, 0))
      == CommandResult {
        exit_code: 1,
        stdout: """
          2 families over 1 year: 2 policies, with 1 trial each (seed 1).

          No recommendation: none of these policies gives every kind of family 70% of its wishes.
          The closest is a top-up of 1 now, no dues and no cap.
          A family enjoys 5.0 evenings out a year, which is 19.2% of its wishes.
          The circle holds 9 tokens today, and would start with 11.
          No active kind has stays_years, so the newcomer's grant wasn't put to the test.

          How each kind fares, in evenings per family per year
          Kind    Families  Wished  Sits   Out  Success  Hoarded  No sitter  Worst trial
          Goer           1    52.0   0.0  10.0    19.2%    80.8%       0.0%        19.2%  left out
          Sitter         1     0.0  10.0   0.0   100.0%     0.0%       0.0%       100.0%

          Year by year, with the tokens per family at each year's end
          Year  Tokens  Success
             1     5.5    19.2%
          Over all trials: 9 opening + 2 granted - 0 in dues - 0 departed = 11 held.

          Other one-offs
             One-off  Grant  Dues   Cap  Tokens  Out  Success  Hoarded  No sitter  Left out
                   0      2     0  none     4.5  4.5    17.3%    82.7%       0.0%  Goer
          >       +1      2     0  none     5.5  5.0    19.2%    80.8%       0.0%  Goer

          """,
      }
  })
}

const near_ties = "--levies 0,1,2 --dues 0 --caps none --trials 4 --min-success 71"

// Of the plain policies, a grant of 8 gives the most evenings out, but single parents get 70.4% of
// their wishes. A grant of 7 leaves them out too, and one of 9 doesn't.
test "a plain policy that leaves a kind out is never recommended" with scenarios {
  with_tool(() => {
    ran = run_command("- {near_ties} --grants 7-10 --prefer-plain 1", input: comfortable())
    expect ran.exit_code == 0
    expect ran.stdout.contains("""
      Recommended: no top-up or levy, a newcomer's grant of 9 tokens, no dues and no cap.
      A family enjoys 23.6 evenings out a year, which is 80.4% of its wishes.
      This gives every kind of family 71% of its wishes or more.
      The circle holds 489 tokens today, and would start with 489.
      Without --prefer-plain, it would be a levy of 1 now, a newcomer's grant of 10 tokens, no dues and no cap, with 23.8 evenings out a year.
      """)

    // A grant of 10 serves every kind, but costs over 1%.
    options = "{near_ties} --grants 8,10"
    usual = run_command("- {options}", input: comfortable())
    expect usual.stdout.contains("Recommended: a levy of 1 now,")
    expect run_command("- {options} --prefer-plain 1", input: comfortable()) == usual
  })
}

test "--prefer-plain changes nothing if the usual pick is plain" with scenarios {
  with_tool(() => {
    options = "{three_grants} --min-success 0"
    expect run_command("pair.json {options} --prefer-plain 100")
      == run_command("pair.json {options}")
  })
}

// These are enough policies for a sweep.
test "--prefer-plain only moves the marker in the table of every policy" with scenarios {
  with_tool(() => {
    options = "--levies 0-2 --grants 1-20 --dues 0,1 --caps none,20 --years 2 --trials 2 --min-success 60 --all"
    usual = run_command("- {options}", input: comfortable()).stdout
    plain = run_command("- {options} --prefer-plain 5", input: comfortable()).stdout
    expect plain.contains("Without --prefer-plain")
    expect plain.lines()[0] == usual.lines()[0]
    expect every_policy(plain) == every_policy(usual)
  })
}

fn every_policy(report: Str) -> Text {
  rows = report.cut_text("Every policy\n").1 else panic("the report has no table of every policy")
  rows.replace(">", " ")
}

const spenders_and_savers = `
  {"kinds": [
    {"name": "Spenders", "families": 12, "free_evenings": ["fri", "sat"], "wish_percent": 20,
     "sit_percent": 60, "reserve": 4, "plenty": 14, "balances": [1, 1, 1, 1, 1, 1, 1, 1, 1, 1, 1, 1]},
    {"name": "Savers", "families": 10, "free_evenings": ["fri", "sat"], "wish_percent": 20,
     "sit_percent": 60, "reserve": 30, "plenty": 50, "balances": [28, 28, 28, 28, 28, 28, 28, 28, 28, 28]}]}
  `

test "a circle that nobody leaves isn't advised a grant" with scenarios {
  with_tool(() => {
    ran = run_command("- --top-ups 5 --dues 0 --caps none --trials 4", input: spenders_and_savers)
    expect ran.stdout.starts_with("""
      22 families over 5 years: 1 policy, with 4 trials each (seed 1).

      Recommended: a top-up of 5 now, no dues and no cap.
      A family enjoys 19.4 evenings out a year, which is 92.0% of its wishes.
      This gives every kind of family 70% of its wishes or more.
      The circle holds 292 tokens today, and would start with 402.
      No active kind has stays_years, so the newcomer's grant wasn't put to the test.

      """)
  })
}

test "an untested grant is the only warning for a fall of just 5%, and a year at just the minimum"
    with scenarios {
  with_tool(() => {
    ran = run_command(
      "- --top-ups 0 --dues 2 --caps none --years 1 --trials 1 --min-success 100",
      input: running_pair(60, 20),
    )
    expect ran == CommandResult {
      stdout: """
        2 families over 1 year: 1 policy, with 1 trial each (seed 1).

        Recommended: no top-up or levy, dues of 2 a year and no cap.
        A family enjoys 26.0 evenings out a year, which is 100.0% of its wishes.
        This gives every kind of family 100% of its wishes or more.
        The circle holds 80 tokens today, and would start with 80.
        No active kind has stays_years, so the newcomer's grant wasn't put to the test.

        How each kind fares, in evenings per family per year
        Kind    Families  Wished  Sits   Out  Success  Hoarded  No sitter  Worst trial
        Goer           1    52.0   0.0  52.0   100.0%     0.0%       0.0%       100.0%
        Sitter         1     0.0  52.0   0.0   100.0%     0.0%       0.0%       100.0%

        Year by year, with the tokens per family at each year's end
        Year  Tokens  Success
           1    38.0   100.0%
        Over all trials: 80 opening + 0 granted - 4 in dues - 0 departed = 76 held.

        """,
    }
  })
}

const owls = Kind {
  name: "Owls",
  families: 2,
  free_evenings: [:fri, :sat],
  wish_percent: 40,
  sit_percent: 70,
  reserve: 2,
  plenty: 5,
  balances: [1, 4],
}

// Tries every mix of two kinds that go out, sit, do both or neither, and that leave or stay.
test "a grant is advised just if someone who matters can get it" with scenarios {
  is_running = each(false, true)
  kinds = ["Owls", "Larks"].map(name => Kind {
    ..owls,
    name,
    wish_percent: each(0, 40),
    sit_percent: each(0, 70),
    stays_years: if each(false, true) { 1 } else { none },
    balances: if is_running { owls.balances } else { none },
  })

  traders = kinds.filter(kind => kind.wish_percent + kind.sit_percent > 0)
  is_tested = not is_running
    or (if traders.is_empty() { kinds } else { traders }).any(kind => kind.stays_years == 1)
  source = json.encode(Circle { kinds })
  options = "--caps none {one_year} {if is_running { "--top-ups 0" } else { "" }}"
  with_tool(() => {
    by_default = run_command("- {options} --min-success 0", input: source).stdout
    expect by_default.contains(if is_tested { ": 5 policies," } else { ": 1 policy," })

    given =
      run_command("- {options} --grants 0,1,3,9 --min-success 100 --all", input: source).stdout
    expect given.contains(": 4 policies,")
    for report in [by_default, given] {
      expect report.contains("grant of ") == is_tested
      expect report.contains("the newcomer's grant wasn't put to the test.\n") == not is_tested
    }

    // Skipping the other grants loses nothing, since all have the same figures from Out onward.
    if not is_tested {
      figures = every_policy(given).lines()[1..].map(row => row.words().list()[5..].join(" "))
      expect figures.size == 4 and Set.of(figures).size == 1
    }
  })
}

// Half of the families have every token.
fn uneven_glut(balance: Int) -> Text {
  balances = List.filled(10, "0") + List.filled(10, "{balance}")
  `
    {"kinds": [{"name": "All", "families": 20, "free_evenings": ["fri", "sat"], "wish_percent": 20,
     "sit_percent": 60, "reserve": 4, "plenty": 14, "balances": [BALANCES]}]}
    `.replace("BALANCES", balances.join(", "))
}

// Success rises every year, but would be under 3% by year 12.
test "dues that are draining the circle get a warning" with scenarios {
  with_tool(() => {
    ran = run_command("- --levies 20 --dues 0,1 --caps none --trials 16", input: uneven_glut(40))
    expect ran == CommandResult {
      stdout: """
        20 families over 5 years: 2 policies, with 16 trials each (seed 1).

        Recommended: a levy of 20 now, dues of 1 a year and no cap.
        A family enjoys 17.3 evenings out a year, which is 83.1% of its wishes.
        This gives every kind of family 70% of its wishes or more.
        The circle holds 400 tokens today, and would start with 200.
        The supply hasn't settled: tokens per family go from 6.0 to 5.0 in the last year. Try more --years.
        No active kind has stays_years, so the newcomer's grant wasn't put to the test.

        How each kind fares, in evenings per family per year
        Kind  Families  Wished  Sits   Out  Success  Hoarded  No sitter  Worst trial
        All         20    20.8  17.3  17.3    83.1%     3.4%      13.5%        81.3%

        Year by year, with the tokens per family at each year's end
        Year  Tokens  Success
           1     9.0    71.6%
           2     8.0    80.3%
           3     7.0    85.7%
           4     6.0    88.3%
           5     5.0    89.1%
        Over all trials: 6,400 opening + 0 granted - 4,800 in dues - 0 departed = 1,600 held.

        Other dues
           One-off  Grant  Dues   Cap  Tokens   Out  Success  Hoarded  No sitter  Left out
               -20      1     0  none    10.0  14.6    70.3%     1.3%      28.4%
        >      -20      1     1  none     5.0  17.3    83.1%     3.4%      13.5%

        """,
    }
  })
}

test "a bad year is named, after the supply and before the usual pick" with scenarios {
  with_tool(() => {
    ran = run_command(
      "- --top-ups 0,8 --grants 9,17 --dues 0 --caps none --trials 32 --min-success 55 --prefer-plain 20",
      input: seized_up,
    )
    expect ran == CommandResult {
      stdout: """
        42 families over 5 years: 4 policies, with 32 trials each (seed 1).

        Recommended: no top-up or levy, a newcomer's grant of 17 tokens, no dues and no cap.
        A family enjoys 19.3 evenings out a year, which is 66.0% of its wishes.
        This gives every kind of family 55% of its wishes or more.
        The circle holds 111 tokens today, and would start with 111.
        The supply hasn't settled: tokens per family go from 11.8 to 13.2 in the last year. Try more --years.
        In year 1, the circle as a whole gets only 45.5% of its wishes.
        Without --prefer-plain, it would be a top-up of 8 now, a newcomer's grant of 9 tokens, no dues and no cap, with 23.6 evenings out a year.

        How each kind fares, in evenings per family per year
        Kind            Families  Wished  Sits   Out  Success  Hoarded  No sitter  Worst trial
        Regulars              16    31.2  21.8  22.1    70.6%    21.2%       8.1%        63.9%
        Weekenders            10    39.0  22.6  24.1    61.7%    31.6%       6.6%        52.1%
        Homebodies             8    10.9  14.3   9.2    84.2%     4.5%      11.2%        76.4%
        Shift workers          4    30.9  15.1  18.1    58.4%    27.6%      13.9%        49.2%
        Single parents         4    31.3  15.0  17.5    56.1%    37.9%       6.0%        45.3%

        Year by year, with the tokens per family at each year's end
        Year  Tokens  Success
           1     5.1    45.5%
           2     7.7    59.2%
           3    10.0    73.2%
           4    11.8    77.7%
           5    13.2    74.3%
        Over all trials: 3,552 opening + 24,531 granted - 0 in dues - 10,339 departed = 17,744 held.

        Other one-offs
           One-off  Grant  Dues   Cap  Tokens   Out  Success  Hoarded  No sitter  Left out
        >        0     17     0  none    13.2  19.3    66.0%    25.7%       8.2%
                +8     17     0  none    16.0  19.8    67.6%     1.8%      30.5%

        Other grants
           One-off  Grant  Dues   Cap  Tokens   Out  Success  Hoarded  No sitter  Left out
                 0      9     0  none     7.8  15.4    52.6%    46.3%       1.0%  Weekenders, Shift workers, Single parents
        >        0     17     0  none    13.2  19.3    66.0%    25.7%       8.2%

        """,
    }
  })
}

test "a top-up is found where a minority likes to keep many tokens" with scenarios {
  with_tool(() => {
    ran = run_command("- --trials 4", input: spenders_and_savers)
    expect ran == CommandResult {
      stdout: """
        22 families over 5 years: 464 policies, with 4 trials each (seed 1).

        Recommended: a top-up of 5 now, no dues and no cap.
        A family enjoys 19.4 evenings out a year, which is 92.0% of its wishes.
        This gives every kind of family 70% of its wishes or more.
        The circle holds 292 tokens today, and would start with 402.
        No active kind has stays_years, so the newcomer's grant wasn't put to the test.

        How each kind fares, in evenings per family per year
        Kind      Families  Wished  Sits   Out  Success  Hoarded  No sitter  Worst trial
        Spenders        12    20.9  18.9  18.9    90.2%     5.5%       4.2%        88.5%
        Savers          10    21.2  19.9  20.0    94.1%     1.6%       4.2%        92.6%

        Year by year, with the tokens per family at each year's end
        Year  Tokens  Success
           1    18.3    93.5%
           2    18.3    90.6%
           3    18.3    93.2%
           4    18.3    91.1%
           5    18.3    91.7%
        Over all trials: 1,168 opening + 440 granted - 0 in dues - 0 departed = 1,608 held.

        Other one-offs
           One-off  Grant  Dues   Cap  Tokens   Out  Success  Hoarded  No sitter  Left out
               -26      1     0  none     0.9   1.1     5.0%    95.0%       0.0%  every kind
               -24      1     0  none     1.8   2.3    10.9%    89.1%       0.0%  every kind
               -22      1     0  none     2.7   3.5    16.5%    83.5%       0.0%  every kind
               -20      1     0  none     3.6   4.6    21.7%    78.2%       0.0%  every kind
               -17      1     0  none     5.0   6.3    29.8%    70.1%       0.0%  every kind
               -15      1     0  none     5.9   7.5    35.4%    64.5%       0.0%  every kind
               -13      1     0  none     6.8   8.6    41.0%    58.9%       0.0%  every kind
               -11      1     0  none     7.7   9.9    47.0%    52.9%       0.0%  every kind
                -9      1     0  none     8.6  11.0    52.3%    47.6%       0.0%  every kind
                -6      1     0  none    10.0  12.7    60.4%    39.5%       0.1%  every kind
                -4      1     0  none    10.9  13.8    65.7%    34.1%       0.2%  every kind
                -2      1     0  none    11.8  14.9    70.8%    28.7%       0.4%  Spenders
                -1      1     0  none    12.3  15.4    73.0%    26.5%       0.5%
                 0      1     0  none    13.3  16.5    78.2%    21.0%       0.8%
                +1      1     0  none    14.3  17.4    82.7%    16.2%       1.0%
                +2      1     0  none    15.3  18.2    86.4%    12.1%       1.5%
                +3      1     0  none    16.3  18.8    89.2%     8.6%       2.1%
                +4      1     0  none    17.3  19.2    91.4%     5.7%       2.9%
        >       +5      1     0  none    18.3  19.4    92.0%     3.7%       4.2%
                +6      1     0  none    19.3  19.3    91.7%     2.3%       6.0%
                +7      1     0  none    20.3  19.0    90.4%     1.2%       8.4%
                +8      1     0  none    21.3  18.5    88.0%     0.6%      11.3%
                +9      1     0  none    22.3  17.7    83.9%     0.3%      15.8%
               +10      1     0  none    23.3  16.5    78.6%     0.0%      21.3%
               +11      1     0  none    24.3  15.1    71.8%     0.0%      28.1%
               +12      1     0  none    25.3  13.4    63.7%     0.0%      36.3%  every kind
               +13      1     0  none    26.3  11.4    54.2%     0.0%      45.7%  every kind
               +14      1     0  none    27.3   9.0    42.6%     0.0%      57.3%  every kind
               +16      1     0  none    29.3   3.6    16.9%     0.0%      83.0%  every kind

        Other dues
           One-off  Grant  Dues   Cap  Tokens   Out  Success  Hoarded  No sitter  Left out
        >       +5      1     0  none    18.3  19.4    92.0%     3.7%       4.2%
                +5      1     1  none    13.3  18.6    88.1%     9.6%       2.3%
                +5      1     2  none     8.4  16.2    77.0%    21.5%       1.4%
                +5      1     4  none     1.0  10.2    48.5%    50.9%       0.6%  every kind

        Other caps
           One-off  Grant  Dues   Cap  Tokens   Out  Success  Hoarded  No sitter  Left out
        >       +5      1     0  none    18.3  19.4    92.0%     3.7%       4.2%
                +5      1     0    18    16.0   2.4    11.3%    16.2%      72.5%  every kind
                +5      1     0    14    16.0   2.0     9.6%    16.3%      74.1%  every kind
                +5      1     0    11    16.0   1.2     5.6%    12.1%      82.2%  every kind

        """,
    }
  })
}

test "one hoarder doesn't hide the top-up that everyone else needs" with scenarios {
  hoarded = seized_up.replace("[6, 3, 4,", "[800, 3, 4,")
  with_tool(() => {
    ran = run_command(
      "- --grants 9 --dues 0 --caps none --trials 8 --min-success 65",
      input: hoarded,
    )
    expect ran == CommandResult {
      stdout: """
        42 families over 5 years: 37 policies, with 8 trials each (seed 1).

        Recommended: a top-up of 7 now, a newcomer's grant of 9 tokens, no dues and no cap.
        A family enjoys 23.6 evenings out a year, which is 80.4% of its wishes.
        This gives every kind of family 65% of its wishes or more.
        The circle holds 905 tokens today, and would start with 1,199.
        The supply hasn't settled: tokens per family go from 26.6 to 24.7 in the last year. Try more --years.

        How each kind fares, in evenings per family per year
        Kind            Families  Wished  Sits   Out  Success  Hoarded  No sitter  Worst trial
        Regulars              16    31.6  27.0  26.8    85.0%     2.3%      12.6%        82.7%
        Weekenders            10    39.0  29.4  30.9    79.3%    11.5%       9.2%        77.5%
        Homebodies             8    11.2  12.9   9.4    84.0%     0.1%      15.8%        78.6%
        Shift workers          4    30.2  20.2  21.9    72.5%     7.0%      20.5%        69.5%
        Single parents         4    31.4  20.3  22.2    70.6%    20.4%       8.9%        68.8%

        Year by year, with the tokens per family at each year's end
        Year  Tokens  Success
           1    28.6    84.2%
           2    26.6    80.1%
           3    26.5    80.6%
           4    26.6    78.5%
           5    24.7    78.8%
        Over all trials: 7,240 opening + 5,673 granted - 0 in dues - 4,629 departed = 8,284 held.

        Other one-offs
           One-off  Grant  Dues   Cap  Tokens   Out  Success  Hoarded  No sitter  Left out
              -758      9     0  none     7.5  12.6    43.0%    56.2%       0.8%  Regulars, Weekenders, Shift workers, Single parents
              -716      9     0  none     8.2  13.1    44.7%    54.2%       1.0%  Regulars, Weekenders, Shift workers, Single parents
              -674      9     0  none     9.0  13.1    44.7%    54.2%       1.0%  Regulars, Weekenders, Shift workers, Single parents
              -632      9     0  none     9.7  13.1    44.7%    54.2%       1.0%  Regulars, Weekenders, Shift workers, Single parents
              -590      9     0  none    10.5  13.1    44.7%    54.2%       1.0%  Regulars, Weekenders, Shift workers, Single parents
              -548      9     0  none    11.2  13.1    44.7%    54.2%       1.0%  Regulars, Weekenders, Shift workers, Single parents
              -506      9     0  none    12.0  13.1    44.7%    54.2%       1.0%  Regulars, Weekenders, Shift workers, Single parents
              -464      9     0  none    12.7  13.1    44.7%    54.2%       1.0%  Regulars, Weekenders, Shift workers, Single parents
              -422      9     0  none    13.5  13.1    44.7%    54.2%       1.0%  Regulars, Weekenders, Shift workers, Single parents
              -380      9     0  none    14.2  13.1    44.7%    54.2%       1.0%  Regulars, Weekenders, Shift workers, Single parents
              -338      9     0  none    15.0  13.1    44.7%    54.2%       1.0%  Regulars, Weekenders, Shift workers, Single parents
              -296      9     0  none    15.7  13.1    44.7%    54.2%       1.0%  Regulars, Weekenders, Shift workers, Single parents
              -254      9     0  none    16.5  13.1    44.7%    54.2%       1.0%  Regulars, Weekenders, Shift workers, Single parents
              -212      9     0  none    17.2  13.1    44.7%    54.2%       1.0%  Regulars, Weekenders, Shift workers, Single parents
              -170      9     0  none    18.0  13.1    44.7%    54.2%       1.0%  Regulars, Weekenders, Shift workers, Single parents
              -128      9     0  none    18.7  13.1    44.7%    54.2%       1.0%  Regulars, Weekenders, Shift workers, Single parents
               -86      9     0  none    19.5  13.1    44.7%    54.2%       1.0%  Regulars, Weekenders, Shift workers, Single parents
               -44      9     0  none    20.2  13.1    44.7%    54.2%       1.0%  Regulars, Weekenders, Shift workers, Single parents
                -6      9     0  none    20.9  13.2    44.9%    54.0%       1.1%  Regulars, Weekenders, Shift workers, Single parents
                -2      9     0  none    21.3  14.8    50.3%    48.3%       1.4%  Regulars, Weekenders, Shift workers, Single parents
                 0      9     0  none    22.0  17.5    59.6%    38.2%       2.1%  Regulars, Weekenders, Shift workers, Single parents
                +1      9     0  none    22.4  18.9    64.6%    32.6%       2.8%  Weekenders, Shift workers, Single parents
                +2      9     0  none    22.8  20.4    69.7%    26.5%       3.8%  Weekenders, Shift workers, Single parents
                +3      9     0  none    23.2  21.6    73.6%    21.6%       4.8%  Single parents
                +4      9     0  none    23.6  22.5    76.7%    17.2%       6.1%  Single parents
                +5      9     0  none    23.9  23.2    79.1%    13.2%       7.7%
                +6      9     0  none    24.3  23.5    80.2%    10.1%       9.7%
        >       +7      9     0  none    24.7  23.6    80.4%     7.4%      12.2%
                +8      9     0  none    25.0  23.4    79.7%     5.5%      14.7%
                +9      9     0  none    25.3  22.9    78.1%     4.0%      17.8%
               +10      9     0  none    25.6  22.3    75.9%     3.0%      21.0%
               +11      9     0  none    25.9  21.5    73.2%     2.2%      24.5%  Shift workers
               +12      9     0  none    26.2  20.4    69.6%     1.5%      28.9%  Shift workers
               +13      9     0  none    26.6  19.1    65.2%     1.0%      33.7%  Homebodies, Shift workers, Single parents
               +14      9     0  none    26.9  17.6    60.2%     0.7%      39.1%  every kind
               +15      9     0  none    27.3  16.0    54.7%     0.4%      44.8%  every kind
               +16      9     0  none    27.6  14.4    49.2%     0.3%      50.5%  every kind

        """,
    }
  })
}

test "a levy above the average balance is found where half have every token" with scenarios {
  with_tool(() => {
    ran = run_command("- --trials 4", input: uneven_glut(60))
    expect ran == CommandResult {
      stdout: """
        20 families over 5 years: 176 policies, with 4 trials each (seed 1).

        Recommended: a levy of 48 now, no dues and a cap of 11.
        A family enjoys 18.3 evenings out a year, which is 87.5% of its wishes.
        This gives every kind of family 70% of its wishes or more.
        The circle holds 600 tokens today, and would start with 120.
        No active kind has stays_years, so the newcomer's grant wasn't put to the test.

        How each kind fares, in evenings per family per year
        Kind  Families  Wished  Sits   Out  Success  Hoarded  No sitter  Worst trial
        All         20    20.9  18.3  18.3    87.5%     7.5%       5.0%        86.7%

        Year by year, with the tokens per family at each year's end
        Year  Tokens  Success
           1     6.0    84.4%
           2     6.0    88.2%
           3     6.0    89.1%
           4     6.0    87.7%
           5     6.0    88.0%
        Over all trials: 2,400 opening + 0 granted - 1,920 in dues - 0 departed = 480 held.

        Other one-offs
           One-off  Grant  Dues  Cap  Tokens   Out  Success  Hoarded  No sitter  Left out
               -58      1     0   11     1.0   5.1    24.4%    75.6%       0.0%  every kind
               -56      1     0   11     2.0   9.9    47.3%    52.6%       0.0%  every kind
               -54      1     0   11     3.0  13.6    64.9%    34.7%       0.3%  every kind
               -52      1     0   11     4.0  16.0    76.4%    22.6%       1.0%
               -50      1     0   11     5.0  17.6    83.9%    13.7%       2.3%
        >      -48      1     0   11     6.0  18.3    87.5%     7.5%       5.0%
               -46      1     0   11     7.0  18.3    87.3%     4.0%       8.6%
               -44      1     0   11     8.0  17.4    83.1%     2.0%      14.8%
               -42      1     0   11     9.0  15.4    73.8%     1.3%      24.8%
               -40      1     0   11    10.0  11.7    56.0%     1.1%      42.8%  every kind
               -38      1     0   11    11.0   2.9    13.9%     1.1%      85.0%  every kind
               -36      1     0   11    12.0   2.1    10.1%     1.1%      88.7%  every kind
               -34      1     0   11    13.0   2.0     9.5%     1.1%      89.3%  every kind
               -32      1     0   11    14.0   2.0     9.4%     1.1%      89.5%  every kind
                 0      1     0   11    30.0   2.0     9.3%     1.1%      89.5%  every kind
                +1      1     0   11    30.5   1.8     8.7%     0.7%      90.6%  every kind
                +2      1     0   11    31.0   1.7     8.0%     0.4%      91.6%  every kind
                +3      1     0   11    31.5   1.5     7.1%     0.2%      92.6%  every kind
                +4      1     0   11    32.0   1.3     6.4%     0.0%      93.5%  every kind
                +5      1     0   11    32.5   1.2     5.5%     0.0%      94.4%  every kind
                +6      1     0   11    33.0   1.0     4.6%     0.0%      95.4%  every kind
                +7      1     0   11    33.5   0.8     3.8%     0.0%      96.1%  every kind

        Other dues
           One-off  Grant  Dues  Cap  Tokens   Out  Success  Hoarded  No sitter  Left out
        >      -48      1     0   11     6.0  18.3    87.5%     7.5%       5.0%
               -48      1     1   11     1.2  15.0    71.9%    26.4%       1.6%
               -48      1     2   11     0.0   8.2    39.1%    60.2%       0.7%  every kind
               -48      1     4   11     0.0   4.0    19.0%    80.7%       0.2%  every kind

        Other caps
           One-off  Grant  Dues   Cap  Tokens   Out  Success  Hoarded  No sitter  Left out
               -48      1     0  none     6.0  18.3    87.4%     8.0%       4.5%
        >      -48      1     0    11     6.0  18.3    87.5%     7.5%       5.0%

        """,
    }
  })
}

test "a circle whose kinds are all dormant takes its defaults from them" with scenarios {
  away = `
    {"kinds": [{"name": "Away", "families": 2, "free_evenings": ["fri"], "wish_percent": 0,
     "sit_percent": 0, "reserve": 0, "plenty": 4, "stays_years": 1, "balances": [0, 7]}]}
    `
  with_tool(() => {
    ran = run_command("- --years 1 --trials 1", input: away)
    expect ran == CommandResult {
      stdout: """
        2 families over 1 year: 168 policies, with 1 trial each (seed 1).

        Recommended: no top-up or levy, a newcomer's grant of 1 token, no dues and no cap.
        A family enjoys 0.0 evenings out a year, which is 100.0% of its wishes.
        This gives every kind of family 70% of its wishes or more.
        The circle holds 7 tokens today, and would start with 7.
        The supply hasn't settled: tokens per family go from 3.5 to 4.0 in the last year. Try more --years.

        How each kind fares, in evenings per family per year
        Kind  Families  Wished  Sits  Out  Success  Hoarded  No sitter  Worst trial
        Away         2     0.0   0.0  0.0   100.0%     0.0%       0.0%       100.0%

        Year by year, with the tokens per family at each year's end
        Year  Tokens  Success
           1     4.0   100.0%
        Over all trials: 7 opening + 3 granted - 0 in dues - 2 departed = 8 held.

        Other one-offs
           One-off  Grant  Dues   Cap  Tokens  Out  Success  Hoarded  No sitter  Left out
                -5      1     0  none     1.5  0.0   100.0%     0.0%       0.0%
                -3      1     0  none     2.5  0.0   100.0%     0.0%       0.0%
                -1      1     0  none     3.5  0.0   100.0%     0.0%       0.0%
        >        0      1     0  none     4.0  0.0   100.0%     0.0%       0.0%
                +1      1     0  none     4.5  0.0   100.0%     0.0%       0.0%
                +2      1     0  none     5.0  0.0   100.0%     0.0%       0.0%

        Other grants
           One-off  Grant  Dues   Cap  Tokens  Out  Success  Hoarded  No sitter  Left out
        >        0      1     0  none     4.0  0.0   100.0%     0.0%       0.0%
                 0      2     0  none     4.5  0.0   100.0%     0.0%       0.0%
                 0      3     0  none     5.0  0.0   100.0%     0.0%       0.0%
                 0      4     0  none     5.5  0.0   100.0%     0.0%       0.0%

        Other dues
           One-off  Grant  Dues   Cap  Tokens  Out  Success  Hoarded  No sitter  Left out
        >        0      1     0  none     4.0  0.0   100.0%     0.0%       0.0%
                 0      1     1  none     3.0  0.0   100.0%     0.0%       0.0%
                 0      1     2  none     2.5  0.0   100.0%     0.0%       0.0%
                 0      1     4  none     1.5  0.0   100.0%     0.0%       0.0%

        Other caps
           One-off  Grant  Dues   Cap  Tokens  Out  Success  Hoarded  No sitter  Left out
        >        0      1     0  none     4.0  0.0   100.0%     0.0%       0.0%
                 0      1     0     3     4.0  0.0   100.0%     0.0%       0.0%

        """,
    }
  })
}

test "dormant families don't hide the rescue, and still count in the report" with scenarios {
  set_time_limit(120s)  // A plenty above 255 rules out the sweep.

  dormant = Kind {
    name: "Dormant",
    families: 43,
    free_evenings: [],
    wish_percent: 0,
    sit_percent: 0,
    reserve: 0,
    plenty: 1000,
    balances: List.filled(43, Tokens(100)),
  }

  source = json.encode(Circle { kinds: circle.parse(seized_up).kinds + [dormant] })
  with_tool(() => {
    ran = run_command("- --years 1 --trials 1", input: source)
    expect ran == CommandResult {
      stdout: """
        85 families over 1 year: 6,840 policies, with 1 trial each (seed 1).

        Recommended: a top-up of 7 now, a newcomer's grant of 16 tokens, no dues and a cap of 25.
        A family enjoys 12.4 evenings out a year, which is 86.0% of its wishes.
        This gives every kind of family 70% of its wishes or more.
        The circle holds 4,411 tokens today, and would start with 4,705.

        How each kind fares, in evenings per family per year
        Kind            Families  Wished  Sits   Out  Success  Hoarded  No sitter  Worst trial
        Regulars              16    29.9  25.6  27.0    90.1%     1.0%       8.8%        90.1%
        Weekenders            10    40.6  30.6  34.8    85.7%     8.6%       5.7%        85.7%
        Homebodies             8    10.6  24.3   9.4    88.2%     1.2%      10.6%        88.2%
        Shift workers          4    30.8  19.0  24.0    78.0%     9.8%      12.2%        78.0%
        Single parents         4    33.8  18.0  26.5    78.5%    17.8%       3.7%        78.5%
        Dormant               43     0.0   0.0   0.0   100.0%     0.0%       0.0%       100.0%

        Year by year, with the tokens per family at each year's end
        Year  Tokens  Success
           1    55.9    86.0%
        Over all trials: 4,411 opening + 422 granted - 0 in dues - 82 departed = 4,751 held.

        Other one-offs
           One-off  Grant  Dues  Cap  Tokens   Out  Success  Hoarded  No sitter  Left out
                -3     16     0   25    50.6   3.2    22.3%    77.6%       0.0%  Regulars, Weekenders, Homebodies, Shift workers, Single parents
                -1     16     0   25    52.2   5.2    35.9%    64.0%       0.0%  Regulars, Weekenders, Homebodies, Shift workers, Single parents
                 0     16     0   25    53.0   6.7    46.3%    53.3%       0.3%  Regulars, Weekenders, Shift workers, Single parents
                +1     16     0   25    53.4   8.2    56.7%    42.5%       0.7%  Regulars, Weekenders, Shift workers, Single parents
                +2     16     0   25    53.9   9.5    65.8%    33.2%       0.9%  Weekenders, Shift workers, Single parents
                +3     16     0   25    54.3  10.4    72.3%    26.1%       1.6%  Weekenders, Shift workers, Single parents
                +4     16     0   25    54.6  11.2    77.3%    19.9%       2.8%  Shift workers, Single parents
                +5     16     0   25    55.0  11.8    81.5%    14.2%       4.2%
                +6     16     0   25    55.5  12.3    85.4%     8.8%       5.8%
        >       +7     16     0   25    55.9  12.4    86.0%     6.3%       7.7%
                +8     16     0   25    56.3  11.9    82.1%     3.1%      14.7%
                +9     16     0   25    56.7  11.4    78.8%     1.1%      20.0%
               +10     16     0   25    57.1  10.5    72.6%     0.3%      27.0%  Shift workers, Single parents
               +11     16     0   25    57.5   9.4    65.2%     0.0%      34.8%  Regulars, Weekenders, Homebodies, Shift workers, Single parents
               +12     16     0   25    58.0   7.8    54.3%     0.0%      45.7%  Regulars, Weekenders, Homebodies, Shift workers, Single parents
               +13     16     0   25    58.4   6.3    43.3%     0.0%      56.7%  Regulars, Weekenders, Homebodies, Shift workers, Single parents
               +14     16     0   25    58.8   4.4    30.6%     0.0%      69.4%  Regulars, Weekenders, Homebodies, Shift workers, Single parents
               +15     16     0   25    59.1   3.1    21.4%     0.0%      78.5%  Regulars, Weekenders, Homebodies, Shift workers, Single parents
               +16     16     0   25    59.6   1.8    12.7%     0.0%      87.3%  Regulars, Weekenders, Homebodies, Shift workers, Single parents

        Other grants
           One-off  Grant  Dues  Cap  Tokens   Out  Success  Hoarded  No sitter  Left out
                +7      1     0   25    54.6  12.0    82.7%    12.8%       4.5%  Shift workers, Single parents
                +7      2     0   25    54.7  12.0    83.3%    12.1%       4.6%  Single parents
                +7      3     0   25    54.8  12.2    84.2%    11.0%       4.7%  Single parents
                +7      4     0   25    54.9  12.2    84.6%    10.3%       5.0%  Single parents
                +7      5     0   25    55.0  12.3    85.0%     9.7%       5.3%
                +7      6     0   25    55.1  12.3    85.3%     9.2%       5.5%
                +7      7     0   25    55.2  12.4    85.5%     8.5%       5.9%
                +7      8     0   25    55.2  12.4    85.8%     7.9%       6.3%
                +7      9     0   25    55.3  12.4    85.7%     7.8%       6.4%
                +7     10     0   25    55.4  12.4    85.6%     7.5%       6.8%
                +7     11     0   25    55.5  12.4    85.6%     7.2%       7.2%
                +7     12     0   25    55.6  12.4    85.7%     7.1%       7.2%
                +7     13     0   25    55.6  12.4    85.8%     7.0%       7.2%
                +7     14     0   25    55.7  12.4    85.7%     6.8%       7.5%
                +7     15     0   25    55.8  12.4    85.9%     6.5%       7.6%
        >       +7     16     0   25    55.9  12.4    86.0%     6.3%       7.7%
                +7     17     0   25    56.0  12.4    85.5%     6.1%       8.3%
                +7     18     0   25    56.1  12.3    85.3%     6.0%       8.6%
                +7     19     0   25    56.1  12.3    85.0%     5.8%       9.1%
                +7     20     0   25    56.2  12.3    85.0%     5.5%       9.4%
                +7     21     0   25    56.3  12.2    84.4%     5.3%      10.3%
                +7     22     0   25    56.4  12.2    84.1%     5.5%      10.4%
                +7     23     0   25    56.5  12.1    84.0%     5.5%      10.5%
                +7     24     0   25    56.5  12.1    83.9%     5.0%      11.1%
                +7     25     0   25    56.6  12.1    83.6%     5.0%      11.3%

        Other dues
           One-off  Grant  Dues  Cap  Tokens   Out  Success  Hoarded  No sitter  Left out
        >       +7     16     0   25    55.9  12.4    86.0%     6.3%       7.7%
                +7     16     1   25    54.9  12.4    86.0%     6.3%       7.7%
                +7     16     2   25    54.0  12.3    85.4%     8.1%       6.5%
                +7     16     4   25    52.1  11.9    82.5%    13.3%       4.2%  Single parents

        Other caps
           One-off  Grant  Dues   Cap  Tokens   Out  Success  Hoarded  No sitter  Left out
                +7     16     0  none    59.4  12.4    85.8%     6.3%       7.9%
        >       +7     16     0    25    55.9  12.4    86.0%     6.3%       7.7%
                +7     16     0    20    55.9  12.0    82.9%     4.4%      12.6%

        """,
    }
  })
}

// What a dormant kind has and wants.
data Savings { reserve: Tokens, plenty: Tokens, balances: [Tokens; 5] } where reserve < plenty

// The dormant families outnumber the others, and may leave, or be free when the others trade.
test "a dormant kind's savings never change what's tried or recommended" (
  savings: Savings,
  is_running: Bool,
  leaves: Bool,
  is_first: Bool,
) with scenarios {
  sources = [savings, Savings { reserve: 0, plenty: 1, balances: [0; 5] }].map(its => {
    active = Kind {
      ..owls,
      stays_years: 2,
      balances: if is_running { owls.balances } else { none },
    }

    dormant = Kind {
      name: "Dormant",
      families: 5,
      free_evenings: [:fri],
      wish_percent: 0,
      sit_percent: 0,
      reserve: its.reserve,
      plenty: its.plenty,
      stays_years: if leaves { 1 } else { none },
      balances: if is_running { copy its.balances[..] } else { none },
    }

    json.encode(Circle { kinds: if is_first { [dormant, active] } else { [active, dormant] } })
  })

  with_tool(() => {
    advice = sources.map(source => {
      ran = run_command("- --years 1 --trials 1 --min-success 40 --all", input: source)

      // Only the column of tokens counts what the dormant families hold.
      rows = every_policy(ran.stdout).lines().map(row => {
        var cells = row.words().list()
        _ = cells.remove(if is_running { 4 } else { 3 })
        cells.join(" ")
      })

      (ran.exit_code, ran.stdout.lines()[..5].join("\n"), rows)
    })

    expect advice[0] == advice[1]
  })
}
