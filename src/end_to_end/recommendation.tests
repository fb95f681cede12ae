// Which policy is recommended, or is the closest, and the tables that compare it with the others.
import server/scenarios
import ../circle { Circle, Kind }
import ../main { run_on, saved_report, with_tool }
import ./circles { maple_street, pair, three_grants }

const four_policies = "--grants 20 --dues 0,52 --caps none,25 --years 1 --trials 1 --min-success 0"

test "the best grant is recommended" with scenarios {
  with_tool(() => {
    ran = run_on(pair(), "{three_grants} --min-success 28")
    expect ran.stdout.contains("Recommended: a grant of 30 tokens, no dues and no cap.")
    expect ran == saved_report("best-grant")
  })
}

test "nothing is recommended if a kind would be left out" with scenarios {
  with_tool(() => {
    ran = run_on(pair(), "{three_grants} --min-success 29")
    expect ran.exit_code == 1
    expect not ran.stdout.contains("Recommended")
    expect ran.stdout.contains("The closest is a grant of 30 tokens, no dues and no cap.")
    expect ran.stdout.contains("28.8%  left out\n")
  })
}

// A grant of 10 gives more evenings out, but single parents do worse. These are too many families
// for a sweep.
test "the closest policy is the one whose worst-served kind does best" with scenarios {
  kinds = maple_street().kinds.map(kind => Kind { ..kind, families: 7 * kind.families })
  with_tool(() => {
    ran = run_on(
      Circle { kinds },
      "--grants 6,10,14 --dues 0,2 --caps none --years 1 --trials 2 --min-success 85 --all",
    )
    expect ran.stdout.contains("The closest is a grant of 14 tokens, dues of 2 a year and no cap.")
    expect ran == saved_report("many-families", exit_code: 1)
  })
}

// Single parents succeed in 74.0% of their wishes, and in 71.1% in their worst trial. The 22.0%
// that they give up to save tokens count as failures.
test "the minimum is judged over all trials, and not in the worst" with scenarios {
  with_tool(() => {
    ran = run_on(
      maple_street(),
      "--grants 9 --dues 0 --caps none --years 1 --trials 2 --min-success 74",
    )
    expect ran.exit_code == 0
    expect ran.stdout.contains("74.0%    22.0%       4.0%        71.1%\n")
  })
}

// Grants of 20 and 40 both give 20 evenings out, and a cap of 60 or more stops nobody. Dues of 1
// are only collected after the year's last evening.
test "a tie goes to the lowest dues, then the loosest cap, then the lowest grant" with scenarios {
  with_tool(() => {
    options = "--grants 40,20 --dues 1,0 --years 1 --trials 1"
    expect run_on(pair(), "{options} --caps 60,none,70 --min-success 38").stdout
      .contains("Recommended: a grant of 20 tokens, no dues and no cap.")
    expect run_on(pair(), "{options} --caps 60,70 --min-success 38").stdout
      .contains("Recommended: a grant of 20 tokens, no dues and a cap of 70.")
    expect run_on(pair(), "{options} --caps 60,70 --min-success 39").stdout
      .contains("The closest is a grant of 20 tokens, no dues and a cap of 70.")
  })
}

// With dues of one a week, the goer's 20 tokens last 10 weeks, and the sitter's last 20 more.
test "dues and caps are compared one at a time" with scenarios {
  with_tool(() => {
    expect run_on(pair(), four_policies).stdout.cut_text("held.\n\n").1 == """
      Other dues
         Grant  Dues   Cap  Tokens   Out  Success  Hoarded  No sitter  Left out
      >     20     0  none    20.0  10.0    38.4%    61.5%       0.0%
            20    52  none     0.0   5.0    19.2%    80.8%       0.0%

      Other caps
         Grant  Dues   Cap  Tokens   Out  Success  Hoarded  No sitter  Left out
      >     20     0  none    20.0  10.0    38.4%    61.5%       0.0%
            20     0    25    20.0   2.5     9.6%     0.0%      90.4%

      """
  })
}

test "--all lists every policy" with scenarios {
  with_tool(() => {
    expect run_on(pair(), "{four_policies} --all").stdout.cut_text("held.\n\n").1 == """
      Every policy
         Grant  Dues   Cap  Tokens   Out  Success  Hoarded  No sitter  Left out
      >     20     0  none    20.0  10.0    38.4%    61.5%       0.0%
            20     0    25    20.0   2.5     9.6%     0.0%      90.4%
            20    52  none     0.0   5.0    19.2%    80.8%       0.0%
            20    52    25     0.0   5.0    19.2%    80.8%       0.0%

      """
  })
}
