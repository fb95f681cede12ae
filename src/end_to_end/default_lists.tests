// The policies that are tried when a list is left out, and the advice that they find.
import server/scenarios
import ../main { run_on, saved_report, with_tool }
import ./circles { maple_street, pair, seized_up, spenders_and_savers, uneven_glut }

// Of 104 wishes, 66% takes 69 evenings out. The goer needs 69 tokens for that, and with any more
// the sitter fills up too soon.
test "the only grant that's good enough is found without --grants" with scenarios {
  with_tool(() => {
    ran = run_on(
      pair(sitters_plenty: 138),
      "--dues 0 --caps none --years 2 --trials 1 --min-success 66",
    )
    expect ran.exit_code == 0
    expect ran.stdout.starts_with("""
      2 families over 2 years: 103 policies, with 1 trial each (seed 1).

      Recommended: a grant of 69 tokens, no dues and no cap.
      A family enjoys 17.3 evenings out a year, which is 66.3% of its wishes.
      This gives every kind of family 66% of its wishes or more.
      In year 2, the circle as a whole gets only 32.6% of its wishes.

      """)
  })
}

// A grant of 125 would give the most evenings out, but lies between two that are tried.
test "the default grants rise by a tenth from 100" with scenarios {
  with_tool(() => {
    ran = run_on(pair(sitters_plenty: 250), "--dues 0 --caps none --years 3 --trials 1")
    expect ran.stdout.contains("Recommended: a grant of 121 tokens, no dues and no cap.")
    expect ran == saved_report("grants-above-100")
  })
}

test "giving the grants leaves all the default dues and caps" with scenarios {
  with_tool(() => {
    report = run_on(maple_street(), "--grants 6-14 --years 1 --trials 2").stdout
    expect report.starts_with("42 families over 1 year: 144 policies, with 2 trials each")
    expect report.cut_text("Other dues\n").1 == """
         Grant  Dues   Cap  Tokens   Out  Success  Hoarded  No sitter  Left out
      >      9     0  none     9.1  24.6    85.7%     8.2%       6.0%
             9     1  none     8.2  24.6    85.7%     8.2%       6.0%
             9     2  none     7.3  24.1    83.9%    10.9%       5.1%  Single parents
             9     4  none     5.6  22.3    77.6%    18.7%       3.7%  Shift workers, Single parents

      Other caps
         Grant  Dues   Cap  Tokens   Out  Success  Hoarded  No sitter  Left out
      >      9     0  none     9.1  24.6    85.7%     8.2%       6.0%
             9     0    25     9.1  24.6    85.6%     8.2%       6.1%
             9     0    20     9.1  24.4    85.1%     6.7%       8.1%
             9     0    15     9.1  23.9    83.2%     4.0%      12.7%

      """
  })
}

test "a circle that has seized up is rescued by a default top-up" with scenarios {
  with_tool(() => {
    ran = run_on(seized_up(), "--years 1 --trials 2")
    expect ran.stdout.contains("Recommended: a top-up of 6 now")
    expect ran == saved_report("seized-up")
  })
}

test "a top-up is found where a minority likes to keep many tokens" with scenarios {
  with_tool(() => {
    ran = run_on(spenders_and_savers(), "--trials 4")
    expect ran.stdout.contains("Recommended: a top-up of 5 now, no dues and no cap.")
    expect ran == saved_report("spenders-and-savers")
  })
}

test "one hoarder doesn't hide the top-up that everyone else needs" with scenarios {
  var hoarded = seized_up()
  hoarded.kinds[2].balances = [800, 3, 4, 0, 4, 0, 2, 7]
  with_tool(() => {
    ran = run_on(hoarded, "--grants 9 --dues 0 --caps none --trials 8 --min-success 65")
    expect ran.stdout.contains("Recommended: a top-up of 7 now")
    expect ran == saved_report("one-hoarder")
  })
}

test "a levy above the average balance is found where half have every token" with scenarios {
  with_tool(() => {
    ran = run_on(uneven_glut(60), "--trials 4")
    expect ran.stdout.contains("Recommended: a levy of 48 now, no dues and a cap of 11.")
    expect ran == saved_report("uneven-glut")
  })
}
