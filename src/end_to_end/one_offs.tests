// What a top-up or a levy does to a running circle, and how they're ranked and listed.
import server/scenarios
import ../circle { Circle, Kind }
import ../main { run_on, saved_report, with_tool }
import ./circles { dormant, maple_street_with, running_pair }

// A cap of 20 cuts a top-up of 30 short, and leaves the sitter no room to earn.
test "a top-up stops at the cap" with scenarios {
  with_tool(() => {
    ran = run_on(
      running_pair(3, 2),
      "--grants 1 --dues 0 --caps none,20 --top-ups 0,10,30 --years 1 --trials 1 --min-success 50 --all",
    )
    expect ran.stdout.contains("+30      1     0    20    20.0")
    expect ran == saved_report("top-up-at-the-cap")
  })
}

// Dues bring the sitter below the cap in the 12th week. Neither family has room for a top-up.
test "a family that's over the cap keeps its tokens, and no one-off wins a tie" with scenarios {
  with_tool(() => {
    ran = run_on(
      running_pair(60, 30),
      "--grants 1 --dues 26 --caps 25 --top-ups 0,5 --levies 35 --years 1 --trials 1",
    )
    expect ran.stdout.contains(
      "The closest is no top-up or levy, dues of 26 a year and a cap of 25."
    )
    expect ran.stdout.contains("The circle holds 90 tokens today, and would start with 90.")
    expect ran == saved_report("over-the-cap", exit_code: 1)
  })
}

test "a levy takes no more than a family has, and the closest policy breaks a tie the same way"
    with scenarios {
  with_tool(() => {
    options = "--grants 1 --dues 0 --caps none --years 1 --trials 2"
    ran = run_on(running_pair(1, 0), "{options} --levies 1000,2000")
    expect ran.exit_code == 1
    expect ran.stdout.contains("The closest is a levy of 1,000 now, no dues and no cap.")
    expect ran.stdout.contains("The circle holds 1 token today, and would start with 0.\n")
    expect ran.stdout.contains("2 opening + 0 granted - 2 in dues - 0 departed = 0 held.\n")

    // With one row, there's no table of one-offs.
    expect run_on(running_pair(1, 0), "{options} --levies 1").stdout.ends_with("held.\n")
  })
}

test "a tie goes to the smallest one-off, and to a top-up before a levy" with scenarios {
  with_tool(() => {
    away = Kind { ..dormant, name: "Away", balances: [65_534, 0] }
    with_away = Circle { kinds: running_pair(60, 1).kinds + [away] }
    ran = run_on(
      with_away,
      "--grants 1,2 --dues 0 --caps none --top-ups 2,3 --levies 2,4 --years 1 --trials 1",
    )
    expect ran.stdout.contains("Recommended: a top-up of 2 now, no dues and no cap.")
    expect ran == saved_report("tied-one-offs")
  })
}

test "a flooded circle gets a levy, and --all runs from the largest levy up" with scenarios {
  with_tool(() => {
    flooded = maple_street_with([
      [15, 10, 13, 19, 4, 32, 19, 23, 19, 24, 18, 24, 24, 23, 17, 27],
      [14, 15, 15, 19, 8, 18, 15, 9, 19, 18],
      [31, 22, 26, 24, 44, 22, 36, 10],
      [13, 17, 11, 5],
      [14, 18, 14, 14],
    ])
    ran = run_on(
      flooded,
      "--grants 9,10 --dues 0,1 --caps none,15,30 --top-ups 0,5 --levies 0,6-9 --years 2 --trials 3 --all",
    )
    expect ran.stdout.contains("Recommended: a levy of 7 now")
    expect ran == saved_report("flooded")
  })
}
