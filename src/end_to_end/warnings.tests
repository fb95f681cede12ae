// The conclusion's warnings: a supply that hasn't settled, a bad year, and an untested grant.
import server/scenarios
import ../circle { Circle, Kind }
import ../main { every_policy, run_on, saved_report, with_tool }
import ./circles { frugal, neighbors, running_pair, seized_up, spenders_and_savers, uneven_glut }

// Success rises every year, but would be under 3% by year 12.
test "dues that are draining the circle get a warning" with scenarios {
  with_tool(() => {
    ran = run_on(uneven_glut(40), "--levies 20 --dues 0,1 --caps none --trials 16")
    expect ran.stdout.contains("The supply hasn't settled: tokens per family go from 6.0 to 5.0")
    expect ran == saved_report("draining-dues")
  })
}

test "any rise from no tokens at all gets a warning" with scenarios {
  broke = Kind { ..neighbors("All", [0; 8]), stays_years: 1 }
  with_tool(() => {
    ran = run_on(
      Circle { kinds: [broke] },
      "--top-ups 0 --grants 0,8 --dues 0 --caps none --years 1 --trials 4 --min-success 20",
    )
    expect ran.stdout.contains("The supply hasn't settled: tokens per family go from 0.0 to 5.4")
    expect ran == saved_report("supply-from-nothing")
  })
}

test "a bad year is named, after the supply and before the usual pick" with scenarios {
  with_tool(() => {
    ran = run_on(
      seized_up(),
      "--top-ups 0,8 --grants 9,17 --dues 0 --caps none --trials 32 --min-success 55 --prefer-plain 20",
    )
    expect ran.stdout.contains("In year 1, the circle as a whole gets only 45.5% of its wishes.")
    expect ran == saved_report("bad-year")
  })
}

test "an untested grant is the only warning for a fall of just 5%, and a year at just the minimum"
    with scenarios {
  with_tool(() => {
    ran = run_on(
      running_pair(60, 20),
      "--top-ups 0 --dues 2 --caps none --years 1 --trials 1 --min-success 100",
    )
    expect ran.stdout.contains("wasn't put to the test")
    expect ran == saved_report("no-warning-at-the-limits")
  })
}

test "a circle that nobody leaves isn't advised a grant" with scenarios {
  with_tool(() => {
    ran = run_on(spenders_and_savers(), "--top-ups 5 --dues 0 --caps none --trials 4")
    expect ran.stdout.starts_with("""
      22 families over 5 years: 1 policy, with 4 trials each (seed 1).

      Recommended: a top-up of 5 now, no dues and no cap.
      A family enjoys 19.4 evenings out a year, which is 92.0% of its wishes.
      This gives every kind of family 70% of its wishes or more.
      The circle holds 292 tokens today, and would start with 402.
      No active kind has stays_years, so the newcomer's grant wasn't put to the test.

      """)
  })
}

// Tries every mix of two kinds that go out, sit, do both or neither, and that leave or stay.
test "a grant is advised just if someone who matters can get it" with scenarios {
  is_running = each(false, true)
  kinds = ["First", "Second"].map(name => Kind {
    ..frugal,
    name,
    wish_percent: each(0, 40),
    sit_percent: each(0, 70),
    stays_years: if each(false, true) { 1 } else { none },
    balances: if is_running { [1, 4] } else { none },
  })

  active = kinds.filter(kind => kind.wish_percent + kind.sit_percent > 0)
  is_tested = not is_running
    or (if active.is_empty() { kinds } else { active }).any(kind => kind.stays_years == 1)
  described = Circle { kinds }
  options =
    "--caps none --dues 0 --years 1 --trials 1 {if is_running { "--top-ups 0" } else { "" }}"
  with_tool(() => {
    by_default = run_on(described, "{options} --min-success 0").stdout
    expect by_default.contains(if is_tested { ": 5 policies," } else { ": 1 policy," })

    given = run_on(described, "{options} --grants 0,1,3,9 --min-success 100 --all").stdout
    expect given.contains(": 4 policies,")
    for report in [by_default, given] {
      expect report.contains("grant of ") == is_tested
      expect report.contains("the newcomer's grant wasn't put to the test.\n") == not is_tested
    }

    // Skipping the other grants loses nothing, since all have the same figures from Out onward.
    if not is_tested {
      figures = every_policy(given).lines()[1..].map(row => row.words().list()[5..].join(" "))
      expect figures.size == 4 and Set.of(figures).size == 1
    }
  })
}
