// Kinds that neither go out nor sit count in the report, but not in what's tried or advised.
import server/scenarios
import ../circle { Circle, Kind, Tokens }
import ../main { every_policy, run_on, saved_report, with_tool }
import ./circles { dormant, frugal, pair, running_pair, seized_up }

// What a dormant kind has and wants.
data Savings { reserve: Tokens, plenty: Tokens, balances: [Tokens; 5] } where reserve < plenty

test "a dormant kind is allowed, and counts as served" with scenarios {
  with_tool(() => {
    with_dormant = Circle { kinds: pair().kinds + [dormant] }
    ran = run_on(
      with_dormant,
      "--grants 30 --dues 1 --caps none --years 1 --trials 1 --min-success 50",
    )
    expect ran.stdout.contains("Dormant         2     0.0   0.0   0.0   100.0%")
    expect ran == saved_report("dormant-kind")
  })
}

test "dormant families don't hide the rescue, and still count in the report" with scenarios {
  set_time_limit(120s)  // A plenty above 255 rules out the sweep.

  majority = Kind { ..dormant, families: 43, plenty: 1000, balances: List.filled(43, Tokens(100)) }
  described = Circle { kinds: seized_up().kinds + [majority] }
  with_tool(() => {
    ran = run_on(described, "--years 1 --trials 1")
    expect ran.stdout.contains("85 families")
    expect ran.stdout.contains("Recommended: a top-up of 7 now")
    expect ran == saved_report("dormant-majority")
  })
}

// The goer's Friday is listed twice, and counts once.
test "dormant families that leave move the supply, but don't put the grant to the test"
    with scenarios {
  away = Kind { ..dormant, name: "Away", families: 6, stays_years: 1, balances: [5, 5, 5, 5, 5, 5] }
  var kinds = running_pair(52, 0).kinds + [away]
  kinds[0].free_evenings = [:fri, :fri]
  with_tool(() => {
    ran = run_on(Circle { kinds }, "--top-ups 0 --dues 0 --caps none --years 1 --trials 2")
    expect ran.stdout.contains("tokens per family go from 10.3 to 8.3")
    expect ran.stdout.contains("the newcomer's grant wasn't put to the test")
    expect ran == saved_report("only-dormant-leave")
  })
}

test "a circle whose kinds are all dormant takes its defaults from them" with scenarios {
  away = Kind {
    ..dormant,
    name: "Away",
    free_evenings: [:fri],
    plenty: 4,
    stays_years: 1,
    balances: [0, 7],
  }

  with_tool(() => {
    ran = run_on(Circle { kinds: [away] }, "--years 1 --trials 1")
    expect ran.stdout.contains("168 policies")
    expect ran == saved_report("all-dormant")
  })
}

// The dormant families outnumber the others, and may leave, or be free when the others trade.
test "a dormant kind's savings never change what's tried or recommended" (
  savings: Savings,
  is_running: Bool,
  leaves: Bool,
  is_first: Bool,
) with scenarios {
  variants = [savings, Savings { reserve: 0, plenty: 1, balances: [0; 5] }].map(its => {
    active = Kind { ..frugal, balances: if is_running { [1, 4] } else { none } }

    idle = Kind {
      ..dormant,
      families: 5,
      free_evenings: [:fri],
      reserve: its.reserve,
      plenty: its.plenty,
      stays_years: if leaves { 1 } else { none },
      balances: if is_running { copy its.balances[..] } else { none },
    }

    Circle { kinds: if is_first { [idle, active] } else { [active, idle] } }
  })

  with_tool(() => {
    advice = variants.map(described => {
      ran = run_on(described, "--years 1 --trials 1 --min-success 40 --all")

      // Only the column of tokens counts what the dormant families hold.
      rows = every_policy(ran.stdout).lines().map(row => {
        var cells = row.words().list()
        _ = cells.remove(if is_running { 4 } else { 3 })
        cells.join(" ")
      })

      (ran.exit_code, ran.stdout.lines()[..5].join("\n"), rows)
    })

    expect advice[0] == advice[1]
  })
}
