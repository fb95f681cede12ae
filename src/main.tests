// How to run the real main on a simulated machine. The tests that do are in end_to_end/, with a
// file for each subject.
import json
import server/scenarios { CommandResult, run_command }
import ./circle { Kind, Tokens }
import ./end_to_end/circles {
  dormant, frugal, pair, running_pair, seized_up, spenders_and_savers, uneven_glut,
}

pub fn with_tool(scene: fn()) { scenarios.run(main, autostart: false, scene) }

// Runs the command with this circle on its standard input.
pub fn run_on(circle: Circle, options: Str) -> CommandResult {
  run_command("- {options}", input: json.encode(circle))
}

const reports = embed "end_to_end/reports/"

// Returns the result of a run that prints just this file of end_to_end/reports/.
pub fn saved_report(name: Str, exit_code: Int = 0) -> CommandResult {
  (_, bytes) = reports.first_where(saved => saved.0 == "{name}.txt") else panic("no such report")
  CommandResult { exit_code, stdout: bytes.utf8() else panic("a report is text") }
}

// Returns the result of a run that's refused with this message.
pub fn refusal(message: Str) -> CommandResult {
  CommandResult { exit_code: 2, stderr: "sitters: {message}\n" }
}

// Returns the table that --all prints, without the featured policy's marker.
pub fn every_policy(report: Str) -> Text {
  rows = report.cut_text("Every policy\n").1 else panic("the report has no table of every policy")
  rows.replace(">", " ")
}

test "a dormant kind is allowed, and counts as served" with scenarios {
  with_tool(() => {
    with_dormant = Circle { kinds: pair().kinds + [dormant] }
    ran = run_on(
      with_dormant,
      "--grants 30 --dues 1 --caps none --years 1 --trials 1 --min-success 50",
    )
    expect ran == saved_report("dormant-kind")
  })
}

test "a circle that nobody leaves isn't advised a grant" with scenarios {
  with_tool(() => {
    ran = run_on(spenders_and_savers(), "--top-ups 5 --dues 0 --caps none --trials 4")
    expect ran.stdout.starts_with("""
      22 families over 5 years: 1 policy, with 4 trials each (seed 1).

      Recommended: a top-up of 5 now, no dues and no cap.
      A family enjoys 19.4 evenings out a year, which is 92.0% of its wishes.
      This gives every kind of family 70% of its wishes or more.
      The circle holds 292 tokens today, and would start with 402.
      No active kind has stays_years, so the newcomer's grant wasn't put to the test.

      """)
  })
}

test "an untested grant is the only warning for a fall of just 5%, and a year at just the minimum"
    with scenarios {
  with_tool(() => {
    ran = run_on(
      running_pair(60, 20),
      "--top-ups 0 --dues 2 --caps none --years 1 --trials 1 --min-success 100",
    )
    expect ran == saved_report("no-warning-at-the-limits")
  })
}

// Tries every mix of two kinds that go out, sit, do both or neither, and that leave or stay.
test "a grant is advised just if someone who matters can get it" with scenarios {
  is_running = each(false, true)
  kinds = ["First", "Second"].map(name => Kind {
    ..frugal,
    name,
    wish_percent: each(0, 40),
    sit_percent: each(0, 70),
    stays_years: if each(false, true) { 1 } else { none },
    balances: if is_running { [1, 4] } else { none },
  })

  active = kinds.filter(kind => kind.wish_percent + kind.sit_percent > 0)
  is_tested = not is_running
    or (if active.is_empty() { kinds } else { active }).any(kind => kind.stays_years == 1)
  described = Circle { kinds }
  options =
    "--caps none --dues 0 --years 1 --trials 1 {if is_running { "--top-ups 0" } else { "" }}"
  with_tool(() => {
    by_default = run_on(described, "{options} --min-success 0").stdout
    expect by_default.contains(if is_tested { ": 5 policies," } else { ": 1 policy," })

    given = run_on(described, "{options} --grants 0,1,3,9 --min-success 100 --all").stdout
    expect given.contains(": 4 policies,")
    for report in [by_default, given] {
      expect report.contains("grant of ") == is_tested
      expect report.contains("the newcomer's grant wasn't put to the test.\n") == not is_tested
    }

    // Skipping the other grants loses nothing, since all have the same figures from Out onward.
    if not is_tested {
      figures = every_policy(given).lines()[1..].map(row => row.words().list()[5..].join(" "))
      expect figures.size == 4 and Set.of(figures).size == 1
    }
  })
}

// Success rises every year, but would be under 3% by year 12.
test "dues that are draining the circle get a warning" with scenarios {
  with_tool(() => {
    ran = run_on(uneven_glut(40), "--levies 20 --dues 0,1 --caps none --trials 16")
    expect ran == saved_report("draining-dues")
  })
}

test "a bad year is named, after the supply and before the usual pick" with scenarios {
  with_tool(() => {
    ran = run_on(
      seized_up(),
      "--top-ups 0,8 --grants 9,17 --dues 0 --caps none --trials 32 --min-success 55 --prefer-plain 20",
    )
    expect ran == saved_report("bad-year")
  })
}

test "a circle whose kinds are all dormant takes its defaults from them" with scenarios {
  away = Kind {
    ..dormant,
    name: "Away",
    free_evenings: [:fri],
    plenty: 4,
    stays_years: 1,
    balances: [0, 7],
  }

  with_tool(() => {
    ran = run_on(Circle { kinds: [away] }, "--years 1 --trials 1")
    expect ran == saved_report("all-dormant")
  })
}

test "dormant families don't hide the rescue, and still count in the report" with scenarios {
  set_time_limit(120s)  // A plenty above 255 rules out the sweep.

  majority = Kind { ..dormant, families: 43, plenty: 1000, balances: List.filled(43, Tokens(100)) }
  described = Circle { kinds: seized_up().kinds + [majority] }
  with_tool(() => {
    ran = run_on(described, "--years 1 --trials 1")
    expect ran == saved_report("dormant-majority")
  })
}

// What a dormant kind has and wants.
data Savings { reserve: Tokens, plenty: Tokens, balances: [Tokens; 5] } where reserve < plenty

// The dormant families outnumber the others, and may leave, or be free when the others trade.
test "a dormant kind's savings never change what's tried or recommended" (
  savings: Savings,
  is_running: Bool,
  leaves: Bool,
  is_first: Bool,
) with scenarios {
  variants = [savings, Savings { reserve: 0, plenty: 1, balances: [0; 5] }].map(its => {
    active = Kind { ..frugal, balances: if is_running { [1, 4] } else { none } }

    idle = Kind {
      ..dormant,
      families: 5,
      free_evenings: [:fri],
      reserve: its.reserve,
      plenty: its.plenty,
      stays_years: if leaves { 1 } else { none },
      balances: if is_running { copy its.balances[..] } else { none },
    }

    Circle { kinds: if is_first { [idle, active] } else { [active, idle] } }
  })

  with_tool(() => {
    advice = variants.map(described => {
      ran = run_on(described, "--years 1 --trials 1 --min-success 40 --all")

      // Only the column of tokens counts what the dormant families hold.
      rows = every_policy(ran.stdout).lines().map(row => {
        var cells = row.words().list()
        _ = cells.remove(if is_running { 4 } else { 3 })
        cells.join(" ")
      })

      (ran.exit_code, ran.stdout.lines()[..5].join("\n"), rows)
    })

    expect advice[0] == advice[1]
  })
}
