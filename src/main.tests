// How to run the real main on a simulated machine. The tests that do are in end_to_end/, with a
// file for each subject.
import json
import server/scenarios { CommandResult, run_command }
import ./circle { Kind, Tokens }
import ./end_to_end/circles {
  comfortable, dormant, frugal, maple_street, maple_street_with, pair, running_pair, seized_up,
  seized_up_balances, spenders_and_savers, three_grants, uneven_glut,
}

pub fn with_tool(scene: fn()) { scenarios.run(main, autostart: false, scene) }

// Runs the command with this circle on its standard input.
pub fn run_on(circle: Circle, options: Str) -> CommandResult {
  run_command("- {options}", input: json.encode(circle))
}

const reports = embed "end_to_end/reports/"

// Returns the result of a run that prints just this file of end_to_end/reports/.
pub fn saved_report(name: Str, exit_code: Int = 0) -> CommandResult {
  (_, bytes) = reports.first_where(saved => saved.0 == "{name}.txt") else panic("no such report")
  CommandResult { exit_code, stdout: bytes.utf8() else panic("a report is text") }
}

// Returns the result of a run that's refused with this message.
pub fn refusal(message: Str) -> CommandResult {
  CommandResult { exit_code: 2, stderr: "sitters: {message}\n" }
}

// Returns the table that --all prints, without the featured policy's marker.
pub fn every_policy(report: Str) -> Text {
  rows = report.cut_text("Every policy\n").1 else panic("the report has no table of every policy")
  rows.replace(">", " ")
}

// Of 104 wishes, 66% takes 69 evenings out. The goer needs 69 tokens for that, and with any more
// the sitter fills up too soon.
test "the only grant that's good enough is found without --grants" with scenarios {
  with_tool(() => {
    ran = run_on(
      pair(sitters_plenty: 138),
      "--dues 0 --caps none --years 2 --trials 1 --min-success 66",
    )
    expect ran.exit_code == 0
    expect ran.stdout.starts_with("""
      2 families over 2 years: 103 policies, with 1 trial each (seed 1).

      Recommended: a grant of 69 tokens, no dues and no cap.
      A family enjoys 17.3 evenings out a year, which is 66.3% of its wishes.
      This gives every kind of family 66% of its wishes or more.
      In year 2, the circle as a whole gets only 32.6% of its wishes.

      """)
  })
}

test "giving the grants leaves all the default dues and caps" with scenarios {
  with_tool(() => {
    report = run_on(maple_street(), "--grants 6-14 --years 1 --trials 2").stdout
    expect report.starts_with("42 families over 1 year: 144 policies, with 2 trials each")
    expect report.cut_text("Other dues\n").1 == """
         Grant  Dues   Cap  Tokens   Out  Success  Hoarded  No sitter  Left out
      >      9     0  none     9.1  24.6    85.7%     8.2%       6.0%
             9     1  none     8.2  24.6    85.7%     8.2%       6.0%
             9     2  none     7.3  24.1    83.9%    10.9%       5.1%  Single parents
             9     4  none     5.6  22.3    77.6%    18.7%       3.7%  Shift workers, Single parents

      Other caps
         Grant  Dues   Cap  Tokens   Out  Success  Hoarded  No sitter  Left out
      >      9     0  none     9.1  24.6    85.7%     8.2%       6.0%
             9     0    25     9.1  24.6    85.6%     8.2%       6.1%
             9     0    20     9.1  24.4    85.1%     6.7%       8.1%
             9     0    15     9.1  23.9    83.2%     4.0%      12.7%

      """
  })
}

test "a dormant kind is allowed, and counts as served" with scenarios {
  with_tool(() => {
    with_dormant = Circle { kinds: pair().kinds + [dormant] }
    ran = run_on(
      with_dormant,
      "--grants 30 --dues 1 --caps none --years 1 --trials 1 --min-success 50",
    )
    expect ran == saved_report("dormant-kind")
  })
}

// A cap of 20 cuts a top-up of 30 short, and leaves the sitter no room to earn.
test "a top-up stops at the cap" with scenarios {
  with_tool(() => {
    ran = run_on(
      running_pair(3, 2),
      "--grants 1 --dues 0 --caps none,20 --top-ups 0,10,30 --years 1 --trials 1 --min-success 50 --all",
    )
    expect ran == saved_report("top-up-at-the-cap")
  })
}

// Dues bring the sitter below the cap in the 12th week. Neither family has room for a top-up.
test "a family that's over the cap keeps its tokens, and no one-off wins a tie" with scenarios {
  with_tool(() => {
    ran = run_on(
      running_pair(60, 30),
      "--grants 1 --dues 26 --caps 25 --top-ups 0,5 --levies 35 --years 1 --trials 1",
    )
    expect ran == saved_report("over-the-cap", exit_code: 1)
  })
}

test "a tie goes to the smallest one-off, and to a top-up before a levy" with scenarios {
  with_tool(() => {
    away = Kind { ..dormant, name: "Away", balances: [65_534, 0] }
    with_away = Circle { kinds: running_pair(60, 1).kinds + [away] }
    ran = run_on(
      with_away,
      "--grants 1,2 --dues 0 --caps none --top-ups 2,3 --levies 2,4 --years 1 --trials 1",
    )
    expect ran == saved_report("tied-one-offs")
  })
}

test "a levy takes no more than a family has, and the closest policy breaks a tie the same way"
    with scenarios {
  with_tool(() => {
    options = "--grants 1 --dues 0 --caps none --years 1 --trials 2"
    ran = run_on(running_pair(1, 0), "{options} --levies 1000,2000")
    expect ran.exit_code == 1
    expect ran.stdout.contains("The closest is a levy of 1,000 now, no dues and no cap.")
    expect ran.stdout.contains("The circle holds 1 token today, and would start with 0.\n")
    expect ran.stdout.contains("2 opening + 0 granted - 2 in dues - 0 departed = 0 held.\n")

    // With one row, there's no table of one-offs.
    expect run_on(running_pair(1, 0), "{options} --levies 1").stdout.ends_with("held.\n")
  })
}

test "a circle that has seized up is rescued by a default top-up" with scenarios {
  with_tool(() => {
    ran = run_on(seized_up(), "--years 1 --trials 2")
    expect ran == saved_report("seized-up")
  })
}

test "a flooded circle gets a levy, and --all runs from the largest levy up" with scenarios {
  with_tool(() => {
    flooded = maple_street_with([
      [15, 10, 13, 19, 4, 32, 19, 23, 19, 24, 18, 24, 24, 23, 17, 27],
      [14, 15, 15, 19, 8, 18, 15, 9, 19, 18],
      [31, 22, 26, 24, 44, 22, 36, 10],
      [13, 17, 11, 5],
      [14, 18, 14, 14],
    ])
    ran = run_on(
      flooded,
      "--grants 9,10 --dues 0,1 --caps none,15,30 --top-ups 0,5 --levies 0,6-9 --years 2 --trials 3 --all",
    )
    expect ran == saved_report("flooded")
  })
}

test "a plain policy that's nearly as good as a levy is featured" with scenarios {
  with_tool(() => {
    lists = "--levies 0,1,2 --grants 7,8,9 --dues 0,1 --caps none,20"
    options = "--years 5 --trials 4 --min-success 65 --prefer-plain 1"
    ran = run_on(comfortable(), "{lists} {options}")
    expect ran == saved_report("plain-instead-of-levy")
  })
}

test "a new circle can prefer a plain policy to dues" with scenarios {
  with_tool(() => {
    options = "--grants 12,13 --dues 0,1 --caps none,20 --years 3 --trials 3 --min-success 55"
    ran = run_on(maple_street(), "{options} --prefer-plain 15")
    expect ran == saved_report("plain-instead-of-dues")
  })
}

const one_year = "--dues 0 --years 1 --trials 1"

// The goer goes out 9 times, or 10 with the top-up.
test "a plain policy can cost exactly N%, and a tie goes to the lowest grant" with scenarios {
  with_tool(() => {
    options = "--top-ups 0,1 --grants 2,5 --caps none {one_year} --min-success 10 --all"
    ran = run_on(running_pair(9, 0), "{options} --prefer-plain 10")
    expect ran == saved_report("plain-at-the-allowance")
  })
}

test "a plain policy that costs over N% isn't recommended" with scenarios {
  with_tool(() => {
    options = "--top-ups 0,1 --grants 2,5 --caps none {one_year} --min-success 10 --all"
    ran = run_on(running_pair(9, 0), "{options} --prefer-plain 9")
    expect ran == saved_report("plain-over-the-allowance")
  })
}

test "a circle that has seized up still gets its top-up" with scenarios {
  with_tool(() => {
    lists = "--top-ups 0,7,8 --grants 9,10 --dues 0 --caps none"
    options = "--years 2 --trials 3 --min-success 40 --prefer-plain 10"
    ran = run_on(seized_up(), "{lists} {options}")
    expect ran == saved_report("plain-seized-up")
  })
}

test "a policy with a cap that nobody reaches isn't plain" with scenarios {
  with_tool(() => {
    options = "--top-ups 0,1 --grants 2 --caps 1000 {one_year} --min-success 10"
    ran = run_on(running_pair(9, 0), "{options} --prefer-plain 100")
    expect ran == saved_report("plain-unreached-cap")
  })
}

test "with no usual pick, the closest policy is shown even if it isn't plain" with scenarios {
  with_tool(() => {
    options = "--top-ups 0,1 --grants 2 --caps none {one_year}"
    ran = run_on(running_pair(9, 0), "{options} --prefer-plain 100")
    expect ran == saved_report("plain-no-usual-pick", exit_code: 1)
  })
}

const near_ties = "--levies 0,1,2 --dues 0 --caps none --trials 4 --min-success 71"

// Of the plain policies, a grant of 8 gives the most evenings out, but single parents get 70.4% of
// their wishes. A grant of 7 leaves them out too, and one of 9 doesn't.
test "a plain policy that leaves a kind out is never recommended" with scenarios {
  with_tool(() => {
    ran = run_on(comfortable(), "{near_ties} --grants 7-10 --prefer-plain 1")
    expect ran.exit_code == 0
    expect ran.stdout.contains("""
      Recommended: no top-up or levy, a newcomer's grant of 9 tokens, no dues and no cap.
      A family enjoys 23.6 evenings out a year, which is 80.4% of its wishes.
      This gives every kind of family 71% of its wishes or more.
      The circle holds 489 tokens today, and would start with 489.
      Without --prefer-plain, it would be a levy of 1 now, a newcomer's grant of 10 tokens, no dues and no cap, with 23.8 evenings out a year.
      """)

    // A grant of 10 serves every kind, but costs over 1%.
    options = "{near_ties} --grants 8,10"
    usual = run_on(comfortable(), "{options}")
    expect usual.stdout.contains("Recommended: a levy of 1 now,")
    expect run_on(comfortable(), "{options} --prefer-plain 1") == usual
  })
}

test "--prefer-plain changes nothing if the usual pick is plain" with scenarios {
  with_tool(() => {
    options = "{three_grants} --min-success 0"
    expect run_on(pair(), "{options} --prefer-plain 100") == run_on(pair(), "{options}")
  })
}

// These are enough policies for a sweep.
test "--prefer-plain only moves the marker in the table of every policy" with scenarios {
  with_tool(() => {
    options = "--levies 0-2 --grants 1-20 --dues 0,1 --caps none,20 --years 2 --trials 2 --min-success 60 --all"
    usual = run_on(comfortable(), "{options}").stdout
    plain = run_on(comfortable(), "{options} --prefer-plain 5").stdout
    expect plain.contains("Without --prefer-plain")
    expect plain.lines()[0] == usual.lines()[0]
    expect every_policy(plain) == every_policy(usual)
  })
}

test "a circle that nobody leaves isn't advised a grant" with scenarios {
  with_tool(() => {
    ran = run_on(spenders_and_savers(), "--top-ups 5 --dues 0 --caps none --trials 4")
    expect ran.stdout.starts_with("""
      22 families over 5 years: 1 policy, with 4 trials each (seed 1).

      Recommended: a top-up of 5 now, no dues and no cap.
      A family enjoys 19.4 evenings out a year, which is 92.0% of its wishes.
      This gives every kind of family 70% of its wishes or more.
      The circle holds 292 tokens today, and would start with 402.
      No active kind has stays_years, so the newcomer's grant wasn't put to the test.

      """)
  })
}

test "an untested grant is the only warning for a fall of just 5%, and a year at just the minimum"
    with scenarios {
  with_tool(() => {
    ran = run_on(
      running_pair(60, 20),
      "--top-ups 0 --dues 2 --caps none --years 1 --trials 1 --min-success 100",
    )
    expect ran == saved_report("no-warning-at-the-limits")
  })
}

// Tries every mix of two kinds that go out, sit, do both or neither, and that leave or stay.
test "a grant is advised just if someone who matters can get it" with scenarios {
  is_running = each(false, true)
  kinds = ["First", "Second"].map(name => Kind {
    ..frugal,
    name,
    wish_percent: each(0, 40),
    sit_percent: each(0, 70),
    stays_years: if each(false, true) { 1 } else { none },
    balances: if is_running { [1, 4] } else { none },
  })

  active = kinds.filter(kind => kind.wish_percent + kind.sit_percent > 0)
  is_tested = not is_running
    or (if active.is_empty() { kinds } else { active }).any(kind => kind.stays_years == 1)
  described = Circle { kinds }
  options =
    "--caps none --dues 0 --years 1 --trials 1 {if is_running { "--top-ups 0" } else { "" }}"
  with_tool(() => {
    by_default = run_on(described, "{options} --min-success 0").stdout
    expect by_default.contains(if is_tested { ": 5 policies," } else { ": 1 policy," })

    given = run_on(described, "{options} --grants 0,1,3,9 --min-success 100 --all").stdout
    expect given.contains(": 4 policies,")
    for report in [by_default, given] {
      expect report.contains("grant of ") == is_tested
      expect report.contains("the newcomer's grant wasn't put to the test.\n") == not is_tested
    }

    // Skipping the other grants loses nothing, since all have the same figures from Out onward.
    if not is_tested {
      figures = every_policy(given).lines()[1..].map(row => row.words().list()[5..].join(" "))
      expect figures.size == 4 and Set.of(figures).size == 1
    }
  })
}

// Success rises every year, but would be under 3% by year 12.
test "dues that are draining the circle get a warning" with scenarios {
  with_tool(() => {
    ran = run_on(uneven_glut(40), "--levies 20 --dues 0,1 --caps none --trials 16")
    expect ran == saved_report("draining-dues")
  })
}

test "a bad year is named, after the supply and before the usual pick" with scenarios {
  with_tool(() => {
    ran = run_on(
      seized_up(),
      "--top-ups 0,8 --grants 9,17 --dues 0 --caps none --trials 32 --min-success 55 --prefer-plain 20",
    )
    expect ran == saved_report("bad-year")
  })
}

test "a top-up is found where a minority likes to keep many tokens" with scenarios {
  with_tool(() => {
    ran = run_on(spenders_and_savers(), "--trials 4")
    expect ran == saved_report("spenders-and-savers")
  })
}

test "one hoarder doesn't hide the top-up that everyone else needs" with scenarios {
  var balances = seized_up_balances()
  balances[2][0] = 800
  hoarded = maple_street_with(balances)
  with_tool(() => {
    ran = run_on(hoarded, "--grants 9 --dues 0 --caps none --trials 8 --min-success 65")
    expect ran == saved_report("one-hoarder")
  })
}

test "a levy above the average balance is found where half have every token" with scenarios {
  with_tool(() => {
    ran = run_on(uneven_glut(60), "--trials 4")
    expect ran == saved_report("uneven-glut")
  })
}

test "a circle whose kinds are all dormant takes its defaults from them" with scenarios {
  away = Kind {
    ..dormant,
    name: "Away",
    free_evenings: [:fri],
    plenty: 4,
    stays_years: 1,
    balances: [0, 7],
  }

  with_tool(() => {
    ran = run_on(Circle { kinds: [away] }, "--years 1 --trials 1")
    expect ran == saved_report("all-dormant")
  })
}

test "dormant families don't hide the rescue, and still count in the report" with scenarios {
  set_time_limit(120s)  // A plenty above 255 rules out the sweep.

  majority = Kind { ..dormant, families: 43, plenty: 1000, balances: List.filled(43, Tokens(100)) }
  described = Circle { kinds: seized_up().kinds + [majority] }
  with_tool(() => {
    ran = run_on(described, "--years 1 --trials 1")
    expect ran == saved_report("dormant-majority")
  })
}

// What a dormant kind has and wants.
data Savings { reserve: Tokens, plenty: Tokens, balances: [Tokens; 5] } where reserve < plenty

// The dormant families outnumber the others, and may leave, or be free when the others trade.
test "a dormant kind's savings never change what's tried or recommended" (
  savings: Savings,
  is_running: Bool,
  leaves: Bool,
  is_first: Bool,
) with scenarios {
  variants = [savings, Savings { reserve: 0, plenty: 1, balances: [0; 5] }].map(its => {
    active = Kind { ..frugal, balances: if is_running { [1, 4] } else { none } }

    idle = Kind {
      ..dormant,
      families: 5,
      free_evenings: [:fri],
      reserve: its.reserve,
      plenty: its.plenty,
      stays_years: if leaves { 1 } else { none },
      balances: if is_running { copy its.balances[..] } else { none },
    }

    Circle { kinds: if is_first { [idle, active] } else { [active, idle] } }
  })

  with_tool(() => {
    advice = variants.map(described => {
      ran = run_on(described, "--years 1 --trials 1 --min-success 40 --all")

      // Only the column of tokens counts what the dormant families hold.
      rows = every_policy(ran.stdout).lines().map(row => {
        var cells = row.words().list()
        _ = cells.remove(if is_running { 4 } else { 3 })
        cells.join(" ")
      })

      (ran.exit_code, ran.stdout.lines()[..5].join("\n"), rows)
    })

    expect advice[0] == advice[1]
  })
}
