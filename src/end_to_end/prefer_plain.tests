// When --prefer-plain replaces the usual pick, and when it doesn't.
import server/scenarios
import ../main { every_policy, run_on, saved_report, with_tool }
import ./circles { comfortable, maple_street, pair, running_pair, seized_up, three_grants }

const one_year = "--dues 0 --years 1 --trials 1"

const near_ties = "--levies 0-2 --dues 0 --caps none --trials 4 --min-success 71"

test "a plain policy that's nearly as good as a levy is featured" with scenarios {
  with_tool(() => {
    lists = "--levies 0,1,2 --grants 7,8,9 --dues 0,1 --caps none,20"
    options = "--years 5 --trials 4 --min-success 65 --prefer-plain 1"
    ran = run_on(comfortable(), "{lists} {options}")
    expect ran.stdout.contains("Recommended: no top-up or levy")
    expect ran.stdout.contains("Without --prefer-plain, it would be a levy of 1 now")
    expect ran == saved_report("plain-instead-of-levy")
  })
}

test "a new circle can prefer a plain policy to dues" with scenarios {
  with_tool(() => {
    options = "--grants 12,13 --dues 0,1 --caps none,20 --years 3 --trials 3 --min-success 55"
    ran = run_on(maple_street(), "{options} --prefer-plain 15")
    expect ran.stdout.contains("Recommended: a grant of 12 tokens, no dues and no cap.")
    expect ran.stdout.contains("it would be a grant of 12 tokens, dues of 1 a year")
    expect ran == saved_report("plain-instead-of-dues")
  })
}

// The goer goes out 9 times, or 10 with the top-up.
test "a plain policy can cost exactly N%, and a tie goes to the lowest grant" with scenarios {
  with_tool(() => {
    options = "--top-ups 0,1 --grants 2,5 --caps none {one_year} --min-success 10 --all"
    ran = run_on(running_pair(9, 0), "{options} --prefer-plain 10")
    expect ran.stdout.contains("Recommended: no top-up or levy, no dues and no cap.")
    expect ran.stdout.contains(">        0      2")
    expect ran == saved_report("plain-at-the-allowance")
  })
}

test "a plain policy that costs over N% isn't recommended" with scenarios {
  with_tool(() => {
    options = "--top-ups 0,1 --grants 2,5 --caps none {one_year} --min-success 10 --all"
    ran = run_on(running_pair(9, 0), "{options} --prefer-plain 9")
    expect ran.stdout.contains("Recommended: a top-up of 1 now, no dues and no cap.")
    expect ran == saved_report("plain-over-the-allowance")
  })
}

test "a circle that has seized up still gets its top-up" with scenarios {
  with_tool(() => {
    lists = "--top-ups 0,7,8 --grants 9,10 --dues 0 --caps none"
    options = "--years 2 --trials 3 --min-success 40 --prefer-plain 10"
    ran = run_on(seized_up(), "{lists} {options}")
    expect ran.stdout.contains("Recommended: a top-up of 7 now")
    expect ran == saved_report("plain-seized-up")
  })
}

// Of the plain policies, a grant of 8 gives the most evenings out, but single parents get 70.4% of
// their wishes. A grant of 7 leaves them out too, and one of 9 doesn't.
test "a plain policy that leaves a kind out is never recommended" with scenarios {
  with_tool(() => {
    ran = run_on(comfortable(), "{near_ties} --grants 7-10 --prefer-plain 1")
    expect ran.stdout.contains("Recommended: no top-up or levy, a newcomer's grant of 9 tokens")
    expect ran == saved_report("plain-leaves-a-kind-out")

    // A grant of 10 serves every kind, but costs over 1%.
    options = "{near_ties} --grants 8,10"
    usual = run_on(comfortable(), options)
    expect usual.stdout.contains("Recommended: a levy of 1 now,")
    expect run_on(comfortable(), "{options} --prefer-plain 1") == usual
  })
}

test "a policy with a cap that nobody reaches isn't plain" with scenarios {
  with_tool(() => {
    options = "--top-ups 0,1 --grants 2 --caps 1000 {one_year} --min-success 10"
    ran = run_on(running_pair(9, 0), "{options} --prefer-plain 100")
    expect ran.stdout.contains("Recommended: a top-up of 1 now, no dues and a cap of 1,000.")
    expect ran == saved_report("plain-unreached-cap")
  })
}

test "with no usual pick, the closest policy is shown even if it isn't plain" with scenarios {
  with_tool(() => {
    options = "--top-ups 0,1 --grants 2 --caps none {one_year}"
    ran = run_on(running_pair(9, 0), "{options} --prefer-plain 100")
    expect ran.stdout.contains("The closest is a top-up of 1 now, no dues and no cap.")
    expect ran == saved_report("plain-no-usual-pick", exit_code: 1)
  })
}

test "--prefer-plain changes nothing if the usual pick is plain" with scenarios {
  with_tool(() => {
    options = "{three_grants} --min-success 0"
    expect run_on(pair(), "{options} --prefer-plain 100") == run_on(pair(), options)
  })
}

// These are enough policies for a sweep.
test "--prefer-plain only moves the marker in the table of every policy" with scenarios {
  with_tool(() => {
    options = "--levies 0-2 --grants 1-20 --dues 0,1 --caps none,20 --years 2 --trials 2 --min-success 60 --all"
    usual = run_on(comfortable(), options).stdout
    plain = run_on(comfortable(), "{options} --prefer-plain 5").stdout
    expect plain.contains("Without --prefer-plain")
    expect plain.lines()[0] == usual.lines()[0]
    expect every_policy(plain) == every_policy(usual)
  })
}
