// How the options and the circle are read.
import server/scenarios { run_command, write_file }
import ../main { run_on, saved_report, with_tool }
import ./circles { maple_street, maple_street_json, pair, three_grants }

test "of an option that's given twice, the last counts" with scenarios {
  with_tool(() => {
    expect run_on(pair(), "--grants 1 --years 9 {three_grants}") == run_on(pair(), three_grants)
  })
}

test "a list that's given twice is replaced, and isn't added to" with scenarios {
  with_tool(() => {
    ran = run_on(
      maple_street(),
      "--grants 1-5 --grants 9,10 --dues 0 --caps none --years 2 --trials 3 --seed 7",
    )
    expect ran.stdout.contains("2 policies, with 3 trials each (seed 7).")
    expect ran == saved_report("grants-given-twice", exit_code: 1)
  })
}

test "the seed decides the report, wherever the circle comes from" with scenarios {
  with_tool(() => {
    options = "--grants 9 --dues 1 --caps 20 --years 1 --trials 2"
    write_file("maple.json", maple_street_json)
    first = run_command("maple.json {options}")
    expect first.stdout.starts_with("42 families over 1 year: 1 policy, with 2 trials each")
    expect run_command("- {options}", input: maple_street_json) == first
    expect run_command("maple.json {options} --seed 2").stdout.lines()[1..]
      != first.stdout.lines()[1..]
  })
}
