// These tests run the real main on a simulated machine.
import server/scenarios { CommandResult, read_file, run_command }

fn with_tool(scene: fn()) {
  scenarios.run(main, autostart: false, files: [("notes", "mine")], scene)
}

fn saved(path: Str) -> Text { read_file(path) else panic("{path} wasn't written") }

fn run_ok(arguments: Str) {
  outcome = run_command(arguments)
  expect outcome.stderr == "" and outcome.exit_code == 0
}

test "each route gets a book, with an opening visit and three in each season" with scenarios {
  with_tool(() => {
    run_ok("out --meters 5 --routes 2 --seasons 3 --start autumn --year 2030")
    first = saved("out/route-01.csv")
    second = saved("out/route-02.csv")
    expect first.lines().size == 1 + 2 * 10 and second.lines().size == 1 + 3 * 10
    expect first.lines()[0] == "meter,east_m,north_m,digits,visit,date,reading"
    expect first.contains(",0,2030-09-01,") and second.contains(",9,2031-06-15,")
    expect read_file("out/route-03.csv") is none
  })
}

table Mistake   | options: Str                        | message: Str {
  no_meters     | "--meters 0"                        | "at least 1"
  no_routes     | "--routes 0"                        | "at least 1"
  no_seasons    | "--seasons 0"                       | "at least 1"
  empty_route   | "--meters 2 --routes 3"             | "each route needs a meter"
  one_digit     | "--digits 1"                        | "from 2 to 18"
  too_wide      | "--digits 19"                       | "from 2 to 18"
  too_narrow    | "--digits 5 --digits 3 --usage 250" | "may not fit in 3 digits"
  no_usage      | "--usage 0"                         | "from 1 to 10^12"
  high_rate     | "--swap-rate 1.01"                  | "from 0 to 1"
  negative_rate | "--stuck-rate -0.1"                 | "from 0 to 1"
  no_rate       | "--rollover-rate nan"               | "--rollover-rate"
  too_late      | "--year 9999"                       | "past the year 9999"
}

test "a wrong option is refused before anything is written" with scenarios {
  with_tool(
    () => for mistake in Mistake.all {
      outcome = run_command("out {mistake.options}")
      expect outcome.exit_code == 2 and outcome.stderr.contains(mistake.message)
      expect read_file("out/route-01.csv") is none
    }
  )
}

test "a folder that can't be made is reported" with scenarios {
  with_tool(() => {
    outcome = run_command("notes")
    expect outcome.exit_code == 1 and outcome.stderr.starts_with("meterbooks: ")
    expect saved("notes") == "mine"
  })
}
