// Tests the options that make a town.
import server/scenarios { read_file, run_command }
import ./harness { files_in, old_town, run_ok, with_tool }

table Mistake   | options: Str                        | message: Str {
  no_meters     | "--meters 0"                        | "at least 1"
  no_routes     | "--routes 0"                        | "at least 1"
  no_seasons    | "--seasons 0"                       | "at least 1"
  empty_route   | "--meters 2 --routes 3"             | "each route needs a meter"
  tiny_town     | "--meters 5"                        | "--routes is more than --meters"
  one_digit     | "--digits 1"                        | "from 2 to 18"
  too_wide      | "--digits 19"                       | "from 2 to 18"
  too_narrow    | "--digits 5 --digits 3 --usage 250" | "may not fit in 3 digits"
  no_usage      | "--usage 0"                         | "from 1 to 10^12"
  high_rate     | "--swap-rate 1.01"                  | "from 0 to 1"
  negative_rate | "--stuck-rate -0.1"                 | "from 0 to 1"
  no_rate       | "--rollover-rate nan"               | "--rollover-rate"
  too_late      | "--year 9999"                       | "past the year 9999"
  never_read    | "--every 0"                         | "--every: must be from 1 to 12"
  too_seldom    | "--every 13 --seasons 13"           | "--every: must be from 1 to 12"
  part_month    | "--every 1.5"                       | "--every"
  uneven        | "--every 2 --seasons 3"             | "9 months aren't a multiple of --every 2"
  past_the_span | "--every 12 --seasons 1"            | "3 months aren't a multiple of --every 12"
  too_much_used | "--every 2 --digits 3 --usage 125"  | "lower --usage or --every"
  might_not_fit | "--every 12 --usage 209"            | "may not fit in 4 digits"
}

test "a wrong option is refused before anything is written" with scenarios {
  with_tool(
    () => for mistake in Mistake.all {
      outcome = run_command("out {mistake.options}")
      expect outcome.exit_code == 2 and outcome.stderr.contains(mistake.message)
      expect read_file("out/route-01.csv") is none
    }
  )
}

test "a wrong option leaves an earlier run alone, even with --replace" with scenarios {
  with_tool(() => {
    run_ok("out {old_town}")
    before = files_in("out")
    for mistake in Mistake.all {
      expect run_command("out --replace {mistake.options}").exit_code == 2
      expect files_in("out") == before
    }
  })
}
