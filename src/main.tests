// Tests the options that make a town.
import server/scenarios { read_file, run_command }
import ./harness { files_in, old_town, run_ok, with_tool }

table Mistake   | options: Str                        | message: Str {
  no_meters     | "--meters 0"                        | "at least 1"
  no_routes     | "--routes 0"                        | "at least 1"
  no_seasons    | "--seasons 0"                       | "at least 1"
  empty_route   | "--meters 2 --routes 3"             | "each route needs a meter"
  tiny_town     | "--meters 5"                        | "--routes is more than --meters"
  one_digit     | "--digits 1"                        | "from 2 to 18"
  too_wide      | "--digits 19"                       | "from 2 to 18"
  too_narrow    | "--digits 5 --digits 3 --usage 250" | "may not fit in 3 digits"
  no_usage      | "--usage 0"                         | "from 1 to 10^12"
  high_rate     | "--swap-rate 1.01"                  | "from 0 to 1"
  negative_rate | "--stuck-rate -0.1"                 | "from 0 to 1"
  no_rate       | "--rollover-rate nan"               | "--rollover-rate"
  too_late      | "--year 9999"                       | "past the year 9999"
  never_read    | "--every 0"                         | "--every: must be from 1 to 12"
  too_seldom    | "--every 13 --seasons 13"           | "--every: must be from 1 to 12"
  part_month    | "--every 1.5"                       | "--every"
  uneven        | "--every 2 --seasons 3"             | "9 months aren't a multiple of --every 2"
  past_the_span | "--every 12 --seasons 1"            | "3 months aren't a multiple of --every 12"
  too_much_used | "--every 2 --digits 3 --usage 125"  | "lower --usage or --every"
  might_not_fit | "--every 12 --usage 209"            | "may not fit in 4 digits"
}

test "a wrong option is refused before anything is written" with scenarios {
  with_tool(
    () => for mistake in Mistake.all {
      outcome = run_command("out {mistake.options}")
      expect outcome.exit_code == 2 and outcome.stderr.contains(mistake.message)
      expect read_file("out/route-01.csv") is none
    }
  )
}

test "a wrong option leaves an earlier run alone, even with --replace" with scenarios {
  with_tool(() => {
    run_ok("out {old_town}")
    before = files_in("out")
    for mistake in Mistake.all {
      expect run_command("out --replace {mistake.options}").exit_code == 2
      expect files_in("out") == before
    }
  })
}

// Each option that has a default, with the values that stand for it.
const default_values: List<(Text, List<Text>)> = [
  ("--seed", ["{defaults.seed}"]),
  ("--meters", ["{defaults.meters}"]),
  ("--routes", ["{defaults.routes}"]),
  ("--digits", defaults.digits.map(digits => "{digits}")),
  ("--usage", ["{defaults.usage}"]),
  ("--start", [defaults.start.name]),
  ("--year", ["{defaults.year}"]),
  ("--seasons", ["{defaults.seasons}"]),
  ("--every", ["{defaults.interval}"]),
  ("--rollover-rate", ["{defaults.rollover_rate}"]),
  ("--swap-rate", ["{defaults.swap_rate}"]),
  ("--stuck-rate", ["{defaults.stuck_rate}"]),
]

// The help's words for them, such as "(6 by default)" or "is 4, 5 and 6 by default".
fn in_words(values: [Text]) -> Text {
  last = values[values.size - 1]
  if values.size == 1 { return "({last} by default)" }
  "is {values[..values.size - 1].join(", ")} and {last} by default"
}

test "the help gives each option's default" with scenarios {
  with_tool(() => {
    help = run_command("--help").stdout
    lines = help.lines().filter(line => line.contains("by default"))
    expect lines.size == default_values.size
    for at, (option, values) in default_values {
      expect lines[at].trim().starts_with("{option} ")
      expect lines[at].contains(in_words(values))
    }
  })
}

test "naming every default makes the same town as naming none" with scenarios {
  options = default_values.flat_map(((option, values)) => values.map(value => "{option} {value}"))
  with_tool(() => {
    run_ok("named {options.join(" ")}")
    run_ok("unnamed")
    expect files_in("named") == files_in("unnamed")
  })
}
