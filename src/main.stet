import cli
import file_changes
import io
import time
import faults/history { Kind }
import faults/inject { Rate, Rates }
import faults/register { Digits }
import readers/finished { Finished }
import scoring/limits { AlarmCount, Limits, Percent }
import town/calendar { Calendar, Season }
import town/routes
import town/schedule { Interval }
import town/streets { Count }
import usage/model { Typical }
import writers/held { Arrived, Changed }
import writers/origin { Foreign }
import writers/output { Occupied, Output }
import ./defaults
import ./generate { Plan }
import ./messages { give_up, give_up_at, program }
import ./score

// Writes a made-up town's meter-reading books into FOLDER, with a map and an answer key.
// With --score, it marks a validator's findings against the books and key in FOLDER instead.
data Options {
  folder: cli.File,
  seed: u64?,  // the same seed gives the same files (1 by default)
  meters: Count?,  // the size of the town (1200 by default)
  routes: Count?,  // each route gets a book (6 by default)
  digits: List<Digits>,  // a register width in the mix, which is 4, 5 and 6 by default
  usage: Typical?,  // a typical household's units in a month (120 by default)
  start: Season?,  // the first season (spring by default)
  year: time.Year?,  // the year in which it begins (2025 by default)
  seasons: Count?,  // the span, with three months in each season (8 by default)
  interval: Interval?,  // the months from one visit to the next, from 1 to 12 (1 by default)
  rollover_rate: Rate?,  // the share of meters that roll over (0.05 by default)
  swap_rate: Rate?,  // the share of readings with two digits swapped (0.005 by default)
  stuck_rate: Rate?,  // the share of meters that stick for 3 to 6 visits (0.03 by default)
  replace: Bool,  // replace the files of an earlier run in FOLDER
  score: cli.File?,  // score this CSV file, which has the columns meter, visit and maybe kind
  list: Bool,  // with --score, list the faults that weren't caught and the false alarms
  min_caught: Percent?,  // with --score, exit with 3 if under P percent of any kind were caught
  max_false_alarms: AlarmCount?,  // with --score, exit with 3 if there are over N false alarms
}
  where score is not none or (routes else defaults.routes) <= (meters else defaults.meters),
    "--routes is more than --meters, and each route needs a meter"

Options is cli.Cli {
  folder as "FOLDER",
  start as "--start",
  interval as "--every N",
  rollover_rate as "--rollover-rate RATE",
  swap_rate as "--swap-rate RATE",
  stuck_rate as "--stuck-rate RATE",
  score as "--score FINDINGS",
  min_caught as "--min-caught P"
}

// Refuses a mix of the options that make a town and those that score one. A town's options are
// optional, with no default in `Options`, so that this notices one even if it has its default
// value.
fn Options.check_mode(self) {
  making: List<(Literal, Bool)> = [
    ("--seed", @seed is not none),
    ("--meters", @meters is not none),
    ("--routes", @routes is not none),
    ("--digits", not @digits.is_empty()),
    ("--usage", @usage is not none),
    ("--start", @start is not none),
    ("--year", @year is not none),
    ("--seasons", @seasons is not none),
    ("--every", @interval is not none),
    ("--rollover-rate", @rollover_rate is not none),
    ("--swap-rate", @swap_rate is not none),
    ("--stuck-rate", @stuck_rate is not none),
    ("--replace", @replace),
  ]
  for (name, is_given) in making {
    if is_given and @score is not none {
      fail cli.invalid(program, "{name} can't be used with --score, which makes no town")
    }
  }

  scoring: List<(Literal, Bool)> = [
    ("--list", @list),
    ("--min-caught", @min_caught is not none),
    ("--max-false-alarms", @max_false_alarms is not none),
  ]
  for (name, is_given) in scoring {
    if is_given and @score is none { fail cli.invalid(program, "{name} needs --score") }
  }
}

fn Options.plan(self) -> Plan uses nothing {
  claim if succeeds { generate.has_room(result) }

  // The last visit is at the very end of the span, so no month goes unread. The two defaults are
  // written out, so that this checks them too.
  claim if succeeds {
    result.interval == (@interval else 1)
      and result.visit_count() * result.interval == 3 * (@seasons else 8)
  }

  claim if succeeds {
    result.typical == (@usage else defaults.usage)
      and (@digits.is_empty() or result.widths == @digits)
  }

  typical = @usage else defaults.usage
  widths = if @digits.is_empty() { defaults.digits } else { @digits }
  interval = @interval else defaults.interval
  for digits in widths {
    if not generate.is_wide_enough(digits, typical, interval) {
      fail cli.invalid(program, too_narrow(digits, typical, interval))
    }
  }

  span = Calendar.of(
    @start else defaults.start,
    @year else defaults.year,
    @seasons else defaults.seasons,
  ) else fail cli.invalid(program, "--year and --seasons go past the year 9999")
  if span.month_count % interval != 0 {
    fail cli.invalid(
      program,
      "the span's {span.month_count} months aren't a multiple of --every {interval}",
    )
  }

  Plan {
    seed: @seed else defaults.seed,
    meter_count: @meters else defaults.meters,
    route_count: @routes else defaults.routes,
    widths,
    calendar: span,
    interval,
    typical,
    rates: Rates {
      rollover: @rollover_rate else defaults.rollover_rate,
      swap: @swap_rate else defaults.swap_rate,
      stuck: @stuck_rate else defaults.stuck_rate,
    },
  }
}

fn too_narrow(digits: Digits, typical: Typical, interval: Interval) -> LogLine {
  if interval == 1 {
    "a month at --usage {typical} may not fit in {digits} digits: raise --digits or lower --usage"
  } else {
    "{interval} months at --usage {typical} may not fit in {digits} digits: raise --digits, or lower --usage or --every"
  }
}

fn summary(plan: Plan, faults: [Kind]) -> Text {
  meters = plan.meter_count.with_noun("meter", "meters")
  route_count = plan.route_count.with_noun("route", "routes")
  rollovers = faults.count(kind => kind == :rollover).with_noun("rollover", "rollovers")
  swaps = faults.count(kind => kind == :swap).with_noun("swap", "swaps")
  stuck = faults.count(kind => kind == :stuck).with_noun("stuck meter", "stuck meters")
  "{meters} on {route_count}, each read {plan.visit_count() + 1} times: {rollovers}, {swaps}, {stuck}"
}

// The folder isn't touched until the town has been laid out, which an absurd size doesn't survive.
claim before Output.open(_, _) { routes.divide returned _ }

// Only opening the folder removes anything, and it replaces a run only if the user asked it to.
claim never uses files except [
  Output.open,
  file_changes.save_many,
  file_changes.SaveBatch.stage,
  files.read,
  Finished.open,
]

// No save replaces anything.
claim before file_changes.SaveBatch.stage(_, _, _, options, _) { options.overwrite == :nothing }

claim before Output.open(_, replace) {
  any cli.read<Options>(_, _, _, _, _) returned options { replace == options.replace }
}

// A command that scores never opens the folder for writing.
claim before Output.open(_, _) {
  any cli.read<Options>(_, _, _, _, _) returned options { options.score is none }
}

fn main() -> u8 {
  options = cli.read<Options>(program) catch e { return cli.report(e) }
  options.check_mode() catch e { return cli.report(e) }
  if options.score is some(findings) {
    demands = Limits { min_caught: options.min_caught, max_false_alarms: options.max_false_alarms }
    return score.run(options.folder.path(), findings.path(), options.list, demands)
  }

  plan = options.plan() catch e { return cli.report(e) }
  town = generate.lay_out(plan)
  faults = generate.write_town(town, Output.open(options.folder.path(), options.replace)) catch e {
    return match e {
      Occupied(occupied) =>
        give_up("the folder already has {occupied.name}: choose another, or pass --replace")
      Foreign(foreign) =>
        give_up_at(foreign.name, "isn't from an earlier run: move it, or choose another folder")
      Arrived(arrived) =>
        give_up_at(arrived.name, "appeared during the run: move it, or choose another folder")
      Changed(changed) => give_up("{changed}")
      io.Error(reason) => give_up("{reason}")
    }
  }

  Console.print(summary(plan, faults))
  0
}
