import cli
import io
import time
import faults/history { Kind }
import faults/inject { Rate, Rates }
import faults/register { Digits }
import town/calendar { Calendar, Season }
import town/routes
import town/streets { Count }
import usage/model { Typical }
import writers/output { Foreign, Occupied, Output }
import ./generate { Plan }

// Writes a made-up town's meter-reading books into FOLDER, with a map and an answer key.
data Options {
  folder: cli.File,
  seed: u64 = 1,               // the same seed gives the same files
  meters: Count = 1200,        // the size of the town
  routes: Count = 6,           // each route gets a book
  digits: List<Digits>,        // a register width in the mix, which is 4, 5 and 6 by default
  usage: Typical = 120,        // a typical household's units in a month
  start: Season = :spring,     // the first season
  year: time.Year = 2025,      // the year in which it begins
  seasons: Count = 8,          // the span, with three visits in each season
  rollover_rate: Rate = 0.05,  // the share of meters that roll over
  swap_rate: Rate = 0.005,     // the share of readings with two digits swapped
  stuck_rate: Rate = 0.03,     // the share of meters that stick for 3 to 6 visits
  replace: Bool,               // replace the files of an earlier run in FOLDER
} where routes <= meters, "--routes is more than --meters, and each route needs a meter"

Options is cli.Cli {
  folder as "FOLDER",
  start as "--start",
  rollover_rate as "--rollover-rate RATE",
  swap_rate as "--swap-rate RATE",
  stuck_rate as "--stuck-rate RATE"
}

const default_widths: List<Digits> = [4, 5, 6]

fn Options.plan(self) -> Plan uses nothing {
  claim if succeeds { generate.has_room(result) }
  claim if succeeds {
    result.typical == @usage and (@digits.is_empty() or result.widths == @digits)
  }

  widths = if @digits.is_empty() { default_widths } else { @digits }
  for digits in widths {
    if not generate.is_wide_enough(digits, @usage) {
      fail cli.invalid(
        "meterbooks",
        "a month at --usage {@usage} may not fit in {digits} digits: raise --digits or lower --usage",
      )
    }
  }

  span = Calendar.of(@start, @year, @seasons)
    else fail cli.invalid("meterbooks", "--year and --seasons go past the year 9999")
  Plan {
    seed: @seed,
    meter_count: @meters,
    route_count: @routes,
    widths,
    calendar: span,
    typical: @usage,
    rates: Rates { rollover: @rollover_rate, swap: @swap_rate, stuck: @stuck_rate },
  }
}

fn summary(plan: Plan, faults: [Kind]) -> Text {
  meters = plan.meter_count.with_noun("meter", "meters")
  route_count = plan.route_count.with_noun("route", "routes")
  rollovers = faults.count(kind => kind == :rollover).with_noun("rollover", "rollovers")
  swaps = faults.count(kind => kind == :swap).with_noun("swap", "swaps")
  stuck = faults.count(kind => kind == :stuck).with_noun("stuck meter", "stuck meters")
  "{meters} on {route_count}, each read {plan.calendar.visit_count + 1} times: {rollovers}, {swaps}, {stuck}"
}

// The folder isn't touched until the town has been laid out, which an absurd size doesn't survive.
claim before Output.open(_, _) { routes.divide returned _ }

// Only opening the folder removes anything, and it replaces a run only if the user asked it to.
claim never uses files except [Output.open, io.save, io.save_with]

claim before Output.open(_, replace) {
  any cli.read<Options>(_, _, _, _, _) returned options { replace == options.replace }
}

fn main() -> u8 {
  options = cli.read<Options>("meterbooks") catch e { return cli.report(e) }
  plan = options.plan() catch e { return cli.report(e) }
  town = generate.lay_out(plan)
  faults = generate.write_town(town, Output.open(options.folder.path(), options.replace)) catch e {
    return match e {
      Occupied(occupied) => io.report(
        1,
        "meterbooks: the folder already has {occupied.name}: choose another, or pass --replace",
      )
      Foreign(foreign) => io.report(
        1,
        "meterbooks: {foreign.name} isn't from an earlier run: move it, or choose another folder",
      )
      io.Error(reason) => io.report(1, "meterbooks: {reason}")
    }
  }

  Console.print(summary(plan, faults))
  0
}
