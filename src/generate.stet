// Joins the layers: a town, its usage, the faults in its readings, and the files.
import random
import faults/answers
import faults/history { Kind }
import faults/inject { Rates }
import faults/register { Digits }
import town/calendar { Calendar }
import town/routes { Route }
import town/schedule { Interval }
import town/streets { Count, Streets }
import usage/model { Model, Typical }
import writers/map
import writers/output { Output }
import writers/tables { Meter }

pub data Plan {
  seed: u64,
  meter_count: Count,
  route_count: Count,
  widths: List<Digits>,  // Each meter's register is drawn from these.
  calendar: Calendar,
  interval: Interval,
  typical: Typical,
  rates: Rates,
}

// Not counting the opening visit.
pub fn Plan.visit_count(self) -> Size { @calendar.month_count / @interval }

// Every meter can be given a register, and any visit's consumption fits whichever it gets.
pub spec fn has_room(plan: Plan) -> Bool {
  plan.widths.size > 0
    and every digits in plan.widths { is_wide_enough(digits, plan.typical, plan.interval) }
}

// Whether a visit's consumption is sure to be below the register's size, whatever the seed.
pub fn is_wide_enough(digits: Digits, typical: Typical, interval: Interval) -> Bool {
  model.peak_factor * typical * interval < register.size(digits)
}

// Each layer has a seed of its own, so other fault rates leave the town and its usage as they were.
type Simulation { plan: Plan, streets: Streets, usage: Model, fault_seed: u64 }
  claim has_room(@plan) and @usage.typical == @plan.typical

fn Simulation.new(plan: Plan) -> Simulation {
  proved require has_room(plan)
  claim identical(result.plan, plan)

  var seeds = random.new(plan.seed)
  town_seed = seeds.next()
  usage_seed = seeds.next()
  Simulation {
    plan,
    streets: Streets.new(town_seed),
    usage: Model.new(usage_seed, plan.typical),
    fault_seed: seeds.next(),
  }
}

fn Simulation.meter(self, route: Route, stop: Size) -> Meter {
  claim @plan.widths.has(result.history.digits)
  claim result.number == route.first_meter + stop and result.route == route.number
  claim identical(result.home, @streets.centre(route.lots[stop]))

  // Its readings count what the model says is used at that very place, on its route's dates.
  spec all_dates = @plan.calendar.dates(route.number, @plan.route_count)
  claim result.dates.size == @plan.visit_count() + 1
  claim every visit, date in result.dates { date == all_dates[visit * @plan.interval] }
  spec used = @usage.consumption(result.number, result.home, all_dates)
  claim result.history.visits.size == result.dates.size
  claim every at in 0..@plan.visit_count() {
    result.history.visits[at + 1].consumption
      == used[at * @plan.interval..(at + 1) * @plan.interval].sum()
  }

  claim result.yearly_usage == used.sum() / @plan.calendar.years()

  number = route.first_meter + stop
  home = @streets.centre(route.lots[stop])
  dates = @plan.calendar.dates(route.number, @plan.route_count)
  monthly = @usage.consumption(number, home, dates)
  consumption = schedule.visit_consumption(monthly, @plan.interval, @plan.visit_count())

  var rng = random.stream(@fault_seed, number)
  digits = rng.choice(@plan.widths) else panic("a plan has a register width")
  Meter {
    number,
    route: route.number,
    home,
    dates: schedule.visit_dates(dates, @plan.interval, @plan.visit_count()),
    history: inject.inject(edit rng, digits, consumption, @plan.rates),
    yearly_usage: monthly.sum() / @plan.calendar.years(),
  }
}

// Two plans with the same seed and typical usage have the same streets and usage model, whatever
// their widths, rates and intervals. By the claims of `Simulation.meter`, a meter's place and true
// usage come from those two, its route and the calendar.
pub proof fn streets_and_model_depend_only_on_seed_and_usage(a: Plan, b: Plan) {
  require has_room(a), has_room(b), a.seed == b.seed, a.typical == b.typical
  claim identical(Simulation.new(a).streets, Simulation.new(b).streets)
  claim identical(Simulation.new(a).usage, Simulation.new(b).usage)
}

// Another interval gives the same streets and routes, and the same position and yearly usage for
// the meter at any stop. The map is drawn from just those. Nothing calls this, which is here for
// its claim.
pub fn lemma_layout_and_yearly_usage_ignore_interval(
  plan: Plan,
  interval: Interval,
  at: Size,
  stop: Size,
) -> ProofOnly<Bool> {
  proved require has_room(plan), has_room(Plan { ..plan, interval })
  claim result

  one = lay_out(plan)
  other = lay_out(Plan { ..plan, interval })
  a = one.simulation.meter(one.routes[at], stop)
  b = other.simulation.meter(other.routes[at], stop)
  proof_only(
    identical(one.simulation.streets, other.simulation.streets)
      and one.routes == other.routes
      and identical(a.home, b.home)
      and a.yearly_usage == b.yearly_usage
  )
}

// A town that has been laid out, and whose meters have yet to be read.
pub type Town { simulation: Simulation, routes: List<Route> }

// Neither this nor `write_town` has a clock, or any source of chance but the seed, so the same plan
// gives the same files.
pub fn lay_out(plan: Plan) -> Town uses nothing {
  proved require has_room(plan)

  simulation = Simulation.new(plan)
  lots = simulation.streets.lots(plan.meter_count)
  all_routes = routes.divide(simulation.streets, lots, plan.route_count)
  Town { simulation, routes: all_routes }
}

// Writes the books a meter at a time, so that a large town's readings needn't fit in memory.
// Returns the kind of each fault in the key.
pub fn write_town(town: Town, take out: Output) -> List<Kind> uses files {
  claim before Output.finish_with_key(_, _) {
    Output.save_map returned _ and Output.save_book never failed
  }

  var key: Text = tables.key_header, kinds = List<Kind>(), yearly = List<Int>()
  for route in town.routes {
    out.save_book(route.number, town.routes.size, add => {
      add(tables.book_header)
      for stop in 0..route.lots.size {
        meter = town.simulation.meter(route, stop)
        add(tables.book_rows(meter))
        yearly.push(meter.yearly_usage)
        for fault in answers.list_faults(meter.history) {
          key.add(tables.key_row(meter, fault))
          kinds.push(fault.kind)
        }
      }
    })
  }

  out.save_map(map.draw(town.simulation.streets, town.routes, yearly))
  out.finish_with_key(key)
  kinds
}
