fn plan_with(seed: u64) -> Plan {
  Plan {
    seed,
    meter_count: 80,
    route_count: 2,
    widths: [4, 5, 6],
    calendar: Calendar.of(:spring, 2025, 4) else panic("that's in range"),
    interval: 1,
    typical: 120,
    rates: Rates { rollover: 0.5, swap: 0.1, stuck: 0.5 },
  }
}

test "the seed reaches the streets, the usage and the faults" {
  one = Simulation.new(plan_with(1))
  other = Simulation.new(plan_with(each(0, 2, 1 + (1 << 32))))
  lot = streets.Lot { column: 20, row: 20 }
  expect one.streets.centre(lot) != other.streets.centre(lot)

  home = one.streets.centre(lot)
  dates = one.plan.calendar.dates(1, 1)
  expect one.usage.consumption(1, home, dates) != other.usage.consumption(1, home, dates)
  expect one.fault_seed != other.fault_seed
}

test "one route's faults aren't repeated on the next" {
  simulation = Simulation.new(plan_with(1))
  all_routes = routes.divide(simulation.streets, simulation.streets.lots(80), 2)
  stuck = all_routes.map(route => List.filled_by(40, stop => {
    answers.list_faults(simulation.meter(route, stop).history).filter(fault => fault.kind == :stuck)
  }))

  expect stuck[0] != stuck[1]
}
