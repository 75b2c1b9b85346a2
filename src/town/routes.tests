type SmallCount = Int where 1 <= it <= 400

test "every meter has its own lot, on exactly one of a town's even routes" (
  seed: u64,
  a: SmallCount,
  b: SmallCount,
) {
  meter_count = max(a, b)
  route_count = min(a, b)
  town = Streets.new(seed)
  routes = divide(town, town.lots(meter_count), route_count)
  expect routes.size == route_count

  var seen = Set<Lot>()
  for at, route in routes {
    expect route.number == at + 1 and route.first_meter == seen.size + 1
    expect meter_count / route_count <= route.lots.size <= meter_count.ceil_div(route_count)
    seen.extend(route.lots)
  }

  expect seen.size == meter_count
  expect seen == Set.of(town.lots(meter_count))
}

test "a reader's next meter is usually a few steps away" {
  town = Streets.new(each(1, 2, 3))
  for route in divide(town, town.lots(1200), 6) {
    var walked = 0.0
    for at in 1..route.lots.size {
      from = town.centre(route.lots[at - 1])
      to = town.centre(route.lots[at])
      walked += ((to.east - from.east).powi(2) + (to.north - from.north).powi(2)).sqrt()
    }

    expect walked / F64(route.lots.size) < 60.0
  }
}
