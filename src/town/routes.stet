// Divides a town's lots into routes.
pub module

import ./streets { Count, Lot, Streets }

pub data Route {
  number: Count,
  first_meter: Count,  // Meters are numbered from 1, route by route.
  lots: List<Lot>,     // in the order that the reader walks them
}

// Each route is a compact district, and their sizes differ by at most one lot.
pub fn divide(town: Streets, take lots: List<Lot>, route_count: Count) -> List<Route> {
  require route_count <= lots.size

  var routes = List<Route>()
  add_routes(edit routes, town, edit lots, route_count)
  routes
}

// Cuts the district in two across its longer side, until each part is one route.
fn add_routes(edit routes: List<Route>, town: Streets, edit district: [Lot], route_count: Count) {
  if route_count == 1 {
    district.sort_by(lot => walking_order(lot))
    first_meter = if routes.last() is some(last) { last.first_meter + last.lots.size } else { 1 }
    routes.push(Route { number: routes.size + 1, first_meter, lots: copy district })
    return
  }

  if is_wide(town, district) {
    district.sort_by(lot => (lot.block().0, lot.block().1, lot.column, lot.row))
  } else {
    district.sort_by(lot => (-lot.block().1, lot.column, lot.row))
  }

  first_count = route_count / 2
  cut = district.size * first_count / route_count
  add_routes(edit routes, town, edit district[..cut], first_count)
  add_routes(edit routes, town, edit district[cut..], route_count - first_count)
}

fn is_wide(town: Streets, district: [Lot]) -> Bool {
  centres = district.map(lot => town.centre(lot))
  spread(centres.map(point => point.east)) >= spread(centres.map(point => point.north))
}

fn spread(values: [F64]) -> F64 {
  var low = values[0], high = values[0]
  for value in values {
    low = min(low, value)
    high = max(high, value)
  }

  high - low
}

// The reader starts in the north, and goes along one street and back along the next.
fn walking_order(lot: Lot) -> (Int, Int, Int) {
  (-lot.street(), if lot.street().floor_mod(2) == 0 { lot.column } else { -lot.column }, lot.row)
}
