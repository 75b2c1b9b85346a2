// Draws the town as SVG, with each meter's lot shaded by its yearly usage.
pub module

import colors { Color }
import markup
import town/routes { Route }
import town/streets { Lot, Point, Streets }

// The town is fitted into a square, between the title and the legend. These are in pixels.
const margin = 40.0
const title_height = 100.0
const town_side = 920.0

// The first line of every map, by which an earlier run's is recognized.
pub const opening_tag = `<svg xmlns="http://www.w3.org/2000/svg" viewBox="0 0 1000 1120" font-family="sans-serif" font-size="15" fill="#33302b">`

// From pale sand for the lowest usage to deep blue for the highest.
const palette = [(252, 244, 196), (170, 220, 180), (66, 180, 196), (36, 108, 172), (22, 36, 102)]

// `yearly` has each meter's usage, in the order of their numbers.
pub fn draw(town: Streets, all_routes: [Route], yearly: [Int]) -> Text {
  require yearly.size == all_routes.sum(route => route.lots.size)

  low = yearly.min() else panic("a town has a meter")
  high = yearly.max() else panic("a town has a meter")
  view = View.fitting(town, all_routes)

  var lots: Html = "", borders: Html = "", labels: Html = ""
  for route in all_routes {
    for stop, lot in route.lots {
      meter = route.first_meter + stop
      usage = yearly[meter - 1]
      color = shade(if high == low { 0.5 } else { F64(usage - low) / F64(high - low) })
      lots.add("""
        <polygon points="{view.outline(town, lot)}" fill="{color}"><title>Meter {meter}, route {route.number}: {usage} a year</title></polygon>

        """)
    }

    borders.add("<path d=\"{view.border(town, route)}\"/>\n")
    labels.add(view.label(town, route))
  }

  meters = yearly.size.with_noun("meter", "meters")
  route_count = all_routes.size.with_noun("route", "routes")
  drawing: Html = """
    <rect width="1000" height="1120" fill="#fbfaf7"/>
    <text x="40" y="52" font-size="28" font-weight="bold">Yearly usage by meter</text>
    <text x="40" y="78">{meters} on {route_count}. North is up.</text>
    <g stroke="#8c887e" stroke-opacity="0.6" stroke-width="{pixels(0.7 * view.scale)}">
    {lots}</g>
    <g fill="none" stroke="#b5432e" stroke-linecap="round" stroke-width="{pixels(view.border_width())}">
    {borders}</g>
    <g text-anchor="middle" font-weight="bold">
    {labels}</g>
    {legend(low, high)}
    {view.scale_bar()}

    """
  "{opening_tag}\n{drawing.xml()}</svg>\n"
}

// `share` runs from 0 to 1.
fn shade(share: F64) -> Color {
  position = share * F64(palette.size - 1)
  at = position.to_int_clamped(0, palette.size - 2)
  from = palette[at]
  to = palette[at + 1]
  part = position - F64(at)
  colors.rgb(blend(from.0, to.0, part), blend(from.1, to.1, part), blend(from.2, to.2, part))
}

fn blend(from: Int, to: Int, part: F64) -> u8 {
  u8((F64(from) + F64(to - from) * part).round().to_int_clamped(0, 255))
}

fn legend(low: Int, high: Int) -> Html {
  var swatches: Html = ""
  for step in 0..=40 {
    swatches.add("""
      <rect x="{40 + 10 * step}" y="1062" width="10" height="16" fill="{shade(F64(step) / 40.0)}"/>
      """)
  }

  """
    <text x="40" y="1052">Units really used in a year</text>
    <g shape-rendering="crispEdges">{swatches}</g>
    <text x="40" y="1098">{low.with_commas()}</text>
    <text x="245" y="1098" text-anchor="middle">{((low + high) / 2).with_commas()}</text>
    <text x="450" y="1098" text-anchor="end">{high.with_commas()}</text>
    """
}

// Turns metres into pixels.
data View { middle: Point, scale: F64 }

fn View.fitting(town: Streets, all_routes: [Route]) -> View {
  var west = F64.infinity(), east = -west, south = west, north = -west
  for route in all_routes {
    for lot in route.lots {
      centre = town.centre(lot)
      west = min(west, centre.east)
      east = max(east, centre.east)
      south = min(south, centre.north)
      north = max(north, centre.north)
    }
  }

  // These metres leave room for the outer halves of the outermost lots, and their streets.
  padding = 60.0
  View {
    middle: Point { east: (west + east) / 2.0, north: (south + north) / 2.0 },
    scale: town_side / (max(east - west, north - south) + padding),
  }
}

fn View.x(self, point: Point) -> Text {
  pixels(margin + town_side / 2.0 + (point.east - @middle.east) * @scale)
}

fn View.y(self, point: Point) -> Text {
  pixels(title_height + town_side / 2.0 - (point.north - @middle.north) * @scale)
}

fn View.pair(self, point: Point) -> Text { "{@x(point)},{@y(point)}" }

fn pixels(length: F64) -> Text { length.to_fixed(2) }

fn View.outline(self, town: Streets, lot: Lot) -> Text {
  corners = [(0.0, 0.0), (1.0, 0.0), (1.0, 1.0), (0.0, 1.0)]
  corners.map(((across, up)) => @pair(town.point_in(lot, across, up))).join(" ")
}

// A path along each side of a lot that has none of the same route beyond it.
fn View.border(self, town: Streets, route: Route) -> Text {
  own = Set.of(route.lots)
  var path = ""
  for lot in route.lots {
    Lot { column, row } = lot
    sides = [
      (Lot { column: column - 1, row }, (column, row), (column, row + 1)),
      (Lot { column: column + 1, row }, (column + 1, row), (column + 1, row + 1)),
      (Lot { column, row: row - 1 }, (column, row), (column + 1, row)),
      (Lot { column, row: row + 1 }, (column, row + 1), (column + 1, row + 1)),
    ]
    for (beyond, from, to) in sides {
      if own.has(beyond) { continue }
      path.add("M{@pair(town.junction(from.0, from.1))}L{@pair(town.junction(to.0, to.1))}")
    }
  }

  path
}

// Borders fit in the streets, until the town is so large that they'd be too thin to see.
fn View.border_width(self) -> F64 { (3.5 * @scale).clamp(1.3, 3.0) }

// The route's number, on the lot that's nearest its middle.
fn View.label(self, town: Streets, route: Route) -> Html {
  count = F64(route.lots.size)
  centres = route.lots.map(lot => town.centre(lot))
  east = centres.sum(point => point.east) / count
  north = centres.sum(point => point.north) / count
  spot = centres.min_by(point => (point.east - east).powi(2) + (point.north - north).powi(2))
    else panic("a route has a lot")

  // A small route gets a small label, which leaves its lots in view.
  radius = min(16.0, 5.0 * count.sqrt() * @scale)
  font_size = radius * min(1.2, 2.4 / F64("{route.number}".size))
  """
    <circle cx="{@x(spot)}" cy="{@y(spot)}" r="{pixels(radius)}" fill="#b5432e"/>
    <text x="{@x(spot)}" y="{@y(spot)}" dy="0.35em" font-size="{pixels(font_size)}" fill="#fff">{route.number}</text>

    """
}

fn View.scale_bar(self) -> Html {
  var metres = 1
  while F64(metres) * @scale < 30.0 { metres *= 10 }
  """
    <path d="M960,1066v8h-{pixels(F64(metres) * @scale)}v-8" fill="none" stroke="#33302b" stroke-width="1.5"/>
    <text x="960" y="1098" text-anchor="end">{metres.with_commas()} m</text>
    """
}
