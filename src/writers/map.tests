import town/routes

fn map_of(yearly: [Int], route_count: Int) -> Text {
  town = Streets.new(1)
  draw(town, routes.divide(town, town.lots(yearly.size), route_count), yearly)
}

test "each meter is shaded by its own usage" {
  map = map_of([500, 100, 300], 2)
  expect map.contains(`fill="#162466"><title>Meter 1, route 1: 500 a year</title>`)
  expect map.contains(`fill="#fcf4c4"><title>Meter 2, route 2: 100 a year</title>`)
  expect map.contains(`fill="#42b4c4"><title>Meter 3, route 2: 300 a year</title>`)
  expect map.count("<polygon") == 3 and map.count("<circle") == 2
}

expect map_of([70], 1).contains(`fill="#42b4c4"><title>Meter 1, route 1: 70 a year</title>`)
expect map_of([70], 1).lines()[0] == opening_tag

test "the legend runs from the lowest usage and its shade to the highest" {
  map = map_of([5000, 100, 300], 2)
  expect map.contains(`<rect x="40" y="1062" width="10" height="16" fill="#fcf4c4"/>`)
  expect map.contains(`<rect x="440" y="1062" width="10" height="16" fill="#162466"/>`)
  expect map.contains(`<text x="40" y="1098">100</text>`)
  expect map.contains(`"middle">2,550</text>`) and map.contains(`"end">5,000</text>`)
}

test "higher usage is always darker" {
  for step in 0..100 {
    expect shade(F64(step + 1) / 100.0).to_oklab().0 < shade(F64(step) / 100.0).to_oklab().0
  }
}

test "every lot is inside the town's square" {
  map = map_of(List.filled(each(1, 2, 13, 500), 1), 1)
  for piece in map.split_text(`points="`).list()[1..] {
    for pair in piece.cut('"').0.words() {
      [x, y] = pair.split(',').filter_map(number => number.to_float()) else panic("that's a pair")
      expect margin <= x <= margin + town_side and title_height <= y <= title_height + town_side
    }
  }
}
