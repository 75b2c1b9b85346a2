// Reads a town back from its files, as a tester would. It calls none of the program's code.
import csv
import time
import ./audit { KeyRow, number }

data Row { meter: Int, east_m: Int, north_m: Int, digits: Int, date: Text, reading: Text }

Row is csv.Csv

// What a meter's book says, apart from its register.
pub data House {
  meter: Int,
  route: Int,
  east: Int,
  north: Int,
  dates: List<Text>,
  counted: List<Int>,  // what the register counted from each visit to the next
}

// The books are in the order of their routes. The key corrects their swapped readings.
pub fn houses(books: [Text], key: Str) -> List<House> {
  true_readings =
    Map.of(csv.decode<KeyRow>(key, ','), entry => ((entry.meter, entry.date), entry.true_reading))

  var found = List<House>()
  for at, book in books {
    for rows in csv.decode<Row>(book, ',').chunks_by(row => row.meter) {
      first = rows[0]
      expect rows.all(row => row.east_m == first.east_m and row.north_m == first.north_m)

      size = Int(10).pow(first.digits)
      shown = rows.map(row => number(true_readings.get((row.meter, row.date)) else row.reading))
      found.push(House {
        meter: first.meter,
        route: at + 1,
        east: first.east_m,
        north: first.north_m,
        dates: rows.map(row => row.date),
        counted: List.filled_by(rows.size - 1, n => (shown[n + 1] - shown[n]).floor_mod(size)),
      })
    }
  }

  found
}

// How many of a book's meters have each width of register.
pub fn count_widths(book: Str) -> Map<Int, Int> {
  var counts = Map<Int, Int>()
  for rows in csv.decode<Row>(book, ',').chunks_by(row => row.meter) {
    counts.increment(rows[0].reading.size)
  }

  counts
}

// Expects the same houses as in a town with no faults, and the same usage up to every visit. A
// stuck register counts nothing, so for its visits the key has to have what was used.
pub fn check_same_town(sound: [House], other: [House], other_key: Str) {
  entries = csv.decode<KeyRow>(other_key, ',')
  expect other.size == sound.size
  for at, house in sound {
    var counted = copy house.counted
    for entry in entries.filter(entry => entry.meter == house.meter) {
      expect entry.true_consumption == house.counted[entry.visit - 1..entry.last_visit].sum()
      if entry.kind == "stuck" {
        for visit in entry.visit..=entry.last_visit { counted[visit - 1] = 0 }
      }
    }

    expect other[at] == House { ..house, counted }
  }
}

// A house that was read monthly, as a reader would find it who only came every `interval` months.
pub fn House.read_every(self, interval: Int) -> House {
  var dates: List<Text> = [@dates[0]], counted = List<Int>(), used = 0
  for at, amount in @counted {
    used += amount
    if (at + 1) % interval == 0 {
      dates.push(@dates[at + 1])
      counted.push(replace(edit used, 0))
    }
  }

  House { ..self, dates, counted }
}

fn ratio(a: F64, b: F64) -> F64 { max(a, b) / min(a, b) }

fn metres_between(a: House, b: House) -> F64 {
  F64((a.east - b.east).pow(2) + (a.north - b.north).pow(2)).sqrt()
}

// Judges a year's books by the positions that they give, whichever routes the houses are on.
pub fn check_smooth_in_space(town: [House]) {
  yearly = town.map(house => F64(house.counted.sum()))
  var near = List<F64>(), far = List<F64>()
  for a in 0..town.size {
    for b in 0..a {
      metres = metres_between(town[a], town[b])
      expect metres > 10.0
      if metres > 400.0 { far.push(ratio(yearly[a], yearly[b])) }
      if metres > 45.0 { continue }

      // Neighbours use about as much as each other.
      near.push(ratio(yearly[a], yearly[b]))
      expect ratio(yearly[a], yearly[b]) < 1.5

      // They also rise and fall together. Two routes' months can start weeks apart, so only those
      // of one route can be compared.
      if town[a].dates != town[b].dates { continue }
      for at, amount in town[a].counted {
        expect ratio(F64(amount) / yearly[a], F64(town[b].counted[at]) / yearly[b]) < 1.25
      }
    }
  }

  expect near.size > 2 * town.size and near.sum() / F64(near.size) < 1.1
  expect far.sum() / F64(far.size) > 1.3
}

// Goes by the dates in the books, which have to cover whole years. It compares usage by the day,
// since March is a tenth longer than February.
pub fn check_smooth_in_time(town: [House]) {
  var steps = List<F64>(), summer = 0.0, winter = 0.0
  for house in town {
    dates = house.dates.map(text => time.Date.parse(text) else panic("that's a date"))
    daily = List.filled_by(house.counted.size, at => {
      F64(house.counted[at]) / F64(time.days_between(dates[at], dates[at + 1]))
    })

    for at, amount in daily {
      if at > 0 { steps.push(ratio(daily[at - 1], amount)) }
      if dates[at].month is 6 | 7 { summer += amount }
      if dates[at].month is 12 | 1 { winter += amount }
    }
  }

  expect steps.all(step => step < 1.6) and steps.sum() / F64(steps.size) < 1.13
  expect summer > 1.25 * winter
}

fn between(text: Str, opening: Str, closing: Str) -> Str {
  (_, some(rest)) = text.cut_text(opening) else panic("the map has no {opening}")
  rest.cut_text(closing).0
}

fn float(text: Str) -> F64 { text.to_float() else panic("that's a number") }

// The middle of each meter's lot, in pixels.
fn lots_on(map: Str) -> Map<Int, (F64, F64)> {
  var lots = Map<Int, (F64, F64)>()
  for line in map.lines().filter(line => line.starts_with("<polygon")) {
    corners = between(line, `points="`, `"`).words().map(pair => pair.split(',').map(float))
    lots[number(between(line, "Meter ", ","))] =
      (corners.sum(corner => corner[0]) / 4.0, corners.sum(corner => corner[1]) / 4.0)
  }

  lots
}

// Measures the map with its own scale bar. North is up.
pub fn check_positions(town: [House], map: Str) {
  bar = map.cut_text("v8h-").1 else panic("the map has a scale bar")
  pixels_per_metre = float(bar.cut('v').0) / float(between(bar, `"end">`, " m").replace(",", ""))

  // For each of two houses, the book rounds by up to 0.5 m, and the streets' bend puts the middle
  // of the lot's corners up to 0.17 m from the meter. The scale bar's rounding adds up to 0.05 m.
  slack = 2.0 * (0.5 + 0.17) + 0.05

  lots = lots_on(map)
  expect lots.size == town.size
  (first_x, first_y) = lots[town[0].meter]
  for house in town {
    (x, y) = lots[house.meter]
    expect ((x - first_x) / pixels_per_metre - F64(house.east - town[0].east)).abs() < slack
    expect ((first_y - y) / pixels_per_metre - F64(house.north - town[0].north)).abs() < slack
  }

  // Positions are from the town's centre, so a house is within half a block of it, give or take
  // the bend in the streets.
  expect town.any(house => house.east.abs() <= 66 + 45 and house.north.abs() <= 34 + 45)
}
