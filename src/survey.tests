// Reads a town back from its files, as a tester would. It calls none of the program's code.
import csv
import ./audit { KeyRow, number }

data Row { meter: Int, east_m: Int, north_m: Int, digits: Int, date: Text, reading: Text }

Row is csv.Csv

// What a meter's book says, apart from its register.
pub data House {
  meter: Int,
  route: Int,
  east: Int,
  north: Int,
  dates: List<Text>,
  months: List<Int>,  // what the register counted from each visit to the next
}

// The books are in the order of their routes. The key corrects their swapped readings.
pub fn houses(books: [Text], key: Str) -> List<House> {
  true_readings =
    Map.of(csv.decode<KeyRow>(key, ','), entry => ((entry.meter, entry.date), entry.true_reading))

  var found = List<House>()
  for at, book in books {
    for rows in csv.decode<Row>(book, ',').chunks_by(row => row.meter) {
      first = rows[0]
      expect rows.all(row => row.east_m == first.east_m and row.north_m == first.north_m)

      size = Int(10).pow(first.digits)
      shown = rows.map(row => number(true_readings.get((row.meter, row.date)) else row.reading))
      found.push(House {
        meter: first.meter,
        route: at + 1,
        east: first.east_m,
        north: first.north_m,
        dates: rows.map(row => row.date),
        months: List.filled_by(rows.size - 1, n => (shown[n + 1] - shown[n]).floor_mod(size)),
      })
    }
  }

  found
}

// How many of a book's meters have each width of register.
pub fn count_widths(book: Str) -> Map<Int, Int> {
  var counts = Map<Int, Int>()
  for rows in csv.decode<Row>(book, ',').chunks_by(row => row.meter) {
    counts.increment(rows[0].reading.size)
  }

  counts
}

// Expects the same houses as in a town with no faults, and the same usage in every month. A stuck
// register counts nothing, so for its months the key has to have what was used.
pub fn check_same_town(sound: [House], other: [House], other_key: Str) {
  entries = csv.decode<KeyRow>(other_key, ',')
  expect other.size == sound.size
  for at, house in sound {
    var counted = copy house.months
    for entry in entries.filter(entry => entry.meter == house.meter) {
      expect entry.true_consumption == house.months[entry.visit - 1..entry.last_visit].sum()
      if entry.kind == "stuck" {
        for visit in entry.visit..=entry.last_visit { counted[visit - 1] = 0 }
      }
    }

    expect other[at] == House { ..house, months: counted }
  }
}
