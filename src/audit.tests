// Checks the files against each other, from the spec's words. It calls none of the program's code.
import csv

pub data BookRow { meter: Int, digits: Int, visit: Int, date: Text, reading: Text }

pub data KeyRow {
  route: Int,
  meter: Int,
  visit: Int,
  last_visit: Int,
  kind: Text,
  date: Text,
  book_reading: Text,
  true_reading: Text,
  true_consumption: Int,
}

BookRow is csv.Csv
KeyRow is csv.Csv

// The books are in the order of their routes.
pub fn check_files(books: [Text], key: Str) {
  entries = csv.decode<KeyRow>(key, ',')
  var meters = Set<Int>(), matched = 0
  for at, book in books {
    for rows in csv.decode<BookRow>(book, ',').chunks_by(row => row.meter) {
      meter = rows[0].meter
      expect not meters.has(meter)
      meters.add(meter)

      own = entries.filter(entry => entry.route == at + 1 and entry.meter == meter)
      check_meter(rows, own)
      matched += own.size
    }
  }

  expect matched == entries.size
}

fn check_meter(rows: [BookRow], entries: [KeyRow]) {
  for entry in entries {
    expect 1 <= entry.visit <= entry.last_visit < rows.size
    expect entry.date == rows[entry.visit].date and entry.book_reading == rows[entry.visit].reading
    length = entry.last_visit - entry.visit + 1
    expect if entry.kind == "stuck" { 3 <= length <= 6 } else { length == 1 }
  }

  size = Int(10).pow(rows[0].digits)
  var true_before = number(rows[0].reading)
  for visit, row in rows {
    expect row.visit == visit and row.digits == rows[0].digits and row.reading.size == row.digits
    if visit == 0 { continue }

    before = number(rows[visit - 1].reading)
    reading = number(row.reading)
    here = entries.filter(entry => entry.visit <= visit <= entry.last_visit)
    expect here.size <= 1
    if here.first() is some(entry) {
      check_fault(entry, before, reading, size)
      true_before = number(entry.true_reading)
    } else {
      expect reading > true_before and reading != before
      true_before = reading
    }
  }
}

fn check_fault(entry: KeyRow, before: Int, reading: Int, size: Int) {
  match entry.kind {
    "rollover" => {
      expect reading < before and entry.true_reading == entry.book_reading
      expect (reading - before).floor_mod(size) == entry.true_consumption
    }
    "stuck" => {
      expect reading == before and entry.true_reading == entry.book_reading
    }
    "swap" => {
      expect reading > before
      expect number(entry.true_reading) == before + entry.true_consumption
      expect is_adjacent_swap(entry.book_reading, entry.true_reading)
    }
    else => panic("the key has an unknown kind")
  }
}

fn is_adjacent_swap(a: Str, b: Str) -> Bool {
  if a.size != b.size { return false }
  var differing = List<Int>()
  for at in 0..a.size {
    if a[at] != b[at] { differing.push(at) }
  }

  [left, right] = differing else return false
  right == left + 1 and a[left] == b[right] and a[right] == b[left]
}

pub fn number(reading: Str) -> Int {
  reading.parse_digits(10) else panic("a reading is all digits")
}
