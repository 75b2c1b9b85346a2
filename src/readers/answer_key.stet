// Reads a run's answer key, and compares it with the books.
import io
import faults/history { Kind }
import scoring/sheet { Mismatch, Sheets }
import ./cited { Cited }
import ./rows { BadRow, Malformed, each_body_row, read_date, whole_number }

// A row's cells, as they're written. Each is only read when it's needed, and that order decides
// which of a row's mistakes is reported.
data KeyRow {
  route: Str,
  meter: Str,
  visit: Str,
  last_visit: Str,
  kind: Str,
  date: Str,
  book_reading: Str,
  true_reading: Str,
  true_consumption: Str,
}

fn KeyRow.of(cells: [Text]) -> KeyRow {
  [
    route,
    meter,
    visit,
    last_visit,
    kind,
    date,
    book_reading,
    true_reading,
    true_consumption,
  ] = cells else fail BadRow { reason: "it isn't a row of a key" }
  KeyRow {
    route,
    meter,
    visit,
    last_visit,
    kind,
    date,
    book_reading,
    true_reading,
    true_consumption,
  }
}

// Looks ahead at the key's visits, by meter. It stops at a malformed row, which is reported once
// the books and the rows above it have been checked.
internal fn cited_visits(take key: io.Reader) -> Map<Int, List<Int>> {
  var visits = Map<Int, List<Int>>()
  _ = each_body_row(key, cells => {
    row = KeyRow.of(cells)
    meter = whole_number(row.meter, "meter")
    visits.get_or_insert(meter, []).push(whole_number(row.visit, "visit"))
  }) catch Malformed(_) {}

  visits
}

// Adds each of the key's faults to its meter's sheet.
internal fn read_onto(edit sheets: Sheets, in_books: Cited, take key: io.Reader) {
  _ = each_body_row(key, cells => add_fault(edit sheets, in_books, KeyRow.of(cells)))
}

fn add_fault(edit sheets: Sheets, in_books: Cited, row: KeyRow) {
  kind = Kind.from_name(row.kind) else fail BadRow { reason: "kind isn't rollover, swap or stuck" }
  date = read_date(row.date)
  reading = whole_number(row.book_reading, "book_reading")
  _ = whole_number(row.true_reading, "true_reading")
  _ = whole_number(row.true_consumption, "true_consumption")

  meter = whole_number(row.meter, "meter")
  edit own = sheets.get(meter) else fail Mismatch.no_such_meter
  if whole_number(row.route, "route") != own.route {
    fail BadRow { reason: "the books have this meter on route {own.route}" }
  }

  visit = whole_number(row.visit, "visit")
  own.add_fault(kind, visit, whole_number(row.last_visit, "last_visit"))

  // Another town's key would give a false score.
  record = in_books.record(meter, visit)
    else fail BadRow { reason: "the key changed while it was being read" }
  if date != record.date {
    fail BadRow { reason: "date isn't the books' {record.date}" }
  }

  if reading != record.reading or row.book_reading.size != record.digits {
    fail BadRow { reason: "book_reading isn't the books' {record.reading.zero_pad(record.digits)}" }
  }
}
