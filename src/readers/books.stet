// Reads a run's books and key back.
pub module

import time
import faults/history { Kind }
import faults/register { Digits }
import scoring/sheet { Mismatch, Sheet, Sheets }
import writers/output { Finished }
import ./rows { BadRow, Malformed, each_row, whole_number }

// Returns a sheet for each meter, with its visits and faults, and no findings yet.
pub fn read(run: Finished) -> Sheets {
  var sheets = Sheets()
  for name in run.book_names { read_book(edit sheets, run, name) }
  _ = each_body_row(run.path(output.key_name), row => add_key_row(edit sheets, row))
  sheets
}

// Skips the header, which was checked on opening the folder. Returns whether there were any rows.
fn each_body_row(path: Path, handle: fn([Text]) fails BadRow | Mismatch) -> Bool {
  var count = 0
  each_row(path, row => {
    if count > 0 { handle(row) }
    count += 1
  })

  count > 1
}

fn read_book(edit sheets: Sheets, run: Finished, name: Str) {
  route = output.route_digits(name).parse_digits(10)
    else fail Malformed { file: name, line: none, reason: "its route's number is too large" }

  var latest_meter: Int? = none
  has_rows = each_body_row(run.path(name), row => {
    (meter, visit) = book_row(row)
    if meter != latest_meter {
      if sheets.has(meter) {
        fail BadRow { reason: "meter {meter} is in the books twice" }
      }

      latest_meter = meter
    }

    edit own = sheets.get_or_insert(meter, Sheet.new(route))
    if visit != own.visit_count() { fail BadRow { reason: "expected visit {own.visit_count()}" } }
    own.add_visit()
  })

  if not has_rows {
    fail Malformed { file: name, line: none, reason: "it has no rows" }
  }
}

// Returns the row's meter and visit.
fn book_row(row: [Text]) -> (Int, Int) {
  [meter, east, north, digits, visit, date, reading] = row
    else fail BadRow { reason: "it isn't a row of a book" }
  if east.to_int() is none or north.to_int() is none {
    fail BadRow { reason: "the position isn't in whole metres" }
  }

  check_date(date)
  width = Digits.of(whole_number(digits, "digits"))
    else fail BadRow { reason: "digits isn't from 2 to 18" }
  _ = whole_number(reading, "reading")
  if reading.size != width {
    fail BadRow { reason: "the reading doesn't have {width} digits" }
  }

  (whole_number(meter, "meter"), whole_number(visit, "visit"))
}

fn add_key_row(edit sheets: Sheets, row: [Text]) {
  [route, meter, visit, last_visit, kind_name, date, written, shown, consumption] = row
    else fail BadRow { reason: "it isn't a row of a key" }
  kind = Kind.from_name(kind_name) else fail BadRow { reason: "kind isn't rollover, swap or stuck" }
  check_date(date)
  _ = whole_number(written, "book_reading")
  _ = whole_number(shown, "true_reading")
  _ = whole_number(consumption, "true_consumption")

  edit own = sheets.get(whole_number(meter, "meter")) else fail Mismatch.no_such_meter
  if whole_number(route, "route") != own.route {
    fail BadRow { reason: "the books have this meter on route {own.route}" }
  }

  own.add_fault(kind, whole_number(visit, "visit"), whole_number(last_visit, "last_visit"))
}

fn check_date(cell: Str) {
  if time.Date.read(cell) is none { fail BadRow { reason: "date isn't a date" } }
}
