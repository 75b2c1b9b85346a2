// Reads a run's books and key back.
pub module

import io
import time
import faults/history { Kind }
import faults/register { Digits }
import scoring/sheet { Mismatch, Sheet, Sheets, Step }
import writers/held { Changed }
import writers/names { key_name }
import ./cited { Cited, Record }
import ./finished { Finished }
import ./rows { BadRow, Malformed, each_row, whole_number }

// Returns a sheet for each meter, with its visits and faults, and no findings yet.
pub fn read(run: Finished) -> Sheets {
  claim if succeeds {
    every _, own in result { own.is_accounted_for() }
  }

  var sheets = Sheets(), in_books = Cited.new(cited_visits(run.reader(key_name)))
  for name in run.book_names { read_book(edit sheets, edit in_books, run, name) }
  _ = each_body_row(run.reader(key_name), row => add_key_row(edit sheets, in_books, row))
  check_accounted_for(sheets, run)
  sheets
}

// A key that has lost rows would give a false score.
fn check_accounted_for(sheets: Sheets, run: Finished) {
  claim if succeeds {
    every _, own in sheets { own.is_accounted_for() }
  }

  if sheets.all((_, own) => own.is_accounted_for()) { return }

  // The sheets don't keep the lines of their visits, so the books are read again.
  for (_, name) in run.book_names.map(name => (route_of(name), name)).sorted() {
    _ = each_body_row(run.reader(name), row => {
      (meter, visit, _) = book_row(row)
      if sheets.get(meter) is some(own) and own.is_unaccounted(visit) {
        fail BadRow { reason: "the key doesn't account for this reading" }
      }
    })
  }

  fail Changed {}
}

// Looks ahead at the key's visits, by meter. It stops at a malformed row, which is reported once
// the books and the rows above it have been checked.
fn cited_visits(take key: io.Reader) -> Map<Int, List<Int>> {
  var visits = Map<Int, List<Int>>()
  _ = each_body_row(key, row => {
    [_, meter, visit, ..] = row else fail BadRow { reason: "it isn't a row of a key" }
    visits.get_or_insert(whole_number(meter, "meter"), []).push(whole_number(visit, "visit"))
  }) catch Malformed(_) {}

  visits
}

// Skips the header, which was checked on opening the folder. Returns whether there were any rows.
fn each_body_row(take input: io.Reader, handle: fn([Text]) fails BadRow | Mismatch) -> Bool {
  var count = 0
  each_row(input, row => {
    if count > 0 { handle(row) }
    count += 1
  })

  count > 1
}

fn read_book(edit sheets: Sheets, edit in_books: Cited, run: Finished, name: Str) {
  route = route_of(name)
  var latest_meter: Int? = none, latest_reading: Int? = none
  has_rows = each_body_row(run.reader(name), row => {
    (meter, visit, record) = book_row(row)
    if meter != latest_meter {
      if sheets.has(meter) {
        fail BadRow { reason: "meter {meter} is in the books twice" }
      }

      latest_meter = meter
      latest_reading = none
    }

    edit own = sheets.get_or_insert(meter, Sheet.new(route))
    if visit != own.visit_count() { fail BadRow { reason: "expected visit {own.visit_count()}" } }
    own.add_visit(Step.between(latest_reading, record.reading))
    latest_reading = record.reading
    in_books.offer(meter, visit, record)
  })

  if not has_rows {
    fail Malformed { file: name, line: none, reason: "it has no rows" }
  }
}

fn route_of(book: Str) -> Int {
  digits = names.route_digits(book) else panic("that's a book's name")
  digits.parse_digits(10)
    else fail Malformed { file: book, line: none, reason: "its route's number is too large" }
}

// Returns the row's meter and visit, and what was recorded there.
fn book_row(row: [Text]) -> (Int, Int, Record) {
  [meter, east, north, digits, visit, date, reading] = row
    else fail BadRow { reason: "it isn't a row of a book" }
  if east.to_int() is none or north.to_int() is none {
    fail BadRow { reason: "the position isn't in whole metres" }
  }

  day = read_date(date)
  width = Digits.of(whole_number(digits, "digits"))
    else fail BadRow { reason: "digits isn't from 2 to 18" }
  value = whole_number(reading, "reading")
  if reading.size != width {
    fail BadRow { reason: "the reading doesn't have {width} digits" }
  }

  record = Record { date: day, reading: value, digits: width }
  (whole_number(meter, "meter"), whole_number(visit, "visit"), record)
}

fn add_key_row(edit sheets: Sheets, in_books: Cited, row: [Text]) {
  [route, meter, visit, last_visit, kind_name, date, written, shown, consumption] = row
    else fail BadRow { reason: "it isn't a row of a key" }
  kind = Kind.from_name(kind_name) else fail BadRow { reason: "kind isn't rollover, swap or stuck" }
  day = read_date(date)
  reading = whole_number(written, "book_reading")
  _ = whole_number(shown, "true_reading")
  _ = whole_number(consumption, "true_consumption")

  number = whole_number(meter, "meter")
  edit own = sheets.get(number) else fail Mismatch.no_such_meter
  if whole_number(route, "route") != own.route {
    fail BadRow { reason: "the books have this meter on route {own.route}" }
  }

  first = whole_number(visit, "visit")
  own.add_fault(kind, first, whole_number(last_visit, "last_visit"))

  // Another town's key would give a false score.
  record = in_books.record(number, first)
    else fail BadRow { reason: "the key changed while it was being read" }
  if day != record.date {
    fail BadRow { reason: "date isn't the books' {record.date}" }
  }

  if reading != record.reading or written.size != record.digits {
    fail BadRow { reason: "book_reading isn't the books' {record.reading.zero_pad(record.digits)}" }
  }
}

fn read_date(cell: Str) -> time.Date {
  time.Date.read(cell) else fail BadRow { reason: "date isn't a date" }
}
