// Reads a run's books.
import io
import faults/register { Digits }
import scoring/sheet { Sheet, Sheets, Step }
import writers/names
import ./cited { Cited, Record }
import ./rows { BadRow, Malformed, each_body_row, read_date, whole_number }

internal data Book { route: Int, name: Text }

// Only its name says which route a book is for.
internal fn Book.named(name: Str) -> Book {
  digits = names.route_digits(name) else panic("that's a book's name")
  route = digits.parse_digits(10)
    else fail Malformed { file: name, line: none, reason: "its route's number is too large" }
  Book { route, name }
}

data BookRow { meter: Int, visit: Int, record: Record }

fn BookRow.of(cells: [Text]) -> BookRow {
  [meter, east, north, digits, visit, date, reading] = cells
    else fail BadRow { reason: "it isn't a row of a book" }
  if east.to_int() is none or north.to_int() is none {
    fail BadRow { reason: "the position isn't in whole metres" }
  }

  day = read_date(date)
  width = Digits.of(whole_number(digits, "digits"))
    else fail BadRow { reason: "digits isn't from 2 to 18" }
  value = whole_number(reading, "reading")
  if reading.size != width {
    fail BadRow { reason: "the reading doesn't have {width} digits" }
  }

  BookRow {
    meter: whole_number(meter, "meter"),
    visit: whole_number(visit, "visit"),
    record: Record { date: day, reading: value, digits: width },
  }
}

// Starts a sheet for each of the book's meters, with its visits, and offers each row to `in_books`.
internal fn read_onto(
  edit sheets: Sheets,
  edit in_books: Cited,
  book: Book,
  take input: io.Reader,
) {
  var latest_meter: Int? = none, latest_reading: Int? = none
  has_rows = each_body_row(input, cells => {
    BookRow { meter, visit, record } = BookRow.of(cells)
    if meter != latest_meter {
      if sheets.has(meter) {
        fail BadRow { reason: "meter {meter} is in the books twice" }
      }

      latest_meter = meter
      latest_reading = none
    }

    edit own = sheets.get_or_insert(meter, Sheet.new(book.route))
    if visit != own.visit_count() { fail BadRow { reason: "expected visit {own.visit_count()}" } }
    own.add_visit(Step.between(latest_reading, record.reading))
    latest_reading = record.reading
    in_books.offer(meter, visit, record)
  })

  if not has_rows {
    fail Malformed { file: book.name, line: none, reason: "it has no rows" }
  }
}

// Fails at the book's first reading that its meter's sheet doesn't account for, if it has one.
internal fn refuse_unaccounted(sheets: Sheets, take input: io.Reader) {
  _ = each_body_row(input, cells => {
    row = BookRow.of(cells)
    if sheets.get(row.meter) is some(own) and own.is_unaccounted(row.visit) {
      fail BadRow { reason: "the key doesn't account for this reading" }
    }
  })
}
