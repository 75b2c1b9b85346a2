// Reads what a validator found.
pub module

import io
import faults/history { Kind }
import scoring/sheet { Finding, Sheets }
import ./rows { BadRow, each_row, whole_number }

// Where the columns that matter are.
data Columns { meter: Size, visit: Size, kind: Size? }

// Adds each finding in the file to its meter's sheet.
pub fn read_onto(edit sheets: Sheets, take input: io.Reader) {
  var header: Columns? = none
  each_row(input, row => {
    if header is some(columns) {
      sheet.add_finding(edit sheets, columns.finding(row))
    } else {
      header = Columns.of(row)
    }
  })
}

fn Columns.of(header: [Text]) -> Columns {
  names = header.map(cell => cell.trim().lower_ascii())
  meter = find_column(names, "meter") else fail BadRow { reason: "there's no meter column" }
  visit = find_column(names, "visit") else fail BadRow { reason: "there's no visit column" }
  Columns { meter, visit, kind: find_column(names, "kind") }
}

fn find_column(names: [Text], wanted: Str) -> Size? {
  if names.count(name => name == wanted) > 1 {
    fail BadRow { reason: "there's more than one {wanted} column" }
  }

  names.find_where(name => name == wanted)
}

fn Columns.finding(self, row: [Text]) -> Finding {
  Finding {
    meter: whole_number(row[@meter], "meter"),
    visit: whole_number(row[@visit], "visit"),
    kind: if @kind is some(at) { optional_kind(row[at]) } else { none },
  }
}

fn optional_kind(cell: Str) -> Kind? {
  if cell.is_empty() { return none }
  kind = Kind.from_name(cell)
    else fail BadRow { reason: "kind isn't rollover, swap, stuck or empty" }
  kind
}
