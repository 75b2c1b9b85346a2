// Reads a CSV file a row at a time, so that it needn't fit in memory.
pub module

import csv
import io
import system
import time
import scoring/sheet { Mismatch }

// A file that can't be used, and why. The line is the one on which the row at fault starts.
pub data Malformed { file: Text, line: Int?, reason: Text }

Malformed is Shown {
  fn text(self) -> LogLine {
    reason = system.unquoted_line(@reason)
    if @line is some(line) { "{@file}: line {line}: {reason}" } else { "{@file}: {reason}" }
  }
}

// What's wrong with a row, to which `each_row` adds where it is.
internal data BadRow { reason: Text }

// Calls `handle` with each row that isn't blank, starting with the header. They all have the same
// number of cells.
internal fn each_row(take input: io.Reader, handle: fn([Text]) fails BadRow | Mismatch) {
  file = copy input.name
  var rows = csv.line_reader_with(csv.Options { max_row_bytes: system.no_limit })
  var width: Size? = none
  {
    input.each_line(line => {
      // A column that's ignored may be in any encoding.
      step = if line.is_ascii() { rows.add_line(line) } else { rows.add_line(line.utf8_lossy()) }
      if not has_row(step) or rows.raw_lines().trim().is_empty() { return }

      expected = width else rows.row.size
      if rows.row.size != expected { fail BadRow { reason: "expected {expected} cells" } }
      width = expected
      handle(rows.row)
    })

    _ = has_row(rows.end())
  } catch e {
    match e {
      BadRow(bad) => fail Malformed { file, line: rows.line, reason: bad.reason }
      Mismatch(mismatch) => fail Malformed { file, line: rows.line, reason: mismatch.message }
      io.Error(error) => fail error
    }
  }

  if width is none {
    fail Malformed { file, line: none, reason: "it has no header" }
  }
}

// Skips the header, which was checked on opening the folder. Returns whether there were any rows.
internal fn each_body_row(
  take input: io.Reader,
  handle: fn([Text]) fails BadRow | Mismatch,
) -> Bool {
  var count = 0
  each_row(input, row => {
    if count > 0 { handle(row) }
    count += 1
  })

  count > 1
}

fn has_row(step: csv.LineResult) -> Bool {
  match step {
    :row => true
    :need_input => false
    :invalid(kind) => fail BadRow { reason: "{kind.message()}" }
  }
}

internal fn whole_number(cell: Str, column: Str) -> Int {
  cell.parse_digits(10)
    else fail BadRow { reason: "{column} isn't a whole number, or is too large" }
}

internal fn read_date(cell: Str) -> time.Date {
  time.Date.read(cell) else fail BadRow { reason: "date isn't a date" }
}
