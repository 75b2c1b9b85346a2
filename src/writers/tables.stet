// The rows of the CSV files.
pub module

import csv
import time
import faults/history { History }
import town/streets { Count, Point }

// All that the files say about one meter.
pub data Meter {
  number: Count,
  route: Count,
  home: Point,
  dates: List<time.Date>,  // one for each visit
  history: History,
}

pub const book_header = "meter,east_m,north_m,digits,visit,date,reading\n"

// A book has only what a reader would know, and no hint of the faults.
pub fn book_rows(meter: Meter) -> Text {
  east = whole_metres(meter.home.east)
  north = whole_metres(meter.home.north)
  digits = meter.history.digits

  var writer = csv.Writer.for_programs(',', line_ending: :lf)
  for at, visit in meter.history.visits {
    writer.write_row([
      "{meter.number}",
      "{east}",
      "{north}",
      "{digits}",
      "{at}",
      "{meter.dates[at]}",
      visit.written.zero_pad(digits),
    ])
  }

  writer.take_text()
}

fn whole_metres(metres: F64) -> Int { metres.round().to_int() else panic("a town is finite") }
