// The rows of the CSV files.
pub module

import csv
import time
import faults/answers { Fault }
import faults/history { History }
import town/streets { Count, Point }

// All that the files say about one meter.
pub data Meter {
  number: Count,
  route: Count,
  home: Point,
  dates: List<time.Date>,  // one for each visit
  history: History,
  yearly_usage: Int,
}

pub const book_header = "meter,east_m,north_m,digits,visit,date,reading\n"

// A book has only what a reader would know, and no hint of the faults.
pub fn book_rows(meter: Meter) -> Text {
  east = whole_metres(meter.home.east)
  north = whole_metres(meter.home.north)
  digits = meter.history.digits

  var writer = csv.Writer.for_programs(',', line_ending: :lf)
  for at, visit in meter.history.visits {
    writer.write_row([
      "{meter.number}",
      "{east}",
      "{north}",
      "{digits}",
      "{at}",
      "{meter.dates[at]}",
      visit.written.zero_pad(digits),
    ])
  }

  writer.take_text()
}

pub const key_header =
  "route,meter,visit,last_visit,kind,date,book_reading,true_reading,true_consumption\n"

// The date and readings are those of the fault's first visit. The consumption covers all its
// visits.
pub fn key_row(meter: Meter, fault: Fault) -> Text {
  digits = meter.history.digits
  visits = meter.history.visits[fault.first..fault.last + 1]
  consumption = visits.sum(visit => Int(visit.consumption))

  var writer = csv.Writer.for_programs(',', line_ending: :lf)
  writer.write_row([
    "{meter.route}",
    "{meter.number}",
    "{fault.first}",
    "{fault.last}",
    fault.kind.name,
    "{meter.dates[fault.first]}",
    visits[0].written.zero_pad(digits),
    visits[0].shown.zero_pad(digits),
    "{consumption}",
  ])
  writer.take_text()
}

fn whole_metres(metres: F64) -> Int { metres.round().to_int() else panic("a town is finite") }
