// Scores findings slowly, from the ticket's words. It calls none of the program's code.
import csv
import ./audit { BookRow, KeyRow }

pub data Flag { meter: Int, visit: Int, kind: Text }

// Returns the summary and the list. The books are in the order of their routes.
pub fn examine(books: [Text], key: Str, flags: [Flag]) -> (Text, Text) {
  faults = csv.decode<KeyRow>(key, ',')
  var rows = List<Text>(), sound = 0
  for at, book in books {
    for row in csv.decode<BookRow>(book, ',') {
      place = "{at + 1},{row.meter},{row.visit}"
      own = faults.filter(fault => fault.meter == row.meter)
      if own.first_where(fault => fault.visit <= row.visit <= fault.last_visit) is some(fault) {
        if fault.visit == row.visit { rows.push("{place},{fault.kind},{verdict(fault, flags)}") }
        continue
      }

      sound += 1
      follows_swap = own.any(fault => fault.kind == "swap" and fault.visit == row.visit - 1)
      kinds = kinds_on(flags, row.meter, row.visit, row.visit)
      if kinds.any(kind => not follows_swap or kind == "rollover" or kind == "stuck") {
        rows.push("{place},,false alarm")
      }
    }
  }

  mistakes = rows.filter(row => not row.ends_with(",caught")).map(row => "{row}\n")
  (summary(rows, faults, sound), "route,meter,visit,kind,verdict\n{mistakes.join("")}")
}

// Returns the route and the line of the first repeat or drop that the key doesn't account for.
pub fn first_unaccounted(books: [Text], key: Str) -> (Int, Int)? {
  faults = csv.decode<KeyRow>(key, ',')
  for route, book in books {
    rows = csv.decode<BookRow>(book, ',')
    for at, row in rows {
      if row.visit == 0 { continue }

      change = audit.number(row.reading) - audit.number(rows[at - 1].reading)
      is_stuck = has_fault(faults, row.meter, row.visit, "stuck")
      may_drop = has_fault(faults, row.meter, row.visit, "rollover")
        or has_fault(faults, row.meter, row.visit - 1, "swap")
      if (change == 0 and not is_stuck) or (change < 0 and not may_drop) {
        return (route + 1, at + 2)
      }
    }
  }

  none
}

fn has_fault(faults: [KeyRow], meter: Int, visit: Int, kind: Str) -> Bool {
  faults.any(
    fault => fault.meter == meter
      and fault.kind == kind
      and fault.visit <= visit <= fault.last_visit
  )
}

fn verdict(fault: KeyRow, flags: [Flag]) -> Text {
  own = kinds_on(flags, fault.meter, fault.visit, fault.last_visit)
  next = kinds_on(flags, fault.meter, fault.visit + 1, fault.visit + 1)
  if own.any(kind => kind != "" and kind != fault.kind) { return "misnamed" }
  if not own.is_empty() { return "caught" }
  if fault.kind == "swap" and next.any(kind => kind == "swap" or kind == "") { return "late" }
  "missed"
}

fn kinds_on(flags: [Flag], meter: Int, first: Int, last: Int) -> List<Text> {
  flags.filter(flag => flag.meter == meter and first <= flag.visit <= last).map(flag => flag.kind)
}

fn summary(rows: [Text], faults: [KeyRow], sound: Int) -> Text {
  var text = ""
  for kind in ["rollover", "swap", "stuck"] {
    text.add("{kind}: ")
    for name in ["caught", "misnamed", "late", "missed"] {
      text.add("{name} {rows.count(row => row.ends_with(",{kind},{name}"))}, ")
    }

    text.add("of {faults.count(fault => fault.kind == kind)}\n")
  }

  text + "false alarms: {rows.count(row => row.ends_with(",false alarm"))} of {sound}\n"
}
