import system { FakeDisk }
import scoring/sheet { Entry, Sheet }
import writers/tables
import ./rows { Malformed }

with Fs, Disk, FileInfo, FileControl = small_run()

const book = tables.book_header + """
  7,-69,20,4,0,2025-03-01,9950
  7,-69,20,4,1,2025-04-01,0050
  7,-69,20,4,2,2025-05-01,0150

  """

const key = tables.key_header + "12,7,1,1,rollover,2025-04-01,0050,0050,100\n"

fn small_run() -> FakeDisk {
  var disk = FakeDisk.new()
  disk.files["town/route-012.csv"] = copy book.bytes
  disk.files["town/answer-key.csv"] = copy key.bytes
  disk
}

fn put(name: Str, text: Str) { Fs.files["town/{name}"] = copy text.bytes }

fn read_town() -> Sheets { Finished.open("town").read_sheets() }

fn refusal() -> Text {
  _ = read_town() catch Malformed(malformed) { return "{malformed}" }
  "accepted"
}

test "a meter's sheet has its book's route and visits, and its faults" {
  sheets = read_town()
  own = sheets.get(7) else panic("meter 7 is in the book")
  expect sheets.size == 1 and own.route == 12 and own.visit_count() == 3
  expect own.entries() == [Entry { visit: 1, outcome: :fault(:rollover, :missed) }]
}

test "other files and line endings make no difference" {
  before = read_town()
  put("map.svg", "mine")
  put("route-plan.csv", "mine")
  put("route-012.csv", "\u{feff}{book.replace("\n", "\r\n")}\r\n")
  put("answer-key.csv", "\u{feff}{key.replace("\n", "\r\n")}\r\n")
  expect read_town() == before
}

test "a folder needs a key and a book" {
  _ = Fs.files.swap_remove("town/route-012.csv")
  expect read_town() fails :no_books
  put("route-012.csv", book)
  _ = Fs.files.swap_remove("town/answer-key.csv")
  expect read_town() fails :no_key
}

test "a book or a key needs a run's header" {
  put(each("answer-key.csv", "route-012.csv", "route-2024.csv"), each("", "meter,visit\n7,1\n"))
  expect read_town() fails Foreign { .. }
}

test "a malformed row of a book is refused" {
  (row, reason) = each(
    ("7,-69,20,4,3,2025-06-01", "expected 7 cells"),
    ("7,-69,20,4,3,2025-06-01,02", "the reading doesn't have 4 digits"),
    ("7,-69,20,4,3,2025-06-01,02x0", "reading isn't a whole number, or is too large"),
    ("7,-69,20,1,3,2025-06-01,2", "digits isn't from 2 to 18"),
    ("7,-69,20,4,3,2025-06-31,0250", "date isn't a date"),
    ("7,-69,north,4,3,2025-06-01,0250", "the position isn't in whole metres"),
    ("x,-69,20,4,3,2025-06-01,0250", "meter isn't a whole number, or is too large"),
    ("7,-69,20,4,2,2025-05-01,0150", "expected visit 3"),
    ("7,-69,20,4,4,2025-07-01,0350", "expected visit 3"),
    ("8,-69,20,4,1,2025-04-01,0350", "expected visit 0"),
  )
  put("route-012.csv", "{book}{row}\n")
  expect refusal() == "\"town/route-012.csv\": line 5: {reason}"
}

test "a book needs a route, and meters of its own" {
  put("route-013.csv", book)
  expect refusal() == "\"town/route-013.csv\": line 2: meter 7 is in the books twice"
  put("route-013.csv", "{tables.book_header}\n")
  expect refusal() == "\"route-013.csv\": it has no rows"
  put("route-0099999999999999999999.csv", book)
  expect refusal().ends_with("its route's number is too large")
}

test "a row of the key that's malformed, or isn't in the books, is refused" {
  (row, reason) = each(
    ("12,7,2,2,swap", "expected 9 cells"),
    ("12,7,2,2,,2025-05-01,0150,0105,55", "kind isn't rollover, swap or stuck"),
    ("12,7,2,2,swap,May,0150,0105,55", "date isn't a date"),
    (
      "12,7,2,2,swap,2025-05-01,0150,0105,",
      "true_consumption isn't a whole number, or is too large",
    ),
    ("11,7,2,2,swap,2025-05-01,0150,0105,55", "the books have this meter on route 12"),
    ("12,8,2,2,swap,2025-05-01,0150,0105,55", "the books have no such meter"),
    ("x,8,x,x,swap,2025-05-01,0150,0105,55", "the books have no such meter"),
    ("12,7,2,4,stuck,2025-05-01,0150,0150,55", "the books have no such visit"),
    ("12,7,2,1,stuck,2025-05-01,0150,0150,55", "last_visit doesn't fit this visit and kind"),
    ("12,7,1,1,rollover,2025-04-01,0050,0050,100", "a visit has two faults"),
    ("12,7,2,2,swap,2025-05-02,0150,0105,55", "date isn't the books' 2025-05-01"),
    ("12,7,2,2,swap,2025-04-01,0050,0105,55", "date isn't the books' 2025-05-01"),
    ("12,7,2,2,swap,2025-05-01,0105,0150,55", "book_reading isn't the books' 0150"),
    ("12,7,2,2,swap,2025-05-01,150,105,55", "book_reading isn't the books' 0150"),
    ("12,7,2,2,swap,2025-05-01,00150,00105,55", "book_reading isn't the books' 0150"),
  )
  put("answer-key.csv", "{key}{row}\n")
  expect refusal() == "\"town/answer-key.csv\": line 3: {reason}"
}

test "the books are reported before the key, and then the key's first row that's wrong" {
  malformed = each("12,7,2", "12,x,2,2,swap,2025-05-01,0150,0105,55", "\"")
  put("answer-key.csv", "{key}{malformed}\n")
  expect refusal().starts_with("\"town/answer-key.csv\": line 3: ")
  put("answer-key.csv", "{key.replace("0050", "0051")}{malformed}\n")
  expect refusal() == "\"town/answer-key.csv\": line 2: book_reading isn't the books' 0050"
  put("route-013.csv", book)
  expect refusal().starts_with("\"town/route-013.csv\": line 2: ")
}

const unaccounted = "the key doesn't account for this reading"

// The rows of a meter that has these readings.
fn rows_of(meter: Int, readings: [Int]) -> Text {
  var rows = ""
  for visit, reading in readings {
    rows.add("{meter},0,0,4,{visit},2025-03-01,{reading.zero_pad(4)}\n")
  }

  rows
}

test "only a stuck run accounts for a repeat, even after a swap" {
  put("route-012.csv", tables.book_header + rows_of(7, [10, 50, 50]))
  fault = each("2,2,rollover", "2,2,swap", "1,1,swap", "1,1,stuck")
  put("answer-key.csv", "{tables.key_header}12,7,{fault},2025-03-01,0050,0050,1\n")
  expect refusal() == "\"town/route-012.csv\": line 4: {unaccounted}"
}

test "a meter's opening reading isn't compared with another meter's" {
  put("route-012.csv", "{book}{rows_of(8, [150, 160])}{rows_of(9, [5, 6])}")
  expect refusal() == "accepted"
}

test "the reading that's named is the first in the lowest-numbered book, however the names sort" {
  put("route-100.csv", tables.book_header + rows_of(1, [5, 5]))
  put("route-020.csv", tables.book_header + rows_of(2, [5, 6]))
  put("route-20.csv", "{tables.book_header}\n{rows_of(4, [5, 6, 4, 4])}{rows_of(3, [5, 5])}")
  expect refusal() == "\"town/route-20.csv\": line 5: {unaccounted}"
}

test "a malformed book or key is reported before a reading that isn't accounted for" {
  put("route-001.csv", tables.book_header + rows_of(1, [5, 5]))
  put("answer-key.csv", "{key}12,8,2,2,swap,2025-05-01,0150,0105,55\n")
  expect refusal() == "\"town/answer-key.csv\": line 3: the books have no such meter"
  put("route-013.csv", book)
  expect refusal() == "\"town/route-013.csv\": line 2: meter 7 is in the books twice"
}

test "if the books no longer have the reading that isn't accounted for, the folder has changed" {
  var own = Sheet.new(12)
  own.add_visit(:opening)
  own.add_visit(:repeat)
  expect Finished.open("town").check_accounted_for(Map.of_pairs([(8, own)])) fails Changed {}
}
