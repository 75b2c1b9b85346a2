import csv
import system { FakeDisk }
import scoring/sheet { Sheet }
import ./rows { Malformed }

with Fs, Disk, FileInfo, FileControl = FakeDisk.new()

// Meters 1 and 2, with visits 0 to 3.
fn blank_sheets() -> Sheets {
  var blank = Sheet.new(1)
  for _ in 0..4 { blank.add_visit(:rise) }
  Map.of_pairs([(1, blank), (2, blank)])
}

fn read(contents: [u8]) -> Sheets {
  Fs.files["found.csv"] = copy contents
  var sheets = blank_sheets()
  read_onto(edit sheets, io.reader("found.csv"))
  sheets
}

test "findings may be written in any of CSV's ways" {
  var expected = blank_sheets()
  sheet.add_finding(edit expected, Finding { meter: 1, visit: 3, kind: :swap })
  sheet.add_finding(edit expected, Finding { meter: 2, visit: 0, kind: none })

  expect expected == read(
    each(
      "meter,visit,kind\n1,3,swap\n2,0,\n",
      "kind,visit,meter\nswap,3,1\n,0,2",
      "\u{feff}\"meter\",visit,kind\r\n\"1\",\"3\",\"swap\"\r\n2,0,\"\"\r\n",
      "\nmeter,visit,kind\n\n01,003,swap\n \t\n\r\n2,0,\n\n",
      "why,meter,why,,visit,,kind\n\"a, \"\"b\"\"\n\n2,2\",1,,,3,,swap\n,2,,,0,,\n",
    )
  )
}

test "an ignored column may be in another encoding, or very long" {
  expected = read("meter,visit\n1,2\n")
  expect read(concat(["meter,visit,why\n1,2,Z", [0xe4], "hler\n"])) == expected
  expect read("meter,visit,why\n1,2,{"x".repeat(2_000_000)}\n") == expected
}

test "a header needs no rows" {
  expect read(each("meter,visit", "visit,meter\n")) == blank_sheets()
}

fn refusal(contents: Str) -> Text {
  _ = read(contents) catch Malformed(malformed) { return "{malformed}" }
  "accepted"
}

test "a header needs meter and visit, and has none of the three twice" {
  expect refusal(each("", "\n\n", "\u{feff}")) == "\"found.csv\": it has no header"
  expect refusal("meters,visit\n") == "\"found.csv\": line 1: there's no meter column"
  expect refusal("meter,last_visit\n") == "\"found.csv\": line 1: there's no visit column"
  name = each("meter", "visit", "kind")
  expect refusal("meter,visit,kind,{name}\n")
    == "\"found.csv\": line 1: there's more than one {name} column"
}

// A way to write a column's name.
type Padding = Int where 0 <= it <= 3
data Spelling { is_upper: [Bool; 5], before: Padding, after: Padding, is_quoted: Bool }

fn Spelling.of(self, name: Str) -> Text {
  var cell = " ".repeat(@before)
  for at in 0..name.size {
    letter = name[at..at + 1]
    cell.add(if @is_upper[at] { letter.upper_ascii() } else { letter })
  }

  cell.add(" ".repeat(@after))
  if @is_quoted { "\"{cell}\"" } else { cell }
}

test "however the header is spelled, the findings are the same" (
  meter: Spelling,
  visit: Spelling,
  kind: Spelling,
) {
  body = "1,3,swap\n2,0,\n2,1,stuck\n"
  header = "{meter.of("meter")},{visit.of("visit")},{kind.of("kind")}"
  expect read("{header}\n{body}") == read("meter,visit,kind\n{body}")
}

test "a column that's spelled in two ways is a repeat" (one: Spelling, other: Spelling) {
  name = each("meter", "visit", "kind")
  rest = ["meter", "visit", "kind"].filter(column => column != name).join(",")
  expect refusal("{one.of(name)},{rest},{other.of(name)}\n")
    == "\"found.csv\": line 1: there's more than one {name} column"
}

test "a name that's only like one of the three is another column" {
  name = each("kinds", "ki nd", "_kind", "\u{212a}ind")
  expect read("meter,visit,{name}\n1,2,swap\n") == read("meter,visit\n1,2\n")
}

test "the first wrong row is refused, by the line that it starts on" {
  (row, reason) = each(
    ("1,2,swap", "expected 4 cells"),
    ("1,2,swap,,", "expected 4 cells"),
    ("\"\"", "expected 4 cells"),
    (",,,", "meter isn't a whole number, or is too large"),
    (" 1,2,,", "meter isn't a whole number, or is too large"),
    ("1,-1,,", "visit isn't a whole number, or is too large"),
    ("1,18446744073709551617,,", "visit isn't a whole number, or is too large"),
    ("1,2,Swap,", "kind isn't rollover, swap, stuck or empty"),
    ("0,2,,", "the books have no such meter"),
    ("3,2,,\"two\nlines\"", "the books have no such meter"),
    ("1,4,,", "the books have no such visit"),
    ("1,2,,\"open", "a quote isn't closed"),
    ("1,2,,5\" pipe", "{csv.ErrorKind.bare_quote.message()}"),
  )
  expect refusal("meter,visit,kind,why\n1,1,,\"two\nlines\"\n\n{row}\n9,9,,\n")
    == "\"found.csv\": line 5: {reason}"
}
