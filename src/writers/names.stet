// The names of a run's files.
pub module

import town/streets { Count }

pub const key_name = "answer-key.csv"
pub const map_name = "map.svg"

// A book's name has its route's number between these, as in route-01.csv.
const book_prefix = "route-"
const book_suffix = ".csv"
const min_route_digits = 2

// The numbers are padded so that the books sort in order.
internal fn book_name(route: Count, route_count: Count) -> Text {
  digits = route.zero_pad(max(min_route_digits, "{route_count}".size))
  "{book_prefix}{digits}{book_suffix}"
}

// The number in a book's name, as it's written there. It's none for any other name.
pub fn route_digits(name: Str) -> Str? {
  digits = try name.strip_prefix(book_prefix)?.strip_suffix(book_suffix)
  is_number = digits.size >= min_route_digits and digits.bytes.all(byte => byte.is_digit())
  if is_number { digits } else { none }
}

pub fn is_book_name(name: Str) -> Bool { route_digits(name) is not none }

internal fn is_output_name(name: Str) -> Bool {
  // This limits what --replace may remove, so it doesn't rely on the constants.
  claim if result and name != "answer-key.csv" and name != "map.svg" {
    name.size >= 12
      and name.starts_with("route-")
      and name.ends_with(".csv")
      and every at in 6..name.size - 4 { name[at].is_digit() }
  }

  name == key_name or name == map_name or is_book_name(name)
}

expect book_name(3, 6) == "route-03.csv"
expect book_name(3, 100) == "route-003.csv"
expect route_digits(book_name(3, 100)) == "003"
expect is_output_name(book_name(each(1, 10, 1000), 1000))
expect not is_output_name(each("route-.csv", "route-1.csv", "route-north.csv", "route-01.csv.bak"))
