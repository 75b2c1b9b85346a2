// The folder that a run's files go into.
pub module

import io
import town/streets { Count }

const map_name = "map.svg"
const key_name = "answer-key.csv"

pub type Output { folder: Path }

pub fn Output.open(folder: Path) -> Output {
  io.make_folders(folder)
  Output { folder }
}

pub fn Output.save_book(
  self,
  route: Count,
  route_count: Count,
  fill: fn(fn([u8]) fails io.Error) fails io.Error,
) {
  io.save_with("{@folder}/{book_name(route, route_count)}", add => fill(add))
}

pub fn Output.save_map(self, map: Str) { io.save("{@folder}/{map_name}", map) }

pub fn Output.save_key(self, key: Str) { io.save("{@folder}/{key_name}", key) }

// The numbers are padded so that the books sort in order.
fn book_name(route: Count, route_count: Count) -> Text {
  "route-{route.zero_pad(max(2, "{route_count}".size))}.csv"
}

expect book_name(3, 6) == "route-03.csv"
expect book_name(3, 100) == "route-003.csv"
