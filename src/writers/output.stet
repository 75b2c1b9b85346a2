// The folder that a run's files go into.
pub module

import file_changes
import io
import town/streets { Count }
import ./map
import ./tables

const map_name = "map.svg"
pub const key_name = "answer-key.csv"

// This many bytes are more than the first line of any of a run's files.
const max_first_line = 1000

// Another run waits for the lock, so that two towns' files aren't mixed.
pub type Output { folder: Path, lock: io.Lock }

// The folder has an earlier run's file.
pub data Occupied { name: Text }

// The folder has something with a name that runs use, but which no run wrote. It can't be removed,
// and it can't stay either, since it would be overwritten or taken for one of the books.
pub data Foreign { name: Text }

// Clears away an earlier run if `replace` is set. Other files are left alone.
pub fn Output.open(folder: Path, replace: Bool) -> Output {
  claim if not replace {
    io.remove never called and file_changes.remove_temps never called
  }

  claim never uses files except [
    io.make_folders,
    io.lock,
    files.read,
    remove_output,
    file_changes.remove_temps,
  ]
  claim before remove_output(_, name) {
    name == key_name or any remove_output(_, first) returned _ { first == key_name }
  }

  // The key is removed even if it wasn't listed, in case a killed run's removal wasn't synced.
  claim before remove_output(_, name) {
    name == key_name or any is_from_a_run(_, checked) returned true { checked == name }
  }

  io.make_folders(folder)
  lock = io.lock("{folder}/")
  earlier = io.list_names(folder).filter(name => is_output_name(name))
  for name in earlier {
    if not is_from_a_run(folder, name) { fail Foreign { name } }
  }

  if earlier.first() is some(name) {
    if not replace { fail Occupied { name } }

    // The key goes first and is saved last, so it's only ever beside the whole of its own run.
    remove_output(folder, key_name)
    for stale in earlier { remove_output(folder, stale) }
  }

  // A killed run leaves the file that it was saving under a hidden name.
  if replace { _ = file_changes.remove_temps(folder) }

  Output { folder, lock }
}

// Goes by the file's first line. A save is all or nothing, so even a killed run's files have
// theirs.
fn is_from_a_run(folder: Path, name: Str) -> Bool {
  path = path_in(folder, name)
  if io.stat(path)?.kind != :file { return false }

  var reader = io.reader(path)
  line = reader.read_line(max_first_line) catch io.Error { reason: :too_large, .. } { return false }

  // Only the key can end there, if the town has no faults.
  line == first_line(name).bytes and (name == key_name or reader.next() is not none)
}

fn first_line(name: Str) -> Str {
  if name == map_name { return map.opening_tag }
  (if name == key_name { tables.key_header } else { tables.book_header }).trim_end()
}

// Each removal is on the disk before the next begins, so a power cut can't reorder them.
fn remove_output(folder: Path, name: Str) {
  proved require is_output_name(name)
  claim before io.remove(path, durable) { identical(path, path_in(folder, name)) and durable }
  claim if succeeds { io.remove returned _ }

  io.remove(path_in(folder, name))
}

fn path_in(folder: Path, name: Str) -> Path { "{folder}/{name}" }

fn is_output_name(name: Str) -> Bool {
  claim if result and name != "answer-key.csv" and name != "map.svg" {
    name.size >= 12
      and name.starts_with("route-")
      and name.ends_with(".csv")
      and every at in 6..name.size - 4 { name[at].is_digit() }
  }

  if name == key_name or name == map_name { return true }
  number = name.strip_prefix("route-")?.strip_suffix(".csv") else return false
  number.size >= 2 and number.bytes.all(byte => byte.is_digit())
}

pub fn Output.save_book(
  self,
  route: Count,
  route_count: Count,
  fill: fn(fn([u8]) fails io.Error) fails io.Error,
) {
  claim if succeeds { io.save_with returned _ }

  io.save_with("{@folder}/{book_name(route, route_count)}", add => fill(add))
}

pub fn Output.save_map(self, svg: Str) {
  claim if succeeds { io.save returned _ }

  io.save("{@folder}/{map_name}", svg)
}

// The key comes last, so this ends the run.
pub fn Output.finish_with_key(take self, key: Str) { io.save("{@folder}/{key_name}", key) }

// A folder that's being read. No run can change it until this is dropped.
pub type Finished { folder: Path, lock: io.Lock, pub readonly book_names: List<Text> }

// The folder doesn't hold a whole run.
pub type Unfinished = no_key | no_books

// Waits for any run that's writing the folder, and checks the first lines of the key and the books.
pub fn Finished.open(folder: Path) -> Finished {
  claim never uses files except [files.read, io.lock]
  claim before io.list_names(_) { io.lock returned _ }

  lock = io.lock("{folder}/", shared: true)
  names = io.list_names(folder).filter(name => is_output_name(name) and name != map_name)
  book_names = names.filter(name => name != key_name)
  if not names.has(key_name) { fail Unfinished.no_key }
  if book_names.is_empty() { fail Unfinished.no_books }
  for name in names {
    if not is_from_a_run(folder, name) { fail Foreign { name } }
  }

  Finished { folder, lock, book_names }
}

pub fn Finished.path(self, name: Str) -> Path { path_in(@folder, name) }

// The number in a book's name, as it's written there.
pub fn route_digits(book: Str) -> Str { book.trim_prefix("route-").trim_suffix(".csv") }

// The numbers are padded so that the books sort in order.
fn book_name(route: Count, route_count: Count) -> Text {
  "route-{route.zero_pad(max(2, "{route_count}".size))}.csv"
}

expect book_name(3, 6) == "route-03.csv"
expect book_name(3, 100) == "route-003.csv"
expect is_output_name(book_name(each(1, 10, 1000), 1000))
expect not is_output_name(each("route-.csv", "route-1.csv", "route-north.csv", "route-01.csv.bak"))
