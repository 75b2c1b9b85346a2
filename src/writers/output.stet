// The folder that a run's files go into.
pub module

import file_changes
import io
import town/streets { Count }
import ./held { Held }
import ./map
import ./names { book_name, is_book_name, is_output_name, key_name, map_name }
import ./tables

// This many bytes are more than the first line of any of a run's files.
const max_first_line = 1000

// Another run waits for the lock, so that two towns' files aren't mixed.
pub type Output { held: Held }

// The folder has an earlier run's file.
pub data Occupied { name: Text }

// The folder has something with a name that runs use, but which no run wrote. It can't be removed,
// and it can't stay either, since it would be overwritten or taken for one of the books.
pub data Foreign { name: Text }

// Something took this name after the run had looked at the folder.
pub data Arrived { name: Text }

// Clears away an earlier run if `replace` is set. Other files are left alone.
pub fn Output.open(path: Path, replace: Bool) -> Output {
  claim if not replace {
    io.Folder.remove never called and file_changes.remove_temps never called
  }

  claim never uses files except [
    Held.to_write,
    files.read,
    remove_output,
    file_changes.remove_temps,
  ]
  claim before remove_output(_, name, _) {
    name == key_name or any remove_output(_, first, _) returned _ { first == key_name }
  }

  claim before remove_output(_, name, _) {
    name == key_name or any is_from_a_run(_, checked) returned true { checked == name }
  }

  held = Held.to_write(path)
  earlier = held.folder.list_names().filter(name => is_output_name(name))
  var seen = Map<Text, io.Stat>()
  for name in earlier {
    if held.folder.stat(name) is some(stat) { seen[name] = stat }
    if not is_from_a_run(held, name) { fail Foreign { name } }
  }

  // A killed run leaves the file that it was saving under a hidden name.
  if replace { _ = held.by_path(() => file_changes.remove_temps(path)) }

  if earlier.first() is some(name) {
    if not replace { fail Occupied { name } }

    // The key goes first and is saved last, so it's only ever beside the whole of its own run.
    remove_output(held.folder, key_name, seen.get(key_name))
    for stale in earlier { remove_output(held.folder, stale, seen.get(stale)) }
  }

  Output { held }
}

// Goes by the file's first line. A save is all or nothing, so even a killed run's files have
// theirs.
fn is_from_a_run(held: Held, name: Str) -> Bool {
  if not held.is_file(name) { return false }

  var reader = held.reader(name)
  line = reader.read_line(max_first_line) catch io.Error { reason: :too_large, .. } { return false }

  // Only the key can end there, if the town has no faults.
  line == first_line(name).bytes and (name == key_name or reader.next() is not none)
}

fn first_line(name: Str) -> Str {
  if name == map_name { return map.opening_tag }
  (if name == key_name { tables.key_header } else { tables.book_header }).trim_end()
}

// Removes the file if it's still the one that was `seen`. Each removal is on the disk before the
// next begins, so a power cut can't reorder them.
fn remove_output(folder: io.Folder, name: Str, seen: io.Stat?) {
  proved require is_output_name(name)
  claim before io.Folder.remove(_, removed, durable) { removed == name and durable }
  claim before io.Folder.remove(_, _, _) {
    any io.Folder.stat(_, checked) returned found { checked == name and found == seen }
  }

  claim if succeeds {
    io.Folder.remove returned _
      or (io.Folder.stat(path: name) returned none and io.Folder.sync returned _)
  }

  found = folder.stat(name) else {
    folder.sync()  // A killed run may have removed it, and not synced that.
    return
  }

  if found != seen { fail Arrived { name } }
  folder.remove(name)
}

pub fn Output.save_book(
  self,
  route: Count,
  route_count: Count,
  fill: fn(fn([u8]) fails io.Error) fails io.Error,
) {
  claim if succeeds { Output.save returned _ }

  @save(book_name(route, route_count), add => fill(add))
}

pub fn Output.save_map(self, svg: Str) {
  claim if succeeds { Output.save returned _ }

  @save(map_name, add => add(svg))
}

// The key comes last, so this ends the run.
pub fn Output.finish_with_key(take self, key: Str) { @save(key_name, add => add(key)) }

// The name is checked and taken in one step, so this overwrites nothing.
fn Output.save(self, name: Str, fill: fn(fn([u8]) fails io.Error) fails io.Error) {
  claim if succeeds {
    file_changes.SaveBatch.stage returned _ and file_changes.save_many returned _
  }

  as_new = file_changes.SaveOptions { mode: 0o666, overwrite: :nothing }
  file_changes.save_many(
    (edit batch) => batch.stage(@held.folder, name, as_new, add => fill(add))
  ) catch e {
    if e.reason is :exists { fail Arrived { name } }
    @held.check_unmoved()  // The folder may have been removed.
    fail e
  }
}

// A folder that's being read. No run can change it until this is dropped.
pub type Finished { held: Held, pub readonly book_names: List<Text> }

// The folder doesn't hold a whole run.
pub type Unfinished = no_key | no_books

// Waits for any run that's writing the folder, and checks the first lines of the key and the books.
pub fn Finished.open(path: Path) -> Finished {
  claim never uses files except [files.read, Held.to_read]
  claim before io.Folder.list_names(_, _) { Held.to_read returned _ }

  held = Held.to_read(path)
  needed = held.folder.list_names().filter(name => name == key_name or is_book_name(name))
  book_names = needed.filter(name => name != key_name)
  if not needed.has(key_name) { fail Unfinished.no_key }
  if book_names.is_empty() { fail Unfinished.no_books }
  for name in needed {
    if not is_from_a_run(held, name) { fail Foreign { name } }
  }

  Finished { held, book_names }
}

pub fn Finished.reader(self, name: Str) -> io.Reader { @held.reader(name) }

// Opens a file that the user named, which may be this folder's own key or book.
pub fn Finished.reader_at(self, path: Path) -> io.Reader { @held.by_path(() => io.reader(path)) }
