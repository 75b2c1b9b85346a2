// The folder that a run's files go into.
pub module

import file_changes
import io
import town/streets { Count }
import ./held { Held }
import ./names { book_name, is_output_name, key_name, map_name }
import ./origin { Foreign, is_from_a_run }

// Another run waits for the lock, so that two towns' files aren't mixed.
pub type Output { held: Held }

// The folder has an earlier run's file.
pub data Occupied { name: Text }

// Something took this name after the run had looked at the folder.
pub data Arrived { name: Text }

// Clears away an earlier run if `replace` is set. Other files are left alone.
pub fn Output.open(path: Path, replace: Bool) -> Output {
  claim if not replace {
    io.Folder.remove never called and file_changes.remove_temps never called
  }

  claim never uses files except [
    Held.to_write,
    files.read,
    remove_output,
    file_changes.remove_temps,
  ]
  claim before remove_output(_, name, _) {
    name == key_name or any remove_output(_, first, _) returned _ { first == key_name }
  }

  claim before remove_output(_, name, _) {
    name == key_name or any is_from_a_run(_, checked) returned true { checked == name }
  }

  held = Held.to_write(path)
  earlier = held.list_names().filter(name => is_output_name(name))
  var seen = Map<Text, io.Stat>()
  for name in earlier {
    if held.folder.stat(name) is some(stat) { seen[name] = stat }
    if not is_from_a_run(held, name) { fail Foreign { name } }
  }

  // A killed run leaves the file that it was saving under a hidden name.
  if replace { _ = held.by_path(() => file_changes.remove_temps(path)) }

  if earlier.first() is some(name) {
    if not replace { fail Occupied { name } }

    // The key goes first and is saved last, so it's only ever beside the whole of its own run.
    remove_output(held.folder, key_name, seen.get(key_name))
    for stale in earlier { remove_output(held.folder, stale, seen.get(stale)) }
  }

  Output { held }
}

// Removes the file if it's still the one that was `seen`. Each removal is on the disk before the
// next begins, so a power cut can't reorder them.
fn remove_output(folder: io.Folder, name: Str, seen: io.Stat?) {
  proved require is_output_name(name)
  claim before io.Folder.remove(_, removed, durable) { removed == name and durable }
  claim before io.Folder.remove(_, _, _) {
    any io.Folder.stat(_, checked) returned found { checked == name and found == seen }
  }

  claim if succeeds {
    io.Folder.remove returned _
      or (io.Folder.stat(path: name) returned none and io.Folder.sync returned _)
  }

  found = folder.stat(name) else {
    folder.sync()  // A killed run may have removed it, and not synced that.
    return
  }

  if found != seen { fail Arrived { name } }
  folder.remove(name)
}

pub fn Output.save_book(
  self,
  route: Count,
  route_count: Count,
  fill: fn(fn([u8]) fails io.Error) fails io.Error,
) {
  claim if succeeds { Output.save returned _ }

  @save(book_name(route, route_count), add => fill(add))
}

pub fn Output.save_map(self, svg: Str) {
  claim if succeeds { Output.save returned _ }

  @save(map_name, add => add(svg))
}

// The key comes last, so this ends the run.
pub fn Output.finish_with_key(take self, key: Str) { @save(key_name, add => add(key)) }

// The name is checked and taken in one step, so this overwrites nothing.
fn Output.save(self, name: Str, fill: fn(fn([u8]) fails io.Error) fails io.Error) {
  claim if succeeds {
    file_changes.SaveBatch.stage returned _ and file_changes.save_many returned _
  }

  as_new = file_changes.SaveOptions { mode: 0o666, overwrite: :nothing }
  file_changes.save_many(
    (edit batch) => batch.stage(@held.folder, name, as_new, add => fill(add))
  ) catch e {
    if e.reason is :exists { fail Arrived { name } }
    @held.check_unmoved()  // The folder may have been removed.
    fail e
  }
}
