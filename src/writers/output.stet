// Saves a run's files in its folder.
pub module

import file_changes
import io
import town/streets { Count }
import ./earlier { Earlier, remove_output }
import ./held { Arrived, Held }
import ./names { book_name, key_name, map_name }
import ./origin { is_from_a_run }

// Another run waits for the lock, so that two towns' files aren't mixed.
pub type Output { held: Held }

// The folder has an earlier run's file.
pub data Occupied { name: Text }

// Clears away an earlier run if `replace` is set. Other files are left alone.
pub fn Output.open(path: Path, replace: Bool) -> Output {
  claim if not replace {
    io.Folder.remove never called and file_changes.remove_temps never called
  }

  claim never uses files except [
    Held.to_write,
    files.read,
    remove_output,
    file_changes.remove_temps,
  ]

  // The key is removed first, and any other file only once it has been recognized as a run's.
  claim before remove_output(_, name, _) {
    name == key_name or any remove_output(_, first, _) returned _ { first == key_name }
  }

  claim before remove_output(_, name, _) {
    name == key_name or any is_from_a_run(_, checked) returned true { checked == name }
  }

  held = Held.to_write(path)
  earlier = Earlier.find(held)
  if replace {
    // A killed run leaves the file that it was saving under a hidden name.
    _ = held.by_path(() => file_changes.remove_temps(path))
    earlier.remove_from(held.folder)
  } else if earlier.names.first() is some(name) {
    fail Occupied { name }
  }

  Output { held }
}

pub fn Output.save_book(
  self,
  route: Count,
  route_count: Count,
  fill: fn(fn([u8]) fails io.Error) fails io.Error,
) {
  claim if succeeds { Output.save returned _ }

  @save(book_name(route, route_count), add => fill(add))
}

pub fn Output.save_map(self, svg: Str) {
  claim if succeeds { Output.save returned _ }

  @save(map_name, add => add(svg))
}

// The key comes last, so this ends the run.
pub fn Output.finish_with_key(take self, key: Str) { @save(key_name, add => add(key)) }

// The name is checked and taken in one step, so this overwrites nothing.
fn Output.save(self, name: Str, fill: fn(fn([u8]) fails io.Error) fails io.Error) {
  claim if succeeds {
    file_changes.SaveBatch.stage returned _ and file_changes.save_many returned _
  }

  as_new = file_changes.SaveOptions { mode: 0o666, overwrite: :nothing }
  file_changes.save_many(
    (edit batch) => batch.stage(@held.folder, name, as_new, add => fill(add))
  ) catch e {
    if e.reason is :exists { fail Arrived { name } }
    @held.check_unmoved()  // The folder may have been removed.
    fail e
  }
}
