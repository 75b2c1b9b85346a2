// Tells the files that a run wrote from others that only have their names.
pub module

import io
import ./held { Held }
import ./map
import ./names { key_name, map_name }
import ./tables

// This many bytes are more than the first line of any of a run's files.
const max_first_line = 1000

// The folder has something with a name that runs use, but which no run wrote. A run may not remove
// it, and can't write a town beside it, since it's in the way or would be taken for one of the
// books. Scoring can't read it as a book or a key, and can't leave it out either.
pub data Foreign { name: Text }

// Goes by the file's first line. A save is all or nothing, so even a killed run's files have
// theirs.
pub fn is_from_a_run(held: Held, name: Str) -> Bool {
  if not held.is_file(name) { return false }

  var reader = held.reader(name)
  line = reader.read_line(max_first_line) catch io.Error { reason: :too_large, .. } { return false }

  // Only the key can end there, if the town has no faults.
  line == first_line(name).bytes and (name == key_name or reader.next() is not none)
}

fn first_line(name: Str) -> Str {
  if name == map_name { return map.opening_tag }
  (if name == key_name { tables.key_header } else { tables.book_header }).trim_end()
}
