// The folder of a finished run, which is opened for scoring. The writers say what a run's files are
// called and how they begin, and provide the lock.
pub module

import io
import writers/held { Held }
import writers/names { is_book_name, key_name }
import writers/origin { Foreign, is_from_a_run }

// No run can change the folder until this is dropped.
pub type Finished { held: Held, pub readonly book_names: List<Text> }

// The folder doesn't hold a whole run.
pub type Unfinished = no_key | no_books

// Waits for any run that's writing the folder, and checks the first lines of the key and the books.
pub fn Finished.open(path: Path) -> Finished {
  claim never uses files except [files.read, Held.to_read]
  claim before io.Folder.list_names(_, _) { Held.to_read returned _ }

  held = Held.to_read(path)
  needed = held.list_names().filter(name => name == key_name or is_book_name(name))
  book_names = needed.filter(name => name != key_name)
  if not needed.has(key_name) { fail Unfinished.no_key }
  if book_names.is_empty() { fail Unfinished.no_books }
  for name in needed {
    if not is_from_a_run(held, name) { fail Foreign { name } }
  }

  Finished { held, book_names }
}

internal fn Finished.reader(self, name: Str) -> io.Reader { @held.reader(name) }

// Opens a file that the user named, which may be this folder's own key or book.
pub fn Finished.reader_at(self, path: Path) -> io.Reader { @held.by_path(() => io.reader(path)) }
