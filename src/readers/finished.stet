// Opens the folder of a finished run, and reads it back for scoring. The writers say what a run's
// files are called and how they begin, and provide the lock.
pub module

import io
import scoring/sheet { Sheets }
import writers/held { Changed, Held }
import writers/names { is_book_name, key_name }
import writers/origin { Foreign, is_from_a_run }
import ./answer_key
import ./books { Book }
import ./cited { Cited }

// No run can change the folder until this is dropped.
pub type Finished { held: Held, book_names: List<Text> }

// The folder doesn't hold a whole run.
pub type Unfinished = no_key | no_books

// Waits for any run that's writing the folder, and checks the first lines of the key and the books.
pub fn Finished.open(path: Path) -> Finished {
  claim never uses files except [files.read, Held.to_read]
  claim before io.Folder.list_names(_, _) { Held.to_read returned _ }

  held = Held.to_read(path)
  needed = held.list_names().filter(name => name == key_name or is_book_name(name))
  book_names = needed.filter(name => name != key_name)
  if not needed.has(key_name) { fail Unfinished.no_key }
  if book_names.is_empty() { fail Unfinished.no_books }
  for name in needed {
    if not is_from_a_run(held, name) { fail Foreign { name } }
  }

  Finished { held, book_names }
}

// Returns a sheet for each meter, with its visits and faults, and no findings yet. It refuses a
// wrong book first, then a wrong row of the key, and then a reading that the key doesn't account
// for.
pub fn Finished.read_sheets(self) -> Sheets {
  claim if succeeds {
    every _, own in result { own.is_accounted_for() }
  }

  // The key is compared with the books, whose readings needn't fit in memory. So it's read once
  // before them, to learn which of their rows to keep, and again after them.
  var sheets = Sheets(), in_books = Cited.new(answer_key.cited_visits(@held.reader(key_name)))
  for name in @book_names {
    books.read_onto(edit sheets, edit in_books, Book.named(name), @held.reader(name))
  }

  answer_key.read_onto(edit sheets, in_books, @held.reader(key_name))
  @check_accounted_for(sheets)
  sheets
}

// A key that has lost rows would give a false score.
fn Finished.check_accounted_for(self, sheets: Sheets) {
  claim if succeeds {
    every _, own in sheets { own.is_accounted_for() }
  }

  if sheets.all((_, own) => own.is_accounted_for()) { return }

  // The sheets don't keep the lines of their visits, so the books are read again to name one.
  for book in @book_names.map(name => Book.named(name)).sorted_by(book => book.route) {
    books.refuse_unaccounted(sheets, @held.reader(book.name))
  }

  // No book has that reading now, so one has been edited since it was first read.
  fail Changed {}
}

// Opens a file that the user named, which may be this folder's own key or book.
pub fn Finished.reader_at(self, path: Path) -> io.Reader { @held.by_path(() => io.reader(path)) }
