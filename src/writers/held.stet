// A folder that's open and locked. It stays the same folder, even if it's moved, or a link to it is
// pointed elsewhere.
//
// Scoring holds its folder too. This is among the writers because even a shared lock counts as more
// than reading files, which package.stet allows only here.
pub module

import io

pub type Held { path: Path, internal readonly folder: io.Folder, lock: io.Lock }

// The folder isn't as the command found it. Either the path that the user gave no longer leads to
// it, or a book that scoring had to read twice was edited in between.
pub data Changed {}

Changed is Shown {
  fn text(self) -> LogLine { "the folder changed while it was in use" }
}

// Something took this name after the run had looked at the folder.
pub data Arrived { name: Text }

// Makes the folder if it's missing, and waits until no other command is using it.
internal fn Held.to_write(path: Path) -> Held {
  claim never uses files except [io.Folder.open_or_create, io.Folder.lock, files.read]

  folder = io.Folder.open_or_create(path)
  lock = folder.lock()
  held = Held { path, folder, lock }

  // A town that was moved aside during the wait is no longer the one to replace.
  held.check_unmoved()
  held
}

// Waits for any run that's writing the folder.
pub fn Held.to_read(path: Path) -> Held {
  claim never uses files except [io.Folder.lock, files.read]
  claim if succeeds { io.Folder.lock returned _ }

  folder = io.Folder.open_to_read(path)
  lock = folder.lock(shared: true)
  Held { path, folder, lock }
}

internal fn Held.check_unmoved(self) {
  (some(named), some(opened)) = (io.stat(@path), @folder.stat()) else fail Changed {}
  if not named.is_same_file(opened) { fail Changed {} }
}

// Calls `action`, which goes by a path that may lead through the folder's own. Fails unless that
// led to this folder both before and after.
pub fn Held.by_path<T: Owned>(self, action: fn() -> T fails io.Error) -> T {
  @check_unmoved()
  found = action() catch e {
    @check_unmoved()
    fail e
  }

  @check_unmoved()
  found
}

pub fn Held.list_names(self) -> List<Text> { @folder.list_names() }

// An open folder follows no link, so this and `reader` follow one by its path.
internal fn Held.is_file(self, name: Str) -> Bool {
  kind = @folder.stat(name)?.kind
  if kind == :link {
    @by_path(() => io.stat("{@path}/{name}"))?.kind == :file
  } else {
    kind == :file
  }
}

pub fn Held.reader(self, name: Str) -> io.Reader {
  file = @folder.open(name) catch io.Error { reason: :link, .. } {
    return @by_path(() => io.reader("{@path}/{name}"))
  }

  file.into_reader()
}
