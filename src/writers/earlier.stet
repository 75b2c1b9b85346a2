// Finds the files that an earlier run left in the folder, and clears them away.
import io
import ./held { Arrived, Held }
import ./names { is_output_name, key_name }
import ./origin { Foreign, is_from_a_run }

// `seen` has each file as it was found, so that one that takes its place can be told from it.
internal type Earlier { internal readonly names: List<Text>, seen: Map<Text, io.Stat> }
  claim every name in @names { is_output_name(name) }

// Fails if anything else has a name that runs use.
internal fn Earlier.find(held: Held) -> Earlier {
  found = held.list_names().filter(name => is_output_name(name))
  var seen = Map<Text, io.Stat>()
  for name in found {
    if held.folder.stat(name) is some(stat) { seen[name] = stat }
    if not is_from_a_run(held, name) { fail Foreign { name } }
  }

  Earlier { names: found, seen }
}

internal fn Earlier.remove_from(self, folder: io.Folder) {
  if @names.is_empty() { return }

  // The key goes first and is saved last, so it's only ever beside the whole of its own run. Even
  // if none was found, it has to be gone from the disk before any book goes.
  remove_output(folder, key_name, @seen.get(key_name))
  for name in @names {
    if name != key_name { remove_output(folder, name, @seen.get(name)) }
  }
}

// Removes the file if it's still the one that was `seen`. Each removal is on the disk before the
// next begins, so a power cut can't reorder them.
internal fn remove_output(folder: io.Folder, name: Str, seen: io.Stat?) {
  proved require is_output_name(name)
  claim before io.Folder.remove(_, removed, durable) { removed == name and durable }
  claim before io.Folder.remove(_, _, _) {
    any io.Folder.stat(_, checked) returned found { checked == name and found == seen }
  }

  claim if succeeds {
    io.Folder.remove returned _
      or (io.Folder.stat(path: name) returned none and io.Folder.sync returned _)
  }

  found = folder.stat(name) else {
    folder.sync()  // A killed run may have removed it, and not synced that.
    return
  }

  if found != seen { fail Arrived { name } }
  folder.remove(name)
}
