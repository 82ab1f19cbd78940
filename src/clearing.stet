// Clears away the files that a store no longer uses. Its folder may have the owner's files too, so
// only these two kinds may go:
//
// - A *leftover* is a table that a merge has replaced, or what an unfinished change wrote. It's
//   known by its name, which the store has used or is about to. Every change removes these.
// - A *stray* is a later table that's still there after a backup has been copied over the folder.
//   Its number can be any way ahead of the manifest, so its name may as well be the owner's, and
//   it's known by the label in it. Only `merge` looks for these, since it promises to erase old
//   profiles.
part of stores

// A change that didn't finish has sealed fewer tables than this.
const unfinished_tables = 10

// Returns the number in a name that's spelled as a table's, unless the store is using that table.
fn Manifest.number_of_unused_table(self, name: Str) -> Size? {
  (word, digits) = name.cut('-')
  kind = try Kind.from_name(word)
  number = try Size.of(try (try digits).parse_digits(10))
  is_in_use = (@segments + @ledgers).any(file => file.name() == name)
  if name == file_name(kind, number) and not is_in_use { number } else { none }
}

fn Store.remove_leftovers(self) {
  for name in io.list_names(@folder) {
    number = @manifest.number_of_unused_table(name) else continue
    if number < @manifest.next_number + unfinished_tables { @remove_leftover_table(name) }
  }

  _ = file_changes.remove_temps(@folder)
}

fn Store.remove_leftover_table(self, name: Str) {
  // It's a name that this store could have given to a table by now, so it's nobody else's file.
  proved require any kind: Kind {
    any number: Size {
      name == file_name(kind, number) and number < @manifest.next_number + unfinished_tables
    }
  }

  // The store no longer needs it.
  proved require every file in @manifest.segments + @manifest.ledgers { name != file.name() }

  io.remove(@path_of(name), durable: false)
}

// Fails if a file is left that may have a withdrawn profile, once the others have gone.
fn Store.erase_leftovers_and_strays(self) {
  // Without the sync, a power cut could bring back a ledger that has a withdrawn profile.
  claim before io.sync(_) { Store.remove_leftovers returned _ }
  claim if succeeds { io.sync returned _ }

  @remove_leftovers()
  doubtful = @remove_strays()
  io.sync(@folder)
  if not doubtful.is_empty() { fail Refusal.not_erased(@folder.display(), doubtful) }
}

// Returns the names of the doubtful files.
fn Store.remove_strays(self) -> List<Text> {
  // It only removes a table that was sealed under its very name, and that's no longer needed.
  claim before io.remove(path, _) {
    any Store.examine(_, name) returned :stray {
      identical(path, @path_of(name))
        and (every file in @manifest.segments + @manifest.ledgers { name != file.name() })
        and any tables.origin_of(examined, number) returned :original {
          identical(examined, path) and any kind: Kind { name == file_name(kind, number) }
        }
    }
  }

  var doubtful = List<Text>()
  for name in io.list_names(@folder) {
    match @examine(name) {
      :stray => io.remove(@path_of(name), durable: false)
      :doubtful => doubtful.push(name)
      :wanted => {}
    }
  }

  doubtful
}

// What a file turns out to be, if it's still there once the leftovers have been removed.
type Finding =
  | stray     // It has to go.
  | doubtful  // The store may have written it, but it isn't safe to remove, so `merge` names it.
  | wanted    // The store is using it, or it's the owner's.

fn Store.examine(self, name: Str) -> Finding {
  number = @manifest.number_of_unused_table(name)
    else return if is_unfinished_ledger(name) { :doubtful } else { :wanted }

  match tables.origin_of(@path_of(name), number) {
    :original => :stray
    :unknown => :doubtful
    :other => :wanted
  }
}

// Such a temporary file is a leftover, but `remove_temps` passes over one that it may not open.
fn is_unfinished_ledger(name: Str) -> Bool {
  name.starts_with(".ledger-") and file_trees.is_unfinished(name)
}
