// A store's folder, and the one way to change it.
//
// The manifest says what the store holds. A change writes and syncs whatever else it needs, and
// then replaces the manifest, so a crash leaves all of the change or none of it.
part clearing

import bytes { Bytes }
import file_changes
import file_trees
import io
import system
import ./extents
import ./layout
import ./match_log
import ./tables { Seal, Table }
import ./turns

pub type Kind = segment | ledger

// `profile_count` is how many profiles a segment's filing counted, which says how fresh it is.
pub data TableFile { kind: Kind, number: Size, seal: Seal, profile_count: Size }

pub data Manifest {
  next_number: Size = 1,
  segments: List<TableFile> = [],  // The oldest comes first.
  search_count: Size = 0,
  ledgers: List<TableFile> = [],
  profile_count: Size = 0,
  log: match_log.State = match_log.State {},
  board_count: Size = 0,
  version: Size = 0,  // Of the last program that changed the store.
}

pub Manifest is Bytes { is_saved = true }

pub data Store { folder: Path, manifest: Manifest }

pub type Refusal =
  | no_store(folder: Text)
  | not_empty(folder: Text)
  | too_new(folder: Text)
  | not_erased(folder: Text, names: List<Text>)

pub Refusal is Shown {
  fn text(self) -> LogLine {
    match self {
      :no_store(folder) => "there's no store in {folder} (\"standing init\" makes one)"
      :not_empty(folder) => "{folder} has files in it, and no manifest"
      :too_new(folder) => "the store in {folder} needs a later version of standing"
      :not_erased(folder, names) => {
        listed = system.unquoted_line(names.join(", "))
        "couldn't make sure that {listed} in {folder} has no withdrawn profile: remove it, or rename it if it's yours"
      }
    }
  }
}

// Leaves an existing store as it is. Only this starts from nothing, so a mistyped folder or a lost
// manifest is never taken for an empty store.
pub fn create(folder: Path) {
  io.make_folders(folder)
  _lock = turns.wait_for_lock(folder, shared: false)
  names = io.list_names(folder)
  if names.has("manifest") {
    _ = load(folder)
  } else if names.all(name => file_trees.is_unfinished(name)) {
    save(folder, Manifest { version: layout.store_version })
  } else {
    fail Refusal.not_empty(folder.display())
  }
}

// Changes wait while `open` runs, so it should only open the files that it needs. Those can be read
// afterward, even once a merge has removed them.
pub fn view<R: Owned, E>(folder: Path, open: fn(Store) -> R fails E) -> R {
  _lock = lock(folder, shared: true)
  open(Store { folder, manifest: load(folder) })
}

// The change is durable when this returns. With `must_erase`, so is the removal of every file that
// the store no longer uses.
pub fn change<R, E>(
  folder: Path,
  make_change: fn(edit Store) -> R fails E,
  must_erase: Bool = false,
) -> R {
  // The manifest is read and replaced only after the lock has been taken, for this run alone.
  claim before load(_) { lock(shared: false) returned _ }
  claim before save(_, _) { load returned _ }

  // Files are removed only by a manifest that's durable, and there's no success without that.
  claim before Store.remove_leftovers(store) {
    (any load(_) returned loaded { loaded == store.manifest })
      or any save(_, saved) returned _ { saved == store.manifest }
  }

  claim if succeeds { Store.remove_leftovers called }
  claim if succeeds and must_erase { Store.erase_leftovers_and_strays returned _ }

  _lock = lock(folder, shared: false)
  before = load(folder)
  var store = Store { folder, manifest: before }
  outcome = make_change(edit store)
  if store.manifest != before {
    store.manifest.version = layout.store_version
    save(folder, store.manifest)
  }

  if must_erase {
    store.erase_leftovers_and_strays()
  } else {
    // The change has been made, so this can't fail it. The next change will try again.
    store.remove_leftovers() catch e { Log.line("standing: couldn't remove an unused file: {e}") }
  }

  outcome
}

fn lock(folder: Path, shared: Bool) -> io.Lock {
  // It takes the store's own lock, of the kind that was asked for.
  claim if succeeds {
    any io.lock(path, _, is_shared) returned _ {
      identical(path, turns.whole_store(folder)) and is_shared == shared
    }
  }

  if not io.exists("{folder}/manifest") { fail Refusal.no_store(folder.display()) }
  if not shared { turns.make_room(folder) }
  turns.wait_for_lock(folder, shared)
}

fn load(folder: Path) -> Manifest {
  claim before io.open(_) { io.sync returned _ }
  claim if succeeds { result.version <= layout.store_version }

  // A run may have been killed after it renamed the manifest and before it synced the folder.
  // Nothing may be shown or built on that manifest while a power cut could still undo it.
  io.sync(folder)

  file = io.open("{folder}/manifest")
  size = file.size()
  extent = extents.frame_at(file, 0, size)
  if extent.end() != size { fail extents.damaged(file) }

  manifest = extents.read<Manifest>(file, extent)
  if manifest.version > layout.store_version { fail Refusal.too_new(folder.display()) }

  manifest
}

fn save(folder: Path, manifest: Manifest) {
  // Whatever this version commits keeps out the earlier ones.
  proved require manifest.version == layout.store_version
  claim if succeeds { io.save(durable: true) returned _ }

  var contents = List<u8>()
  extents.append_frame(edit contents, manifest)
  io.save("{folder}/manifest", contents)
}

fn file_name(kind: Kind, number: Size) -> Text { "{kind.name}-{number.zero_pad(6)}" }

pub fn TableFile.name(self) -> Text { file_name(@kind, @number) }

fn Store.path_of(self, name: Str) -> Path { "{@folder}/{name}" }

pub fn Store.open(self, files: [TableFile]) -> List<Table> {
  files.map(file => tables.open(@path_of(file.name()), file.seal))
}

// Writes a new table. It's part of the store once the caller has put it in the manifest.
pub fn Store.seal(
  edit self,
  kind: Kind,
  edit writer: tables.Writer,
  profile_count: Size = 0,
) -> TableFile {
  number = @manifest.next_number
  @manifest.next_number += 1
  seal = writer.seal(@path_of(file_name(kind, number)), number)
  TableFile { kind, number, seal, profile_count }
}
