// Each command's input and output. Nothing is printed while the store is locked, so a slow reader
// holds nobody up.
import ./stores

pub fn init(folder: Path) { stores.create(folder) }

pub fn status(folder: Path) {
  manifest = stores.view(folder, store => store.manifest)
  Console.print("segments: {manifest.segments.size}")
}
