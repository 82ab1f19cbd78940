// Reads a stream of profiles in batches.
import io
import system
import ./profiles { Profile }

// A batch is the profiles that have arrived so far, up to a buffer's worth. So a file takes few
// syncs, and a sender that waits for each answer gets it.
//
// A line that isn't a profile is reported and skipped, so that it doesn't hold up those behind it.
// Returns how many there were.
pub fn each_batch<E>(file: Path?, handle: fn([Profile]) fails E) -> Size {
  var input = io.reader_or_stdin(file), batch = List<Profile>(), line_number = 0
  var refused: Size = 0
  while input.read_line() is some(line) {
    line_number += 1
    if not line.trim().is_empty() {
      batch.push(profiles.parse(line)) catch e {
        // The JSON reader was given one line, so its own line number is always 1.
        reason = "{e}".replace("line 1: ", "")
        Log.line("standing: line {line_number}: {system.unquoted_line(reason)}")
        refused += 1
      }
    }

    if not input.buffered().has('\n') and not batch.is_empty() {
      handle(batch)
      batch.clear()
    }
  }

  refused
}
