// Stores that earlier versions of the program wrote, so don't make them again.
//
// The layouts in saved/ don't cover the tables' keys, the terms' names or how a skill is spelled,
// and a change to one of those would make an existing store miss matches or repeat them.
import server/scenarios { write_file }

// The first version wrote these two. It had no board, and no stamps in its log.
//
// saved-store has two segments, and four profiles with eight matches. In saved-spaces, each search
// but the ballast has a no-break space in it.
pub const saved_store = embed "saved-store/"
pub const saved_spaces = embed "saved-spaces/"

// The second version wrote these two. It took punctuation without quotes, and kept invisible
// characters.
//
// The skills in saved-slips now need quotes, and have none. Some in saved-invisible are a keyword
// or nothing, but for an invisible character. In its `greek` and `split`, one comes between a
// letter and its accent.
pub const saved_slips = embed "saved-slips/"
pub const saved_invisible = embed "saved-invisible/"

// The version that added `rename` wrote this. It was the last with no number in its manifest.
//
// Ada was logged with `a`, which was then renamed to `b`.
pub const saved_renamed = embed "saved-renamed/"

pub fn unpack(files: [(Str, [u8])], folder: Str = "standing-store") {
  for (name, contents) in files { write_file("{folder}/{name}", contents) }
}
