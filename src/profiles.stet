// The documents that arrive: a person's skills, and the salary that they ask for.
import json { Json }
import unicode
import ./cleaning

// Names a search or a profile. Output separates ids by tabs and lines, so they hold neither.
pub type Id = Text where is_id(it), "must be one word, with no spaces or control characters"

pub type Salary = Int where it >= 0

// The skills are in the form that `skill_key` gives.
pub data Profile { id: Id, skills: Set<Text>, salary: Salary? = none }

data WrittenProfile is Json { id: Id, skills: List<Text>, salary: Salary? }

pub fn is_id(text: Str) -> Bool {
  not text.is_empty() and text.chars.all(c => not c.is_space() and not c.is_unsafe_to_print())
}

// Spellings of a skill that differ only in case, spacing or invisible characters have the same key.
// Keys name the lists in a segment, so a change here needs a new `layout.spelling_key`. The board
// keeps its profiles' skills as keys too.
pub fn skill_key(spelling: Str) -> Text {
  unicode.words(unicode.name_key(cleaning.without_invisibles(spelling))).join(" ")
}

// Reads a line of JSON. An unknown field is refused, because a misspelled "salary" would lead to
// wrong matches, and those can't be taken out of the log.
pub fn parse(line: [u8]) -> Profile {
  written = json.decode_strict<WrittenProfile>(line)
  Profile { id: written.id, skills: Set.of(written.skills.map(skill_key)), salary: written.salary }
}
