// The documents that arrive: a person's skills, and the salary that they ask for.
import json { Json }
import unicode

// Names a search or a profile. Output separates ids by tabs and lines, so they hold neither.
pub type Id = Text where is_id(it), "must be one word, with no spaces or control characters"

pub type Salary = Int where it >= 0

// The skills are in the form that `skill_key` gives.
pub data Profile { id: Id, skills: Set<Text>, salary: Salary? = none }

data WrittenProfile is Json { id: Id, skills: List<Text>, salary: Salary? }

pub fn is_id(text: Str) -> Bool {
  not text.is_empty() and text.chars.all(c => not c.is_space() and not c.is_unsafe_to_print())
}

// Spellings of a skill that differ only in case, spacing or invisible characters have the same key.
// Keys name the lists in a segment, so a change here needs a new `layout.spelling_key`. The board
// keeps its profiles' skills as keys too.
pub fn skill_key(spelling: Str) -> Text {
  unicode.words(unicode.name_key(without_invisibles(spelling))).join(" ")
}

pub fn without_invisibles(text: Str) -> Text {
  if text.is_ascii() { return text }

  var kept = ""
  for c in text.chars {
    if c is not '\u{ad}' | '\u{200b}' | '\u{200e}' | '\u{200f}' | '\u{2060}' | '\u{feff}' {
      kept.push_char(c)
    }
  }

  kept
}

// Tabs and line breaks stay as they are.
pub fn with_plain_spaces(text: Str) -> Text {
  if text.is_ascii() { return text }

  var plain = ""
  for c in text.chars {
    plain.push_char(if c.is_space() and not c.is_unsafe_to_print() { ' ' } else { c })
  }

  plain
}

// Reads a line of JSON. An unknown field is refused, because a misspelled "salary" would lead to
// wrong matches, and those can't be taken out of the log.
pub fn parse(line: [u8]) -> Profile {
  written = json.decode_strict<WrittenProfile>(line)
  Profile { id: written.id, skills: Set.of(written.skills.map(skill_key)), salary: written.salary }
}
