// Cleans pasted text of the characters that whoever pasted it couldn't see, or tell from a space.

pub fn without_invisibles(text: Str) -> Text {
  if text.is_ascii() { return text }

  var kept = ""
  for c in text.chars {
    if c is not '\u{ad}' | '\u{200b}' | '\u{200e}' | '\u{200f}' | '\u{2060}' | '\u{feff}' {
      kept.push_char(c)
    }
  }

  kept
}

// Tabs and line breaks stay as they are.
pub fn with_plain_spaces(text: Str) -> Text {
  if text.is_ascii() { return text }

  var plain = ""
  for c in text.chars {
    plain.push_char(if c.is_space() and not c.is_unsafe_to_print() { ' ' } else { c })
  }

  plain
}

// Files that have been joined may each begin with one, even if they hold nothing else.
pub fn after_byte_order_marks(line: Str) -> Str {
  var rest = line
  while rest.strip_prefix("\u{feff}") is some(shorter) { rest = shorter }
  rest
}
