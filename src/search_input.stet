// Reads the searches that people write or paste: one query, or a file for `load`.
//
// A new query has its invisible characters dropped, and its other kinds of space made plain. The
// parser can't do that, since it has to go on reading the texts that were saved with them.
import io
import system
import ./cleaning { after_byte_order_marks, with_plain_spaces, without_invisibles }
import ./profiles { Id }
import ./queries { Query }
import ./syntax

pub data BadInput { line_number: Size?, message: Text }

pub BadInput is Shown {
  fn text(self) -> LogLine {
    message = system.unquoted_line(@message)
    if @line_number is some(number) { "line {number}: {message}" } else { message }
  }
}

// A query's text, which is clean and is known to parse.
pub type QueryText { pub readonly text: Text }

pub fn QueryText.new(written: Str) -> QueryText {
  accept(with_plain_spaces(without_invisibles(written).trim()), line_number: none)
}

pub fn QueryText.query(self) -> Query { parse_saved(@text) }

fn accept(clean: Str, line_number: Size?) -> QueryText {
  _ = syntax.parse(clean) catch e {
    fail BadInput { line_number, message: "{e.message}, at column {e.column} of the query" }
  }

  QueryText { text: clean.trim() }
}

// Reads a text that this version or an earlier one has accepted.
pub fn parse_saved(text: Str) -> Query {
  syntax.parse(text, :saved) catch _ { panic("only a QueryText is saved, and it parses") }
}

// Reads a line of `ID QUERY` for each search, from standard input if there's no file.
pub fn read_file(file: Path?) -> Map<Id, QueryText> {
  var searches = Map<Id, QueryText>(), line_number = 0
  io.reader_or_stdin(file).each_line(line => {
    line_number += 1
    written = line.utf8() else fail BadInput { line_number, message: "it isn't UTF-8" }

    // Any kind of space may set off the id, but only the query loses its invisible characters.
    text = with_plain_spaces(after_byte_order_marks(written))
    if text.is_blank() { return }

    (word, query) = split_first_word(text.trim())
    id = Id.of(word) else fail BadInput { line_number, message: "an id must be one printable word" }
    if searches.has(id) {
      fail BadInput { line_number, message: "an earlier line has the id {id}" }
    }

    searches[id] = accept(without_invisibles(query).trim(), line_number)
  })

  searches
}

fn split_first_word(text: Str) -> (Str, Str) {
  end = text.find_in(ascii_set(" \t")) else text.size
  (text[..end], text[end..])
}
