// Odd spaces, invisible characters and byte-order marks, in searches and in profiles.
import server/scenarios { run_command }
import /src/main { output, succeed, with_store }
import /src/samples
import ./fixtures { profile }

test "a no-break space is a space, in a search and in a profile" with scenarios {
  with_store(() => {
    succeed("load -", "ml \"machine learning\"\nno-ml not \"machine learning\"")
    succeed("save no-php 'not\u{a0}php'")
    expect output("record", `{"id":"ada","skills":["Machine\u00a0Learning"]}`)
      == "1\tada\tml\n2\tada\tno-php\n"
  })
}

test "a no-break space sets off an id in load" with scenarios {
  with_store(() => {
    succeed("load -", "web\u{a0}react\nbe\u{3000}rust\n\u{a0}ops\u{202f}\u{2009}go\u{a0}or zig\n")
    refusal = run_command("load -", input: "ok\u{a0}sql\nlonely\u{a0}\n")
    expect refusal.exit_code == 1 and refusal.stdout == "" and refusal.stderr.contains("line 2")
    expect output("list")
      == "be\trust\tskill:rust\nops\tgo or zig\tskill:go, skill:zig\nweb\treact\tskill:react\n"

    expect output("record", profile("ada", "React zig")) == "1\tada\tops\n2\tada\tweb\n"
    succeed("remove web")
    succeed("rename be web")
    expect output("record", profile("ada", "rust") + profile("bo", "rust")) == "3\tbo\tweb\n"
  })
}

// What may come before an id, between it and its query, or after that.
table Gap       | text: Str {
  nothing       | ""
  space         | " "
  spaces        | "  "
  tab_in_spaces | " \t "
  mark          | " \u{feff}"
  line_break    | " \u{2028}"
}

table Ending | text: Str {
  nothing    | ""
  query      | "not go"
  slip       | "go or -php"
}

test "load does the same with any kind of space as with a plain one" (
  lines: List<(Gap, Bool, Gap, Ending, Gap)>,
  first_kind: u8,
) with scenarios {
  var plain = ""
  for number, (indent, has_id, gap, ending, rest) in lines {
    id = if has_id { "s{number}" } else { "" }
    plain.add("{indent.text}{id}{gap.text}{ending.text}{rest.text}\n")
  }

  kinds = samples.spaces.char_list()
  var pasted = ""
  for at, c in plain.char_list() {
    pasted.push_char(if c == ' ' { kinds[(at + first_kind) % kinds.size] } else { c })
  }

  with_store(() => {
    succeed("--store plain init")
    for index, line in plain.lines() {
      expect run_command("load -", input: pasted.lines()[index])
        == run_command("--store plain load -", input: line)
    }

    expect output("list") == output("--store plain list")
  })
}

// `load` takes all the spaces after an id for the gap before its query, and `save` only plain ones.
test "a refusal's column counts a query's leading no-break space in save, and not in load"
    with scenarios {
  with_store(() => {
    expect run_command("save x ' \u{a0}\u{200b}-php'").stderr.ends_with("column 2 of the query\n")
    expect run_command("load -", input: "x \u{a0}\u{200b}\u{a0}-php").stderr
      .ends_with("column 1 of the query\n")
  })
}

test "a zero-width space doesn't change a profile's skill" with scenarios {
  with_store(() => {
    succeed("load -", "php php\nno-php not php")
    expect output("record", profile("ada", "php\u{200b}")) == "1\tada\tphp\n"
  })
}

test "Turkish letters aren't i, and invisible characters other than the six count" with scenarios {
  with_store(() => {
    succeed("load -", "x ingilizce or yazılım or php")
    others = profile("a", "İngilizce YAZILIM \u{202a}php\u{202c}")
    expect output("preview", others + profile("b", "INGILIZCE")) == "b\tx\n"
  })
}

test "skills with punctuation, quotes and invisible characters are loaded, listed and matched"
    with scenarios {
  with_store(() => {
    searches = "\u{feff}a c++ and .net\n\u{feff}b \"r&d\" or ci/cd or objective-c\n"
      + "c not\u{200b} php\u{200b}\nd php\ne 日本語 or \"-php\""
    succeed("load -", searches)
    expect output("list").lines() == [
      "a\tc++ and .net\tskill:c++",
      "b\t\"r&d\" or ci/cd or objective-c\tskill:r&d, skill:ci/cd, skill:objective-c",
      "c\tnot php\teveryone",
      "d\tphp\tskill:php",
      "e\t日本語 or \"-php\"\tskill:日本語, skill:-php",
    ]

    profiles = profile("ada", `P\u00adHP\u200b`)
      + profile("bo", `\u200ephp\u2060 R&D\u200f`)
      + profile("cy", `-php \ufeffC++ .NET`)
    expect output("record", profiles)
      == "1\tada\td\n2\tbo\tb\n3\tbo\td\n4\tcy\ta\n5\tcy\tc\n6\tcy\te\n"
    succeed("remove b")
  })
}

test "two files that each begin with a byte-order mark can be joined for load" with scenarios {
  with_store(() => {
    succeed("load -", "\u{feff}a go\n" + "\u{feff}b sql\n")
    succeed("remove a b")
  })
}

// An empty file can have a mark too, so several may come in a row.
table FilePiece | text: Str {
  mark          | "\u{feff}"
  blank_line    | "\r\n"
  search        | "@ go\n"
  indented      | "  @ go\n"
  marked_id     | "x\u{feff}@\u{200b} go\n"
  indented_mark | " \u{feff}@ go\n"
}

test "load ignores the marks that begin a line, and keeps any that's in an id" (
  pieces: List<FilePiece>,
) with scenarios {
  lines = List.filled_by(pieces.size, i => pieces[i].text.replace("@", "s{i}"))
  ids = lines.filter(line => line.contains(" go")).map(line => line.trim().trim_suffix(" go"))
  with_store(() => {
    succeed("load -", lines.join(""))
    expect output("list") == ids.sorted().map(id => "{id}\tgo\tskill:go\n").join("")
  })
}
