import json
import ./profiles
import ./samples { Wish }

// Every character that Unicode calls a space, apart from tabs and line breaks.
const spaces = "\u{20}\u{a0}\u{1680}\u{2000}\u{2001}\u{2002}\u{2003}\u{2004}\u{2005}\u{2006}"
  + "\u{2007}\u{2008}\u{2009}\u{200a}\u{202f}\u{205f}\u{3000}"

fn saved_query(written: Str) -> Query { parse_saved(QueryText(written).text) }

test "a search means the same with any kind of space" (wish: Wish) {
  plain = " not \" machine  learning\" or {wish.text()} "
  for space in spaces.chars {
    expect saved_query(plain.replace(" ", "{space}")) == saved_query(plain)
  }
}

test "a skill is the same skill, whichever spaces the search and the profile have" {
  asked = "\"machine{each(spaces.char_list())}learning\""
  space = each(spaces.char_list() + ['\t', '\n', '\u{b}', '\u{85}', '\u{2028}'])
  skill = json.quote("{space}Machine{space} Learning{space}")
  expect saved_query(asked).matches(profiles.parse("\{\"id\":\"a\",\"skills\":[{skill}]}"))
}

test "a tab or a line break in a search is refused, and isn't taken for a space" {
  expect QueryText("a{each('\t', '\n', '\u{85}', '\u{2028}')}or b") fails _
}
