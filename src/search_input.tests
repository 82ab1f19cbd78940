import json
import unicode
import ./profiles
import ./samples { Wish, spaces }

fn saved_query(written: Str) -> Query { parse_saved(QueryText(written).text) }

test "a search means the same with any kind of space" (wish: Wish) {
  plain = " not \" machine  learning\" or {wish.text()} "
  for space in spaces.chars {
    expect saved_query(plain.replace(" ", "{space}")) == saved_query(plain)
  }
}

test "a skill is the same skill, whichever spaces the search and the profile have" {
  asked = "\"machine{each(spaces.char_list())}learning\""
  space = each(spaces.char_list() + ['\t', '\n', '\u{b}', '\u{85}', '\u{2028}'])
  skill = json.quote("{space}Machine{space} Learning{space}")
  expect saved_query(asked).matches(profiles.parse("\{\"id\":\"a\",\"skills\":[{skill}]}"))
}

test "a tab or a line break in a search is refused, and isn't taken for a space" {
  expect QueryText("a{each('\t', '\n', '\u{85}', '\u{2028}')}or b") fails _
}

fn is_accepted(written: Str) -> Bool {
  _ = QueryText(written) catch _ { return false }
  true
}

// Characters of each kind, and where README.md lets them stand in a skill that has no quotes.
table Sign     | text: Str | may_begin: Bool | may_follow: Bool {
  letter       | "x"       | true            | true
  capital      | "É"       | true            | true
  ideograph    | "語"      | true            | true
  length_mark  | "ー"      | true            | true
  digit        | "7"       | true            | true
  arabic_digit | "٣"       | true            | true
  dot          | "."       | true            | true
  accent       | "\u{301}" | false           | true
  vowel_sign   | "\u{93f}" | false           | true
  iota_below   | "\u{345}" | false           | true
  plus         | "+"       | false           | true
  hash         | "#"       | false           | true
  slash        | "/"       | false           | true
  underscore   | "_"       | false           | true
  hyphen       | "-"       | false           | true
  comma        | ","       | false           | false
  ampersand    | "&"       | false           | false
  curly_quote  | "’"       | false           | false
  dash         | "–"       | false           | false
  square       | "²"       | false           | false
  emoji        | "🦀"      | false           | false
}

test "wherever a skill stands, it needs quotes just if it breaks the rule" (
  first: Sign,
  rest: List<Sign>,
  wish: Wish,
) {
  skill = first.text + rest.map(sign => sign.text).join("")
  is_plain = first.may_begin and rest.all(sign => sign.may_follow)
  for place in ["@", "not @", "(@)", "{wish.text()} and @", "not (@ or {wish.text()})"] {
    expect is_accepted(place.replace("@", skill)) == is_plain

    quoted = saved_query(place.replace("@", "\"{skill}\""))
    if is_plain { expect saved_query(place.replace("@", skill)) == quoted }

    // An earlier version would have saved it either way.
    expect parse_saved(place.replace("@", skill)) == quoted
  }
}

test "no other punctuation or symbol gets into a skill that has no quotes" {
  for code in 0..0x20000 {
    c = Char.of(u32(code)) else continue
    if not unicode.is_punctuation_or_symbol(c) { continue }

    expect is_accepted("{c}a") == (c == '.')
    expect is_accepted("a{c}") == (c is '+' | '#' | '.' | '/' | '_' | '-')
  }
}

table Invisible      | text: Str {
  soft_hyphen        | "\u{ad}"
  zero_width_space   | "\u{200b}"
  left_to_right_mark | "\u{200e}"
  right_to_left_mark | "\u{200f}"
  word_joiner        | "\u{2060}"
  byte_order_mark    | "\u{feff}"
}

// Puts each one before the character at its place, which wraps around.
fn sprinkle(text: Str, extras: [(u8, Invisible)]) -> Text {
  var pieces = text.char_list().map(c => "{c}")
  for (place, extra) in extras {
    pieces.insert(Int(place) % (pieces.size + 1), "{extra.text}")
  }

  pieces.join("")
}

fn text_or_refusal(written: Str) -> Text {
  QueryText(written).text catch e { "refused: {e}" }
}

test "a query is saved or refused just as it would be without its invisible characters" (
  wish: Wish,
  extras: List<(u8, Invisible)>,
) {
  for plain in [wish.text(), "\t not \"a b\" or {wish.text()}\t", "not", "\"\"", "", "a or -b"] {
    expect text_or_refusal(sprinkle(plain, extras)) == text_or_refusal(plain)
  }
}

fn profile_with(skill: Str) -> profiles.Profile {
  profiles.parse("\{\"id\":\"a\",\"skills\":[{json.quote(skill)}]}")
}

test "invisible characters don't change a skill, in a profile or in a search that's saved" (
  signs: List<Sign>,
  extras: List<(u8, Invisible)>,
) {
  for plain in [signs.map(sign => sign.text).join(""), " E\u{301} \u{a0}x ", "not", ""] {
    expect profile_with(sprinkle(plain, extras)) == profile_with(plain)

    // No version has saved a direction mark.
    asked = sprinkle(plain, extras.filter(((_, extra)) => not extra.name.contains("_to_")))
    expect parse_saved("\"{asked}\"").matches(profile_with(plain))
    if not plain.has(' ') and asked != plain {
      expect parse_saved(asked).matches(profile_with(plain))
    }
  }
}
