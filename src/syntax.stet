// Reads a query as an employer writes it:
//
//     rust and (go or "machine learning") and not php and salary 90000..140000
//
// `not` binds tightest, then `and`, then `or`.
import scan { Scanner }
import unicode
import ./profiles { Salary }
import ./queries { Query, SalaryRange }

// Parsing, filing and matching all recurse, so this keeps a query from overflowing the stack.
const max_nesting = 100

const keywords: List<Text> = ["and", "or", "not", "salary"]

// Earlier versions saved skills that would now be refused, so only a new query's are checked.
pub type Origin = new | saved

pub fn parse(text: Str, origin: Origin = :new) -> Query {
  var input = scan.new(text)
  if text.chars.any(c => c.is_unsafe_to_print()) {
    fail input.error("a query can't hold tabs, line breaks or control characters")
  }

  query = parse_alternatives(edit input, origin, 0)
  if input.skip_to_token() is not none { fail input.error("expected \"and\", \"or\" or the end") }

  query
}

fn parse_alternatives(edit input: Scanner, origin: Origin, depth: Int) -> Query {
  var parts: List<Query> = [parse_requirements(edit input, origin, depth)]
  while eat_keyword(edit input, "or") { parts.push(parse_requirements(edit input, origin, depth)) }
  if parts.size == 1 { parts.remove(0) } else { :any_of(parts) }
}

fn parse_requirements(edit input: Scanner, origin: Origin, depth: Int) -> Query {
  var parts: List<Query> = [parse_condition(edit input, origin, depth)]
  while eat_keyword(edit input, "and") { parts.push(parse_condition(edit input, origin, depth)) }
  if parts.size == 1 { parts.remove(0) } else { :all_of(parts) }
}

fn parse_condition(edit input: Scanner, origin: Origin, depth: Int) -> Query {
  if depth > max_nesting {
    fail input.error("a query can't nest over {max_nesting} deep")
  }

  if eat_keyword(edit input, "not") {
    return :excluding(parse_condition(edit input, origin, depth + 1))
  }

  if eat_keyword(edit input, "salary") { return :salary(parse_range(edit input)) }
  if not input.eat_token("(") { return :skill(parse_skill(edit input, origin)) }

  inner = parse_alternatives(edit input, origin, depth + 1)
  input.expect_token(")")
  inner
}

fn parse_skill(edit input: Scanner, origin: Origin) -> Text {
  is_quoted = input.eat_token("\"")
  start = input.offset()
  spelling = if is_quoted { input.eat_until('"') } else { eat_word(edit input) }
  if is_quoted and not input.eat("\"") { fail input.error("expected a closing quote") }

  name = profiles.skill_key(spelling)
  if origin is :saved { return name }

  if name.is_empty() or (not is_quoted and keywords.has(name)) {
    fail input.error_at(start, "expected a skill")
  }

  if not is_quoted and needs_quotes(spelling) {
    fail input.error_at(start, "such a skill needs double quotes")
  }

  name
}

// This lets in c++, c#, .net and ci/cd, and keeps out slips such as -php and rust,go.
fn needs_quotes(spelling: Str) -> Bool {
  first = spelling.chars.first() else return true
  not can_begin_skill(first) or not spelling.chars.all(can_be_in_skill)
}

fn can_begin_skill(c: Char) -> Bool { unicode.is_letter(c) or unicode.is_digit(c) or c == '.' }

fn can_be_in_skill(c: Char) -> Bool {
  can_begin_skill(c)
    or c is '+' | '#' | '/' | '_' | '-'
    or unicode.category(c) is :nonspacing_mark | :spacing_mark | :enclosing_mark
}

fn parse_range(edit input: Scanner) -> SalaryRange {
  _ = input.skip_to_token()
  start = input.offset()
  read_range(eat_word(edit input))
    else fail input.error_at(start, "expected LOW..HIGH, LOW.. or ..HIGH, with LOW at most HIGH")
}

fn read_range(word: Str) -> SalaryRange? {
  (from, rest) = word.cut_text("..")
  to = try rest
  if from.is_empty() and to.is_empty() { return none }

  low = if from.is_empty() { 0 } else { try read_salary(from) }
  high = if to.is_empty() { Int.max_value() } else { try read_salary(to) }
  if low <= high { SalaryRange { low, high } } else { none }
}

fn read_salary(digits: Str) -> Salary? { Salary.of(try digits.parse_digits(10)) }

fn eat_keyword(edit input: Scanner, keyword: Str) -> Bool {
  var ahead = copy input
  if not eat_word(edit ahead).equals_no_case_ascii(keyword) { return false }

  input = ahead
  true
}

fn eat_word(edit input: Scanner) -> Str {
  _ = input.skip_to_token()
  input.eat_chars_while(c => c is not ' ' | '(' | ')' | '"')
}
