import scan
import ./profiles { Profile }

fn matches(text: Str, skills: [Text], salary: Salary? = none) -> Bool {
  parse(text).matches(Profile { id: "p", skills: Set.of(skills), salary })
}

test "not binds tighter than and, and that tighter than or" {
  expect parse("a or not b and c")
    == :any_of([:skill("a"), :all_of([:excluding(:skill("b")), :skill("c")])])
  expect parse("(a OR b)AND c") == :all_of([:any_of([:skill("a"), :skill("b")]), :skill("c")])
}

test "a skill may have punctuation, begin like a keyword, or be one in quotes" {
  expect parse(`C++ and notion and "Machine  Learning" and "or"`)
    == :all_of([:skill("c++"), :skill("notion"), :skill("machine learning"), :skill("or")])
}

test "a salary range includes both ends" {
  expect [9, 10, 20, 21].map(salary => matches("salary 10..20", [], salary))
    == [false, true, true, false]
  expect matches("salary 10..", [], Int.max_value()) and matches("salary ..10", [], 0)
}

test "a profile with no salary is in no range" {
  expect not matches("salary 0..", []) and matches("not salary 0..", [])
}

test "exclusions alone match a profile that has none of them" {
  expect matches("not php and not perl", []) and not matches("not php and not perl", ["perl"])
}

test "a malformed query is refused" {
  text = each(
    "",
    "a b",
    "a and",
    "and",
    "not",
    "(a",
    "a)",
    "()",
    `"a`,
    `" "`,
    "a\nor b",
    "salary",
    "salary 5",
    "salary ..",
    "salary 6..5",
    "salary -1..5",
    "salary 1..9223372036854775808",
  )
  expect parse(text) fails scan.ParseError { .. }
}

test "nesting is limited, and length isn't" {
  expect parse("(".repeat(100) + "a" + ")".repeat(100)) == :skill("a")
  expect parse("not ".repeat(101) + "a") fails scan.ParseError { .. }
  expect matches("a or ".repeat(1000) + "b", ["b"])
}

test "no text makes the parser panic" (text: Text) {
  _ = parse(text) catch _ { return }
}
