import ./syntax

fn filed_under(text: Str) -> Text {
  counts = Counts {
    profiles_with: Map.of_pairs([
      (Term.skill("sql"), 900),
      (Term.skill("go"), 50),
      (Term.skill("rust"), 30),
      (Term.skill("zig"), 2),
      (Term.salary_band(9), 40),
      (Term.salary_band(10), 40),
    ]),
  }

  choose(syntax.parse(text), counts).map(term => term.key()).join(" ")
}

test "a search that requires several terms is filed under the rarest alone" {
  expect filed_under("sql and rust and go") == "skill:rust"
  expect filed_under("sql and (go and (zig and rust))") == "skill:zig"
  expect filed_under("zig and unheard-of") == "skill:unheard-of"
}

test "alternatives are filed under each, and compete by their total" {
  expect filed_under("go or rust or go") == "skill:go skill:rust"
  expect filed_under("sql and (go or rust)") == "skill:go skill:rust"
  expect filed_under("go and (zig or sql)") == "skill:go"
  expect filed_under("sql and zig or go and rust") == "skill:zig skill:rust"
}

// README.md gives this limit. The two that are chosen total 70, and go has 50.
test "alternatives choose separately, even if they share a skill that's rarer than their total" {
  expect filed_under("go and rust or go and salary 90000..90000") == "skill:rust salary:90000"
  expect filed_under("go and (rust or salary 90000..90000)") == "skill:go"
}

test "an excluded skill is never chosen, however rare" {
  expect filed_under("sql and not zig") == "skill:sql"
  expect filed_under("not (not sql or not go)") == "skill:go"
}

test "a search that needs no term is filed under everyone" {
  expect filed_under(each("not zig", "not zig and not go", "zig or not go", "not salary 1..2"))
    == "everyone"
}

test "a narrow salary range is filed under its bands" {
  expect filed_under("sql and salary 99999..100000") == "salary:90000 salary:100000"
  expect filed_under("go and salary 99999..100000") == "skill:go"
  expect filed_under("salary ..79999").words().count() == 8
  expect filed_under(each("salary ..80000", "salary 90000..")) == "everyone"
}

test "a tie goes to fewer terms, and then to the first" {
  expect filed_under("(a or b) and d and c") == "skill:d"
}
