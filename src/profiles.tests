import json

test "a profile's skills are compared without case, spacing or repeats" {
  line = `{"id":"Ada","skills":["Rust"," rust","Machine  Learning","CAFÉ"],"salary":0}`
  expect parse(line)
    == Profile { id: "Ada", skills: Set.of(["rust", "machine learning", "café"]), salary: 0 }
}

expect parse(`{"id":"a","skills":[]}`) == Profile { id: "a", skills: Set() }
expect skill_key("C++") != skill_key("C#")

test "a profile that could be misread is refused" {
  line = each(
    `{"id":"a"}`,
    `{"id":"","skills":[]}`,
    `{"id":"a b","skills":[]}`,
    `{"id":"a\nb","skills":[]}`,
    `{"id":"a","skills":[],"salary":-1}`,
    `{"id":"a","skills":[],"salery":1}`,
    `{"id":"a","skills":[]`,
  )
  expect parse(line) fails json.Error { .. }
}
