// A small world for generated tests, so that searches and profiles often overlap, and a plain model
// of matching. The model shares no code with the program.

pub type Skill = go | rust | sql | php

// These lie on both sides of the edges of salary bands.
pub table Pay | amount: Int {
  nothing     | 0
  under_band  | 69_999
  on_band     | 70_000
  next_band   | 80_000
  far         | 200_000
}

pub type Wish =
  | has(Skill)
  | asks(Pay, Pay)
  | asks_at_least(Pay)
  | lacks(Wish)
  | both(Wish, Wish)
  | either(Wish, Wish)

pub data Person { skills: List<Skill>, pay: Pay? }

pub fn Wish.text(self) -> Text {
  match self {
    :has(skill) => "{skill.name}"
    :asks(a, b) => "salary {min(a.amount, b.amount)}..{max(a.amount, b.amount)}"
    :asks_at_least(low) => "salary {low.amount}.."
    :lacks(inner) => "not {inner.text()}"
    :both(a, b) => "({a.text()} and {b.text()})"
    :either(a, b) => "({a.text()} or {b.text()})"
  }
}

pub fn Wish.is_met_by(self, person: Person) -> Bool {
  match self {
    :has(skill) => person.skills.has(skill)
    :asks(a, b) =>
      person.pay is some(pay) and (pay.amount - a.amount) * (pay.amount - b.amount) <= 0
    :asks_at_least(low) => person.pay is some(pay) and pay.amount >= low.amount
    :lacks(inner) => not inner.is_met_by(person)
    :both(a, b) => a.is_met_by(person) and b.is_met_by(person)
    :either(a, b) => a.is_met_by(person) or b.is_met_by(person)
  }
}

pub fn Person.json(self, id: Str) -> Text {
  skills = @skills.map(skill => "\"{skill.name}\"").join(",")
  salary = if @pay is some(pay) { "{pay.amount}" } else { "null" }
  "\{\"id\":\"{id}\",\"skills\":[{skills}],\"salary\":{salary}}"
}
