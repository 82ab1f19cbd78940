// A small world for generated tests, so that searches and profiles often overlap, and a plain model
// of matching and filing. The model shares no code with the program.
import random { Rng }

// Every character that Unicode calls a space, apart from tabs and line breaks.
pub const spaces = "\u{20}\u{a0}\u{1680}\u{2000}\u{2001}\u{2002}\u{2003}\u{2004}\u{2005}\u{2006}"
  + "\u{2007}\u{2008}\u{2009}\u{200a}\u{202f}\u{205f}\u{3000}"

pub type Skill = go | rust | sql | php

// These lie on both sides of the edges of salary bands.
pub table Pay | amount: Int {
  nothing     | 0
  under_band  | 69_999
  on_band     | 70_000
  next_band   | 80_000
  far         | 200_000
}

pub type Wish =
  | has(Skill)
  | asks(Pay, Pay)
  | asks_at_least(Pay)
  | lacks(Wish)
  | both(Wish, Wish)
  | either(Wish, Wish)

pub data Person { skills: List<Skill>, pay: Pay? }

pub fn Wish.text(self) -> Text {
  match self {
    :has(skill) => "{skill.name}"
    :asks(a, b) => "salary {min(a.amount, b.amount)}..{max(a.amount, b.amount)}"
    :asks_at_least(low) => "salary {low.amount}.."
    :lacks(inner) => "not {inner.text()}"
    :both(a, b) => "({a.text()} and {b.text()})"
    :either(a, b) => "({a.text()} or {b.text()})"
  }
}

pub fn Wish.is_met_by(self, person: Person) -> Bool {
  match self {
    :has(skill) => person.skills.has(skill)
    :asks(a, b) =>
      person.pay is some(pay) and (pay.amount - a.amount) * (pay.amount - b.amount) <= 0
    :asks_at_least(low) => person.pay is some(pay) and pay.amount >= low.amount
    :lacks(inner) => not inner.is_met_by(person)
    :both(a, b) => a.is_met_by(person) and b.is_met_by(person)
    :either(a, b) => a.is_met_by(person) or b.is_met_by(person)
  }
}

// The terms that NOTES.md files a search under, once these people have been counted.
pub fn Wish.filing(self, counted: [Person]) -> List<Text> {
  @terms_when(true, counted) else ["everyone"]
}

fn Wish.terms_when(self, is_met: Bool, counted: [Person]) -> List<Text>? {
  match self {
    :has(skill) => if is_met { ["skill:{skill.name}"] } else { none }
    :asks(a, b) => {
      amounts = [a.amount, b.amount].sorted()
      var bands = List<Text>()
      for band in amounts[0] / 10_000..=amounts[1] / 10_000 { bands.push("salary:{band * 10_000}") }
      if is_met and bands.size <= 8 { bands } else { none }
    }
    :asks_at_least(_) => none
    :lacks(inner) => inner.terms_when(not is_met, counted)
    :both(a, b) | :either(a, b) => {
      first = a.terms_when(is_met, counted)
      second = b.terms_when(is_met, counted)
      if (self is :both(_, _)) == is_met { return rarer(first, second, counted) }

      var all = try first
      for term in try second { all.push_unique(term) }
      all
    }
  }
}

fn rarer(first: List<Text>?, second: List<Text>?, counted: [Person]) -> List<Text>? {
  a = first else return second
  b = second else return first
  if (times_seen(b, counted), b.size) < (times_seen(a, counted), a.size) { b } else { a }
}

fn times_seen(terms: [Text], counted: [Person]) -> Int {
  counted.sum(person => terms.count(term => person.has_term(term)))
}

pub fn Person.has_term(self, term: Str) -> Bool {
  term == "everyone"
    or @skills.any(skill => term == "skill:{skill.name}")
    or (@pay is some(pay) and term == "salary:{pay.amount - pay.amount % 10_000}")
}

pub fn Person.json(self, id: Str) -> Text {
  skills = @skills.map(skill => "\"{skill.name}\"").join(",")
  salary = if @pay is some(pay) { "{pay.amount}" } else { "null" }
  "\{\"id\":\"{id}\",\"skills\":[{skills}],\"salary\":{salary}}"
}

pub fn pick<T: Copy>(edit rng: Rng, choices: [T]) -> T { choices[rng.below(choices.size)] }

pub fn draw_person(edit rng: Rng) -> Person {
  Person {
    skills: List.filled_by(rng.below(5), _ => pick(edit rng, Skill.all)),
    pay: if rng.chance(0.8) { pick(edit rng, Pay.all) } else { none },
  }
}

pub fn draw_wish(edit rng: Rng, depth: Int) -> Wish {
  if depth == 0 {
    if rng.chance(0.7) { return :has(pick(edit rng, Skill.all)) }
    return :asks(pick(edit rng, Pay.all), pick(edit rng, Pay.all))
  }

  first = draw_wish(edit rng, depth - 1)
  match rng.below(5) {
    0 => :lacks(first)
    1 => :either(first, draw_wish(edit rng, depth - 1))
    else => :both(first, draw_wish(edit rng, depth - 1))
  }
}
