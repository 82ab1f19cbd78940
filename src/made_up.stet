// Made-up profiles and searches, for trying the engine. A few skills are common and most are rare,
// as on a real job board. The same seed always gives the same lines.
import json
import random { Rng }

// The commonest come first. The rest are named tool-24 and so on.
const named_skills: List<Text> = [
  "git", "sql", "python", "javascript", "linux", "java", "aws", "docker", "react", "typescript",
  "postgres", "c#", "c++", "go", "kubernetes", "php", "machine learning", "node.js", "rust",
  "kotlin", "swift", "terraform", "elixir", "haskell",
]

const skill_count = 2000

// Returns a line of JSON.
pub fn profile(edit rng: Rng, id: Str) -> Text {
  skills = pick_skills(edit rng, rng.between(3, 12)).map(name => json.quote(name)).join(",")
  salary = if rng.chance(0.9) { ",\"salary\":{pick_salary(edit rng)}" } else { "" }
  "\{\"id\":{json.quote(id)},\"skills\":[{skills}]{salary}}"
}

// Returns a line for `load`.
pub fn search(edit rng: Rng, id: Str) -> Text {
  skills = pick_skills(edit rng, 6).map(name => if name.has(' ') { "\"{name}\"" } else { name })
  if rng.chance(0.002) { return "{id} not {skills[0]} and not {skills[1]}" }

  var parts: List<Text> = skills[..rng.between(1, 3)].list()
  if parts.size == 1 or rng.chance(0.3) { parts.push("({skills[3]} or {skills[4]})") }
  if rng.chance(0.3) { parts.push("not {skills[5]}") }
  if rng.chance(0.6) {
    low = pick_salary(edit rng)
    parts.push("salary {low}..{low + 10_000 * rng.between(1, 6)}")
  }

  "{id} {parts.join(" and ")}"
}

// The skills are distinct, and the nth commonest is picked about 1/n as often as the first.
fn pick_skills(edit rng: Rng, count: Int) -> List<Text> {
  var ranks = Set<Int>()
  while ranks.size < count {
    ranks.add(F64(skill_count).pow(rng.float()).to_int_clamped(1, skill_count) - 1)
  }

  ranks.map(rank => named_skills.get(rank) else "tool-{rank}")
}

fn pick_salary(edit rng: Rng) -> Int { 1000 * (rng.between(15, 110) + rng.between(15, 110)) }
