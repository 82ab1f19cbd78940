// The things that a search can be filed under, and how common each is among profiles.
import ./profiles { Profile, Salary }

// Every profile has `everyone`. It holds the searches that need nothing, such as "not php".
pub type Term = skill(Text) | salary_band(Int) | everyone

// Saved segments refer to bands by number, so this can't change.
const band_width = 10_000

pub fn band_of(salary: Salary) -> Int { salary / band_width }

pub spec fn has_term(profile: Profile, term: Term) -> Bool {
  match term {
    :skill(name) => profile.skills.has(name)
    :salary_band(band) => profile.salary is some(salary) and band == band_of(salary)
    :everyone => true
  }
}

pub fn of_profile(profile: Profile) -> List<Term> {
  claim every term: Term { result.has(term) == has_term(profile, term) }
  claim result.all_distinct(term => term)

  var found: List<Term> = profile.skills.keys().map(name => Term.skill(name))
  if profile.salary is some(salary) { found.push(:salary_band(band_of(salary))) }
  found.push(:everyone)
  found
}

// The term's name in files and in listings. A skill's has a prefix, so it can't be another term's.
pub fn Term.key(self) -> Text {
  match self {
    :skill(name) => "skill:{name}"
    :salary_band(band) => "salary:{i128(band) * band_width}"
    :everyone => "everyone"
  }
}

// No two terms share a list or a count in a file.
pub proof fn keys_differ(a: Term, b: Term) { claim (a.key() == b.key()) == (a == b) }

// How many profiles have each term.
pub data Counts { profiles_with: Map<Term, Size> = Map() }

pub fn Counts.of(self, term: Term) -> Size { @profiles_with.get(term) else 0 }
