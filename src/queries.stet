// What a search asks for, and the full test of whether a profile fits it.
import ./profiles { Profile, Salary }

// Both ends are included.
pub data SalaryRange { low: Salary, high: Salary } where low <= high

pub type Query =
  | skill(Text)
  | salary(SalaryRange)
  | excluding(Query)
  | all_of(List<Query>)
  | any_of(List<Query>)

// The meaning of a query, which the other modules' claims refer to.
pub spec fn fits(profile: Profile, query: Query) -> Bool {
  match query {
    :skill(name) => profile.skills.has(name)
    :salary(range) => profile.salary is some(salary) and range.low <= salary <= range.high
    :excluding(inner) => not fits(profile, inner)
    :all_of(parts) => every part in parts { fits(profile, part) }
    :any_of(parts) => any part in parts { fits(profile, part) }
  }
}

pub fn Query.matches(self, profile: Profile) -> Bool {
  claim result == fits(profile, self)

  match self {
    :skill(name) => profile.skills.has(name)
    :salary(range) => profile.salary is some(salary) and range.low <= salary <= range.high
    :excluding(inner) => not inner.matches(profile)
    :all_of(parts) => parts.all(part => part.matches(profile))
    :any_of(parts) => parts.any(part => part.matches(profile))
  }
}
