// The kinds of home, whose waits can differ by years within one district.
import ./rental { Restrictions }

pub type Kind = student | senior | youth | ordinary

const senior_min_age = 55
const youth_max_age = 35

pub fn Kind.of(limits: Restrictions) -> Kind {
  claim every kind: Kind { (result == kind) == is_of_kind(limits, kind) }

  if limits.students_only { return :student }
  if limits.min_age is some(age) and age >= senior_min_age { return :senior }
  if limits.max_age is some(age) and age <= youth_max_age { return :youth }
  :ordinary
}

// What it means to be of a kind, for claims. It shares no code with `Kind.of`.
pub spec fn is_of_kind(limits: Restrictions, kind: Kind) -> Bool {
  (is_for_old, is_for_young) = ((limits.min_age else 0) >= 55, (limits.max_age else 150) <= 35)
  match kind {
    :student => limits.students_only
    :senior => not limits.students_only and is_for_old
    :youth => not limits.students_only and not is_for_old and is_for_young
    :ordinary => not limits.students_only and not is_for_old and not is_for_young
  }
}

test "a home's kind is the first that applies" {
  expect Kind.of(Restrictions { students_only: true, min_age: 55 }) is :student
  expect Kind.of(Restrictions { students_only: true, max_age: 25 }) is :student
  expect Kind.of(Restrictions { min_age: 55, max_age: 70 }) is :senior
  expect Kind.of(Restrictions { min_age: 18, max_age: 35 }) is :youth
  expect Kind.of(Restrictions { min_age: 54 }) is :ordinary
  expect Kind.of(Restrictions { max_age: 36, max_income: 20_000 }) is :ordinary
}
