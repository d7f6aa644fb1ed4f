// A person in the queue, and the homes that they may apply for.
import json { Json }
import time { Date }
import ./calendar
import ./rental { Age, Day, Kronor, People, Rental, Restrictions }

pub data Applicant is Json {
  joined_on: Day,
  born_on: Day,
  is_student: Bool = false,
  income: Kronor? = none,  // the household's, a month
  household: People? = none,
} where born_on <= joined_on, "born_on can't be after joined_on"

// Someone who was born on 29 February gets older on 1 March in other years.
pub fn Applicant.age_on(self, day: Date) -> Int {
  claim every age: Int { (age <= result) == has_turned(self, age, day) }

  has_had_birthday = (day.month, day.day) >= (@born_on.month, @born_on.day)
  day.year - @born_on.year - if has_had_birthday { 0 } else { 1 }
}

pub fn Applicant.last_day_at_age(self, age: Age) -> Date {
  claim every day: Date { (day <= result) == not has_turned(self, age + 1, day) }

  year = @born_on.year + age + 1
  next_birthday = Date.of(year, @born_on.month, @born_on.day)
    else Date.of(year, 3, 1)
    else panic("they were born long before 9999")
  calendar.days_before(next_birthday, 1)
}

pub fn Applicant.qualifies_for(self, home: Rental, day: Date) -> Bool {
  claim result == meets(self, home.restrictions, day)

  limits = home.restrictions.in_effect()
  is_within(@age_on(day), limits.min_age, limits.max_age)
    and (@is_student or not limits.students_only)
    and is_within(@income, limits.min_income, limits.max_income)
    and is_within(@household, limits.min_household, limits.max_household)
}

// A fact that the applicant hasn't given meets no limit.
fn is_within(fact: Int?, least: Int?, most: Int?) -> Bool {
  value = fact else return least is none and most is none
  (least else value) <= value <= (most else value)
}

// A caller who has given no details sees only the homes that exclude nobody.
pub fn is_open_to(applicant: Applicant?, home: Rental, day: Date) -> Bool {
  claim result == may_apply(applicant, home.restrictions, day)
  claim if applicant is some(person) { result == meets(person, home.restrictions, day) }
  claim if applicant is none and result {
    every person: Applicant { meets(person, home.restrictions, day) }
  }

  person = applicant else return home.restrictions.in_effect() == Restrictions {}
  person.qualifies_for(home, day)
}

// No age, income or household is below these, so posting one is the same as posting none. That goes
// for a guest too, and for a home that was let before the applicant was born.
pub proof fn lowest_minimums_exclude_nobody(applicant: Applicant?, home: Rental, day: Date) {
  spec limits = home.restrictions
  spec is_open = is_open_to(applicant, home, day)
  claim if limits.min_age is none {
    is_open_to(applicant, limited(home, Restrictions { ..limits, min_age: 0 }), day) == is_open
  }

  claim if limits.min_income is none {
    is_open_to(applicant, limited(home, Restrictions { ..limits, min_income: 0 }), day) == is_open
  }

  claim if limits.min_household is none {
    is_open_to(applicant, limited(home, Restrictions { ..limits, min_household: 1 }), day)
      == is_open
  }
}

spec fn limited(home: Rental, restrictions: Restrictions) -> Rental {
  Rental { ..home, restrictions }
}

pub spec fn may_apply(details: Applicant?, limits: Restrictions, day: Date) -> Bool {
  if details is some(person) { meets(person, limits, day) } else { excludes_nobody(limits) }
}

spec fn excludes_nobody(limits: Restrictions) -> Bool {
  (limits.min_age else 0) == 0
    and (limits.min_income else 0) == 0
    and (limits.min_household else 1) == 1
    and (limits.max_age, limits.max_income, limits.max_household) is (none, none, none)
    and not limits.students_only
}

// What it means to qualify, for claims. It shares no code with `qualifies_for`.
pub spec fn meets(person: Applicant, limits: Restrictions, day: Date) -> Bool {
  (if limits.min_age is some(age) and age > 0 { has_turned(person, age, day) })
    and (if limits.max_age is some(age) { not has_turned(person, age + 1, day) })
    and (if limits.students_only { person.is_student })
    and (if limits.min_income is some(least) and least > 0 {
      person.income is some(income) and income >= least
    })
    and (if limits.max_income is some(most) { person.income is some(income) and income <= most })
    and (if limits.min_household is some(least) and least > 1 {
      person.household is some(n) and n >= least
    })
    and (if limits.max_household is some(most) { person.household is some(n) and n <= most })
}

pub spec fn has_turned(person: Applicant, age: Int, day: Date) -> Bool {
  born = person.born_on
  day.year * 10_000 + day.month * 100 + day.day
    >= (born.year + age) * 10_000 + born.month * 100 + born.day
}
