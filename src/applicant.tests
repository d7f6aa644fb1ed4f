import ./samples { day, today }

const ann = samples.applicant(day("2010-01-01"))

fn qualifies(person: Applicant, restrictions: Restrictions, on: Date = today) -> Bool {
  person.qualifies_for(Rental { ..samples.rental(today, today), restrictions }, on)
}

test "an age limit begins and ends on a birthday" {
  youth = Restrictions { min_age: 18, max_age: 25 }
  expect not qualifies(ann, youth, day("1998-06-14")) and qualifies(ann, youth, day("1998-06-15"))
  expect qualifies(ann, youth, day("2006-06-14")) and not qualifies(ann, youth, day("2006-06-15"))
}

test "someone born on a leap day gets older on 1 March" {
  (leaper, seniors) =
    (Applicant { ..ann, born_on: day("1972-02-29") }, Restrictions { min_age: 55 })
  expect not qualifies(leaper, seniors, day("2027-02-28"))
  expect qualifies(leaper, seniors, day("2027-03-01"))
}

test "a fact that wasn't given meets no limit" {
  expect qualifies(ann, Restrictions {})
  for restrictions in [
    Restrictions { students_only: true },
    Restrictions { min_income: 1 },
    Restrictions { min_income: 20_000 },
    Restrictions { min_income: 0, max_income: 20_000 },
    Restrictions { min_household: 2 },
    Restrictions { max_income: 20_000 },
    Restrictions { min_household: 3 },
    Restrictions { max_household: 3 },
  ] {
    expect not qualifies(ann, restrictions)
    expect qualifies(
      Applicant { ..ann, is_student: true, income: 20_000, household: 3 },
      restrictions,
    )
  }
}

test "the last day at an age is the day before the next birthday" {
  for (born, age, last) in [
    ("1980-06-15", 25, "2006-06-14"),
    ("2000-01-01", 0, "2000-12-31"),
    ("2004-02-29", 25, "2030-02-28"),
    ("2004-02-29", 27, "2032-02-28"),
    ("2004-03-01", 27, "2032-02-29"),
    ("2004-02-29", 95, "2100-02-28"),
  ] {
    expect Applicant { ..ann, born_on: day(born) }.last_day_at_age(age) == day(last)
  }
}
