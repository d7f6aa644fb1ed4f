import ./samples { day, today }

const ann = samples.applicant(day("2010-01-01"))

fn qualifies(person: Applicant, restrictions: Restrictions, on: Date = today) -> Bool {
  person.qualifies_for(Rental { ..samples.rental(today, today), restrictions }, on)
}

test "an age limit begins and ends on a birthday" {
  youth = Restrictions { min_age: 18, max_age: 25 }
  expect not qualifies(ann, youth, day("1998-06-14")) and qualifies(ann, youth, day("1998-06-15"))
  expect qualifies(ann, youth, day("2006-06-14")) and not qualifies(ann, youth, day("2006-06-15"))
}

test "someone born on a leap day gets older on 1 March" {
  (leaper, seniors) =
    (Applicant { ..ann, born_on: day("1972-02-29") }, Restrictions { min_age: 55 })
  expect not qualifies(leaper, seniors, day("2027-02-28"))
  expect qualifies(leaper, seniors, day("2027-03-01"))
}

test "a fact that wasn't given meets no limit" {
  expect qualifies(ann, Restrictions {})
  for restrictions in [
    Restrictions { students_only: true },
    Restrictions { min_income: 20_000 },
    Restrictions { max_income: 20_000 },
    Restrictions { min_household: 3 },
    Restrictions { max_household: 3 },
  ] {
    expect not qualifies(ann, restrictions)
    expect qualifies(
      Applicant { ..ann, is_student: true, income: 20_000, household: 3 },
      restrictions,
    )
  }
}
