import ./rental { Restrictions }
import ./samples { day }

const home = samples.rental(day("2000-02-01"), day("2005-02-01"))

test "it takes joining at least a day before the winner" {
  expect could_have_won(samples.applicant(day("2000-01-31")), home)
  expect not could_have_won(samples.applicant(day("2000-02-01")), home)
  expect not could_have_won(samples.applicant(day("2000-02-02")), home)
}

test "an age limit goes by the day that the home was rented" {
  aged_24_then = samples.applicant(day("1999-01-01"))
  for_youth = Rental { ..home, restrictions: Restrictions { max_age: 25 } }
  for_over_40s = Rental { ..home, restrictions: Restrictions { min_age: 40 } }
  expect winnable(aged_24_then, [for_over_40s, for_youth, home]) == [for_youth, home]
}
