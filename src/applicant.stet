// A person in the queue.
import json { Json }
import ./rental { Day, Kronor }

pub type People = Int where 1 <= it <= 100

pub data Applicant is Json {
  joined_on: Day,
  born_on: Day,
  is_student: Bool = false,
  income: Kronor? = none,  // the household's, a month
  household: People? = none,
} where born_on <= joined_on, "born_on can't be after joined_on"
