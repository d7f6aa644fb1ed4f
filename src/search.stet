// Which rentals a route draws on. Every search says who is asking, so none can forget a
// restriction.
part search_proofs

import time { Date }
import ./applicant { Applicant, may_apply }
import ./rental { Rental }
import ./wishes { Wishes, suits }

// The day on which an applicant's age is taken.
pub type AgeDay = on(Date) | when_rented

pub data Search {
  wishes: Wishes,
  details: Applicant?,
  age_day: AgeDay,
  from: Date? = none,
  to: Date? = none,
}

// Of the homes that a search covers, but that the caller doesn't qualify for, it gives nothing but
// the days on which they were let, so that they can be counted.
pub data Found { homes: List<Rental>, restricted_days: List<Date> }

// Whether a home is in the period and meets the wishes.
pub fn Search.covers(self, home: Rental) -> Bool {
  claim result == is_covered(self, home)

  (@from else home.rented_on) <= home.rented_on <= (@to else home.rented_on)
    and @wishes.are_met_by(home)
}

pub fn Search.caller_qualifies_for(self, home: Rental) -> Bool {
  claim result == caller_may_apply(self, home)

  day = if @age_day is :on(date) { date } else { home.rented_on }
  applicant.is_open_to(@details, home, day)
}

pub spec fn is_sought(search: Search, home: Rental) -> Bool {
  is_covered(search, home) and caller_may_apply(search, home)
}

pub spec fn is_withheld(search: Search, home: Rental) -> Bool {
  is_covered(search, home) and not caller_may_apply(search, home)
}

pub spec fn is_covered(search: Search, home: Rental) -> Bool {
  (if search.from is some(first) { first.day_number() <= home.rented_on.day_number() })
    and (if search.to is some(last) { home.rented_on.day_number() <= last.day_number() })
    and suits(search.wishes, home)
}

pub spec fn caller_may_apply(search: Search, home: Rental) -> Bool {
  match search.age_day {
    :on(day) => may_apply(search.details, home.restrictions, day)
    :when_rented => may_apply(search.details, home.restrictions, home.rented_on)
  }
}
