// Which rentals a route draws on. Every search says who is asking, so none can forget a
// restriction.
import time { Date }
import ./applicant { Applicant, may_apply }
import ./rental { Rental }
import ./wishes { Wishes, suits }

// The day on which an applicant's age is taken.
pub type AgeDay = on(Date) | when_rented

pub data Search {
  wishes: Wishes,
  details: Applicant?,
  age_day: AgeDay,
  from: Date? = none,
  to: Date? = none,
  qualifies: Bool = true,  // If it's false, it finds the homes that they don't qualify for instead.
}

pub fn Search.finds(self, home: Rental) -> Bool {
  claim result == is_sought(self, home)

  day = if @age_day is :on(date) { date } else { home.rented_on }
  (@from else home.rented_on) <= home.rented_on <= (@to else home.rented_on)
    and @wishes.are_met_by(home)
    and applicant.is_open_to(@details, home, day) == @qualifies
}

pub spec fn is_sought(search: Search, home: Rental) -> Bool {
  (if search.from is some(first) { first.day_number() <= home.rented_on.day_number() })
    and (if search.to is some(last) { home.rented_on.day_number() <= last.day_number() })
    and suits(search.wishes, home)
    and search.qualifies == match search.age_day {
      :on(day) => may_apply(search.details, home.restrictions, day)
      :when_rented => may_apply(search.details, home.restrictions, home.rented_on)
    }
}
