// Values for the other tests to start from.
import time { Date }
import ./applicant { Applicant }
import ./rental { Day, Rental }

pub fn day(text: Str) -> Day { Date.parse(text) else panic("it's a date") }

pub const today = day("2027-03-01")  // when a simulated server starts

pub fn days_ago(days: Int) -> Day { today.plus_days(-days) else panic("it's a date") }

// Returns a rental of two rooms and 50 m² in Farsta, for 8,000 kronor.
pub fn rental(joined: Day, rented: Day) -> Rental {
  Rental {
    district: "farsta",
    rent: 8_000,
    rooms: 2,
    area: 50,
    rented_on: rented,
    winner_joined_on: joined,
  }
}

pub fn applicant(joined: Day) -> Applicant {
  Applicant { joined_on: joined, born_on: day("1980-06-15") }
}
