// Values for the other tests to start from.
import time { Date }
import ./applicant { Applicant }
import ./district { District }
import ./rental { Age, Day, Kronor, Rental, Restrictions }

pub fn day(text: Str) -> Day { Date.parse(text) else panic("it's a date") }

pub const today = day("2027-03-01")  // when a simulated server starts

pub fn days_ago(days: Int) -> Day { today.plus_days(-days) else panic("it's a date") }

// Returns a rental of two rooms and 50 m² in Farsta, for 8,000 kronor.
pub fn rental(joined: Day, rented: Day) -> Rental {
  Rental {
    district: "farsta",
    rent: 8_000,
    rooms: 2,
    area: 50,
    rented_on: rented,
    winner_joined_on: joined,
  }
}

// Returns a rental for every tenth day of the last three years. `joined_ago` is given how many days
// ago it was, and says how many days ago its winner joined.
pub fn history(joined_ago: fn(Int) -> Int) -> List<Rental> {
  List.filled_by(110, i => rental(days_ago(joined_ago(10 * i)), days_ago(10 * i)))
}

// The winning date moves a day forward every other day, and is now 4,000 days back.
pub fn half_pace() -> List<Rental> { history(ago => 4_000 + ago / 2) }

// Returns rentals from a queue like `half_pace`, one for each of these numbers of days ago.
pub fn half_pace_on(days: [Int]) -> List<Rental> {
  days.map(ago => rental(days_ago(4_000 + ago / 2), days_ago(ago)))
}

pub fn up_to_age(max_age: Age, homes: [Rental]) -> List<Rental> {
  homes.map(home => Rental { ..home, restrictions: Restrictions { max_age } })
}

pub fn located(district: District, homes: [Rental]) -> List<Rental> {
  homes.map(home => Rental { ..home, district })
}

// Returns a queue like `half_pace`, whose winning date is now `joined_ago` days back.
pub fn run(district: District, joined_ago: Int) -> List<Rental> {
  located(district, history(ago => joined_ago + ago / 2))
}

pub fn restricted(restrictions: Restrictions, homes: [Rental]) -> List<Rental> {
  homes.map(home => Rental { ..home, restrictions })
}

// She turns 26 in 1,000 days.
pub const student = Applicant {
  joined_on: days_ago(3_000),
  born_on: day("2003-11-25"),
  is_student: true,
}

pub fn applicant(joined: Day) -> Applicant {
  Applicant { joined_on: joined, born_on: day("1980-06-15") }
}

// Returns `homes` rentals on one day, whose winners all joined on one day too.
pub fn building(homes: Size, let_ago: Int, joined_ago: Int) -> List<Rental> {
  List.filled(homes, rental(days_ago(joined_ago), days_ago(let_ago)))
}

// Returns rentals on the days of a `run`, whose winners all joined on one day.
pub fn stuck_run(district: District, joined_ago: Int) -> List<Rental> {
  located(district, history(_ => joined_ago))
}

pub const ten_years = rental(day("2017-02-01"), day("2027-02-01"))

// She was born on 17 May 1990, so she's 36, and has waited 3,000 days.
pub const tenant = Applicant { joined_on: days_ago(3_000), born_on: day("1990-05-17") }

// Returns a home that was let ten days ago, to someone who had joined a hundred days ago.
pub fn easy_rental(restrictions: Restrictions, rent: Kronor = 8_000) -> Rental {
  Rental { ..rental(days_ago(100), days_ago(10)), restrictions, rent }
}

pub fn one_of_each_limit() -> List<Rental> {
  [
    easy_rental(Restrictions { max_age: 35 }),
    easy_rental(Restrictions { max_age: 36 }),
    easy_rental(Restrictions { students_only: true, max_age: 25 }),
    easy_rental(Restrictions { min_age: 18 }),
  ]
}
