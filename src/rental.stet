// A completed rental, and the wait that it took.
import json { Json }
import time { Date }
import ./district { District }

pub type Kronor = Int where 0 <= it <= 10_000_000
pub type Age = Int where 0 <= it <= 150
pub type People = Int where 1 <= it <= 100
pub type SquareMeters = Int where 1 <= it <= 10_000

pub type RoomCount = Decimal(1)  // Swedish homes are listed with half rooms, as in 1.5.
pub type Rooms = RoomCount where 1 <= it <= 100

// The lower bound catches a mistyped year, which would pass for a wait of centuries.
pub type Day = Date where it.year >= 1900, "must be in 1900 or later"

// Who may apply for a home. Each limit includes its own value.
pub data Restrictions {
  min_age: Age? = none,
  max_age: Age? = none,
  students_only: Bool = false,
  min_income: Kronor? = none,
  max_income: Kronor? = none,
  min_household: People? = none,
  max_household: People? = none,
}
  where is_range(min_age, max_age)
      and is_range(min_income, max_income)
      and is_range(min_household, max_household), "a minimum can't be more than its maximum"

// Returns them without the minimums that nobody can be below.
pub fn Restrictions.in_effect(self) -> Restrictions {
  Restrictions {
    ..self,
    min_age: if @min_age == some(0) { none } else { @min_age },
    min_income: if @min_income == some(0) { none } else { @min_income },
    min_household: if @min_household == some(1) { none } else { @min_household },
  }
}

fn is_range(least: Int?, most: Int?) -> Bool {
  least is not some(low) or most is not some(high) or low <= high
}

pub data Rental is Json {
  district: District,
  rent: Kronor,  // a month
  rooms: Rooms,
  area: SquareMeters,
  restrictions: Restrictions = Restrictions {},
  rented_on: Day,
  winner_joined_on: Day,
} where winner_joined_on <= rented_on, "winner_joined_on can't be after rented_on"

pub fn Rental.wait_days(self) -> Int {
  claim result >= 0
  claim @winner_joined_on.plus_days(result) == some(@rented_on)

  time.days_between(@winner_joined_on, @rented_on)
}

pub fn Rental.days_ago(self, today: Date) -> Int { time.days_between(@rented_on, today) }
