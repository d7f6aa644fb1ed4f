// A completed rental, and the wait that it took.
import json { Json }
import time { Date }
import ./district { District }

pub type Kronor = Int where 0 <= it <= 10_000_000
pub type SquareMeters = Int where 1 <= it <= 10_000

pub type RoomCount = Decimal(1)  // Swedish homes are listed with half rooms, as in 1.5.
pub type Rooms = RoomCount where 1 <= it <= 100

// The lower bound catches a mistyped year, which would pass for a wait of centuries.
pub type Day = Date where it.year >= 1900, "must be in 1900 or later"

pub data Rental is Json {
  district: District,
  rent: Kronor,  // a month
  rooms: Rooms,
  area: SquareMeters,
  rented_on: Day,
  winner_joined_on: Day,
} where winner_joined_on <= rented_on, "winner_joined_on can't be after rented_on"

pub fn Rental.wait_days(self) -> Int {
  claim result >= 0
  claim @winner_joined_on.plus_days(result) == some(@rented_on)

  time.days_between(@winner_joined_on, @rented_on)
}
