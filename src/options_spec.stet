// What the rows of /me/options have to be, for claims. It shares no code with options.stet.
import time { Date }
import ./applicant { Applicant, has_turned }
import ./chances { beats_winner }
import ./kind { Kind, is_of_kind }
import ./options { Row }
import ./pace_spec { last_year }
import ./rental { Rental }

pub spec fn is_in(row: Row, home: Rental) -> Bool {
  home.district == row.district and is_of_kind(home.restrictions, row.kind)
}

pub spec fn homes_in(row: Row, homes: [Rental]) -> [Rental] {
  homes.filter(home => is_in(row, home))
}

// Whether all that a row shows besides its forecast is true of its own homes.
pub spec fn sums_up(row: Row, homes: [Rental], person: Applicant, by: Date?, today: Date) -> Bool {
  row.last_year.rentals == last_year(homes, today).size
    and row.last_year.could_have_won
      == last_year(homes, today).count(home => beats_winner(person, home))
    and closes_after(row.open_until, person, homes)
    and has_chance_by(row, by)
}

pub spec fn closes_after(last_day: Date?, person: Applicant, homes: [Rental]) -> Bool {
  match last_day {
    none => any home in homes { home.restrictions.max_age is none }
    some(last) => every day: Date {
      (day <= last) == any home in homes { is_young_enough(person, home, day) }
    } and every home in homes { home.restrictions.max_age is not none }
  }
}

spec fn is_young_enough(person: Applicant, home: Rental, day: Date) -> Bool {
  if home.restrictions.max_age is some(age) { not has_turned(person, age + 1, day) }
}

pub spec fn has_chance_by(row: Row, by: Date?) -> Bool {
  day = by else return row.chance is none
  range = row.forecast.remaining else return row.chance is some(:unknown)
  match row.chance {
    some(:likely) => range.latest <= day
    some(:possible) => range.earliest <= day < range.latest
    some(:unlikely) => day < range.earliest and day < range.latest
    some(:unknown) | none => false
  }
}
