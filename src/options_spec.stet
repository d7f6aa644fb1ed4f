// What the rows of /me/options have to be, for claims. It shares no code with options.stet.
import time { Date }
import ./applicant { Applicant, has_turned }
import ./chances { beats_winner }
import ./forecast
import ./forecast_reply { describe }
import ./kind { Kind, is_of_kind }
import ./options { Prospect, Row }
import ./pace_spec { has_recent_rental, last_year }
import ./rental { Rental }

pub spec fn is_in(row: Row, home: Rental) -> Bool {
  home.district == row.district and is_of_kind(home.restrictions, row.kind)
}

pub spec fn homes_in(row: Row, homes: [Rental]) -> [Rental] {
  homes.filter(home => is_in(row, home))
}

// Whether all that a prospect holds is true of its own homes, of which it has some. Its forecast is
// the one that /me/forecast would make from them.
pub spec fn is_worked_out_from(
  prospect: Prospect,
  homes: [Rental],
  person: Applicant,
  ready_on: Date,
  by: Date?,
  today: Date,
) -> Bool {
  require homes.size <= Size.max_items()

  row = prospect.row
  homes.size > 0
    and identical(
      row.forecast,
      describe(forecast.forecast(person, homes, ready_on, today), person, today),
    )
    and row.forecast.has_no_date_before(ready_on)
    and ends_while_open(row)
    and row.last_year.rentals == last_year(homes, today).size
    and row.last_year.could_have_won
      == last_year(homes, today).count(home => beats_winner(person, home))
    and closes_after(row.open_until, person, homes)
    and has_chance_by(row, by)
    and prospect.has_let_lately == has_recent_rental(homes, today)
}

pub spec fn has_row(prospects: [Prospect], row: Row) -> Bool {
  any it in prospects { it.row == row }
}

pub spec fn closes_after(last_day: Date?, person: Applicant, homes: [Rental]) -> Bool {
  match last_day {
    none => any home in homes { home.restrictions.max_age is none }
    some(last) => every day: Date {
      (day <= last) == any home in homes { is_young_enough(person, home, day) }
    } and every home in homes { home.restrictions.max_age is not none }
  }
}

spec fn is_young_enough(person: Applicant, home: Rental, day: Date) -> Bool {
  if home.restrictions.max_age is some(age) { not has_turned(person, age + 1, day) }
}

pub spec fn ends_while_open(row: Row) -> Bool {
  if (row.forecast.remaining, row.open_until) is (some(range), some(last)) { range.latest <= last }
}

pub spec fn has_chance_by(row: Row, by: Date?) -> Bool {
  day = by else return row.chance is none
  range = row.forecast.remaining else return row.chance is some(:unknown)
  match row.chance {
    some(:likely) => range.latest <= day
    some(:possible) => range.earliest <= day < range.latest
    some(:unlikely) => day < range.earliest and day < range.latest
    some(:unknown) | none => false
  }
}

pub spec fn is_in_order(prospects: [Prospect]) -> Bool {
  every i in 1..prospects.size { may_precede(prospects[i - 1].row, prospects[i].row) }
}

pub spec fn may_precede(first: Row, second: Row) -> Bool {
  (a, b) = (first.forecast, second.forecast)
  if (a.standing is :ahead) != (b.standing is :ahead) { return a.standing is :ahead }

  if a.standing is not :ahead {
    if (a.remaining is none) != (b.remaining is none) { return b.remaining is none }
    if (a.remaining, b.remaining) is (some(x), some(y)) {
      return x.latest < y.latest or (x.latest == y.latest and wins_tie(first, second))
    }
  }

  if a.days_behind == b.days_behind { return wins_tie(first, second) }
  a.days_behind is some(x) and (if b.days_behind is some(y) { x < y })
}

spec fn wins_tie(first: Row, second: Row) -> Bool {
  first.district < second.district
    or (first.district == second.district and first.kind.name <= second.kind.name)
}

// Whether a row has a range, which ends before every range in their `own` rows.
pub spec fn ends_sooner(row: Row, own: [Prospect]) -> Bool {
  row.forecast.remaining is some(range) and every other in own {
    if other.row.forecast.remaining is some(theirs) { range.latest < theirs.latest }
  }
}

// Whether `days` lie between the end of a row's range and the earliest end in their `own` rows.
pub spec fn saves(row: Row, days: Int?, own: [Prospect]) -> Bool {
  saved = days else return every other in own { other.row.forecast.remaining is none }
  range = row.forecast.remaining else return false
  end = range.latest.day_number() + saved
  (any other in own {
    other.row.forecast.remaining?.latest.day_number() == some(end)
  })
    and every other in own {
      if other.row.forecast.remaining is some(theirs) { end <= theirs.latest.day_number() }
    }
}
