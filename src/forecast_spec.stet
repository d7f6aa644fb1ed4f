// What a forecast's homes and dates have to be, for claims. It shares no code with forecast.stet.
// The terms that rest on a trend are opaque, and are limited to lists that the code can hold, which
// keeps the proof of `forecast` short.
import time { Date }
import ./applicant { Applicant, meets }
import ./forecast { Dates, Forecast }
import ./pace { Advance }
import ./pace_spec { has_sharp_standstill, is_advancing, last_year, shows_advance, uncrowded }
import ./rental { Rental }

// No `max_age` is over 150, so only the homes that have none are open at this age.
pub const above_every_limit = 151

// The homes that someone qualifies for today, and wouldn't be too old for at `age`.
pub spec fn open_at_age(person: Applicant, homes: [Rental], today: Date, age: Int) -> [Rental] {
  homes.filter(home => {
    meets(person, home.restrictions, today)
      and (if home.restrictions.max_age is some(limit) { age <= limit })
  })
}

// Whether a forecast has to use the homes that are open at `age`. It tries each age from theirs on
// `ready_on`, and takes the first at which they're ahead or in time, or else the first whose homes
// give no range.
pub spec fn is_chosen(
  age: Int,
  person: Applicant,
  homes: [Rental],
  ready_on: Date,
  today: Date,
) -> Bool {
  require homes.size <= Size.max_items()

  first = first_age(person, ready_on)
  first <= age <= above_every_limit
    and if is_ahead_or_in_time(person, open_at_age(person, homes, today, age), ready_on, today) {
      every younger in first..age {
        not is_ahead_or_in_time(person, open_at_age(person, homes, today, younger), ready_on, today)
      }
    } else {
      (every other in first..=above_every_limit {
        not is_ahead_or_in_time(person, open_at_age(person, homes, today, other), ready_on, today)
      })
        and not gives_a_range(person, open_at_age(person, homes, today, age), today)
        and every younger in first..age {
          gives_a_range(person, open_at_age(person, homes, today, younger), today)
        }
    }
}

pub spec fn first_age(person: Applicant, ready_on: Date) -> Int {
  min(max(person.age_on(ready_on), 0), above_every_limit)
}

// They're in time if the homes give a range that's over while they qualify for them all.
pub spec fn is_ahead_or_in_time(
  person: Applicant,
  homes: [Rental],
  ready_on: Date,
  today: Date,
) -> Bool {
  opaque

  require homes.size <= Size.max_items()

  is_ahead(person, homes, today)
    or (gives_a_range(person, homes, today) and any day: Date {
      today <= day
        and ready_on <= day
        and is_past_by(homes, person.joined_on, day.day_number(), today)
        and every home in homes { meets(person, home.restrictions, day) }
    })
}

pub spec fn is_ahead(person: Applicant, homes: [Rental], today: Date) -> Bool {
  opaque

  require homes.size <= Size.max_items()

  recent = last_year(uncrowded(homes, today), today)
  recent.size >= 10 and person.joined_on.day_number() < pace_spec.median(recent)
}

pub spec fn gives_a_range(person: Applicant, homes: [Rental], today: Date) -> Bool {
  require homes.size <= Size.max_items()

  is_past_by(homes, person.joined_on, end_of_a_lifetime(today), today)
}

// Whether the homes are advancing, and their median winner would be past `joined` on `day` even at
// the slowest pace.
pub spec fn is_past_by(homes: [Rental], joined: Date, day: Int, today: Date) -> Bool {
  opaque

  require homes.size <= Size.max_items()

  is_advancing(uncrowded(homes, today), today) and slow_line(homes, today).is_past(joined, day)
}

pub spec fn is_advance_of(advance: Advance, homes: [Rental], today: Date) -> Bool {
  opaque

  require homes.size <= Size.max_items()

  shows_advance(uncrowded(homes, today), today, advance)
}

// Whether a forecast's trend, dates and days behind are those of its homes without crowded days.
pub spec fn follows_from_its_homes(
  outlook: Forecast,
  person: Applicant,
  ready_on: Date,
  today: Date,
) -> Bool {
  opaque

  require outlook.kept_homes.size <= Size.max_items()

  rentals = uncrowded(outlook.kept_homes, today)
  recent = last_year(rentals, today)
  (slow, fast) = (slow_line(outlook.kept_homes, today), fast_line(outlook.kept_homes, today))
  (outlook.trend is :advancing(_)) == is_advancing(rentals, today)
    and (if outlook.trend is :advancing(advance) {
      is_advance_of(advance, outlook.kept_homes, today)
        and is_prediction(outlook.dates, slow, fast, person.joined_on, ready_on, today)
    } else {
      outlook.dates is none
    })
    and (if outlook.trend is :not_advancing { has_sharp_standstill(rentals, today) })
    and (outlook.days_behind is none) == (recent.size < 10)
    and (if outlook.days_behind is some(days) {
      days == person.joined_on.day_number() - pace_spec.median(recent)
    })
}

// The range runs from the first day on which the fast line would be past `joined`, to the first on
// which the slow one would be. Days before today or before `ready_on` don't count.
pub spec fn is_prediction(
  dates: Dates?,
  slow: Line,
  fast: Line,
  joined: Date,
  ready_on: Date,
  today: Date,
) -> Bool {
  start = max(today.day_number(), ready_on.day_number())
  (dates is not none) == slow.is_past(joined, end_of_a_lifetime(today))
    and if dates is some(range) {
      fast.first_passes(joined, range.earliest, start)
        and slow.first_passes(joined, range.latest, start)
        and range.latest.day_number() <= max(today.day_number() + 36_500, start)
    }
}

// The last year's median winner, going on at the slowest pace.
pub spec fn slow_line(homes: [Rental], today: Date) -> Line {
  opaque

  rentals = uncrowded(homes, today)
  (recent, moved) = (last_year(rentals, today), pace_spec.forecast_move(rentals, today))
  Line {
    day: pace_spec.median_rental(recent),
    winning: pace_spec.median(recent),
    moved: moved.slowest,
    over_days: moved.over_days,
  }
}

// The last year's upper quartile of winners, going on at the fastest pace.
pub spec fn fast_line(homes: [Rental], today: Date) -> Line {
  opaque

  rentals = uncrowded(homes, today)
  Line {
    ..slow_line(homes, today),
    winning: pace_spec.upper_quartile(last_year(rentals, today)),
    moved: pace_spec.forecast_move(rentals, today).fastest,
  }
}

spec fn end_of_a_lifetime(today: Date) -> Int { min(today.day_number() + 36_500, last_day_of_9999) }

const last_day_of_9999 = 2_932_896  // There's no later Date.

// A winning date that was `winning` on `day`, and goes on at a steady pace.
pub spec data Line { day: Int, winning: Int, moved: Int, over_days: Int }

pub spec fn Line.is_past(self, joined: Date, day: Int) -> Bool {
  @winning * @over_days + (day - @day) * @moved >= (joined.day_number() + 1) * @over_days
}

pub spec fn Line.first_passes(self, joined: Date, date: Date, start: Int) -> Bool {
  day = date.day_number()
  day >= start and @is_past(joined, day) and (day == start or not @is_past(joined, day - 1))
}
