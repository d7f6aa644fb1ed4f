// What a forecast's homes and dates have to be, for claims. It shares no code with forecast.stet.
import time { Date }
import ./applicant { Applicant, meets }
import ./forecast { Dates }
import ./pace { Advance }
import ./pace_spec { shows_advance }
import ./rental { Rental }

// The homes that someone qualifies for both today and on `day`.
pub spec fn open_until(person: Applicant, homes: [Rental], today: Date, day: Date) -> [Rental] {
  homes.filter(
    home => meets(person, home.restrictions, today) and meets(person, home.restrictions, day)
  )
}

// The homes that someone qualifies for today, and wouldn't be too old for at `age`.
pub spec fn open_at_age(person: Applicant, homes: [Rental], today: Date, age: Int) -> [Rental] {
  homes.filter(home => {
    meets(person, home.restrictions, today)
      and (if home.restrictions.max_age is some(limit) { age <= limit })
  })
}

// Whether `kept` leaves out just the homes with the lowest age limits, and no more than it has to.
pub spec fn keeps_all_it_can(kept: [Rental], person: Applicant, homes: [Rental], today: Date) -> Bool {
  any age in 0..=151 {
    kept == open_at_age(person, homes, today, age)
      and every younger in 0..age {
        would_outgrow_one(person, open_at_age(person, homes, today, younger), today)
      }
  }
}

pub spec fn later_of(day: Date, other: Date) -> Date {
  if day < other { other } else { day }
}

// Nobody grows back into a home, so of two days only the later one matters.
pub proof fn outgrown_in_turn(
  person: Applicant,
  homes: [Rental],
  today: Date,
  day: Date,
  other: Date,
) {
  require today <= day, today <= other

  claim open_until(person, homes, today, day)
      .filter(home => meets(person, home.restrictions, other))
    == open_until(person, homes, today, later_of(day, other))
}

// Whether the homes give a range, by whose end the applicant no longer qualifies for one of them.
pub spec fn would_outgrow_one(person: Applicant, homes: [Rental], today: Date) -> Bool {
  any advance: Advance {
    any dates: Dates {
      shows_advance(homes, today, advance)
        and is_prediction(dates, advance, person.joined_on, today)
        and any home in homes { not meets(person, home.restrictions, dates.latest) }
    }
  }
}

// The range runs from the first day on which the last year's upper quartile of winners would be
// past `joined` at the fastest pace, to the first on which their median would be at the slowest.
pub spec fn is_prediction(dates: Dates?, advance: Advance, joined: Date, today: Date) -> Bool {
  (moved, winners) = (advance.pace, advance.recent)
  fast = Line {
    day: winners.rented,
    winning: winners.upper_quartile,
    moved: moved.fastest,
    over_days: moved.over_days,
  }

  slow = Line { ..fast, winning: winners.median, moved: moved.slowest }
  match dates {
    some(range) => fast.first_passes(joined, range.earliest, today)
      and slow.first_passes(joined, range.latest, today)
      and range.latest.day_number() <= today.day_number() + 36_500
    none => not slow.is_past(joined, min(today.day_number() + 36_500, last_day_of_9999))
  }
}

const last_day_of_9999 = 2_932_896  // There's no later Date.

// A winning date that was `winning` on `day`, and goes on at a steady pace.
spec data Line { day: Int, winning: Int, moved: Int, over_days: Int }

spec fn Line.is_past(self, joined: Date, day: Int) -> Bool {
  @winning * @over_days + (day - @day) * @moved >= (joined.day_number() + 1) * @over_days
}

spec fn Line.first_passes(self, joined: Date, date: Date, today: Date) -> Bool {
  day = date.day_number()
  day >= today.day_number()
    and @is_past(joined, day)
    and (day == today.day_number() or not @is_past(joined, day - 1))
}
