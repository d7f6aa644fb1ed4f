// What a forecast's homes and dates have to be, for claims. It shares no code with forecast.stet.
// The terms that rest on a trend are opaque, which keeps the proof of `forecast` short.
import time { Date }
import ./applicant { Applicant, meets }
import ./forecast { Dates }
import ./pace { Advance }
import ./pace_spec { last_year, shows_advance, uncrowded }
import ./rental { Rental }

// The homes that someone qualifies for today, and wouldn't be too old for at `age`.
pub spec fn open_at_age(person: Applicant, homes: [Rental], today: Date, age: Int) -> [Rental] {
  homes.filter(home => {
    meets(person, home.restrictions, today)
      and (if home.restrictions.max_age is some(limit) { age <= limit })
  })
}

// Whether a forecast has to use the homes that are open at `age`. It tries each age from theirs on
// `ready_on`, and takes the first whose homes settle it, or else the first whose give no range.
pub spec fn is_chosen(
  age: Int,
  person: Applicant,
  homes: [Rental],
  ready_on: Date,
  today: Date,
) -> Bool {
  first = first_age(person, ready_on)
  first <= age <= 151
    and if settles(age, person, homes, ready_on, today) {
      every younger in first..age { not settles(younger, person, homes, ready_on, today) }
    } else {
      (every other in first..=151 { not settles(other, person, homes, ready_on, today) })
        and not gives_a_range(person, open_at_age(person, homes, today, age), today)
        and every younger in first..age {
          gives_a_range(person, open_at_age(person, homes, today, younger), today)
        }
    }
}

// No limit is over 150, so only the homes that have none are open at 151.
pub spec fn first_age(person: Applicant, ready_on: Date) -> Int {
  min(max(person.age_on(ready_on), 0), 151)
}

pub spec fn settles(
  age: Int,
  person: Applicant,
  homes: [Rental],
  ready_on: Date,
  today: Date,
) -> Bool {
  open = open_at_age(person, homes, today, age)
  is_ahead(person, open, today) or ends_in_time(person, open, ready_on, today)
}

pub spec fn is_ahead(person: Applicant, homes: [Rental], today: Date) -> Bool {
  opaque

  recent = last_year(uncrowded(homes, today), today)
  recent.size >= 10 and person.joined_on.day_number() < pace_spec.median(recent)
}

pub spec fn gives_a_range(person: Applicant, homes: [Rental], today: Date) -> Bool {
  is_past_by(homes, person.joined_on, end_of_a_lifetime(today), today)
}

// Whether the homes give a range that's over on a day when they can move, and qualify for them all.
pub spec fn ends_in_time(person: Applicant, homes: [Rental], ready_on: Date, today: Date) -> Bool {
  opaque

  gives_a_range(person, homes, today) and any day: Date {
    today <= day
      and ready_on <= day
      and is_past_by(homes, person.joined_on, day.day_number(), today)
      and every home in homes { meets(person, home.restrictions, day) }
  }
}

// Whether the homes are advancing, and their median winner would be past `joined` on `day` even at
// the slowest pace.
pub spec fn is_past_by(homes: [Rental], joined: Date, day: Int, today: Date) -> Bool {
  opaque

  any advance: Advance {
    shows_advance(uncrowded(homes, today), today, advance)
      and slow_line(advance).is_past(joined, day)
  }
}

// No age up to the lowest limit makes any difference, and dropping that limit moves on to the next.
pub proof fn drop_lowest_limit(
  person: Applicant,
  homes: [Rental],
  today: Date,
  age: Int,
  lowest: Int,
) {
  spec kept = open_at_age(person, homes, today, age)

  require age <= lowest
  require every home in kept {
    if home.restrictions.max_age is some(limit) { lowest <= limit }
  }

  claim every other in age..=lowest { identical(open_at_age(person, homes, today, other), kept) }
}

// The range runs from the first day on which the last year's upper quartile of winners would be
// past `joined` at the fastest pace, to the first on which their median would be at the slowest.
// Days before today or before `ready_on` don't count.
pub spec fn is_prediction(
  dates: Dates?,
  advance: Advance,
  joined: Date,
  ready_on: Date,
  today: Date,
) -> Bool {
  start = max(today.day_number(), ready_on.day_number())
  slow = slow_line(advance)
  fast = Line { ..slow, winning: advance.recent.upper_quartile, moved: advance.pace.fastest }
  (dates is not none) == slow.is_past(joined, end_of_a_lifetime(today))
    and if dates is some(range) {
      fast.first_passes(joined, range.earliest, start)
        and slow.first_passes(joined, range.latest, start)
        and range.latest.day_number() <= max(today.day_number() + 36_500, start)
    }
}

spec fn slow_line(advance: Advance) -> Line {
  Line {
    day: advance.recent.rented,
    winning: advance.recent.median,
    moved: advance.pace.slowest,
    over_days: advance.pace.over_days,
  }
}

spec fn end_of_a_lifetime(today: Date) -> Int { min(today.day_number() + 36_500, last_day_of_9999) }

const last_day_of_9999 = 2_932_896  // There's no later Date.

// A winning date that was `winning` on `day`, and goes on at a steady pace.
spec data Line { day: Int, winning: Int, moved: Int, over_days: Int }

spec fn Line.is_past(self, joined: Date, day: Int) -> Bool {
  @winning * @over_days + (day - @day) * @moved >= (joined.day_number() + 1) * @over_days
}

spec fn Line.first_passes(self, joined: Date, date: Date, start: Int) -> Bool {
  day = date.day_number()
  day >= start and @is_past(joined, day) and (day == start or not @is_past(joined, day - 1))
}
