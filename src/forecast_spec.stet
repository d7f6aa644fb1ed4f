// What a forecast's homes and dates have to be, for claims. It shares no code with forecast.stet.
// The terms that rest on a trend are opaque, and are limited to lists that the code can hold, which
// keeps the proof of `forecast` short.
import time { Date }
import ./applicant { Applicant, has_turned, meets }
import ./forecast { Dates }
import ./pace { Advance }
import ./pace_spec { is_advancing, shows_advance, uncrowded }
import ./rental { Rental }

// The homes that someone qualifies for today, and wouldn't be too old for at `age`.
pub spec fn open_at_age(person: Applicant, homes: [Rental], today: Date, age: Int) -> [Rental] {
  homes.filter(home => {
    meets(person, home.restrictions, today)
      and (if home.restrictions.max_age is some(limit) { age <= limit })
  })
}

// Whether `kept` leaves out just the homes with the lowest age limits, and no more than it has to.
pub spec fn keeps_all_it_can(
  kept: [Rental],
  person: Applicant,
  homes: [Rental],
  ready_on: Date,
  today: Date,
) -> Bool {
  opaque

  require homes.size <= Size.max_items()

  any age in 0..=151 {
    kept == open_at_age(person, homes, today, age)
      and every younger in 0..age { has_too_low_a_limit(person, homes, ready_on, today, younger) }
  }
}

// Whether they'd outgrow one of the homes that are open at `age`, by the end of those homes' own
// range. If those give no range, it goes by one that they gave together with homes for the younger.
// If all the homes together give a range, it's enough that they'll be past `age` on `ready_on`.
pub spec fn has_too_low_a_limit(
  person: Applicant,
  homes: [Rental],
  ready_on: Date,
  today: Date,
  age: Int,
) -> Bool {
  opaque

  require homes.size <= Size.max_items()

  open = open_at_age(person, homes, today, age)
  would_outgrow_one(person, open, open, ready_on, today)
    or (gives_no_range(person, open, ready_on, today) and any younger in 0..age {
      would_outgrow_one(person, open, open_at_age(person, homes, today, younger), ready_on, today)
    })
    or (has_turned(person, age + 1, ready_on)
      and gives_a_range(person, open_at_age(person, homes, today, 0), ready_on, today))
}

pub spec fn gives_a_range(person: Applicant, homes: [Rental], ready_on: Date, today: Date) -> Bool {
  opaque

  require homes.size <= Size.max_items()

  any day: Date { ends_range(day, person, homes, ready_on, today) }
}

pub spec fn gives_no_range(
  person: Applicant,
  homes: [Rental],
  ready_on: Date,
  today: Date,
) -> Bool {
  opaque

  require homes.size <= Size.max_items()

  not is_advancing(uncrowded(homes, today), today) or any advance: Advance {
    shows_advance(uncrowded(homes, today), today, advance)
      and is_prediction(none, advance, person.joined_on, ready_on, today)
  }
}

// No age up to the lowest limit makes any difference, and dropping the limits below `least` moves
// on to that age.
pub proof fn drop_lowest_limit(
  person: Applicant,
  homes: [Rental],
  today: Date,
  age: Int,
  lowest: Int,
  least: Int,
) {
  spec kept = open_at_age(person, homes, today, age)

  require age <= lowest <= 150, lowest < least
  require every home in kept {
    if home.restrictions.max_age is some(limit) { lowest <= limit }
  }

  claim every other in age..=lowest { identical(open_at_age(person, homes, today, other), kept) }
  claim kept.filter(home => (home.restrictions.max_age else least) >= least)
    == open_at_age(person, homes, today, min(least, 151))
}

// Whether `evidence` gives a range, by whose end they no longer qualify for one of `homes`.
pub spec fn would_outgrow_one(
  person: Applicant,
  homes: [Rental],
  evidence: [Rental],
  ready_on: Date,
  today: Date,
) -> Bool {
  opaque

  require evidence.size <= Size.max_items()

  any day: Date {
    ends_range(day, person, evidence, ready_on, today)
      and any home in homes { not meets(person, home.restrictions, day) }
  }
}

pub spec fn ends_range(
  day: Date,
  person: Applicant,
  homes: [Rental],
  ready_on: Date,
  today: Date,
) -> Bool {
  opaque

  require homes.size <= Size.max_items()

  any advance: Advance {
    any dates: Dates {
      shows_advance(uncrowded(homes, today), today, advance)
        and is_prediction(dates, advance, person.joined_on, ready_on, today)
        and dates.latest == day
    }
  }
}

// The range runs from the first day on which the last year's upper quartile of winners would be
// past `joined` at the fastest pace, to the first on which their median would be at the slowest.
// Days before today or before `ready_on` don't count.
pub spec fn is_prediction(
  dates: Dates?,
  advance: Advance,
  joined: Date,
  ready_on: Date,
  today: Date,
) -> Bool {
  start = max(today.day_number(), ready_on.day_number())
  (moved, winners) = (advance.pace, advance.recent)
  fast = Line {
    day: winners.rented,
    winning: winners.upper_quartile,
    moved: moved.fastest,
    over_days: moved.over_days,
  }

  slow = Line { ..fast, winning: winners.median, moved: moved.slowest }
  match dates {
    some(range) => fast.first_passes(joined, range.earliest, start)
      and slow.first_passes(joined, range.latest, start)
      and range.latest.day_number() <= max(today.day_number() + 36_500, start)
    none => not slow.is_past(joined, min(today.day_number() + 36_500, last_day_of_9999))
  }
}

const last_day_of_9999 = 2_932_896  // There's no later Date.

// A winning date that was `winning` on `day`, and goes on at a steady pace.
spec data Line { day: Int, winning: Int, moved: Int, over_days: Int }

spec fn Line.is_past(self, joined: Date, day: Int) -> Bool {
  @winning * @over_days + (day - @day) * @moved >= (joined.day_number() + 1) * @over_days
}

spec fn Line.first_passes(self, joined: Date, date: Date, start: Int) -> Bool {
  day = date.day_number()
  day >= start and @is_past(joined, day) and (day == start or not @is_past(joined, day - 1))
}
