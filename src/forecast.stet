// Whether an applicant is catching up, and how long they have left to wait.
part forecast_proofs, forecast_steps

import time { Date }
import ./applicant { Applicant, meets }
import ./forecast_spec {
  Line, above_every_limit, fast_line, first_age, follows_from_its_homes, gives_a_range,
  is_advance_of, is_ahead, is_ahead_or_in_time, is_chosen, is_past_by, is_prediction, open_at_age,
  slow_line,
}
import ./pace { Advance, DayCount, Measured, Trend, Winners }
import ./pace_spec { rented_in, uncrowded }
import ./rental { Age, Rental }

pub data Dates { earliest: Date, latest: Date }

pub data Forecast {
  kept_homes: List<Rental>,
  outgrown: Size,  // homes left out because the applicant would be too old by then
  trend: Trend,
  days_behind: Int?,  // after the last year's median winner, or none if it had too few rentals
  dates: Dates?,
}

pub type Standing = ahead | catching_up | not_catching_up | unknown

pub fn Forecast.standing(self) -> Standing {
  spec is_ahead = @days_behind is some(days) and days < 0
  claim (result is :ahead) == is_ahead
  claim (result is :catching_up) == (not is_ahead and @trend is :advancing(_))
  claim (result is :not_catching_up) == (not is_ahead and @trend is :not_advancing)

  if @days_behind is some(days) and days < 0 { return :ahead }
  match @trend {
    :advancing(_) => :catching_up
    :not_advancing => :not_catching_up
    :too_few_rentals | :too_short_a_history | :too_scattered => :unknown
    :too_few_days | :no_recent_rentals | :may_have_stopped => :unknown
  }
}

// `ready_on` is the first day on which they could take a home. Leaving out youth homes may move the
// dates either way, so they go one age limit at a time, until the applicant is ahead or the range
// ends in time. If neither ever happens, the answer is the first forecast that had no range.
pub fn forecast(person: Applicant, homes: [Rental], ready_on: Date, today: Date) -> Forecast {
  // No date is predicted unless enough rentals show that the winning date is advancing.
  claim if result.dates is not none {
    result.trend is :advancing(advance) and is_advance_of(advance, result.kept_homes, today)
  }

  // If they do show it, there's a range, unless it would end more than a lifetime away.
  claim result.trend == pace.measure(result.kept_homes, today).trend
  claim follows_from_its_homes(result, person, ready_on, today)

  // It rests only on homes that they qualify for now, and still will on the last predicted date.
  claim every home in result.kept_homes {
    homes.has(home)
      and meets(person, home.restrictions, today)
      and (if result.dates is some(dates) { meets(person, home.restrictions, dates.latest) })
  }

  // No home that closes before they can move has any say in it, even if there's no range.
  claim if today <= ready_on {
    every home in result.kept_homes { meets(person, home.restrictions, ready_on) }
  }

  // It leaves out others only by their age limits, lowest first, and no more than it has to.
  claim any age in 0..=above_every_limit {
    is_chosen(age, person, homes, ready_on, today)
      and identical(result.kept_homes, open_at_age(person, homes, today, age))
  }

  claim result.outgrown == open_at_age(person, homes, today, 0).size - result.kept_homes.size

  claim if result.dates is some(dates) {
    today <= dates.earliest <= dates.latest and ready_on <= dates.earliest
  }

  claim terminates

  var kept = homes.filter(home => person.qualifies_for(home, today))
  open_today = kept.size
  proof search_begins(kept, person, homes, ready_on, today)
  keep_open_at(edit kept, person.age_on(ready_on))

  var fallback: Forecast? = none
  loop {
    invariant is_next_to_try(kept, fallback, person, homes, ready_on, today)
    decreases kept.size

    outlook = forecast_from(kept, open_today - kept.size, person, ready_on, today)
    proof search_goes_on(outlook, fallback, person, homes, ready_on, today)
    if outlook.standing() is :ahead or outlook.ends_in_time(person) { return outlook }
    if outlook.dates is none and fallback is none { fallback = outlook }

    lowest = lowest_age_limit(kept) else break
    keep_open_at(edit kept, lowest + 1)
  }

  fallback else panic("only an age limit can be outgrown")
}

// Works from all of `kept`, whether or not they'd outgrow some of it.
fn forecast_from(
  kept: [Rental],
  outgrown: Size,
  person: Applicant,
  ready_on: Date,
  today: Date,
) -> Forecast {
  claim identical(result.kept_homes, kept) and result.outgrown == outgrown
  claim result.trend == pace.measure(kept, today).trend
  claim follows_from_its_homes(result, person, ready_on, today)
  claim if result.dates is some(dates) {
    today <= dates.earliest <= dates.latest and ready_on <= dates.earliest
  }

  Measured { trend, recent } = pace.measure(kept, today)
  days_behind = recent.map(winners => person.joined_on.day_number() - winners.median)
  dates = if (trend, recent) is (:advancing(advance), some(winners)) {
    predict(advance, winners, person.joined_on, ready_on, today)
  } else {
    none
  }

  Forecast { kept_homes: kept, outgrown, trend, days_behind, dates }
}

// Whether it has a range, at whose end they still qualify for all its homes.
fn Forecast.ends_in_time(self, person: Applicant) -> Bool {
  claim result
    == (@dates is some(dates)
      and every home in @kept_homes { meets(person, home.restrictions, dates.latest) })

  @dates is some(dates) and @kept_homes.all(home => person.qualifies_for(home, dates.latest))
}

fn keep_open_at(edit homes: List<Rental>, age: Int) {
  claim identical(homes, young_enough(old homes, age))

  homes.retain(home => age <= (home.restrictions.max_age else age))
}

fn lowest_age_limit(homes: [Rental]) -> Age? {
  claim if result is some(lowest) {
    (any home in homes { home.restrictions.max_age == some(lowest) }) and every home in homes {
      if home.restrictions.max_age is some(limit) { lowest <= limit }
    }
  } else {
    every home in homes { home.restrictions.max_age is none }
  }

  homes.filter_map(home => home.restrictions.max_age).min()
}

pub const lifetime_days = 100 * 365

// The range runs from when they'd win a quarter of the homes at the fastest pace, to when they'd
// win half at the slowest, but neither is before `ready_on`. Returns none if winning half would
// take more than a lifetime.
fn predict(
  advance: Advance,
  winners: Winners,
  joined: Date,
  ready_on: Date,
  today: Date,
) -> Dates? {
  claim if result is some(dates) {
    today <= dates.earliest <= dates.latest and ready_on <= dates.earliest
  }

  spec slow = Line {
    day: winners.rented,
    winning: winners.median,
    moved: advance.slowest,
    over_days: advance.over_days,
  }

  spec fast = Line { ..slow, winning: winners.upper_quartile, moved: advance.fastest }
  claim if winners.rented <= today.day_number() {
    is_prediction(result, slow, fast, joined, ready_on, today)
  }

  since_median_rental = today.day_number() - winners.rented
  soonest = days_to_pass(joined, winners.upper_quartile, advance.fastest, advance.over_days)
  longest = days_to_pass(joined, winners.median, advance.slowest, advance.over_days)
  proof passes_after(slow, joined, longest)
  proof passes_after(fast, joined, soonest)
  if longest - since_median_rental > lifetime_days { return none }
  Dates {
    earliest: max(try today.plus_days(max(soonest - since_median_rental, 0)), ready_on),
    latest: max(try today.plus_days(max(longest - since_median_rental, 0)), ready_on),
  }
}

// Returns how long a winning date takes to get past `joined`, if it moves `moved` days every
// `over_days`.
fn days_to_pass(
  joined: Date,
  winning: time.DayNumber,
  moved: DayCount,
  over_days: DayCount,
) -> Int {
  require moved > 0, over_days > 0

  // It's the first day on which the date has moved far enough.
  claim result >= 0 and result * moved >= (joined.day_number() + 1 - winning) * over_days
  claim result == 0 or (result - 1) * moved < (joined.day_number() + 1 - winning) * over_days

  to_go = max(joined.day_number() + 1 - winning, 0)
  (to_go * over_days).ceil_div(moved)
}
