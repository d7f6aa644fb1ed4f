// What follows from the way that a forecast is made, and then the steps that those proofs rest on.
part of forecast

pub proof fn joining_earlier_takes_no_range_away(
  later: Applicant,
  earlier: Applicant,
  homes: [Rental],
  ready_on: Date,
  today: Date,
) {
  require earlier.joined_on <= later.joined_on
  require earlier == Applicant { ..later, joined_on: earlier.joined_on }

  claim if forecast(later, homes, ready_on, today) returns worse
      and forecast(earlier, homes, ready_on, today) returns better {
    if worse.dates is not none { better.dates is not none or better.standing() is :ahead }
  }

  if forecast(later, homes, ready_on, today) returns worse
      and forecast(earlier, homes, ready_on, today) returns better {
    shows_if_ahead_or_in_time(better, earlier, ready_on, today)
    if worse.dates is not none {
      shows_if_ahead_or_in_time(worse, later, ready_on, today)
      joining_earlier_is_still_in_time(later, earlier, worse.kept_homes, ready_on, today)
      prove every age in 0..=above_every_limit {
        identical(open_at_age(earlier, homes, today, age), open_at_age(later, homes, today, age))
      }
    }
  }
}

// The theorem above allows other homes, and so later dates. From the same homes, neither is later.
pub proof fn joining_earlier_is_never_slower(
  advance: Advance,
  winners: Winners,
  joined_earlier: Date,
  joined_later: Date,
  ready_on: Date,
  today: Date,
) {
  require joined_earlier <= joined_later

  claim if predict(advance, winners, joined_later, ready_on, today) is some(slow) {
    predict(advance, winners, joined_earlier, ready_on, today) is some(fast)
      and fast.earliest <= slow.earliest
      and fast.latest <= slow.latest
  }
}

// Saying when they can move only moves a range's dates, if they'll still qualify for its homes.
pub proof fn ready_on_takes_no_range_away(
  person: Applicant,
  homes: [Rental],
  ready_on: Date,
  today: Date,
) {
  require today <= ready_on

  claim if forecast(person, homes, today, today) returns now
      and forecast(person, homes, ready_on, today) returns when_ready {
    if now.dates is some(dates)
        and every home in now.kept_homes { meets(person, home.restrictions, ready_on) } {
      when_ready.kept_homes == now.kept_homes
        and when_ready.outgrown == now.outgrown
        and when_ready.trend == now.trend
        and when_ready.days_behind == now.days_behind
        and when_ready.dates is some(shown)
        and shown.earliest == max(dates.earliest, ready_on)
        and shown.latest == max(dates.latest, ready_on)
    }
  }

  if forecast(person, homes, today, today) returns now
      and forecast(person, homes, ready_on, today) returns when_ready {
    if now.dates is not none
        and every home in now.kept_homes { meets(person, home.restrictions, ready_on) } {
      prove every age in 0..=above_every_limit {
        every other in 0..=above_every_limit {
          if is_chosen(age, person, homes, today, today)
              and identical(now.kept_homes, open_at_age(person, homes, today, age))
              and is_chosen(other, person, homes, ready_on, today) {
            identical(open_at_age(person, homes, today, other), now.kept_homes)
          }
        }
      } by {
        ready_on_keeps_the_choice(person, homes, ready_on, today, age, other)
      }

      same_homes_give_same_range(now, when_ready, person, ready_on, today)
    }
  }
}

// The theorem above says nothing of someone who has no range. From the same homes, `ready_on` gives
// them none either.
pub proof fn ready_on_only_moves_earlier_dates(
  advance: Advance,
  winners: Winners,
  joined: Date,
  ready_on: Date,
  today: Date,
) {
  claim if predict(advance, winners, joined, today, today) is some(now) {
    predict(advance, winners, joined, ready_on, today) is some(shown)
      and shown.earliest == (if now.earliest < ready_on { ready_on } else { now.earliest })
      and shown.latest == (if now.latest < ready_on { ready_on } else { now.latest })
  } else {
    predict(advance, winners, joined, ready_on, today) is none
  }
}

// However many homes were let on nine days or fewer, in the last year or in the two before, they
// give no date. Nor does any part of them, such as what's left without the youth homes.
pub proof fn a_few_days_give_no_date(
  person: Applicant,
  homes: [Rental],
  ready_on: Date,
  today: Date,
  period: (Int, Int),
  days: [Date],
) {
  require period == (0, 365) or period == (365, 1_095)
  require days.size <= 9
  require every home in rented_in(homes, today, period.0, period.1) { days.has(home.rented_on) }

  claim if forecast(person, homes, ready_on, today) returns outlook { outlook.dates is none }

  if forecast(person, homes, ready_on, today) returns outlook {
    spec kept = rented_in(uncrowded(outlook.kept_homes, today), today, period.0, period.1)
    prove every home in kept { rented_in(homes, today, period.0, period.1).has(home) }
    pace.no_more_days_than(kept, days)
    prove not pace_spec.has_enough_days(uncrowded(outlook.kept_homes, today), today)
  }
}

pub proof fn half_a_year_of_silence_gives_no_date(
  person: Applicant,
  homes: [Rental],
  ready_on: Date,
  today: Date,
) {
  require every home in homes { home.rented_on.day_number() + 182 <= today.day_number() }

  claim if forecast(person, homes, ready_on, today) returns outlook { outlook.dates is none }

  if forecast(person, homes, ready_on, today) returns outlook {
    prove not pace_spec.has_recent_rental(uncrowded(outlook.kept_homes, today), today)
  }
}

// Whoever reads `not_catching_up` may give up their place.
pub proof fn only_a_sharp_standstill_discourages(
  person: Applicant,
  homes: [Rental],
  ready_on: Date,
  today: Date,
) {
  claim if forecast(person, homes, ready_on, today) returns outlook {
    if outlook.standing() is :not_catching_up {
      pace_spec.has_sharp_standstill(uncrowded(outlook.kept_homes, today), today)
    }
  }
}

proof fn ready_on_keeps_the_choice(
  person: Applicant,
  homes: [Rental],
  ready_on: Date,
  today: Date,
  age: Int,
  other: Int,
) {
  spec kept = open_at_age(person, homes, today, age)

  require homes.size <= Size.max_items(), today <= ready_on

  claim if is_chosen(age, person, homes, today, today)
      and is_chosen(other, person, homes, ready_on, today)
      and gives_a_range(person, kept, today)
      and every home in kept { meets(person, home.restrictions, ready_on) } {
    identical(open_at_age(person, homes, today, other), kept)
  }

  if is_chosen(age, person, homes, today, today)
      and is_chosen(other, person, homes, ready_on, today)
      and gives_a_range(person, kept, today)
      and every home in kept { meets(person, home.restrictions, ready_on) } {
    spec first = first_age(person, ready_on)
    prove first_age(person, today) <= first
    same_up_to_lowest_limit(person, homes, today, age, first)
    prove identical(open_at_age(person, homes, today, max(age, first)), kept)
    in_time_with_or_without_ready_on(person, kept, ready_on, today)
  }
}

proof fn in_time_with_or_without_ready_on(
  person: Applicant,
  homes: [Rental],
  ready_on: Date,
  today: Date,
) {
  require homes.size <= Size.max_items(), today <= ready_on

  claim if is_ahead_or_in_time(person, homes, ready_on, today) {
    is_ahead_or_in_time(person, homes, today, today)
  }

  claim if is_ahead_or_in_time(person, homes, today, today)
      and every home in homes { meets(person, home.restrictions, ready_on) } {
    is_ahead_or_in_time(person, homes, ready_on, today)
  }

  if pace_spec.is_advancing(uncrowded(homes, today), today) {
    prove pace_spec.forecast_move(uncrowded(homes, today), today).slowest > 0
    stays_past(slow_line(homes, today), person.joined_on)
  }

  prove every day: Date {
    if day <= ready_on and is_past_by(homes, person.joined_on, day.day_number(), today) {
      is_past_by(homes, person.joined_on, ready_on.day_number(), today)
    }
  }
}

proof fn same_homes_give_same_range(
  now: Forecast,
  when_ready: Forecast,
  person: Applicant,
  ready_on: Date,
  today: Date,
) {
  require now.kept_homes.size <= Size.max_items(), identical(when_ready.kept_homes, now.kept_homes)
  require today <= ready_on
  require follows_from_its_homes(now, person, today, today)
  require follows_from_its_homes(when_ready, person, ready_on, today)

  claim when_ready.days_behind == now.days_behind
  claim if now.dates is some(dates) {
    when_ready.trend == now.trend
      and when_ready.dates is some(shown)
      and shown.earliest == max(dates.earliest, ready_on)
      and shown.latest == max(dates.latest, ready_on)
  }

  if now.trend is :advancing(advance) {
    lines_of_an_advance(now.kept_homes, advance, person.joined_on, today)
    prove when_ready.trend == now.trend
    if (now.dates, when_ready.dates) is (some(dates), some(shown)) {
      spec slow = slow_line(now.kept_homes, today)
      spec fast = fast_line(now.kept_homes, today)
      waits_for_ready_on(slow, person.joined_on, dates.latest, shown.latest, ready_on, today)
      waits_for_ready_on(fast, person.joined_on, dates.earliest, shown.earliest, ready_on, today)
    }
  }
}

proof fn waits_for_ready_on(
  line: Line,
  joined: Date,
  date: Date,
  shown: Date,
  ready_on: Date,
  today: Date,
) {
  require line.moved > 0, today <= ready_on
  require line.first_passes(joined, date, today.day_number())
  require line.first_passes(joined, shown, ready_on.day_number())

  claim shown == max(date, ready_on)
}

proof fn joining_earlier_is_still_in_time(
  later: Applicant,
  earlier: Applicant,
  homes: [Rental],
  ready_on: Date,
  today: Date,
) {
  require homes.size <= Size.max_items(), earlier.joined_on <= later.joined_on
  require earlier == Applicant { ..later, joined_on: earlier.joined_on }

  claim if is_ahead_or_in_time(later, homes, ready_on, today) {
    is_ahead_or_in_time(earlier, homes, ready_on, today)
  }

  prove every day: Int {
    if is_past_by(homes, later.joined_on, day, today) {
      is_past_by(homes, earlier.joined_on, day, today)
    }
  }
}
