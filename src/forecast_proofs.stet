// What follows from the way that a forecast is made, and then the steps that those proofs rest on.
part of forecast

pub proof fn joining_earlier_takes_no_range_away(
  later: Applicant,
  earlier: Applicant,
  homes: [Rental],
  ready_on: Date,
  today: Date,
) {
  require earlier.joined_on <= later.joined_on
  require earlier == Applicant { ..later, joined_on: earlier.joined_on }

  claim if forecast(later, homes, ready_on, today) returns worse
      and forecast(earlier, homes, ready_on, today) returns better {
    if worse.dates is not none { better.dates is not none or better.standing() is :ahead }
  }

  if forecast(later, homes, ready_on, today) returns worse
      and forecast(earlier, homes, ready_on, today) returns better {
    what_follows(better, earlier, ready_on, today)
    if worse.dates is not none {
      still_settles(later, earlier, worse.kept_homes, ready_on, today)
      prove every age in 0..=151 {
        identical(open_at_age(earlier, homes, today, age), open_at_age(later, homes, today, age))
      }
    }
  }
}

pub proof fn joining_earlier_is_never_slower(
  advance: Advance,
  winners: Winners,
  earlier: Date,
  later: Date,
  ready_on: Date,
  today: Date,
) {
  require earlier <= later

  claim if predict(advance, winners, later, ready_on, today) is some(slow) {
    predict(advance, winners, earlier, ready_on, today) is some(fast)
      and fast.earliest <= slow.earliest
      and fast.latest <= slow.latest
  }
}

// Saying when they can move only moves a range's dates, if they'll still qualify for its homes.
pub proof fn ready_on_takes_no_range_away(
  person: Applicant,
  homes: [Rental],
  ready_on: Date,
  today: Date,
) {
  require today <= ready_on

  claim if forecast(person, homes, today, today) returns now
      and forecast(person, homes, ready_on, today) returns later {
    if now.dates is some(dates)
        and every home in now.kept_homes { meets(person, home.restrictions, ready_on) } {
      later.kept_homes == now.kept_homes
        and later.outgrown == now.outgrown
        and later.trend == now.trend
        and later.days_behind == now.days_behind
        and later.dates is some(shown)
        and shown.earliest == max(dates.earliest, ready_on)
        and shown.latest == max(dates.latest, ready_on)
    }
  }

  if forecast(person, homes, today, today) returns now
      and forecast(person, homes, ready_on, today) returns later {
    if now.dates is not none
        and every home in now.kept_homes { meets(person, home.restrictions, ready_on) } {
      prove every age in 0..=151 {
        every other in 0..=151 {
          if is_chosen(age, person, homes, today, today)
              and identical(now.kept_homes, open_at_age(person, homes, today, age))
              and is_chosen(other, person, homes, ready_on, today) {
            identical(open_at_age(person, homes, today, other), now.kept_homes)
          }
        }
      } by {
        ready_on_keeps_the_choice(person, homes, ready_on, today, age, other)
      }

      same_homes_give_same_range(now, later, person, ready_on, today)
    }
  }
}

// For the same homes, it neither gives a range nor takes one away, and moves no other date.
pub proof fn ready_on_only_moves_earlier_dates(
  advance: Advance,
  winners: Winners,
  joined: Date,
  ready_on: Date,
  today: Date,
) {
  claim if predict(advance, winners, joined, today, today) is some(now) {
    predict(advance, winners, joined, ready_on, today) is some(shown)
      and shown.earliest == (if now.earliest < ready_on { ready_on } else { now.earliest })
      and shown.latest == (if now.latest < ready_on { ready_on } else { now.latest })
  } else {
    predict(advance, winners, joined, ready_on, today) is none
  }
}

// However many homes were let on nine days or fewer, in the last year or in the two before, they
// give no date. Nor does any part of them, such as what's left without the youth homes.
pub proof fn a_few_days_give_no_date(
  person: Applicant,
  homes: [Rental],
  ready_on: Date,
  today: Date,
  period: (Int, Int),
  days: [Date],
) {
  require period == (0, 365) or period == (365, 1_095)
  require days.size <= 9
  require every home in rented_in(homes, today, period.0, period.1) { days.has(home.rented_on) }

  claim if forecast(person, homes, ready_on, today) returns outlook { outlook.dates is none }

  if forecast(person, homes, ready_on, today) returns outlook {
    spec kept = rented_in(uncrowded(outlook.kept_homes, today), today, period.0, period.1)
    prove every home in kept { rented_in(homes, today, period.0, period.1).has(home) }
    pace.no_more_days_than(kept, days)
    prove not pace_spec.has_enough_days(uncrowded(outlook.kept_homes, today), today)
  }
}

pub proof fn half_a_year_of_silence_gives_no_date(
  person: Applicant,
  homes: [Rental],
  ready_on: Date,
  today: Date,
) {
  require every home in homes { home.rented_on.day_number() + 182 <= today.day_number() }

  claim if forecast(person, homes, ready_on, today) returns outlook { outlook.dates is none }

  if forecast(person, homes, ready_on, today) returns outlook {
    prove not pace_spec.has_recent_rental(uncrowded(outlook.kept_homes, today), today)
  }
}

// Whoever reads `not_catching_up` may give up their place.
pub proof fn only_a_sharp_standstill_discourages(
  person: Applicant,
  homes: [Rental],
  ready_on: Date,
  today: Date,
) {
  claim if forecast(person, homes, ready_on, today) returns outlook {
    if outlook.standing() is :not_catching_up {
      pace_spec.has_sharp_standstill(uncrowded(outlook.kept_homes, today), today)
    }
  }
}

spec fn young_enough(homes: [Rental], age: Int) -> [Rental] {
  homes.filter(home => age <= (home.restrictions.max_age else age))
}

proof fn raise_age(person: Applicant, homes: [Rental], today: Date, age: Int, higher: Int) {
  require age == 0 or 0 <= age <= higher

  claim identical(
    young_enough(open_at_age(person, homes, today, age), higher),
    open_at_age(person, homes, today, min(max(higher, 0), 151)),
  )
}

proof fn same_up_to_lowest_limit(
  person: Applicant,
  homes: [Rental],
  today: Date,
  age: Int,
  lowest: Int,
) {
  spec kept = open_at_age(person, homes, today, age)

  require every home in kept {
    if home.restrictions.max_age is some(limit) { lowest <= limit }
  }

  claim every other in age..=lowest { identical(open_at_age(person, homes, today, other), kept) }
}

// What a forecast shows is enough to tell whether its homes settle it.
proof fn what_follows(outlook: Forecast, person: Applicant, ready_on: Date, today: Date) {
  spec homes = outlook.kept_homes

  require homes.size <= Size.max_items()
  require follows_from_its_homes(outlook, person, ready_on, today)
  require every home in homes { meets(person, home.restrictions, today) }

  spec leads = outlook.days_behind is some(days) and days < 0
  claim leads == is_ahead(person, homes, today)
  claim (outlook.dates is not none) == gives_a_range(person, homes, today)
  claim if outlook.dates is some(dates) {
    outlook.trend is :advancing(advance)
      and is_advance_of(advance, homes, today)
      and (if leads { dates.latest == max(today, ready_on) })
  }

  claim settles(person, homes, ready_on, today)
    == (leads
      or (outlook.dates is some(dates)
        and every home in homes { meets(person, home.restrictions, dates.latest) }))

  if outlook.trend is :advancing(advance) {
    lines_of_an_advance(homes, advance, person.joined_on, today)
    spec slow = slow_line(homes, today)
    stays_past(slow, person.joined_on)
    if outlook.dates is some(dates) {
      spec start = max(today.day_number(), ready_on.day_number())
      prove slow.first_passes(person.joined_on, dates.latest, start)
      if leads {
        prove slow.day <= today.day_number() and person.joined_on.day_number() < slow.winning
      }
    }
  }
}

proof fn lines_of_an_advance(homes: [Rental], advance: Advance, joined: Date, today: Date) {
  require homes.size <= Size.max_items(), is_advance_of(advance, homes, today)

  spec slow = slow_line(homes, today)
  claim slow.moved > 0 and slow.over_days > 0 and slow.day <= today.day_number()
  claim slow.winning == pace_spec.median(pace_spec.last_year(uncrowded(homes, today), today))
  claim fast_line(homes, today).moved > 0
  claim every day: Int {
    is_past_by(homes, joined, day, today) == slow.is_past(joined, day)
  }
}

proof fn stays_past(line: Line, joined: Date) {
  require line.moved > 0

  claim every day: Int {
    every later: Int {
      if day <= later and line.is_past(joined, day) { line.is_past(joined, later) }
    }
  }
}

// `days` is what `days_to_pass` returns.
proof fn passes_after(line: Line, joined: Date, days: Int) {
  spec to_go = (joined.day_number() + 1 - line.winning) * line.over_days

  require line.moved > 0, days >= 0, days * line.moved >= to_go
  require days == 0 or (days - 1) * line.moved < to_go

  claim every day: Int {
    if day >= line.day { line.is_past(joined, day) == (day >= line.day + days) }
  }
}

proof fn ready_on_keeps_the_choice(
  person: Applicant,
  homes: [Rental],
  ready_on: Date,
  today: Date,
  age: Int,
  other: Int,
) {
  spec kept = open_at_age(person, homes, today, age)

  require homes.size <= Size.max_items(), today <= ready_on

  claim if is_chosen(age, person, homes, today, today)
      and is_chosen(other, person, homes, ready_on, today)
      and gives_a_range(person, kept, today)
      and every home in kept { meets(person, home.restrictions, ready_on) } {
    identical(open_at_age(person, homes, today, other), kept)
  }

  if is_chosen(age, person, homes, today, today)
      and is_chosen(other, person, homes, ready_on, today)
      and gives_a_range(person, kept, today)
      and every home in kept { meets(person, home.restrictions, ready_on) } {
    spec first = first_age(person, ready_on)
    prove first_age(person, today) <= first
    same_up_to_lowest_limit(person, homes, today, age, first)
    prove identical(open_at_age(person, homes, today, max(age, first)), kept)
    settles_either_way(person, kept, ready_on, today)
  }
}

proof fn settles_either_way(person: Applicant, homes: [Rental], ready_on: Date, today: Date) {
  require homes.size <= Size.max_items(), today <= ready_on

  claim if settles(person, homes, ready_on, today) { settles(person, homes, today, today) }
  claim if settles(person, homes, today, today)
      and every home in homes { meets(person, home.restrictions, ready_on) } {
    settles(person, homes, ready_on, today)
  }
}

proof fn same_homes_give_same_range(
  now: Forecast,
  later: Forecast,
  person: Applicant,
  ready_on: Date,
  today: Date,
) {
  require now.kept_homes.size <= Size.max_items(), identical(later.kept_homes, now.kept_homes)
  require today <= ready_on
  require follows_from_its_homes(now, person, today, today)
  require follows_from_its_homes(later, person, ready_on, today)

  claim later.days_behind == now.days_behind
  claim if now.dates is some(dates) {
    later.trend == now.trend
      and later.dates is some(shown)
      and shown.earliest == max(dates.earliest, ready_on)
      and shown.latest == max(dates.latest, ready_on)
  }

  if now.trend is :advancing(advance) {
    lines_of_an_advance(now.kept_homes, advance, person.joined_on, today)
    prove later.trend == now.trend
    stays_past(slow_line(now.kept_homes, today), person.joined_on)
    stays_past(fast_line(now.kept_homes, today), person.joined_on)
  }
}

proof fn still_settles(
  later: Applicant,
  earlier: Applicant,
  homes: [Rental],
  ready_on: Date,
  today: Date,
) {
  require homes.size <= Size.max_items(), earlier.joined_on <= later.joined_on
  require earlier == Applicant { ..later, joined_on: earlier.joined_on }

  claim if settles(later, homes, ready_on, today) { settles(earlier, homes, ready_on, today) }

  prove every day: Int {
    if is_past_by(homes, later.joined_on, day, today) {
      is_past_by(homes, earlier.joined_on, day, today)
    }
  }
}
