// The steps that prove the claims in forecast.stet.
part of forecast

// The loop in `forecast` is about to try `kept`, which are the homes that are open at some age.
spec fn is_next_to_try(
  kept: [Rental],
  fallback: Forecast?,
  person: Applicant,
  homes: [Rental],
  ready_on: Date,
  today: Date,
) -> Bool {
  require homes.size <= Size.max_items()

  any age in 0..=above_every_limit {
    identical(kept, open_at_age(person, homes, today, age))
      and has_tried_below(age, fallback, person, homes, ready_on, today)
  }
}

// They're neither ahead nor in time at any lower age, and `fallback` is from the first of those
// that gave no range.
spec fn has_tried_below(
  age: Int,
  fallback: Forecast?,
  person: Applicant,
  homes: [Rental],
  ready_on: Date,
  today: Date,
) -> Bool {
  require homes.size <= Size.max_items()

  first = first_age(person, ready_on)
  first <= age
    and (every younger in first..age {
      not is_ahead_or_in_time(person, open_at_age(person, homes, today, younger), ready_on, today)
    })
    and if fallback is some(outlook) {
      outlook.dates is none
        and is_made_for(outlook, person, homes, ready_on, today)
        and any its_age in first..age {
          identical(outlook.kept_homes, open_at_age(person, homes, today, its_age))
            and not gives_a_range(person, open_at_age(person, homes, today, its_age), today)
            and gives_ranges_below(its_age, person, homes, ready_on, today)
        }
    } else {
      gives_ranges_below(age, person, homes, ready_on, today)
    }
}

spec fn gives_ranges_below(
  age: Int,
  person: Applicant,
  homes: [Rental],
  ready_on: Date,
  today: Date,
) -> Bool {
  require homes.size <= Size.max_items()

  every younger in first_age(person, ready_on)..age {
    gives_a_range(person, open_at_age(person, homes, today, younger), today)
  }
}

// Whether all that a forecast holds is right for the homes that it keeps.
spec fn is_made_for(
  outlook: Forecast,
  person: Applicant,
  homes: [Rental],
  ready_on: Date,
  today: Date,
) -> Bool {
  outlook.kept_homes.size <= Size.max_items()
    and outlook.outgrown == open_at_age(person, homes, today, 0).size - outlook.kept_homes.size
    and outlook.trend == pace.measure(outlook.kept_homes, today).trend
    and follows_from_its_homes(outlook, person, ready_on, today)
}

// Whether it keeps the homes that `forecast` has to, and they'll qualify for those long enough.
spec fn is_answer(
  outlook: Forecast,
  person: Applicant,
  homes: [Rental],
  ready_on: Date,
  today: Date,
) -> Bool {
  require homes.size <= Size.max_items()

  is_made_for(outlook, person, homes, ready_on, today)
    and (any age in 0..=above_every_limit {
      is_chosen(age, person, homes, ready_on, today)
        and identical(outlook.kept_homes, open_at_age(person, homes, today, age))
    })
    and (every home in outlook.kept_homes {
      homes.has(home)
        and meets(person, home.restrictions, today)
        and (if today <= ready_on { meets(person, home.restrictions, ready_on) })
        and (if outlook.dates is some(dates) { meets(person, home.restrictions, dates.latest) })
    })
    and (if outlook.dates is not none {
      outlook.trend is :advancing(advance) and is_advance_of(advance, outlook.kept_homes, today)
    })
}

proof fn search_begins(
  open_today: [Rental],
  person: Applicant,
  homes: [Rental],
  ready_on: Date,
  today: Date,
) {
  require homes.size <= Size.max_items()
  require identical(open_today, homes.filter(home => meets(person, home.restrictions, today)))

  claim identical(open_today, open_at_age(person, homes, today, 0))
  claim is_next_to_try(
    young_enough(open_today, person.age_on(ready_on)),
    none,
    person,
    homes,
    ready_on,
    today,
  )

  raise_age(person, homes, today, 0, person.age_on(ready_on))
}

// Each turn of the loop in `forecast` finds the answer, or leaves fewer homes to try next.
proof fn search_goes_on(
  outlook: Forecast,
  fallback: Forecast?,
  person: Applicant,
  homes: [Rental],
  ready_on: Date,
  today: Date,
) {
  require homes.size <= Size.max_items()
  require is_next_to_try(outlook.kept_homes, fallback, person, homes, ready_on, today)
  require is_made_for(outlook, person, homes, ready_on, today)

  claim leads_on(outlook, fallback, person, homes, ready_on, today)

  prove every age in 0..=above_every_limit {
    if identical(outlook.kept_homes, open_at_age(person, homes, today, age))
        and has_tried_below(age, fallback, person, homes, ready_on, today) {
      leads_on(outlook, fallback, person, homes, ready_on, today)
    }
  } by {
    search_goes_on_from(age, outlook, fallback, person, homes, ready_on, today)
  }
}

spec fn leads_on(
  outlook: Forecast,
  fallback: Forecast?,
  person: Applicant,
  homes: [Rental],
  ready_on: Date,
  today: Date,
) -> Bool {
  require homes.size <= Size.max_items()

  kept = outlook.kept_homes
  if outlook.standing() is :ahead or outlook.ends_in_time(person) {
    return is_answer(outlook, person, homes, ready_on, today)
  }

  next = if outlook.dates is none and fallback is none { some(outlook) } else { fallback }
  lowest = lowest_age_limit(kept)
    else return next is some(last)
      and last.dates is none
      and is_answer(last, person, homes, ready_on, today)

  young_enough(kept, lowest + 1).size < kept.size
    and is_next_to_try(young_enough(kept, lowest + 1), next, person, homes, ready_on, today)
}

proof fn search_goes_on_from(
  age: Int,
  outlook: Forecast,
  fallback: Forecast?,
  person: Applicant,
  homes: [Rental],
  ready_on: Date,
  today: Date,
) {
  require homes.size <= Size.max_items(), 0 <= age <= above_every_limit
  require identical(outlook.kept_homes, open_at_age(person, homes, today, age))
  require has_tried_below(age, fallback, person, homes, ready_on, today)
  require is_made_for(outlook, person, homes, ready_on, today)

  claim leads_on(outlook, fallback, person, homes, ready_on, today)

  shows_if_ahead_or_in_time(outlook, person, ready_on, today)
  spec next = if outlook.dates is none and fallback is none { some(outlook) } else { fallback }
  if outlook.standing() is :ahead or outlook.ends_in_time(person) {
    prove is_chosen(age, person, homes, ready_on, today)
    prove is_answer(outlook, person, homes, ready_on, today)
  } else if lowest_age_limit(outlook.kept_homes) is some(lowest) {
    same_up_to_lowest_limit(person, homes, today, age, lowest)
    prove age <= lowest
    raise_age(person, homes, today, age, lowest + 1)
    prove has_tried_below(lowest + 1, next, person, homes, ready_on, today)
    prove young_enough(outlook.kept_homes, lowest + 1).size < outlook.kept_homes.size
  } else {
    same_up_to_lowest_limit(person, homes, today, age, above_every_limit)
    prove outlook.dates is none
    prove has_tried_below(above_every_limit + 1, next, person, homes, ready_on, today)
    prove next is some(last) and is_answer(last, person, homes, ready_on, today)
  }
}

spec fn young_enough(homes: [Rental], age: Int) -> [Rental] {
  homes.filter(home => age <= (home.restrictions.max_age else age))
}

proof fn raise_age(person: Applicant, homes: [Rental], today: Date, age: Int, higher: Int) {
  require age == 0 or 0 <= age <= higher

  claim identical(
    young_enough(open_at_age(person, homes, today, age), higher),
    open_at_age(person, homes, today, min(max(higher, 0), above_every_limit)),
  )
}

proof fn same_up_to_lowest_limit(
  person: Applicant,
  homes: [Rental],
  today: Date,
  age: Int,
  lowest: Int,
) {
  spec kept = open_at_age(person, homes, today, age)

  require every home in kept {
    if home.restrictions.max_age is some(limit) { lowest <= limit }
  }

  claim every other in age..=lowest { identical(open_at_age(person, homes, today, other), kept) }
}

// A forecast's standing and dates are enough to tell whether they're ahead or in time.
proof fn shows_if_ahead_or_in_time(
  outlook: Forecast,
  person: Applicant,
  ready_on: Date,
  today: Date,
) {
  spec homes = outlook.kept_homes

  require homes.size <= Size.max_items()
  require follows_from_its_homes(outlook, person, ready_on, today)
  require every home in homes { meets(person, home.restrictions, today) }

  spec leads = outlook.days_behind is some(days) and days < 0
  claim leads == is_ahead(person, homes, today)
  claim (outlook.dates is not none) == gives_a_range(person, homes, today)
  claim if outlook.dates is some(dates) {
    outlook.trend is :advancing(advance)
      and is_advance_of(advance, homes, today)
      and (if leads { dates.latest == max(today, ready_on) })
  }

  claim is_ahead_or_in_time(person, homes, ready_on, today)
    == (leads
      or (outlook.dates is some(dates)
        and every home in homes { meets(person, home.restrictions, dates.latest) }))

  if outlook.trend is :advancing(advance) {
    lines_of_an_advance(homes, advance, person.joined_on, today)
    spec slow = slow_line(homes, today)
    stays_past(slow, person.joined_on)
    if outlook.dates is some(dates) {
      spec start = max(today.day_number(), ready_on.day_number())
      prove slow.first_passes(person.joined_on, dates.latest, start)
    }
  }
}

proof fn lines_of_an_advance(homes: [Rental], advance: Advance, joined: Date, today: Date) {
  require homes.size <= Size.max_items(), is_advance_of(advance, homes, today)

  spec slow = slow_line(homes, today)
  claim slow.moved > 0 and slow.over_days > 0 and slow.day <= today.day_number()
  claim slow.winning == pace_spec.median(pace_spec.last_year(uncrowded(homes, today), today))
  claim fast_line(homes, today).moved > 0
  claim pace_spec.is_advancing(uncrowded(homes, today), today)
  claim every other: Advance {
    if is_advance_of(other, homes, today) { other == advance }
  }

  claim every day: Int {
    is_past_by(homes, joined, day, today) == slow.is_past(joined, day)
  }
}

proof fn stays_past(line: Line, joined: Date) {
  require line.moved > 0

  claim every day: Int {
    every next: Int {
      if day <= next and line.is_past(joined, day) { line.is_past(joined, next) }
    }
  }
}

// `days` is what `days_to_pass` returns.
proof fn passes_after(line: Line, joined: Date, days: Int) {
  spec to_go = (joined.day_number() + 1 - line.winning) * line.over_days

  require line.moved > 0, days >= 0, days * line.moved >= to_go
  require days == 0 or (days - 1) * line.moved < to_go

  claim every day: Int {
    if day >= line.day { line.is_past(joined, day) == (day >= line.day + days) }
  }
}
