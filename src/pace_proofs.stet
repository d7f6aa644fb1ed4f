// What follows from the way that the pace is measured.
part of pace

// However the pace is measured, a period in which no winner joined later than any winner of the
// period before is never called an advance.
pub proof fn a_standstill_is_no_advance(rentals: [Rental], today: Date, days: Int) {
  require days == 91 or days == 182 or days == 365

  spec earlier = rented_in(rentals, today, days, 2 * days)
  spec later = rented_in(rentals, today, 0, days)
  claim if earlier.size >= 3 and later.size >= 3 and none_joined_later(later, earlier) {
    measure_all(rentals, today).trend is not :advancing(_)
  }

  figures_are_winners(earlier)
  figures_are_winners(later)
}

spec fn none_joined_later(homes: [Rental], others: [Rental]) -> Bool {
  every home in homes {
    every other in others { home.winner_joined_on <= other.winner_joined_on }
  }
}

// Only new rentals can show that a queue has started to move again. The passing of time can't.
pub proof fn silence_ends_no_standstill(rentals: [Rental], last_day: Date, today: Date) {
  require last_day <= today
  require any home in rentals { home.rented_on == last_day }
  require every home in rentals {
    home.rented_on <= last_day and today.day_number() - home.rented_on.day_number() < 1_095
  }

  // That holds whether or not the standstill was sharp.
  claim if has_enough_rentals(rentals, last_day)
      and overall_move(rentals, last_day).over_days >= 180
      and has_standstill(rentals, last_day) {
    measure_all(rentals, today).trend is not :advancing(_)
  }

  prove identical(rented_in(rentals, today, 0, 1_095), rentals)
  prove identical(rented_in(rentals, last_day, 0, 1_095), rentals)

  latest_is_in_last_three(rentals, last_day)
  prove if pace_spec.had_standstill_when_last_seen(rentals, last_day) {
    pace_spec.had_standstill_when_last_seen(rentals, today)
  }

  prove if last_day < today and had_standstill_on(rentals, last_day) {
    pace_spec.had_standstill_when_last_seen(rentals, today)
  }
}

proof fn latest_is_in_last_three(rentals: [Rental], last_day: Date) {
  require any home in rentals { home.rented_on == last_day }
  require every home in rentals { home.rented_on <= last_day }

  claim last_three_days(rentals).has(last_day)

  spec days = rentals.map(home => home.rented_on).sorted()
  prove days[days.size - 1] == last_day
}

// The pace that a range ends by is never quicker than the queue can have been moving when it was
// last seen. A period that clearly moved is let off at one day, the smallest move that there is.
pub proof fn old_speed_hides_no_slowdown(rentals: [Rental], today: Date, day: Date, days: Int) {
  require days == 91 or days == 182 or days == 365
  require last_three_days(rented_in(rentals, today, 0, 1_095)).first() == some(day)

  spec earlier = rented_in(rentals, day, days, 2 * days)
  spec later = rented_in(rentals, day, 0, days)
  spec lately = move_between(earlier, later)
  claim if earlier.size >= 3
      and later.size >= 3
      and measure_all(rentals, today) returns Measured { trend: :advancing(advance), .. } {
    if advance.slowest > 1 or lately.slowest <= 0 {
      advance.slowest * lately.over_days <= lately.fastest * advance.over_days
    }
  }

  if measure_all(rentals, today) returns Measured { trend: :advancing(advance), .. } {
    spec overall = overall_move(rentals, today)
    prove advance.slowest <= slowed_move(rentals, day, days, overall.slowest, overall.over_days)
    if earlier.size >= 3 and later.size >= 3 and lately.slowest > 0 and advance.slowest > 1 {
      prove lately.slowest <= lately.fastest
      slowed_move_is_capped(advance.slowest, overall, lately)
    }

    if earlier.size >= 3 and later.size >= 3 and lately.slowest <= 0 {
      prove not may_show_a_stop(rentals, day, days, overall.slowest, overall.over_days)
      median_is_a_rental(earlier)
      median_is_a_rental(later)
      prove lately.over_days > 0
      prove advance.slowest <= overall.slowest
      prove advance.slowest * lately.over_days <= overall.slowest * lately.over_days
    }
  }
}

proof fn median_is_a_rental(rentals: [Rental]) {
  require rentals.size > 0

  claim any home in rentals {
    home.rented_on.day_number() == pace_spec.median_rental(rentals)
  }
}

proof fn slowed_move_is_capped(slowest: Int, overall: pace_spec.Move, lately: pace_spec.Move) {
  require slowest > 1,
    overall.slowest > 0,
    overall.over_days > 0,
    0 < lately.slowest <= lately.fastest
  require if lately.over_days > 0
      and lately.fastest * overall.over_days < overall.slowest * lately.over_days {
    slowest <= lately.slowest * overall.over_days / lately.over_days
  } else {
    slowest <= overall.slowest
  }

  claim slowest * lately.over_days <= lately.fastest * overall.over_days
}

// An advance is never withheld from a queue in which each later rental went to someone who joined
// later, once it has enough rentals, on enough days, over a long enough time and up to lately.
pub proof fn a_steady_queue_is_advancing(rentals: [Rental], today: Date) {
  require is_steady(rentals)
  require has_enough_rentals(rentals, today), overall_move(rentals, today).over_days >= 180

  claim if has_enough_days(rentals, today) and has_recent_rental(rentals, today) {
    measure_all(rentals, today).trend is :advancing(_)
  }

  // However thin its evidence is, nobody in it is told that they aren't catching up.
  claim measure_all(rentals, today).trend is not :not_advancing

  spec in_three_years = rented_in(rentals, today, 0, 1_095)
  a_steady_queue_moves(rentals, today)
  prove is_steady(in_three_years)

  // It moved in each period up to the third-latest rental.
  spec last_seen = pace_spec.third_latest_day(rentals, today)
  steady_periods_move(rentals, last_seen, 365, 730)
  steady_periods_move(rentals, last_seen, 182, 364)
  steady_periods_move(rentals, last_seen, 91, 182)
  prove not may_have_stopped(rentals, today)

  // Nor did it show a standstill on any earlier day.
  prove every day: Date { not had_standstill_on(in_three_years, day) } by {
    a_steady_queue_moves(in_three_years, day)
  }
}

proof fn a_steady_queue_moves(rentals: [Rental], today: Date) {
  require is_steady(rentals)

  claim not had_standstill_on(rentals, today)
  claim if has_enough_rentals(rentals, today) { overall_move(rentals, today).slowest > 0 }

  // It moves over the three years, and over each period in which a standstill is looked for.
  steady_periods_move(rentals, today, 365, 1_095)
  steady_periods_move(rentals, today, 365, 730)
  steady_periods_move(rentals, today, 182, 364)
  steady_periods_move(rentals, today, 91, 182)
}

spec fn is_steady(rentals: [Rental]) -> Bool {
  every home in rentals {
    every other in rentals {
      if home.rented_on < other.rented_on { home.winner_joined_on < other.winner_joined_on }
    }
  }
}

proof fn steady_periods_move(rentals: [Rental], today: Date, days: Int, limit: Int) {
  require is_steady(rentals)

  spec earlier = rented_in(rentals, today, days, limit)
  spec later = rented_in(rentals, today, 0, days)
  claim if earlier.size > 0 and later.size > 0 {
    moved = move_between(earlier, later)
    moved.slowest > 0 and moved.typical > 0 and moved.fastest > 0
  }

  figures_are_winners(earlier)
  figures_are_winners(later)
  prove every home in earlier {
    every other in later {
      home.winner_joined_on.day_number() < other.winner_joined_on.day_number()
    }
  }
}

proof fn figures_are_winners(rentals: [Rental]) {
  claim if rentals.size > 0 {
    is_winner(rentals, pace_spec.low(rentals))
      and is_winner(rentals, pace_spec.median(rentals))
      and is_winner(rentals, pace_spec.high(rentals))
  }
}

spec fn is_winner(rentals: [Rental], day: Int) -> Bool {
  any home in rentals { home.winner_joined_on.day_number() == day }
}

proof fn rank_in_sorted(days: [Int], at: Int) {
  require days.is_sorted(), 0 <= at < days.size

  claim days.count(day => day <= days[at]) > at
  claim days.count(day => day < days[at]) <= at
}

proof fn counts_each_day_once(days: [Date], rentals: [Rental]) {
  require days.all_distinct(day => day)
  require every home in rentals { days.has(home.rented_on) }
  require every day in days {
    any home in rentals { home.rented_on == day }
  }

  claim days.size == days_of(rentals).size()

  no_more_days_than(rentals, days)
  pigeonhole(days, day => day, days_of(rentals).keys())
}

pub proof fn no_more_days_than(rentals: [Rental], days: [Date]) {
  require every home in rentals { days.has(home.rented_on) }

  claim days_of(rentals).size() <= days.size

  pigeonhole(days_of(rentals).keys(), day => day, days)
}
